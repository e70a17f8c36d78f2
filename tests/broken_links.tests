// Items that always fail, on a host that's healthy. A visit takes no time.

import polite { Frontier, Policy }
import ../helpers {
  at, expect_visit, fail_on_time, fail_visit, frontier_with_items, given_up, pass_visit,
}

// Items p and q go ahead of the others, and have each failed twice.
fn frontier_with_broken_links(others: [Str]) -> Frontier<Text> {
  var frontier = frontier_with_items(others)
  for item in ["p", "q"] { frontier.add("a", item, priority: 1) }
  fail_visit(edit frontier, 0s, "p", 1)
  fail_on_time(edit frontier, 30s, "q", 1)
  fail_on_time(edit frontier, 90s, "p", 2)
  fail_on_time(edit frontier, 210s, "q", 2)
  frontier
}

fn fail_last_tries(edit frontier: Frontier<Text>) {
  fail_on_time(edit frontier, 450s, "p", 3)
  fail_on_time(edit frontier, 930s, "q", 3)
}

test "two broken links don't cost a host its untried items" {
  pages = List.filled_by(1000, number => "page {number}")
  var frontier = frontier_with_broken_links(pages.map(page => page[..]))
  fail_last_tries(edit frontier)
  for turn, page in pages {
    due = 1890s + turn * 1s
    expect frontier.next(at(due - 1us)) == :wait_until(at(due))
    expect not frontier.is_down("a")
    pass_visit(edit frontier, due, page, 1)
  }

  expect frontier.next(at(2889s)) is :done
  expect frontier.collect_given_up()
    == [given_up("p", 3, :out_of_tries, priority: 1), given_up("q", 3, :out_of_tries, priority: 1)]
}

test "a first try that fails past the limit takes the host down" {
  var frontier = frontier_with_broken_links(["r", "s"])
  fail_last_tries(edit frontier)
  fail_on_time(edit frontier, 1890s, "r", 1)
  expect frontier.is_down("a")
  expect frontier.next(at(1890s)) is :done
  expect frontier.collect_given_up() == [
    given_up("p", 3, :out_of_tries, priority: 1),
    given_up("q", 3, :out_of_tries, priority: 1),
    given_up("r", 1, :host_down),
    given_up("s", 0, :host_down),
  ]
}

test "a retry takes its host down if that host has no untried item, whatever others have" {
  var frontier = frontier_with_broken_links([])
  if each(false, true) { frontier.add("b", "elsewhere") }
  fail_visit(edit frontier, 450s, "p", 3)
  expect frontier.is_down("a")
  expect frontier.collect_given_up()
    == [given_up("p", 3, :out_of_tries, priority: 1), given_up("q", 2, :host_down, priority: 1)]
}

test "an item that's added during a retry keeps its host up" {
  var frontier = frontier_with_broken_links([])
  p = expect_visit(edit frontier, 450s, "p", 3)
  frontier.add("a", "r")
  frontier.finish_failed(p.ticket, p.item, at(450s), took: 0s)
  expect not frontier.is_down("a")
  expect frontier.next(at(450s)) == :wait_until(at(930s))
}

test "a success ends a run of failures that has passed the limit" {
  var frontier = Frontier<Text>.new(Policy { down_after: 2 })
  frontier.add("a", "x", priority: 1)
  frontier.add("a", "y")
  fail_visit(edit frontier, 0s, "x", 1)
  fail_on_time(edit frontier, 30s, "x", 2)
  fail_on_time(edit frontier, 90s, "x", 3)
  expect not frontier.is_down("a")

  pass_visit(edit frontier, 210s, "y", 1)
  frontier.add("a", "z")
  fail_on_time(edit frontier, 211s, "z", 1)
  expect not frontier.is_down("a")
  expect frontier.next(at(211s)) == :wait_until(at(241s))
}
