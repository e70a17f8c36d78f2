// Forgetting a host, as a caller sees it. Unless a test says otherwise, a visit takes no time.

import polite { Forgotten, Frontier, GivenUp, MachineLimits, Policy }
import ../helpers { Job, at, expect_visit, fail_visit, frontier_with_items, given_up, pass_visit }

fn forgotten(item: Str, priority: Int = 0, tries: Int = 0) -> Forgotten<Text> {
  Forgotten { item, priority, tries }
}

test "forgetting a host returns its items best first, once, and doesn't give them up" {
  var frontier = Frontier<Text>.new()
  for (item, priority) in [("p", 0), ("q", 5), ("r", 0)] { frontier.add("a", item, priority) }
  frontier.add("b", "y")
  expect frontier.forget("A.") == [forgotten("q", priority: 5), forgotten("p"), forgotten("r")]
  expect frontier.size == 1
  expect frontier.collect_given_up().is_empty()

  pass_visit(edit frontier, 0s, "y", 1)
  expect frontier.next(at(0s)) is :done
  expect frontier.forget("a").is_empty()
}

test "forgetting a host that was never heard of changes nothing" {
  var frontier = Frontier<Text>.new()
  frontier.add("b", "y")
  expect frontier.forget("c").is_empty()
  expect frontier.size == 1
  _ = expect_visit(edit frontier, 0s, "y", 1)
}

test "a forgotten item comes with its tries, and its host has no failures in a row" {
  var frontier = frontier_with_items(["x"])
  fail_visit(edit frontier, 0s, "x", 1)
  frontier.add("b", "y", 9)
  pass_visit(edit frontier, 30s, "y", 1)
  expect frontier.forget("a") == [forgotten("x", tries: 1)]

  frontier.add("a", "z")
  fail_visit(edit frontier, 30s, "z", 1)
  expect frontier.next(at(30s)) == :wait_until(at(60s))
}

test "a forgotten host isn't down, and what was given up stays until it's collected" {
  var frontier = frontier_with_items(["p", "q"], Policy { down_after: 1 })
  fail_visit(edit frontier, 0s, "p", 1)
  expect frontier.is_down("a")
  expect frontier.next(at(100s)) is :done
  expect frontier.forget("a").is_empty()
  expect not frontier.is_down("a")

  frontier.add("a", "r")
  _ = expect_visit(edit frontier, 100s, "r", 1)
  expect frontier.collect_given_up() == [
    GivenUp<Text> { host: "a", item: "p", priority: 0, tries: 1, reason: :host_down },
    GivenUp<Text> { host: "a", item: "q", priority: 0, tries: 0, reason: :host_down },
  ]
}

test "a forgotten host has no crawl delay, and another keeps its own" {
  var frontier = Frontier<Text>.new()
  for host in ["a", "b"] { frontier.set_crawl_delay(host, 60s) }
  _ = frontier.forget("a")
  for (host, item) in [("a", "p"), ("a", "q"), ("b", "x"), ("b", "y")] { frontier.add(host, item) }
  for item in ["p", "x"] { pass_visit(edit frontier, 0s, item, 1) }
  expect frontier.next(at(0s)) == :wait_until(at(1s))
  pass_visit(edit frontier, 1s, "q", 1)
  expect frontier.next(at(1s)) == :wait_until(at(60s))
}

// Hosts a, b and c are on a machine whose gap is 10s.
fn frontier_with_machine() -> Frontier<Text> {
  var frontier = Frontier<Text>.new()
  for host in ["a", "b", "c"] { frontier.set_machine(host, "shared") }
  frontier.set_machine_limits("shared", MachineLimits { gap: 10s })
  frontier
}

test "a forgotten host has no machine, and the machine keeps its other hosts and its limits" {
  var frontier = frontier_with_machine()
  _ = frontier.forget("a")
  for (host, item) in [("a", "x"), ("b", "y"), ("c", "z")] { frontier.add(host, item) }
  for item in ["x", "y"] { pass_visit(edit frontier, 0s, item, 1) }
  expect frontier.next(at(0s)) == :wait_until(at(10s))
  _ = expect_visit(edit frontier, 10s, "z", 1)
}

test "forgetting a host cuts short no rest, requested pause or backoff" {
  (took, pause, is_failure, until) =
    each((2s, 0s, false, 22s), (0s, 500s, false, 500s), (0s, 0s, true, 30s))
  var frontier = frontier_with_items(["x"], Policy { down_after: each(1, 5) })
  ticket = expect_visit(edit frontier, 0s, "x", 1).ticket
  if is_failure {
    frontier.finish_failed(ticket, "x", at(took), took, pause)
  } else {
    frontier.finish(ticket, at(took), took, pause)
  }

  _ = frontier.forget("a")
  expect frontier.next(at(took)) is :done
  frontier.add("a", "y")
  expect frontier.next(at(took)) == :wait_until(at(until))
}

test "forgetting a host during its rest drops its crawl delay at once" {
  var frontier = frontier_with_items(["x"])
  frontier.set_crawl_delay("a", 60s)
  pass_visit(edit frontier, 0s, "x", 1)
  _ = frontier.forget("a")
  frontier.add("a", "y")
  expect frontier.next(at(0s)) == :wait_until(at(1s))
}

test "a forgotten host's open visit holds the host and its machine until it's reported" {
  var frontier = frontier_with_machine()
  for item in ["open", "waiting"] { frontier.add("a", item) }
  ticket = expect_visit(edit frontier, 0s, "open", 1).ticket
  expect frontier.forget("a") == [forgotten("waiting")]
  expect frontier.next(at(0s)) is :busy

  for (host, item) in [("a", "later"), ("b", "neighbor")] { frontier.add(host, item) }
  expect frontier.next(at(60s)) is :busy
  frontier.finish(ticket, at(60s), took: 0s)
  expect frontier.next(at(60s)) == :wait_until(at(61s))
  pass_visit(edit frontier, 61s, "later", 1)
  expect frontier.next(at(61s)) == :wait_until(at(70s))
}

test "a forgotten host's last visit counts against its old machine, and one that it's put on" {
  var frontier = frontier_with_machine()
  frontier.add("a", "x")
  pass_visit(edit frontier, 0s, "x", 1)
  _ = frontier.forget("a")
  frontier.add("b", "y")
  expect frontier.next(at(0s)) == :wait_until(at(10s))

  frontier.set_machine_limits("other", MachineLimits { gap: 7s })
  for host in ["a", "b"] { frontier.set_machine(host, "other") }
  expect frontier.next(at(0s)) == :wait_until(at(7s))
}

test "a visit that fails after its host is forgotten gives its item up, even on its last try" {
  var frontier = frontier_with_items(["x"], Policy { max_tries: each(2, 3), down_after: 2 })
  fail_visit(edit frontier, 0s, "x", 1)
  visit = expect_visit(edit frontier, 30s, "x", 2)
  expect frontier.forget("a").is_empty()
  frontier.finish_failed(visit.ticket, visit.item, at(30s), took: 0s)
  expect not frontier.is_down("a")
  expect frontier.next(at(30s)) is :done
  expect frontier.forget("a").is_empty()
  expect frontier.collect_given_up() == [given_up("x", 2, :host_forgotten)]

  frontier.add("a", "y")
  expect frontier.next(at(30s)) == :wait_until(at(60s))
}

test "a visit that succeeds after its host is forgotten is an ordinary one, and so is the next" {
  var frontier = frontier_with_items(["x"])
  ticket = expect_visit(edit frontier, 0s, "x", 1).ticket
  _ = frontier.forget("a")
  frontier.add("a", "z")
  frontier.finish(ticket, at(0s), took: 0s)
  expect frontier.next(at(0s)) == :wait_until(at(1s))
  fail_visit(edit frontier, 1s, "z", 1)
  expect frontier.next(at(1s)) == :wait_until(at(31s))
  _ = expect_visit(edit frontier, 31s, "z", 2)
  expect frontier.collect_given_up().is_empty()
}

test "a visit that fails after its host is forgotten isn't retried, so it can't crowd a machine" {
  var frontier = frontier_with_items(["x"])
  for host in ["a", "b"] { frontier.set_machine(host, "shared") }
  frontier.set_crawl_delay("a", 600s)
  frontier.add("b", "y")
  x = expect_visit(edit frontier, 0s, "x", 1)
  expect frontier.forget("a").is_empty()
  frontier.finish_failed(x.ticket, x.item, at(0s), took: 0s)
  expect frontier.size == 1
  expect frontier.next(at(0s)) == :wait_until(at(1s))

  y = expect_visit(edit frontier, 29s, "y", 1)
  expect frontier.next(at(30s)) is :busy
  frontier.finish(y.ticket, at(30s), took: 0s)
  expect frontier.next(at(30s)) is :done
  lost = frontier.collect_given_up()
  expect lost == [given_up("x", 1, :host_forgotten)]
  expect "{lost[0].reason}" == "host forgotten"
}

test "a visit from before forgetting doesn't take the fresh host down" {
  var frontier = frontier_with_items(["x"], Policy { down_after: 1 })
  x = expect_visit(edit frontier, 0s, "x", 1)
  _ = frontier.forget("a")
  frontier.add("a", "z")
  frontier.finish_failed(x.ticket, x.item, at(0s), took: 0s)
  expect not frontier.is_down("a")
  expect frontier.next(at(0s)) == :wait_until(at(30s))

  pass_visit(edit frontier, 30s, "z", 1)
  expect frontier.next(at(30s)) is :done
  expect frontier.collect_given_up() == [given_up("x", 1, :host_forgotten)]
}

test "a visit from before forgetting earns its rest, but doesn't lengthen a later backoff" {
  var frontier = Frontier<Text>.new()
  frontier.add("a", "x", 7)
  fail_visit(edit frontier, 0s, "x", 1)
  fail_visit(edit frontier, 30s, "x", 2)
  x = expect_visit(edit frontier, 90s, "x", 3)
  _ = frontier.forget("A.")
  frontier.add("a", "z")
  frontier.finish_failed(x.ticket, x.item, at(90s), took: 0s, pause: 100s)
  expect frontier.next(at(90s)) == :wait_until(at(190s))

  fail_visit(edit frontier, 190s, "z", 1)
  expect frontier.next(at(190s)) == :wait_until(at(220s))
  _ = expect_visit(edit frontier, 220s, "z", 2)
  expect frontier.collect_given_up() == [given_up("x", 3, :host_forgotten, priority: 7)]
}

test "a visit stays forgotten when its host is forgotten again and revived" {
  var frontier = frontier_with_items(["x"], Policy { down_after: 1 })
  x = expect_visit(edit frontier, 0s, "x", 1)
  _ = frontier.forget("a")
  frontier.add("a", "y")
  expect frontier.forget("a") == [forgotten("y")]

  frontier.revive("a")
  frontier.add("a", "z")
  frontier.finish_failed(x.ticket, x.item, at(0s), took: 0s)
  expect not frontier.is_down("a")
  expect frontier.next(at(0s)) == :wait_until(at(30s))
  expect frontier.collect_given_up() == [given_up("x", 1, :host_forgotten)]
}

test "a visit stays open and forgotten when its report is refused" {
  var frontier = frontier_with_items(["x"])
  ticket = expect_visit(edit frontier, 100s, "x", 1).ticket
  _ = frontier.forget("a")
  frontier.add("a", "y")
  var message = ""
  frontier.finish_failed(ticket, "x", at(100s), took: -1s) catch refusal { message = "{refusal}" }
  expect message == "a visit can't take a negative time"
  expect frontier.collect_given_up().is_empty()
  expect frontier.next(at(100s)) is :busy

  frontier.finish_failed(ticket, "x", at(100s), took: 5s)
  expect frontier.next(at(100s)) == :wait_until(at(155s))
  expect frontier.collect_given_up() == [given_up("x", 1, :host_forgotten)]
}

test "items that can't be copied are returned too, whatever their priority" {
  (lowest, highest) = (Int.min_value(), Int.max_value())
  var frontier = Frontier<Job>.new()
  for number, priority in [lowest, 0, highest] { frontier.add("a", Job { number }, priority) }
  expect frontier.forget("a").map(each => (each.item.number, each.priority))
    == [(2, highest), (1, 0), (0, lowest)]
}
