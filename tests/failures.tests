// Failed visits, as a caller sees them. Unless a test says otherwise, a visit takes no time.

import polite { Frontier, GivenUp, Next, Policy, Refused, Visit }
import ../helpers {
  Job, at, expect_visit, fail_on_time, fail_visit, frontier_with_items, given_up, pass_visit,
}

test "an item that fails three times is given up, and collected once" {
  var frontier = frontier_with_items(["x"])
  fail_visit(edit frontier, 0s, "x", 1)
  expect frontier.next(at(0s)) == :wait_until(at(30s))
  fail_visit(edit frontier, 30s, "x", 2)
  expect frontier.next(at(30s)) == :wait_until(at(90s))
  fail_visit(edit frontier, 90s, "x", 3)
  expect frontier.next(at(90s)) is :done
  expect frontier.size == 0

  expect frontier.collect_given_up() == [given_up("x", 3, :out_of_tries)]
  expect frontier.collect_given_up().is_empty()

  expect not frontier.is_down("a")
  frontier.add("a", "y")
  expect frontier.next(at(90s)) == :wait_until(at(210s))
}

test "a success sets a host's failures back to zero, but not another item's tries" {
  var frontier = frontier_with_items(["p", "q"])
  fail_visit(edit frontier, 0s, "p", 1)
  pass_visit(edit frontier, 30s, "q", 1)
  expect frontier.next(at(30s)) == :wait_until(at(31s))
  fail_visit(edit frontier, 31s, "p", 2)
  expect frontier.next(at(31s)) == :wait_until(at(61s))
}

fn answer_after_slow_failure(policy: Policy, pause: Duration) -> Next<Text> {
  var frontier = frontier_with_items(["x"], policy)
  visit = expect_visit(edit frontier, 0s, "x", 1)
  frontier.finish_failed(visit.ticket, visit.item, at(20s), 20s, pause)
  frontier.next(at(20s))
}

test "a host waits for the longer of its rest and its backoff, which max_rest doesn't limit" {
  expect answer_after_slow_failure(Policy {}, pause: 0s) == :wait_until(at(220s))
  expect answer_after_slow_failure(Policy { max_rest: 10s }, pause: 0s) == :wait_until(at(50s))
  expect answer_after_slow_failure(Policy { max_rest: 10s }, pause: 500s) == :wait_until(at(520s))
}

test "a host waits for the longer of its crawl delay and its backoff" {
  var frontier = frontier_with_items(["x"])
  frontier.set_crawl_delay("a", 100s)
  fail_visit(edit frontier, 0s, "x", 1)
  fail_on_time(edit frontier, 100s, "x", 2)
  fail_on_time(edit frontier, 200s, "x", 3)
  frontier.add("a", "y")
  expect frontier.next(at(200s)) == :wait_until(at(320s))
}

test "a failure holds up its machine for just the gap, and its item keeps its priority" {
  var frontier = Frontier<Text>.new()
  for host in ["a", "b"] { frontier.set_machine(host, "shared") }
  frontier.add("a", "x", 9)
  frontier.add("b", "y")
  fail_visit(edit frontier, 0s, "x", 1)
  expect frontier.next(at(0s)) == :wait_until(at(1s))
  pass_visit(edit frontier, 1s, "y", 1)
  expect frontier.next(at(1s)) == :wait_until(at(30s))
  expect expect_visit(edit frontier, 30s, "x", 2).priority == 9
}

test "a backoff stays at its longest, for as many tries as are allowed" {
  var frontier = frontier_with_items(["x"], Policy { max_tries: 200, down_after: none })
  var elapsed = 0s
  doubling: List<Duration> = [30s, 60s, 120s, 240s, 480s, 960s, 1920s]
  for earlier, wait in doubling + List.filled(192, 3600s) {
    fail_visit(edit frontier, elapsed, "x", earlier + 1)
    expect frontier.next(at(elapsed)) == :wait_until(at(elapsed + wait))
    elapsed += wait
  }

  fail_visit(edit frontier, elapsed, "x", 200)
  expect frontier.next(at(elapsed)) is :done
  expect frontier.collect_given_up() == [given_up("x", 200, :out_of_tries)]
}

test "a failure is refused as an ordinary report is, and then counts for nothing" {
  var frontier = frontier_with_items(["x"])
  ticket = expect_visit(edit frontier, 0s, "x", 1).ticket
  expect frontier.finish_failed(ticket, "x", at(0s), -1s) fails Refused {
    reason: :negative_duration,
    item: "x",
  }

  expect frontier.open_visits() == 1 and frontier.size == 0

  frontier.finish_failed(ticket, "x", at(0s), 0s)
  expect frontier.finish_failed(ticket, "x", at(0s), 0s) fails Refused {
    reason: :not_open,
    item: "x",
  }

  expect frontier.finish(ticket, at(0s), 0s) fails :not_open
  expect frontier.size == 1
  expect frontier.next(at(0s)) == :wait_until(at(30s))
  _ = expect_visit(edit frontier, 30s, "x", 2)
}

test "a refusal prints its reason, and not its item" {
  refusal = Refused<Text> { reason: :not_open, item: "/private" }
  expect "{refusal}" == "that visit isn't open"
}

test "a failed item waits behind its equals on any host, and ahead of those added later" {
  var frontier = frontier_with_items(["failed"])
  visit = expect_visit(edit frontier, 0s, "failed", 1)
  frontier.add("b", "earlier")
  frontier.finish_failed(visit.ticket, visit.item, at(0s), 0s)
  frontier.add("c", "later")
  for (item, try_number) in [("earlier", 1), ("failed", 2), ("later", 1)] {
    pass_visit(edit frontier, 30s, item, try_number)
  }
}

test "equal items count their tries separately" {
  var frontier = frontier_with_items(["x", "x"], Policy { max_tries: 2 })
  for turn, try_number in [1, 1, 2, 2] { fail_visit(edit frontier, turn * 1h, "x", try_number) }
  expect frontier.collect_given_up() == List.filled(2, given_up("x", 2, :out_of_tries))
}

// Host a has failed five times, the last of them at 450s.
fn frontier_with_host_down() -> Frontier<Text> {
  var frontier = frontier_with_items(["p", "q", "r"])
  fail_visit(edit frontier, 0s, "p", 1)
  fail_on_time(edit frontier, 30s, "q", 1)
  fail_on_time(edit frontier, 90s, "r", 1)
  fail_on_time(edit frontier, 210s, "p", 2)
  fail_on_time(edit frontier, 450s, "q", 2)
  frontier
}

test "after five failures in a row a host is down, and its items are given up" {
  var frontier = frontier_with_host_down()
  expect frontier.is_down("a") and frontier.is_down("A.") and not frontier.is_down("b")
  expect frontier.next(at(450s)) is :done
  expect frontier.collect_given_up()
    == [given_up("q", 2, :host_down), given_up("r", 1, :host_down), given_up("p", 2, :host_down)]
}

test "a host that's down takes no item until it's revived, and then finishes its backoff" {
  var frontier = frontier_with_host_down()
  _ = frontier.collect_given_up()
  frontier.add("A.", "s")
  expect frontier.size == 0
  expect frontier.collect_given_up() == [given_up("s", 0, :host_down)]

  frontier.revive("A")
  expect not frontier.is_down("a")
  frontier.add("a", "t")
  expect frontier.next(at(450s)) == :wait_until(at(930s))
  fail_visit(edit frontier, 930s, "t", 1)
  expect frontier.next(at(930s)) == :wait_until(at(960s))
}

test "the failed item is given up first, as out of tries if it is, and then the others best first" {
  var frontier = frontier_with_items(["failed"], Policy { max_tries: 1, down_after: 1 })
  visit = expect_visit(edit frontier, 0s, "failed", 1)
  (lowest, highest) = (Int.min_value(), Int.max_value())
  for (item, priority) in [("low", lowest), ("tie 1", 5), ("high", highest), ("tie 2", 5)] {
    frontier.add("a", item, priority)
  }

  frontier.add("b", "elsewhere")
  frontier.finish_failed(visit.ticket, visit.item, at(0s), 0s)
  expect frontier.collect_given_up() == [
    given_up("failed", 1, :out_of_tries),
    given_up("high", 0, :host_down, highest),
    given_up("tie 1", 0, :host_down, 5),
    given_up("tie 2", 0, :host_down, 5),
    given_up("low", 0, :host_down, lowest),
  ]

  pass_visit(edit frontier, 0s, "elsewhere", 1)
}

test "two hosts that go down give up their items in the order of the calls" {
  var frontier = frontier_with_items(["p", "q"], Policy { down_after: 1 })
  for item in ["r", "s"] { frontier.add("B.", item) }
  p = expect_visit(edit frontier, 0s, "p", 1)
  fail_visit(edit frontier, 0s, "r", 1)
  frontier.add("b", "t", priority: 9)
  frontier.finish_failed(p.ticket, p.item, at(0s), 0s)
  expect frontier.next(at(0s)) is :done
  expect frontier.collect_given_up() == [
    GivenUp { ..given_up("r", 1, :host_down), host: "b" },
    GivenUp { ..given_up("s", 0, :host_down), host: "b" },
    GivenUp { ..given_up("t", 0, :host_down, priority: 9), host: "b" },
    given_up("p", 1, :host_down),
    given_up("q", 0, :host_down),
  ]
}

test "reviving a host that's up restarts its count, even during a visit" {
  var frontier = frontier_with_items(["x"], Policy { down_after: 2 })
  fail_visit(edit frontier, 0s, "x", 1)
  visit = expect_visit(edit frontier, 30s, "x", 2)
  for host in ["a", "unheard of"] { frontier.revive(host) }
  frontier.finish_failed(visit.ticket, visit.item, at(30s), 0s)
  expect not frontier.is_down("a") and not frontier.is_down("unheard of")
  expect frontier.next(at(30s)) == :wait_until(at(60s))
}

test "a copy of a frontier knows nothing of the original's later failures and items" {
  var frontier = frontier_with_items(["x"])
  var snapshot = copy frontier
  fail_visit(edit frontier, 0s, "x", 1)
  frontier.add("a", "y")
  expect frontier.size == 2
  expect frontier.next(at(0s)) == :wait_until(at(30s))

  expect snapshot.size == 1
  _ = expect_visit(edit snapshot, 0s, "x", 1)
}

test "a caller can ask a policy whether a run of failures has reached its limit" {
  expect not Policy {}.is_down_after(4) and Policy {}.is_down_after(5)
  expect not Policy { down_after: none }.is_down_after(Int.max_value())
}

// This is the limit that README.md gives.
test "whatever is handed back takes the released item's place" {
  var frontier = frontier_with_items(["x"])
  frontier.finish_failed(expect_visit(edit frontier, 0s, "x", 1).ticket, "other", at(0s), 0s)
  pass_visit(edit frontier, 30s, "other", 2)
  expect frontier.next(at(30s)) is :done
}

test "an item that can't be copied outlasts a refusal, a retry and being given up" {
  var frontier = Frontier<Job>.new(Policy { max_tries: 2 })
  frontier.add("a", Job { number: 7 })
  for now in [at(0s), at(30s)] {
    :visit(visit) = frontier.next(now) else panic("expected a visit")
    Visit { ticket, item, .. } = take visit
    frontier.finish_failed(ticket, item, now, took: -1s) catch refusal {
      frontier.finish_failed(ticket, take refusal.item, now, took: 0s)
    }
  }

  expect frontier.collect_given_up().map(lost => (lost.item.number, lost.tries)) == [(7, 2)]
}
