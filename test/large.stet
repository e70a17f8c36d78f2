// Empties large frontiers of several shapes, and prints how long each took. A step whose cost grew
// with the number of hosts would make one of them take hours.

import polite { Frontier, Policy, Ticket }
import random

const item_count = 1_000_000
const max_in_flight = 64
const broken_link_tries = 500_000

data Shape { hosts: Size, machines: Size = 0 }

// How many of the items a run has accounted for, and what it did with them.
data Tally { items: Int, summary: Text }

data Miscounted { added: Int, counted: Int }

// Fills a frontier, times a run on it, and fails unless the run accounts for every item.
fn measure<E>(shape: Shape, policy: Policy, run: fn(edit Frontier<Int>) -> Tally fails E) {
  start = Clock.monotonic()
  var frontier = filled(shape, policy)
  added = Clock.monotonic()
  Tally { items, summary } = run(edit frontier)
  if items != item_count { fail Miscounted { added: item_count, counted: items } }
  Console.print("{shape}: added in {added - start}, {summary} in {Clock.monotonic() - added}")
}

fn filled(shape: Shape, policy: Policy) -> Frontier<Int> {
  var frontier = Frontier<Int>.new(policy), rng = random.new(1)
  for item in 0..item_count {
    frontier.add("host{item % shape.hosts}", item, rng.below(1000))
  }

  if shape.machines == 0 { return frontier }

  for host in 0..shape.hosts {
    frontier.set_machine("host{host}", "m{host % shape.machines}")
  }

  frontier
}

// Makes every visit in simulated time.
fn visit_all(edit frontier: Frontier<Int>) -> Tally {
  var now = Clock.monotonic(), open = Deque<Ticket>(), visited = 0, rng = random.new(2)
  loop {
    match frontier.next(now) {
      :visit(visit) => {
        visited += 1
        open.push_back(visit.ticket)
        if open.size < max_in_flight { continue }
      }
      :wait_until(time) => now = time
      :busy => {}
      :done => return Tally { items: visited, summary: "visited" }
    }

    now += 1ms
    if open.pop_front() is some(ticket) { frontier.finish(ticket, now, rng.below(500) * 1ms) }
  }
}

// Fails every visit in simulated time.
fn fail_all(edit frontier: Frontier<Int>) -> Tally {
  var now = Clock.monotonic(), failed = 0
  loop {
    match frontier.next(now) {
      :visit(visit) => {
        failed += 1
        frontier.finish_failed(visit.ticket, visit.item, now, took: 0s)
      }
      :wait_until(time) => now = time
      :busy => panic("this loop leaves no visit open")
      :done => break
    }
  }

  Tally { items: frontier.collect_given_up().size, summary: "given up after {failed} failures" }
}

fn forget_all(edit frontier: Frontier<Int>, hosts: Size) -> Tally {
  var forgotten = 0
  for host in 0..hosts { forgotten += frontier.forget("host{host}").size }
  Tally { items: forgotten, summary: "forgotten" }
}

// Each retry of one broken link has to know that its host has untried items.
fn retry_broken_link(edit frontier: Frontier<Int>) -> Tally {
  var now = Clock.monotonic()
  frontier.add("host0", -1, priority: 1000)
  for _ in 0..broken_link_tries {
    :visit(visit) = frontier.next(now) else panic("the host is up, and has backed off")
    frontier.finish_failed(visit.ticket, visit.item, now, took: 0s)
    now += 1h
  }

  Tally { items: frontier.size, summary: "kept through {broken_link_tries} failures" }
}

// Forgets each host during a visit, which then fails.
fn forget_during_visits(edit frontier: Frontier<Int>) -> Tally {
  now = Clock.monotonic()
  var forgotten = 0
  while frontier.next(now) is :visit(visit) {
    forgotten += frontier.forget(visit.host).size
    frontier.finish_failed(visit.ticket, visit.item, now, took: 0s)
  }

  Tally { items: forgotten + frontier.collect_given_up().size, summary: "forgotten during visits" }
}

fn main() {
  one_host = Shape { hosts: 1 }
  ungrouped = Shape { hosts: 100_000 }
  one_machine = Shape { ..ungrouped, machines: 1 }
  some_machines = Shape { ..ungrouped, machines: 1000 }
  own_machines = Shape { ..ungrouped, machines: 100_000 }

  for shape in [one_host, ungrouped, one_machine, some_machines, own_machines] {
    measure(shape, Policy {}, visit_all)
  }

  for shape in [one_host, one_machine] { measure(shape, Policy {}, fail_all) }
  measure(some_machines, Policy { max_tries: 2, down_after: none }, fail_all)

  for shape in [one_host, one_machine, own_machines] {
    measure(shape, Policy {}, frontier => forget_all(edit frontier, shape.hosts))
  }

  measure(one_host, Policy { max_tries: broken_link_tries }, retry_broken_link)
  measure(ungrouped, Policy {}, forget_during_visits)
}
