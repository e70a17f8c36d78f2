// Empties large frontiers of several shapes, and prints how long each took. A step whose cost grew
// with the number of hosts would make one of them take hours.

import polite { Frontier, Policy, Ticket }
import random

const max_in_flight = 64

data Shape { items: Size, hosts: Size, machines: Size }
data Miscounted { added: Int, came_out: Int }

fn filled(shape: Shape, policy: Policy = Policy {}) -> Frontier<Int> {
  var frontier = Frontier<Int>.new(policy), rng = random.new(1)
  for item in 0..shape.items {
    frontier.add("host{item % shape.hosts}", item, rng.below(1000))
  }

  if shape.machines == 0 { return frontier }

  for host in 0..shape.hosts {
    frontier.set_machine("host{host}", "m{host % shape.machines}")
  }

  frontier
}

// Makes every visit in simulated time, and returns how many there were.
fn visit_all(edit frontier: Frontier<Int>) -> Int {
  var now = Clock.monotonic(), open = Deque<Ticket>(), visited = 0, rng = random.new(2)
  loop {
    match frontier.next(now) {
      :visit(visit) => {
        visited += 1
        open.push_back(visit.ticket)
        if open.size < max_in_flight { continue }
      }
      :wait_until(time) => now = time
      :busy => {}
      :done => return visited
    }

    now += 1ms
    if open.pop_front() is some(ticket) { frontier.finish(ticket, now, rng.below(500) * 1ms) }
  }
}

// Fails every visit in simulated time, and returns how many there were.
fn fail_all(edit frontier: Frontier<Int>) -> Int {
  var now = Clock.monotonic(), failed = 0
  loop {
    match frontier.next(now) {
      :visit(visit) => {
        failed += 1
        frontier.finish_failed(visit.ticket, visit.item, now, took: 0s)
      }
      :wait_until(time) => now = time
      :busy => panic("this loop leaves no visit open")
      :done => return failed
    }
  }
}

// Each retry of one broken link has to know that its host has untried items.
fn retry_broken_link(shape: Shape) {
  tries = 500_000
  var frontier = filled(shape, Policy { max_tries: tries }), now = Clock.monotonic()
  start = now
  frontier.add("host0", -1, priority: 1000)
  for _ in 0..tries {
    :visit(visit) = frontier.next(now) else panic("the host is up, and has backed off")
    frontier.finish_failed(visit.ticket, visit.item, now, took: 0s)
    now += 1h
  }

  if frontier.size != shape.items {
    fail Miscounted { added: shape.items, came_out: frontier.size }
  }

  Console.print("{shape}: kept through {tries} failures, in {Clock.monotonic() - start}")
}

// Forgets each host during a visit, which then fails.
fn forget_during_visits(shape: Shape) {
  var frontier = filled(shape), came_out = 0
  start = Clock.monotonic()
  while frontier.next(start) is :visit(visit) {
    came_out += frontier.forget(visit.host).size
    frontier.finish_failed(visit.ticket, visit.item, start, took: 0s)
  }

  came_out += frontier.collect_given_up().size
  if came_out != shape.items { fail Miscounted { added: shape.items, came_out } }
  Console.print("{shape}: forgotten during visits in {Clock.monotonic() - start}")
}

fn main() {
  for (hosts, machines) in [
    (1, 0),
    (100_000, 0),
    (100_000, 1),
    (100_000, 1000),
    (100_000, 100_000),
  ] {
    shape = Shape { items: 1_000_000, hosts, machines }
    start = Clock.monotonic()
    var frontier = filled(shape)
    added = Clock.monotonic()
    visited = visit_all(edit frontier)
    if visited != shape.items { fail Miscounted { added: shape.items, came_out: visited } }
    Console.print("{shape}: added in {added - start}, visited in {Clock.monotonic() - added}")
  }

  for (hosts, machines, policy) in [
    (1, 0, Policy {}),
    (100_000, 1, Policy {}),
    (100_000, 1000, Policy { max_tries: 2, down_after: none }),
  ] {
    shape = Shape { items: 1_000_000, hosts, machines }
    var frontier = filled(shape, policy)
    start = Clock.monotonic()
    failed = fail_all(edit frontier)
    came_out = frontier.collect_given_up().size
    if came_out != shape.items { fail Miscounted { added: shape.items, came_out } }
    Console.print("{shape}: given up after {failed} failures, in {Clock.monotonic() - start}")
  }

  for (hosts, machines) in [(1, 0), (100_000, 1), (100_000, 100_000)] {
    shape = Shape { items: 1_000_000, hosts, machines }
    var frontier = filled(shape), came_out = 0
    start = Clock.monotonic()
    for host in 0..hosts { came_out += frontier.forget("host{host}").size }
    if came_out != shape.items { fail Miscounted { added: shape.items, came_out } }
    Console.print("{shape}: forgotten in {Clock.monotonic() - start}")
  }

  retry_broken_link(Shape { items: 1_000_000, hosts: 1, machines: 0 })
  forget_during_visits(Shape { items: 1_000_000, hosts: 100_000, machines: 0 })
}
