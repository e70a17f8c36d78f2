// A frontier's memory follows what it holds now, and not what has passed through it.

import polite { Frontier, MachineLimits, Policy }
import random
import runtime
import tasks
import ../helpers { at }

const bytes_per_name = 1024  // For each host and each machine.
const bytes_per_item = 256   // For each Int that's waiting.

// The runtime only counts bytes exactly inside a limit.
const counted = tasks.Limits { memory: 1 << 30 }

fn memory_left() -> Int {
  runtime.read(:memory_left) else panic("this runs inside a limit")
}

// Makes up to this many visits, each as soon as it's allowed.
fn visit<Item: Owned>(edit frontier: Frontier<Item>, edit now: MonotonicTime, count: Int) {
  for _ in 0..count {
    var answer = frontier.next(now)
    if answer is :wait_until(time) {
      now = time
      answer = frontier.next(now)
    }

    :visit(released) = answer else return
    frontier.finish(released.ticket, now, took: 0s)
  }
}

test "a host gives back the memory of the items that have left it" {
  left_over = each(0, 1, 100)
  tasks.isolated(limits: counted, () => {
    var frontier = Frontier<Int>.new(), now = at(0s)
    start = memory_left()
    for item in 0..5000 { frontier.add("a", item) }
    visit(edit frontier, edit now, 5000 - left_over)
    expect start - memory_left() <= bytes_per_name + left_over * bytes_per_item
    expect frontier.size == left_over
  })
}

data Page { bytes: [u8; 2048] = [0; 2048] }

test "an emptied host keeps only a small record, however many large items it had" {
  count = each(1..=200)
  tasks.isolated(limits: counted, () => {
    var frontier = Frontier<Page>.new(), now = at(0s)
    start = memory_left()
    for host in 0..100 {
      for _ in 0..count { frontier.add("host{host}", Page {}) }
      visit(edit frontier, edit now, count)
    }

    expect start - memory_left() <= 100 * bytes_per_name
    expect frontier.next(now) is :done
  })
}

test "the memory of items that were given up is given back when they're collected" {
  policy = each(Policy { down_after: 1 }, Policy { down_after: none })
  tasks.isolated(limits: counted, () => {
    var frontier = Frontier<Int>.new(policy), now = at(0s)
    start = memory_left()

    // If the first round leaves the host down, the second one's items are given up as they're
    // added.
    for _ in 0..2 {
      for item in 0..5000 { frontier.add("a", item) }
      while frontier.next(now) is :visit(released) {
        frontier.finish_failed(released.ticket, released.item, now, took: 0s)
        now += policy.max_backoff
      }

      expect start - memory_left() <= bytes_per_name + 5000 * bytes_per_item
      expect frontier.collect_given_up().size == 5000
      expect start - memory_left() <= bytes_per_name
    }
  })
}

test "a forgotten host gives back the memory of its items, and of its place on a machine" {
  (hosts, items) = each((1, 5000), (200, 25))
  tasks.isolated(limits: counted, () => {
    var frontier = Frontier<Int>.new()
    start = memory_left()
    for host in 0..hosts {
      frontier.set_machine("host{host}", "shared")
      for item in 0..items { frontier.add("host{host}", item) }
    }

    for host in 0..hosts { expect frontier.forget("host{host}").size == items }
    expect start - memory_left() <= (hosts + 1) * bytes_per_name
    expect frontier.size == 0
  })
}

test "asking about hosts that were never added, reviving or forgetting them takes no memory" {
  tasks.isolated(limits: counted, () => {
    var frontier = Frontier<Int>.new()
    start = memory_left()
    for host in 0..1000 {
      frontier.revive("host{host}")
      expect frontier.forget("host{host}").is_empty()
      expect not frontier.is_down("host{host}")
    }

    expect start - memory_left() <= bytes_per_name
    expect frontier.size == 0
  })
}

test "a machine gives back the memory of the hosts that have left it" {
  staying = each(0, 1)
  tasks.isolated(limits: counted, () => {
    var frontier = Frontier<Int>.new()
    start = memory_left()
    for host in 0..200 { frontier.add("host{host}", host) }
    for machine in 0..50 {
      for host in staying * machine..200 { frontier.set_machine("host{host}", "machine{machine}") }
    }

    expect start - memory_left() <= (200 + 50) * bytes_per_name + 200 * bytes_per_item
    expect frontier.size == 200
  })
}

const host_count = 60
const machine_count = 60

// Each step is a flood of one kind of call.
fn flood(edit frontier: Frontier<Int>, edit now: MonotonicTime, edit rng: random.Rng) {
  host = "host{rng.below(host_count)}"
  machine = "machine{rng.below(machine_count)}"
  count = rng.below(1500)
  match rng.below(9) {
    0 => for item in 0..count { frontier.add(host, item, rng.below(3)) }
    1 => for item in 0..count % 200 { frontier.add("host{item % host_count}", item) }
    2 | 3 => visit(edit frontier, edit now, count)
    4 => for delay in 0..count { frontier.set_crawl_delay(host, delay % 7 * 1s) }
    5 => for gap in 0..count {
      frontier.set_machine_limits(machine, MachineLimits { gap: gap % 7 * 1s })
    }
    6 => for leaver in count % 30..host_count { _ = frontier.forget("host{leaver}") }
    else => for mover in count % 4..host_count { frontier.set_machine("host{mover}", machine) }
  }
}

test "after any calls, memory is bounded by the names and the items that are waiting" (seed: u32) {
  tasks.isolated(limits: counted, () => {
    var frontier = Frontier<Int>.new(), now = at(0s), rng = random.new(seed)
    start = memory_left()
    for_names = (host_count + machine_count) * bytes_per_name
    for _ in 0..60 {
      flood(edit frontier, edit now, edit rng)
      expect start - memory_left() <= for_names + frontier.size * bytes_per_item
    }

    visit(edit frontier, edit now, frontier.size)
    expect start - memory_left() <= for_names
    expect frontier.next(now) is :done
  })
}

type Few = Int where 0 <= it < 4
type Change = add(Few, u8) | succeed(u8) | fail_once | forget(Few) | revive(Few)

// Makes the changes, empties the frontier, and returns the bytes that it has gained since each of
// its hosts was named. Every item is a copy of this one.
fn bytes_kept<Item: Owned + Plain>(item: Item, policy: Policy, changes: [Change]) -> Int {
  tasks.isolated(limits: counted, () => {
    var frontier = Frontier<Item>.new(policy), now = at(0s)
    for host in 0..4 { frontier.set_crawl_delay("host{host}", 0s) }
    start = memory_left()
    for change in changes {
      match change {
        :add(host, count) => for _ in 0..count { frontier.add("host{host}", item) }
        :succeed(count) => visit(edit frontier, edit now, count)
        :fail_once => {
          now += policy.max_backoff
          if frontier.next(now) is :visit(released) {
            frontier.finish_failed(released.ticket, item, now, took: 0s) catch _ {
              panic("it's open")
            }
          }
        }
        :forget(host) => _ = frontier.forget("host{host}")
        :revive(host) => frontier.revive("host{host}")
      }
    }

    visit(edit frontier, edit now, frontier.size)
    _ = frontier.collect_given_up()
    gained = start - memory_left()
    expect frontier.next(now) is :done
    gained
  })
}

test "however hosts are emptied, they keep no room for items" (changes: List<Change>) {
  policy = Policy { max_tries: 2, down_after: 2 }
  kept = bytes_kept(Page {}, policy, changes)
  expect kept == bytes_kept(0, policy, changes)
  expect kept <= bytes_per_name  // This is the schedule's, which all of the hosts share.
}
