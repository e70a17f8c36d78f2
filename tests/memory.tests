// A frontier's memory follows what it holds now, and not what has passed through it.

import polite { Frontier }
import runtime
import tasks
import ../helpers { at }

const bytes_per_name = 1024  // For each host and each machine.
const bytes_per_item = 256   // For each Int that's waiting.

// The runtime only counts bytes exactly inside a limit.
const counted = tasks.Limits { memory: 1 << 30 }

fn memory_left() -> Int {
  runtime.read(:memory_left) else panic("this runs inside a limit")
}

// Makes up to this many visits, each as soon as it's allowed.
fn visit(edit frontier: Frontier<Int>, edit now: MonotonicTime, count: Int) {
  for _ in 0..count {
    var answer = frontier.next(now)
    if answer is :wait_until(time) {
      now = time
      answer = frontier.next(now)
    }

    :visit(released) = answer else return
    frontier.finish(released.ticket, now, took: 0s)
  }
}

test "a host gives back the memory of the items that have left it" {
  left_over = each(0, 1, 100)
  tasks.isolated(limits: counted, () => {
    var frontier = Frontier<Int>.new(), now = at(0s)
    start = memory_left()
    for item in 0..5000 { frontier.add("a", item) }
    visit(edit frontier, edit now, 5000 - left_over)
    expect start - memory_left() <= bytes_per_name + left_over * bytes_per_item
    expect frontier.size == left_over
  })
}

test "a machine gives back the memory of the hosts that have left it" {
  staying = each(0, 1)
  tasks.isolated(limits: counted, () => {
    var frontier = Frontier<Int>.new()
    start = memory_left()
    for host in 0..200 { frontier.add("host{host}", host) }
    for machine in 0..50 {
      for host in staying * machine..200 { frontier.set_machine("host{host}", "machine{machine}") }
    }

    expect start - memory_left() <= (200 + 50) * bytes_per_name + 200 * bytes_per_item
    expect frontier.size == 200
  })
}
