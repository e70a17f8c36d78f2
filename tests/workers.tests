// Several workers share a frontier, and the servers that they visit look for crowding.

import polite { FinishError, Frontier, MachineLimits, Next, Policy, Ticket }
import sim
import tasks

const pages = 3
const min_rest = 50ms
const gap = 10ms
const hosts: List<Text> = ["a", "b", "c", "alone"]

shared port Work = Dispatcher { next, finish }
shared port Web = Servers { arrive, leave, served }

type Dispatcher { frontier: Frontier<Int> }

fn Dispatcher.next(edit self) -> Next<Int> { @frontier.next(Clock.monotonic()) }

fn Dispatcher.finish(edit self, ticket: Ticket, took: Duration) fails FinishError {
  @frontier.finish(ticket, Clock.monotonic(), took)
}

type Servers {
  open: Set<Text> = Set(),
  last_ends: Map<Text, MonotonicTime> = Map(),
  pages: List<(Text, Int)> = [],
}

fn Servers.arrive(edit self, host: Str, page: Int) {
  expect @open.add(host)
  expect @open.count(each => each != "alone") <= 2
  if @last_ends.get(host) is some(end) { expect Clock.monotonic() - end >= min_rest }
  @pages.push((host, page))
}

fn Servers.leave(edit self, host: Str) {
  @open.swap_remove(host)
  @last_ends[host] = Clock.monotonic()
}

fn Servers.served(self) -> List<(Text, Int)> { @pages }

fn work() {
  loop {
    match Work.next() {
      :visit(visit) => {
        began = Clock.monotonic()
        Web.arrive(visit.host, visit.item)
        _ = tasks.sleep(Sim.below(100) * 1ms)
        Web.leave(visit.host)
        Work.finish(visit.ticket, Clock.monotonic() - began)
      }
      :wait_until(time) => _ = tasks.sleep(time - Clock.monotonic())
      :busy => _ = tasks.sleep(gap)
      :done => return
    }
  }
}

test "workers that run at once crowd no server, and fetch each page once" {
  limits = MachineLimits { max_open: 2, gap }
  var frontier = Frontier<Int>.new(Policy { min_rest, rest_factor: 0, machine_limits: limits })
  var expected = List<(Text, Int)>()
  for host in hosts {
    if host != "alone" { frontier.set_machine(host, "shared") }
    for page in 0..pages {
      frontier.add(host, page)
      expected.push((host, page))
    }
  }

  with Work = Dispatcher { frontier }, Web = Servers {} {
    simulate(only: [], () => tasks.each_index(5, _ => work()))
    expect Web.served().sorted() == expected.sorted()
  }
}
