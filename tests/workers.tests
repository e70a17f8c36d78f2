// Several workers share a frontier, and the servers that they visit look for crowding.

import polite {
  FinishError, Frontier, GiveUpReason, GivenUp, MachineLimits, Next, Policy, Refused, Ticket, Visit,
}
import sim
import tasks

const worker_count = 5
const pages = 3
const min_rest = 50ms
const gap = 10ms
const first_backoff = 80ms
const hosts: List<Text> = ["a", "b", "c", "alone"]

shared port Work = Dispatcher { next, finish, finish_failed, collect, resubscribe, dropped }
shared port Web = Servers { arrive, leave, served }

type Dispatcher {
  frontier: Frontier<Int>,
  forgotten: Set<Text> = Set(),  // The hosts that have been forgotten since their last release.
  dropped_pages: List<(Text, Int)> = [],  // Those that failed on such a host.
}

fn Dispatcher.next(edit self) -> Next<Int> {
  answer = @frontier.next(Clock.monotonic())
  if answer is :visit(visit) { @forgotten.swap_remove(visit.host) }
  answer
}

fn Dispatcher.finish(edit self, ticket: Ticket, took: Duration) fails FinishError {
  @frontier.finish(ticket, Clock.monotonic(), took)
}

fn Dispatcher.finish_failed(edit self, visit: Visit<Int>, took: Duration) fails Refused<Int> {
  @frontier.finish_failed(visit.ticket, visit.item, Clock.monotonic(), took)
  if @forgotten.has(visit.host) { @dropped_pages.push((visit.host, visit.item)) }
}

fn Dispatcher.dropped(self) -> List<(Text, Int)> { @dropped_pages }

fn Dispatcher.collect(edit self) -> List<GivenUp<Int>> { @frontier.collect_given_up() }

// Forgets a host, and at once gives it its machine and its waiting pages again.
fn Dispatcher.resubscribe(edit self, host: Str) {
  forgotten = @frontier.forget(host)
  @forgotten.add(host)
  if host != "alone" { @frontier.set_machine(host, "shared") }
  for page in forgotten { @frontier.add(host, page.item) }
}

type Servers {
  refusals: Map<Text, Int> = Map(),  // How many of its first visits each host refuses.
  backoffs: Map<Text, Duration> = Map(),
  open: Set<Text> = Set(),
  last_ends: Map<Text, MonotonicTime> = Map(),
  pages: List<(Text, Int)> = [],
}

// Returns whether the page was served.
fn Servers.arrive(edit self, host: Str, page: Int) -> Bool {
  expect @open.add(host)
  expect @open.count(each => each != "alone") <= 2
  if @last_ends.get(host) is some(end) {
    expect Clock.monotonic() - end >= (@backoffs.get(host) else min_rest)
  }

  if edit @refusals.get(host) is some(left) and left > 0 {
    left -= 1
    @backoffs[host] = if @backoffs.get(host) is some(last) { last * 2 } else { first_backoff }
    return false
  }

  @backoffs.swap_remove(host)
  @pages.push((host, page))
  true
}

fn Servers.leave(edit self, host: Str) {
  @open.swap_remove(host)
  @last_ends[host] = Clock.monotonic()
}

fn Servers.served(self) -> List<(Text, Int)> { @pages }

fn work() {
  loop {
    match Work.next() {
      :visit(visit) => {
        began = Clock.monotonic()
        is_served = Web.arrive(visit.host, visit.item)
        _ = tasks.sleep(Sim.below(100) * 1ms)
        Web.leave(visit.host)
        took = Clock.monotonic() - began
        if is_served { Work.finish(visit.ticket, took) } else { Work.finish_failed(visit, took) }
      }
      :wait_until(time) => _ = tasks.sleep(time - Clock.monotonic())
      :busy => _ = tasks.sleep(gap)
      :done => return
    }
  }
}

// Returns each page of each host, in sorted order.
fn all_pages() -> List<(Text, Int)> {
  hosts.flat_map(host => List.filled_by(pages, page => (host, page))).sorted()
}

// Every page is waiting, and all of the hosts but one share a machine.
fn new_dispatcher() -> Dispatcher {
  machine_limits = MachineLimits { max_open: 2, gap }
  var frontier =
    Frontier<Int>.new(Policy { min_rest, rest_factor: 0, machine_limits, first_backoff })
  for host in hosts {
    if host != "alone" { frontier.set_machine(host, "shared") }
    for page in 0..pages { frontier.add(host, page) }
  }

  Dispatcher { frontier }
}

test "workers that run at once crowd no server, and fetch each page once" {
  with Work = new_dispatcher(), Web = Servers {} {
    simulate(only: [], () => tasks.each_index(worker_count, _ => work()))
    expect Web.served().sorted() == all_pages()
  }
}

test "workers that run at once back off from failing servers, and lose only a dead one's pages" {
  servers = Servers { refusals: Map.of_pairs([("a", Int.max_value()), ("b", 4)]) }
  with Work = new_dispatcher(), Web = take servers {
    simulate(only: [], () => tasks.each_index(worker_count, _ => work()))
    expect Web.served().sorted() == all_pages().filter(((host, _)) => host != "a")
    expect Work.collect().map(lost => (lost.host, lost.item)).sorted()
      == all_pages().filter(((host, _)) => host == "a")
  }
}

fn keep_resubscribing() {
  for _ in 0..20 {
    _ = tasks.sleep(Sim.below(40) * 1ms)
    Work.resubscribe(hosts[Sim.below(hosts.size)])
  }
}

test "forgetting hosts while workers run crowds no server, and loses or repeats no page" {
  servers = Servers { refusals: Map.of_pairs([("a", 1), ("alone", 1)]) }
  with Work = new_dispatcher(), Web = take servers {
    simulate(only: [], () => tasks.each_index(1 + worker_count, task => {
      if task == 0 { keep_resubscribing() } else { work() }
    }))

    dropped = Work.dropped()
    expect (Web.served() + dropped).sorted() == all_pages()
    expect Work.collect().map(lost => ((lost.host, lost.item), lost.reason))
      == dropped.map(page => (page, GiveUpReason.host_forgotten))
  }
}
