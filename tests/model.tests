// Compares the frontier with a model that keeps every visit, and searches them all each second.
// Times in the model are whole seconds.

import polite {
  FinishError, Forgotten, Frontier, GiveUpReason, GivenUp, MachineLimits, Policy, Ticket,
}
import random

const host_count = 5
const machine_count = 3

type Host = Int where 0 <= it < host_count
type Machine = Int where 0 <= it < machine_count
type Small = Int where 0 <= it < 4
type Skew = Int where -2 <= it <= 2
type Took = Int where -1 <= it < 4
type Pause = Int where -2 <= it < 12
type RestRange = Int where 0 <= it < 6
type BackoffRange = Int where 0 <= it < 10
type Allowance = Int where 1 <= it <= 4

type Step =
  | add(Host, Small)
  | next(Small)  // How far behind the caller's reading of the clock is.
  | pass(Small)
  | finish(u8, Report)  // The number picks a visit.
  | set_machine(Host, Machine)
  | set_limits(Machine, Limits)
  | set_crawl_delay(Host, Pause)
  | revive(Host)
  | forget(Host)
  | collect
  | spell(Spelling)  // How the calls that follow write their names.

type Spelling = plain | capitals | final_dot | capitals_and_dots

data Report { clock_error: Skew = 0, took: Took = 0, pause: Pause = 0, is_failure: Bool = false }
data Limits { extra_open: Small, gap: Small }  // One visit may be open, and this many more.

// A policy. Its longest rest, if it has one, is `rest_range` more than its shortest, and its
// longest backoff is `backoff_range` more than its first.
data Rules {
  min_rest: Small,
  rest_factor: Small,
  rest_range: RestRange?,
  limits: Limits,
  first_backoff: Small,
  backoff_range: BackoffRange,
  max_tries: Allowance,
  down_after: Allowance?,
}

data Waiting { host: Host, item: Int, priority: Int }

data PastVisit {
  host: Host,
  item: Int,
  priority: Int,
  ticket: Ticket,
  started: Int,
  ended: Int? = none,
  rest: Int = 0,
  machines: List<Machine>,
  is_forgotten: Bool = false,  // Whether its host has been forgotten since it started.
}

type Model {
  rules: Rules,
  spelling: Spelling = :plain,
  now: Int = 0,
  latest_asked: Int = 0,
  added: Int = 0,
  waiting: List<Waiting> = [],  // In the order that they began to wait.
  given_up: List<GivenUp<Int>> = [],
  gone: List<Int> = [],  // The items that have succeeded, or been collected or forgotten.
  visits: List<PastVisit> = [],
  machine_of: Map<Host, Machine> = Map(),
  limits: Map<Machine, Limits> = Map(),
  crawl_delays: Map<Host, Int> = Map(),
  failures: List<Int> = List.filled(host_count, 0),
  down: Set<Host> = Set(),
}

const longest_wait = 20

fn time(seconds: Int) -> MonotonicTime { MonotonicTime.distant_past() + seconds * 1s }

fn Limits.real(self) -> MachineLimits {
  MachineLimits { max_open: 1 + @extra_open, gap: @gap * 1s }
}

fn Rules.policy(self) -> Policy {
  Policy {
    min_rest: @min_rest * 1s,
    rest_factor: @rest_factor,
    max_rest: @rest_range.map(range => (@min_rest + range) * 1s),
    machine_limits: @limits.real(),
    first_backoff: @first_backoff * 1s,
    max_backoff: (@first_backoff + @backoff_range) * 1s,
    max_tries: @max_tries,
    down_after: @down_after,
  }
}

fn Rules.rest(self, report: Report) -> Int {
  var rest = max(@rest_factor * report.took, @min_rest)
  if @rest_range is some(range) { rest = min(rest, @min_rest + range) }
  max(rest, report.pause)
}

fn Rules.backoff(self, failures: Int) -> Int {
  var backoff: Int = @first_backoff
  for _ in 1..failures { backoff = min(2 * backoff, @first_backoff + @backoff_range) }
  backoff
}

fn Model.tries(self, item: Int) -> Int { @visits.count(visit => visit.item == item) }

fn Model.give_up(edit self, lost: Waiting, reason: GiveUpReason) {
  Waiting { host, item, priority } = lost
  @given_up.push(GivenUp { host: "host{host}", item, priority, tries: @tries(item), reason })
}

fn Model.note_failure(edit self, visit: PastVisit) {
  host = visit.host
  failed = Waiting { host, item: visit.item, priority: visit.priority }
  if visit.is_forgotten { return @give_up(failed, :host_forgotten) }

  @failures[host] += 1
  is_spared =
    @tries(failed.item) > 1 and @waiting.any(each => each.host == host and @tries(each.item) == 0)
  if @rules.down_after is some(limit) and @failures[host] >= limit and not is_spared {
    @down.add(host)
  }

  if @tries(failed.item) == @rules.max_tries {
    @give_up(failed, :out_of_tries)
  } else if @down.has(host) {
    @give_up(failed, :host_down)
  } else {
    @waiting.push(failed)
  }

  if not @down.has(host) { return }
  for other in @waiting.sorted_by(each => -each.priority) {
    if other.host == host { @give_up(other, :host_down) }
  }

  @waiting.retain(each => each.host != host)
}

fn Model.spelled(self, name: Str) -> Text {
  match @spelling {
    :plain => name
    :capitals => name.upper_ascii()
    :final_dot => "{name}."
    :capitals_and_dots => "{name.upper_ascii()}.."
  }
}

fn Model.allows(self, host: Host, when: Int) -> Bool {
  delay = @crawl_delays.get(host) else 0
  for index, visit in @visits {
    if visit.host != host { continue }
    ended = visit.ended else return false
    is_latest = not @visits[index + 1..].any(other => other.host == host)
    if when < ended + visit.rest or (is_latest and when < ended + delay) { return false }
  }

  machine = @machine_of.get(host) else return true
  limits = @limits.get(machine) else @rules.limits
  visits = @visits.filter(visit => visit.machines.has(machine))
  visits.count(visit => visit.ended is none) <= limits.extra_open
    and visits.all(visit => when >= (visit.ended else visit.started) + limits.gap)
}

fn Model.check_next(edit self, edit frontier: Frontier<Int>, behind: Int = 0) {
  answer = frontier.next(time(@now - behind))
  @latest_asked = max(@latest_asked, @now - behind)
  ready = @waiting.filter(each => @allows(each.host, @latest_asked))
  if ready.sorted_by(each => -each.priority).first() is some(best) {
    :visit(visit) = answer else panic("item {best.item} is ready")
    expect (visit.host, visit.item, visit.priority) == ("host{best.host}", best.item, best.priority)
    expect visit.try_number == @tries(best.item) + 1 and visit.try_number <= @rules.max_tries
    @waiting.retain(each => each.item != best.item)
    var machines = List<Machine>()
    if @machine_of.get(best.host) is some(machine) { machines.push(machine) }
    @visits.push(PastVisit {
      host: best.host,
      item: best.item,
      priority: best.priority,
      ticket: visit.ticket,
      started: @latest_asked,
      machines,
    })

    return
  }

  for when in @latest_asked..=@now + longest_wait {
    if @waiting.any(each => @allows(each.host, when)) {
      expect answer == :wait_until(time(when))
      return
    }
  }

  expect answer == if @visits.any(visit => visit.ended is none) { :busy } else { :done }
  if answer is :done { expect @waiting.is_empty() }
}

fn send(edit frontier: Frontier<Int>, visit: PastVisit, ended: Int, report: Report)
    fails FinishError {
  (took, pause) = (report.took * 1s, report.pause * 1s)
  if not report.is_failure {
    return frontier.finish(visit.ticket, time(ended), took, pause)
  }

  frontier.finish_failed(visit.ticket, visit.item, time(ended), took, pause) catch refusal {
    expect refusal.item == visit.item
    fail refusal.reason
  }
}

fn Model.check_finish(edit self, edit frontier: Frontier<Int>, index: Int, report: Report) {
  visit = @visits[index]
  ended = @now + report.clock_error
  if visit.ended is not none {
    expect send(edit frontier, visit, ended, report) fails :not_open
  } else if report.took < 0 {
    expect send(edit frontier, visit, ended, report) fails :negative_duration
  } else {
    send(edit frontier, visit, ended, report)
    var rest = @rules.rest(report)
    if report.is_failure {
      @note_failure(visit)
      backoff = if visit.is_forgotten {
        @rules.first_backoff
      } else {
        @rules.backoff(@failures[visit.host])
      }

      rest = max(rest, backoff)
    } else {
      @failures[visit.host] = 0
      @gone.push(visit.item)
    }

    @visits[index] = PastVisit { ..visit, ended: max(ended, visit.started + report.took), rest }
  }
}

// The host's visits stay on record, so its later items still wait for them.
fn Model.check_forget(edit self, edit frontier: Frontier<Int>, host: Host) {
  leaving = @waiting.filter(each => each.host == host).sorted_by(each => -each.priority)
  expect frontier.forget(@spelled("host{host}")) == leaving.map(each => Forgotten {
    item: each.item,
    priority: each.priority,
    tries: @tries(each.item),
  })

  for each in leaving { @gone.push(each.item) }
  @waiting.retain(each => each.host != host)
  for edit visit in @visits {
    if visit.host == host { visit.is_forgotten = true }
  }

  @machine_of.swap_remove(host)
  @crawl_delays.swap_remove(host)
  @failures[host] = 0
  @down.swap_remove(host)
}

fn Model.check_step(edit self, edit frontier: Frontier<Int>, step: Step) {
  match step {
    :add(host, priority) => {
      frontier.add(@spelled("host{host}"), @added, priority)
      added = Waiting { host, item: @added, priority }
      if @down.has(host) { @give_up(added, :host_down) } else { @waiting.push(added) }
      @added += 1
    }
    :next(behind) => @check_next(edit frontier, behind)
    :pass(seconds) => @now += seconds
    :finish(pick, report) => if not @visits.is_empty() {
      // Most picks are of an open visit, if there is one.
      start = Int(pick) % @visits.size
      offset = if pick < 200 {
        @visits[start..].find_where(each => each.ended is none)
      } else {
        none
      }

      @check_finish(edit frontier, start + (offset else 0), report)
    }
    :set_machine(host, machine) => {
      frontier.set_machine(@spelled("host{host}"), @spelled("machine{machine}"))
      @machine_of[host] = machine
      for edit visit in @visits {
        if visit.host == host { visit.machines.push(machine) }
      }
    }
    :set_limits(machine, limits) => {
      frontier.set_machine_limits(@spelled("machine{machine}"), limits.real())
      @limits[machine] = limits
    }
    :set_crawl_delay(host, delay) => {
      frontier.set_crawl_delay(@spelled("host{host}"), delay * 1s)
      @crawl_delays[host] = delay
    }
    :revive(host) => {
      frontier.revive(@spelled("host{host}"))
      @failures[host] = 0
      @down.swap_remove(host)
    }
    :forget(host) => @check_forget(edit frontier, host)
    :collect => {
      collected = frontier.collect_given_up()
      expect collected == @given_up
      for lost in collected { @gone.push(lost.item) }
      @given_up.clear()
    }
    :spell(spelling) => @spelling = spelling
  }

  expect frontier.size == @waiting.size
  expect frontier.open_visits() == @visits.count(visit => visit.ended is none)
  for host in 0..host_count {
    expect frontier.is_down(@spelled("host{host}")) == @down.has(host)
  }
}

// Takes the steps, and then empties the frontier.
fn check_run(rules: Rules, steps: [Step]) {
  var frontier = Frontier<Int>.new(rules.policy()), model = Model { rules }
  for step in steps { model.check_step(edit frontier, step) }

  while model.gone.size + model.given_up.size < model.added {
    model.check_next(edit frontier)
    model.now += 1
    if model.visits.find_where(visit => visit.ended is none) is some(index) {
      model.check_finish(edit frontier, index, Report {})
    }
  }

  expect frontier.next(time(model.now)) is :done
  model.check_step(edit frontier, :collect)
  expect model.gone.sorted() == List.filled_by(model.added, item => item)
}

test "the frontier agrees with the model" (rules: Rules, steps: List<Step>) {
  check_run(rules, steps)
}

fn random_limits(edit rng: random.Rng) -> Limits {
  Limits { extra_open: if rng.below(2) == 0 { 0 } else { rng.below(4) }, gap: rng.below(4) }
}

// Of every three reports, about `failing` are of failures.
fn random_step(edit rng: random.Rng, failing: Small) -> Step {
  match rng.below(25) {
    0..=3 => :add(rng.below(host_count), rng.below(4))
    4..=8 => :next(0)
    9 => :next(rng.below(4))
    10..=12 => :pass(rng.below(4))
    13..=15 => :finish(u8(rng.below(256)), Report {
      clock_error: rng.below(5) - 2,
      took: rng.below(5) - 1,
      pause: rng.below(14) - 2,
      is_failure: rng.below(3) < failing,
    })
    16..=17 => :set_machine(rng.below(host_count), rng.below(machine_count))
    18 => :set_limits(rng.below(machine_count), random_limits(edit rng))
    19 => :set_crawl_delay(rng.below(host_count), rng.below(14) - 2)
    20 => :revive(rng.below(host_count))
    21 => :collect
    22 => :forget(rng.below(host_count))
    else => :spell(Spelling.all[rng.below(Spelling.all.size)])
  }
}

// Generated lists are short, and spend few of their steps on visits.
test "the frontier agrees with the model on a long, busy run" (
  rules: Rules,
  failing: Small,
  seed: u32,
) {
  var rng = random.new(seed)
  check_run(rules, List.filled_by(240, _ => random_step(edit rng, failing)))
}
