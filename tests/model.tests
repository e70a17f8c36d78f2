// Compares the frontier with a model that keeps every visit, and searches them all each second.
// Times in the model are whole seconds.

import polite { Frontier, MachineLimits, Policy, Ticket }
import random

const host_count = 5
const machine_count = 3

type Host = Int where 0 <= it < host_count
type Machine = Int where 0 <= it < machine_count
type Small = Int where 0 <= it < 4
type Seconds = Int where 0 <= it < 12

type Step =
  | add(Host, Small)
  | next
  | pass(Small)
  | finish(u8, Small, Seconds)  // Which visit, how long it took, and the pause.
  | set_machine(Host, Machine)
  | set_limits(Machine, Small, Small)  // How many more than one may be open, and the gap.
  | set_crawl_delay(Host, Seconds)

data Waiting { host: Host, item: Int, priority: Int }

data PastVisit {
  host: Host,
  ticket: Ticket,
  started: Int,
  ended: Int? = none,
  rest: Int = 0,
  machines: List<Machine>,
}

type Model {
  now: Int = 0,
  added: Int = 0,
  waiting: List<Waiting> = [],
  visits: List<PastVisit> = [],
  machine_of: Map<Host, Machine> = Map(),
  limits: Map<Machine, (Int, Int)> = Map(),
  crawl_delays: Map<Host, Int> = Map(),
}

const policy = Policy {
  min_rest: 1s,
  rest_factor: 2,
  max_rest: 5s,
  machine_limits: MachineLimits { max_open: 1, gap: 2s },
}

const longest_wait = 20

fn time(seconds: Int) -> MonotonicTime { MonotonicTime.distant_past() + seconds * 1s }

fn Model.allows(self, host: Host, when: Int) -> Bool {
  delay = @crawl_delays.get(host) else 0
  for visit in @visits {
    if visit.host != host { continue }
    ended = visit.ended else return false
    is_latest = not @visits.any(other => other.host == host and other.started > visit.started)
    if when < ended + visit.rest or (is_latest and when < ended + delay) { return false }
  }

  machine = @machine_of.get(host) else return true
  (max_open, gap) = @limits.get(machine) else (1, 2)
  visits = @visits.filter(visit => visit.machines.has(machine))
  visits.count(visit => visit.ended is none) < max_open
    and visits.all(visit => when >= (visit.ended else visit.started) + gap)
}

fn Model.check_next(edit self, edit frontier: Frontier<Int>) {
  answer = frontier.next(time(@now))
  ready = @waiting.filter(each => @allows(each.host, @now))
  if ready.min_by(each => (-each.priority, each.item)) is some(best) {
    :visit(visit) = answer else panic("item {best.item} is ready")
    expect (visit.host, visit.item, visit.priority) == ("host{best.host}", best.item, best.priority)
    @waiting.retain(each => each.item != best.item)
    var machines = List<Machine>()
    if @machine_of.get(best.host) is some(machine) { machines.push(machine) }
    @visits.push(PastVisit { host: best.host, ticket: visit.ticket, started: @now, machines })
    return
  }

  for when in @now..=@now + longest_wait {
    if @waiting.any(each => @allows(each.host, when)) {
      expect answer == :wait_until(time(when))
      return
    }
  }

  expect answer == if @visits.any(visit => visit.ended is none) { :busy } else { :done }
  if answer is :done { expect @waiting.is_empty() }
}

fn Model.check_finish(edit self, edit frontier: Frontier<Int>, index: Int, took: Int, pause: Int) {
  edit visit = @visits[index]
  if visit.ended is not none {
    expect frontier.finish(visit.ticket, time(@now), took * 1s, pause * 1s) fails :not_open
    return
  }

  frontier.finish(visit.ticket, time(@now), took * 1s, pause * 1s)
  visit.ended = max(@now, visit.started + took)
  visit.rest = max((2 * took).clamp(1, 5), pause)
}

fn Model.check_step(edit self, edit frontier: Frontier<Int>, step: Step) {
  match step {
    :add(host, priority) => {
      frontier.add("host{host}", @added, priority)
      @waiting.push(Waiting { host, item: @added, priority })
      @added += 1
    }
    :next => @check_next(edit frontier)
    :pass(seconds) => @now += seconds
    :finish(pick, took, pause) => if not @visits.is_empty() {
      // Most picks are of an open visit, if there is one.
      start = Int(pick) % @visits.size
      offset = if pick < 200 {
        @visits[start..].find_where(each => each.ended is none)
      } else {
        none
      }

      @check_finish(edit frontier, start + (offset else 0), took, pause)
    }
    :set_machine(host, machine) => {
      frontier.set_machine("host{host}", "machine{machine}")
      @machine_of[host] = machine
      for edit visit in @visits {
        if visit.host == host { visit.machines.push(machine) }
      }
    }
    :set_limits(machine, extra, gap) => {
      limits = MachineLimits { max_open: 1 + extra, gap: gap * 1s }
      frontier.set_machine_limits("machine{machine}", limits)
      @limits[machine] = (1 + extra, gap)
    }
    :set_crawl_delay(host, delay) => {
      frontier.set_crawl_delay("host{host}", delay * 1s)
      @crawl_delays[host] = delay
    }
  }

  expect frontier.size == @waiting.size
  expect frontier.open_visits() == @visits.count(visit => visit.ended is none)
}

// Takes the steps, and then empties the frontier.
fn check_run(steps: [Step]) {
  var frontier = Frontier<Int>.new(policy), model = Model {}
  for step in steps { model.check_step(edit frontier, step) }

  while model.visits.count(visit => visit.ended is not none) < model.added {
    model.check_next(edit frontier)
    model.now += 1
    if model.visits.find_where(visit => visit.ended is none) is some(index) {
      model.check_finish(edit frontier, index, 0, 0)
    }
  }

  expect frontier.next(time(model.now)) is :done
}

test "the frontier agrees with the model" (steps: List<Step>) { check_run(steps) }

// Generated lists are short, and spend few of their steps on visits.
test "the frontier agrees with the model on a long, busy run" (seed: u32) {
  var rng = random.new(seed), steps = List<Step>()
  for _ in 0..200 {
    steps.push(match rng.below(20) {
      0..=3 => :add(rng.below(host_count), rng.below(4))
      4..=9 => :next
      10..=12 => :pass(rng.below(4))
      13..=15 => :finish(u8(rng.below(256)), rng.below(4), rng.below(12))
      16..=17 => :set_machine(rng.below(host_count), rng.below(machine_count))
      18 => :set_limits(rng.below(machine_count), rng.below(4), rng.below(4))
      else => :set_crawl_delay(rng.below(host_count), rng.below(12))
    })
  }

  check_run(steps)
}
