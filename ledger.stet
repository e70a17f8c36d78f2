// Records visits, and says when each host and machine may have its next one. The rules of
// politeness are all here, and nothing here depends on items or on their order.

import ./outcome { Outcome, Verdict }
import ./policy { MachineLimits, Policy }

// Stands for the machine of every host that hasn't been given one. It has no limits.
pub const unknown_machine = 0

// Tells a visit from the ledger's others. Another ledger may give out the same id.
pub data VisitId { host: Size, serial: Int, started: MonotonicTime }

pub type FinishError = not_open | negative_duration

FinishError is Shown {
  fn text(self) -> Text {
    match self {
      :not_open => "that visit isn't open"
      :negative_duration => "a visit can't take a negative time"
    }
  }
}

// If a host moves during a visit, there's no telling which machine the visit reached. So it counts
// against all that the host has been on since it started.
pub data OpenVisit {
  serial: Int,
  started: MonotonicTime,
  machines: List<Size>,
  is_forgotten: Bool = false,  // Whether its host has been forgotten since it started.
}

pub data Rest { from: MonotonicTime, length: Duration }
pub type Activity = unvisited | visiting(OpenVisit) | resting(Rest)

pub data Host {
  activity: Activity = :unvisited,
  machine: Size = unknown_machine,
  crawl_delay: Duration = 0s,
  failures: Int = 0,  // How many visits in a row have failed.
  is_down: Bool = false,
}

pub data Machine {
  limits: MachineLimits?,
  open_visits: Int = 0,
  last_used: MonotonicTime? = none,  // The latest start or end of a visit.
}

fn Machine.note_use(edit self, time: MonotonicTime) { @last_used = max(@last_used else time, time) }

fn Machine.enter(edit self, started: MonotonicTime) {
  @open_visits += 1
  @note_use(started)
}

fn Machine.leave(edit self, ended: MonotonicTime) {
  @open_visits -= 1
  @note_use(ended)
}

pub type Ledger {
  pub readonly policy: Policy,
  pub readonly hosts: List<Host> = [],
  pub readonly machines: List<Machine> = [Machine { limits: none }],
  pub readonly next_serial: Int = 0,
  pub readonly open_visits: Int = 0,
}
  claim @machines.size > unknown_machine and @next_serial >= 0
  claim every id, machine in @machines { (machine.limits is none) == (id == unknown_machine) }
  claim every host in @hosts { host.machine < @machines.size }
  // A host has failed no more often than visits have been made, and has none open while it's down.
  claim every host in @hosts {
    0 <= host.failures <= @next_serial
      and if host.activity is :visiting(visit) {
        host.failures <= visit.serial and not host.is_down
      }
  }
  claim every host in @hosts {
    if host.is_down { host.has_reached_limit(@policy) }
  }
  // Nothing counts against a forgotten host while a visit from before is open.
  claim every host in @hosts {
    if host.has_forgotten_visit() { host.failures == 0 }
  }
  // An open visit counts against its host's machine, and against none twice.
  claim every host in @hosts {
    if host.activity is :visiting(visit) {
      visit.serial < @next_serial
        and visit.machines.has(host.machine)
        and (every machine in visit.machines { @was_used_since(machine, visit.started) })
        and every j in 0..visit.machines.size {
          every i in 0..j { visit.machines[i] != visit.machines[j] }
        }
    }
  }
  // The totals and times that are kept for machines cover what their hosts have done, whenever
  // those were grouped.
  claim @open_visits == @hosts.count(host => host.activity is :visiting(_))
  claim every id, machine in @machines {
    machine.open_visits == @hosts.count(host => host.occupies(id))
  }
  claim every host in @hosts {
    if host.last_used() is some(time) { @was_used_since(host.machine, time) }
  }
  // A machine never forgets a use, even if the host has moved away.
  claim every method {
    every id, machine in old @machines {
      if machine.last_used is some(time) { @was_used_since(id, time) }
    }
  }

pub spec fn Host.occupies(self, machine: Int) -> Bool {
  @activity is :visiting(visit) and any each in visit.machines { each == machine }
}

pub spec fn Host.has_reached_limit(self, policy: Policy) -> Bool {
  limit = policy.down_after else return false
  @failures >= limit
}

pub spec fn Host.has_forgotten_visit(self) -> Bool {
  @activity is :visiting(visit) and visit.is_forgotten
}

// The start of the host's open visit, or else the end of its last one.
pub spec fn Host.last_used(self) -> MonotonicTime? {
  match @activity {
    :unvisited => none
    :visiting(visit) => visit.started
    :resting(rest) => rest.from
  }
}

pub spec fn Ledger.was_used_since(self, machine: Int, time: MonotonicTime) -> Bool {
  @machines.get(machine) is some(state) and state.last_used is some(last) and last >= time
}

// A host that hasn't been added yet counts as a new one, so adding it changes nothing.
pub spec fn Ledger.host(self, id: Int) -> Host {
  @hosts.get(id) else Host {
    activity: :unvisited,
    machine: unknown_machine,
    crawl_delay: 0s,
    failures: 0,
    is_down: false,
  }
}

// The same goes for a machine.
pub spec fn Ledger.machine(self, id: Int) -> Machine {
  @machines.get(id) else Machine { limits: @policy.machine_limits, open_visits: 0, last_used: none }
}

pub spec fn Ledger.has_hosts_of(self, before: Ledger, apart_from: Int?) -> Bool {
  every id: Size { apart_from == id or @host(id) == before.host(id) }
}

pub spec fn Ledger.has_machines_of(self, before: Ledger, apart_from: Int?) -> Bool {
  every id: Size { apart_from == id or @machine(id) == before.machine(id) }
}

// Whether all that has changed is this host's activity, its failures and whether it's down, and the
// use of these machines.
pub spec fn Ledger.has_changed_only(self, before: Ledger, host: Size, machines: [Size]) -> Bool {
  @policy == before.policy
    and @hosts.size == before.hosts.size
    and @machines.size == before.machines.size
    and (every id, was in before.hosts {
      @hosts[id]
        == if id == host {
          Host {
            ..was,
            activity: @hosts[id].activity,
            failures: @hosts[id].failures,
            is_down: @hosts[id].is_down,
          }
        } else {
          was
        }
    })
    and every id, was in before.machines {
      @machines[id].limits == was.limits and (machines.has(id) or @machines[id] == was)
    }
}

// Whether just these machines have been used since `before`, and at just this time, if any.
pub spec fn Ledger.has_used(self, before: Ledger, machines: [Size], when: MonotonicTime?) -> Bool {
  every id: Size {
    @machine(id).last_used
      == if when is some(time) and machines.has(id) {
        max(before.machine(id).last_used else time, time)
      } else {
        before.machine(id).last_used
      }
  }
}

// Whether just these machines have one visit fewer open.
pub spec fn Ledger.has_freed(self, before: Ledger, machines: [Size]) -> Bool {
  every id: Size {
    @machine(id).open_visits
      == before.machine(id).open_visits - if machines.has(id) { 1 } else { 0 }
  }
}

// Whether this visit has opened, and counts against its host's machine and no other.
pub spec fn Ledger.has_started(self, before: Ledger, id: VisitId) -> Bool {
  machine = before.host(id.host).machine
  @host(id.host).activity is :visiting(visit)
    and visit.serial == id.serial
    and visit.started == id.started
    and visit.machines == [machine]
    and not visit.is_forgotten
    and @host(id.host).failures == before.host(id.host).failures
    and @host(id.host).is_down == before.host(id.host).is_down
    and @has_changed_only(before, id.host, [machine])
    and @has_used(before, [machine], id.started)
}

// Whether this host's visit has ended and left its machines, and the host rests for its ordinary
// rest or this backoff, whichever is longer.
pub spec fn Ledger.has_finished(
  self,
  before: Ledger,
  id: Size,
  ended: MonotonicTime,
  took: Duration,
  pause: Duration,
  backoff: Duration,
) -> Bool {
  before.host(id).activity is :visiting(visit)
    and @host(id).activity is :resting(rest)
    and rest.from == max(ended, visit.started + took)
    and rest.length == max(@policy.rest_after(took, pause), backoff)
    and @has_changed_only(before, id, visit.machines)
    and @has_used(before, visit.machines, rest.from)
    and @has_freed(before, visit.machines)
}

// Whether only this host has moved, and its open or last visit now counts against this machine as
// well as those that it did.
pub spec fn Ledger.has_moved(self, before: Ledger, id: Size, machine: Size) -> Bool {
  was = before.host(id)
  host = @host(id)
  host == Host { ..was, machine, activity: host.activity }
    and @has_hosts_of(before, apart_from: id)
    and @has_used(before, [machine], was.last_used())
    and if was.activity is :visiting(visit) and not visit.machines.has(machine) {
      host.activity is :visiting(still)
        and still.serial == visit.serial
        and still.started == visit.started
        and still.machines == visit.machines + [machine]
        and still.is_forgotten == visit.is_forgotten
    } else {
      host.activity == was.activity
    }
}

// Whether this host has a new one's settings and no failures, and its open or last visit counts
// against just the real machines that it did. An open one is marked as forgotten. No other host and
// no real machine has changed.
pub spec fn Ledger.has_reset_host(self, before: Ledger, id: Size) -> Bool {
  host = @host(id)
  host.machine == unknown_machine
    and host.crawl_delay == 0s
    and host.failures == 0
    and not host.is_down
    and host.has_forgotten_visit() == (before.host(id).activity is :visiting(_))
    and host.last_used() == before.host(id).last_used()
    and (every machine: Size {
      machine == unknown_machine or host.occupies(machine) == before.host(id).occupies(machine)
    })
    and @has_hosts_of(before, apart_from: id)
    and @has_machines_of(before, apart_from: unknown_machine)
}

// Whether each visit that was open still is, and counts against the machines that it did.
pub spec fn Ledger.keeps_open_visits_of(self, before: Ledger) -> Bool {
  every id, was in before.hosts {
    if was.activity is :visiting(visit) {
      @hosts.get(id) is some(host)
        and host.activity is :visiting(still)
        and still.serial == visit.serial
        and still.started == visit.started
        and every machine in visit.machines { still.machines.has(machine) }
    }
  }
}

pub spec fn Ledger.keeps_rests_of(self, before: Ledger) -> Bool {
  every id, was in before.hosts {
    if was.activity is :resting(_) { @hosts.get(id)?.activity == was.activity }
  }
}

// Whether a visit at this time would crowd neither the host nor its machine. This goes by the
// hosts' own records, and also by the machine's last use, which covers those that have moved away.
pub spec fn Ledger.is_polite(self, id: Size, now: MonotonicTime) -> Bool {
  host = @hosts.get(id) else return false
  has_rested = match host.activity {
    :unvisited => true
    :visiting(_) => false
    :resting(rest) => now >= rest.from + rest.length and now >= rest.from + host.crawl_delay
  }

  limits = @machines.get(host.machine)?.limits else return has_rested
  has_rested
    and @hosts.count(other => other.occupies(host.machine)) < limits.max_open
    and (if @machine(host.machine).last_used is some(time) { now >= time + limits.gap })
    and every other in @hosts {
      if other.machine == host.machine and other.last_used() is some(time) {
        now >= time + limits.gap
      }
    }
}

// The first time that a host's own rest and its own machine allow a visit, or none if one has to
// end first. It calls none of the code that works this out, so that a slip there can't change it.
pub spec fn Ledger.ready_at(self, id: Int) -> MonotonicTime? {
  host = @host(id)
  rested = match host.activity {
    :unvisited => MonotonicTime.distant_past()
    :visiting(_) => return none
    :resting(rest) => max(rest.from + rest.length, rest.from + host.crawl_delay)
  }

  if host.machine == unknown_machine { return rested }
  machine = @machine(host.machine)
  limits = machine.limits else return rested
  if @hosts.count(other => other.occupies(host.machine)) >= limits.max_open { return none }
  if machine.last_used is some(time) { max(rested, time + limits.gap) } else { rested }
}

pub fn Ledger.new(policy: Policy) -> Ledger { Ledger { policy } }

// Returns the new host's id. Ids count up from 0.
pub fn Ledger.add_host(edit self) -> Size {
  @hosts.push(Host {})
  @hosts.size - 1
}

// Returns the new machine's id. Ids count up from `unknown_machine`.
pub fn Ledger.add_machine(edit self) -> Size {
  @machines.push(Machine { limits: @policy.machine_limits })
  @machines.size - 1
}

pub fn Ledger.set_limits(edit self, machine: Size, limits: MachineLimits) {
  require unknown_machine < machine < @machines.size

  @machines[machine].limits = limits
}

pub fn Ledger.set_crawl_delay(edit self, host: Size, delay: Duration) {
  require host < @hosts.size

  @hosts[host].crawl_delay = delay
}

pub fn Ledger.is_down(self, host: Size) -> Bool {
  require host < @hosts.size

  @hosts[host].is_down
}

// Leaves a host up, with no failures. A backoff that has begun is part of its rest, so that stays.
pub fn Ledger.revive(edit self, host: Size) {
  require host < @hosts.size

  @hosts[host].failures = 0
  @hosts[host].is_down = false
}

// Drops a host's machine, crawl delay and failures. Its open visit or its rest stays, since the
// server doesn't forget those.
pub fn Ledger.forget(edit self, host: Size) {
  require host < @hosts.size
  claim @has_reset_host(old self, host)

  @set_machine(host, unknown_machine)
  @set_crawl_delay(host, 0s)
  @revive(host)
  if edit @hosts[host].activity is :visiting(visit) { visit.is_forgotten = true }
}

// Returns whether a host has a visit open that started before the host was last forgotten.
pub fn Ledger.has_forgotten_visit(self, host: Size) -> Bool {
  require host < @hosts.size

  @hosts[host].activity is :visiting(visit) and visit.is_forgotten
}

pub fn Ledger.machine_of(self, host: Size) -> Size {
  require host < @hosts.size
  claim never panics

  @hosts[host].machine
}

// Puts a host on a machine, and counts the host's open or last visit against that machine.
pub fn Ledger.set_machine(edit self, host: Size, machine: Size) {
  require host < @hosts.size and machine < @machines.size
  claim @has_moved(old self, host, machine)
  claim never panics

  @hosts[host].machine = machine
  match edit @hosts[host].activity {
    :unvisited => {}
    :visiting(visit) => if not visit.machines.has(machine) {
      visit.machines.push(machine)
      @machines[machine].enter(visit.started)
    }
    :resting(rest) => @machines[machine].note_use(rest.from)
  }
}

// Returns the time at which a machine's gap ends, or none while it's full.
pub fn Ledger.machine_ready_at(self, machine: Size) -> MonotonicTime? {
  require machine < @machines.size
  claim never panics

  state = @machines[machine]
  limits = state.limits else return MonotonicTime.distant_past()
  if state.open_visits >= limits.max_open { return none }
  if state.last_used is some(time) { time + limits.gap } else { MonotonicTime.distant_past() }
}

// Returns the time at which a host's rest ends, or none while it has a visit open.
pub fn Ledger.host_ready_at(self, host: Size) -> MonotonicTime? {
  require host < @hosts.size
  claim never panics

  match @hosts[host].activity {
    :unvisited => MonotonicTime.distant_past()
    :visiting(_) => none
    :resting(rest) => rest.from + max(rest.length, @hosts[host].crawl_delay)
  }
}

pub fn Ledger.may_start(self, host: Size, now: MonotonicTime) -> Bool {
  require host < @hosts.size

  claim if result { @is_polite(host, now) }
  claim result == (@ready_at(host) is some(time) and time <= now)
  claim if @machine_of(host) == unknown_machine and @is_polite(host, now) { result }

  @host_ready_at(host) is some(rest_end)
    and rest_end <= now
    and @machine_ready_at(@machine_of(host)) is some(gap_end)
    and gap_end <= now
}

pub fn Ledger.start(edit self, host: Size, now: MonotonicTime) -> VisitId {
  require host < @hosts.size and @next_serial < Int.max_value()
  require @may_start(host, now) and not @is_down(host)

  claim result.host == host and result.started == now and @has_started(old self, result)
  claim never panics

  machine = @machine_of(host)
  serial = @next_serial
  @next_serial += 1
  @open_visits += 1
  @hosts[host].activity = :visiting(OpenVisit { serial, started: now, machines: [machine] })
  @machines[machine].enter(now)
  VisitId { host, serial, started: now }
}

// Closes a visit, and begins its host's rest. Returns the machines that it counted against.
pub fn Ledger.finish(
  edit self,
  visit_id: VisitId,
  ended: MonotonicTime,
  took: Duration,
  pause: Duration,
  outcome: Outcome,
) -> ignorable List<Size> fails FinishError {
  claim succeeds == ((old self).open_visit(visit_id) is not none and took >= 0s)
  claim if fails { identical(self, old self) }
  claim if succeeds and (old self).open_visit(visit_id) is some(visit) {
    failures = match outcome {
      :success | :forgotten_failure => 0
      :failure | :spared_failure => old @hosts[visit_id.host].failures + 1
    }

    backoff = match outcome {
      :success => 0s
      :failure | :spared_failure => @policy.backoff_after(failures)
      :forgotten_failure => @policy.first_backoff
    }

    state = @hosts[visit_id.host]
    result == visit.machines
      and @has_finished(old self, visit_id.host, ended, took, pause, backoff)
      and state.failures == failures
      and state.is_down == (outcome is :failure and state.has_reached_limit(@policy))
  }

  visit = @open_visit(visit_id) else fail :not_open
  if took < 0s { fail :negative_duration }

  // A caller who passes a reading of the clock from before the visit mustn't shorten the rest.
  end = max(ended, visit.started + took)
  edit host = @hosts[visit_id.host]
  Verdict { failures, is_down, backoff } = outcome.verdict(host.failures, @policy)
  host.failures = failures
  host.is_down = is_down
  host.activity =
    :resting(Rest { from: end, length: max(@policy.rest_after(took, pause), backoff) })
  @open_visits -= 1
  for at, machine in visit.machines {
    invariant every id, before in old @machines {
      @machines[id]
        == if visit.machines[..at].has(id) {
          Machine {
            ..before,
            open_visits: before.open_visits - 1,
            last_used: max(before.last_used else end, end),
          }
        } else {
          before
        }
    }

    @machines[machine].leave(end)
  }

  visit.machines
}

pub fn Ledger.open_visit(self, visit_id: VisitId) -> OpenVisit? {
  :visiting(visit) = (try @hosts.get(visit_id.host)).activity else return none
  if visit.serial == visit_id.serial and visit.started == visit_id.started { visit } else { none }
}
