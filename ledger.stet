// Records visits, and says when each host and machine may have its next one. The rules of
// politeness are all here, and nothing here depends on items or on their order.

import ./policy { MachineLimits, Policy }

// Stands for the machine of every host that hasn't been given one. It has no limits.
pub const unknown_machine = 0

// Identifies an open visit. It's only meaningful to the frontier that it came from.
pub type Ticket { internal readonly host: Size, serial: Int }

pub Ticket is Equal

pub type FinishError = not_open | negative_duration

FinishError is Shown {
  fn text(self) -> Text {
    match self {
      :not_open => "that visit isn't open"
      :negative_duration => "a visit can't take a negative time"
    }
  }
}

// If a host moves during a visit, there's no telling which machine the visit reached. So it counts
// against all that the host has been on since it started.
type OpenVisit { serial: Int, started: MonotonicTime, machines: List<Size> }

type Rest { from: MonotonicTime, length: Duration }
type Activity = unvisited | visiting(OpenVisit) | resting(Rest)

type Host {
  activity: Activity = :unvisited,
  machine: Size = unknown_machine,
  crawl_delay: Duration = 0s,
}

type Machine {
  limits: MachineLimits?,
  open_visits: Int = 0,
  last_used: MonotonicTime? = none,  // The latest start or end of a visit.
}

fn Machine.note_use(edit self, time: MonotonicTime) { @last_used = max(@last_used else time, time) }

fn Machine.enter(edit self, started: MonotonicTime) {
  @open_visits += 1
  @note_use(started)
}

fn Machine.leave(edit self, ended: MonotonicTime) {
  @open_visits -= 1
  @note_use(ended)
}

pub type Ledger {
  policy: Policy,
  hosts: List<Host> = [],
  machines: List<Machine> = [Machine { limits: none }],
  next_serial: Int = 0,
  pub readonly open_visits: Int = 0,
}

pub fn Ledger.new(policy: Policy) -> Ledger { Ledger { policy } }

// Returns the new host's id. Ids count up from 0.
pub fn Ledger.add_host(edit self) -> Size {
  @hosts.push(Host {})
  @hosts.size - 1
}

// Returns the new machine's id. Ids count up from `unknown_machine`.
pub fn Ledger.add_machine(edit self) -> Size {
  @machines.push(Machine { limits: @policy.machine_limits })
  @machines.size - 1
}

pub fn Ledger.set_limits(edit self, machine: Size, limits: MachineLimits) {
  @machines[machine].limits = limits
}

pub fn Ledger.set_crawl_delay(edit self, host: Size, delay: Duration) {
  @hosts[host].crawl_delay = delay
}

pub fn Ledger.machine_of(self, host: Size) -> Size { @hosts[host].machine }

// Puts a host on a machine, and counts the host's open or last visit against that machine.
pub fn Ledger.set_machine(edit self, host: Size, machine: Size) {
  @hosts[host].machine = machine
  match edit @hosts[host].activity {
    :unvisited => {}
    :visiting(visit) => if not visit.machines.has(machine) {
      visit.machines.push(machine)
      @machines[machine].enter(visit.started)
    }
    :resting(rest) => @machines[machine].note_use(rest.from)
  }
}

// Returns the time at which a machine's gap ends, or none while it's full.
pub fn Ledger.machine_ready_at(self, machine: Size) -> MonotonicTime? {
  state = @machines[machine]
  limits = state.limits else return MonotonicTime.distant_past()
  if state.open_visits >= limits.max_open { return none }
  if state.last_used is some(time) { time + limits.gap } else { MonotonicTime.distant_past() }
}

// Returns the time at which a host's rest ends, or none while it has a visit open.
pub fn Ledger.host_ready_at(self, host: Size) -> MonotonicTime? {
  match @hosts[host].activity {
    :unvisited => MonotonicTime.distant_past()
    :visiting(_) => none
    :resting(rest) => rest.from + max(rest.length, @hosts[host].crawl_delay)
  }
}

pub fn Ledger.may_start(self, host: Size, now: MonotonicTime) -> Bool {
  @host_ready_at(host) is some(rest_end)
    and rest_end <= now
    and @machine_ready_at(@machine_of(host)) is some(gap_end)
    and gap_end <= now
}

pub fn Ledger.start(edit self, host: Size, now: MonotonicTime) -> Ticket {
  require @may_start(host, now)

  serial = @next_serial
  @next_serial += 1
  @open_visits += 1
  machine = @machine_of(host)
  @hosts[host].activity = :visiting(OpenVisit { serial, started: now, machines: [machine] })
  @machines[machine].enter(now)
  Ticket { host, serial }
}

// Closes a visit, and begins its host's rest. Returns the machines that it counted against.
pub fn Ledger.finish(
  edit self,
  ticket: Ticket,
  ended: MonotonicTime,
  took: Duration,
  pause: Duration,
) -> ignorable List<Size> fails FinishError {
  visit = @open_visit(ticket) else fail :not_open
  if took < 0s { fail :negative_duration }

  // A caller who passes a reading of the clock from before the visit mustn't shorten the rest.
  end = max(ended, visit.started + took)
  @hosts[ticket.host].activity =
    :resting(Rest { from: end, length: @policy.rest_after(took, pause) })
  @open_visits -= 1
  for machine in visit.machines { @machines[machine].leave(end) }
  visit.machines
}

fn Ledger.open_visit(self, ticket: Ticket) -> OpenVisit? {
  :visiting(visit) = (try @hosts.get(ticket.host)).activity else return none
  if visit.serial == ticket.serial { visit } else { none }
}
