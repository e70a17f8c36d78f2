// Records visits, and says when each host may have its next one. The rules of politeness are all
// here, and nothing here depends on items or on their order.

import ./policy { Policy }

// Identifies an open visit. It's only meaningful to the frontier that it came from.
pub type Ticket { internal readonly host: Size, serial: Int }

pub Ticket is Equal

pub type FinishError = not_open | negative_duration

FinishError is Shown {
  fn text(self) -> Text {
    match self {
      :not_open => "that visit isn't open"
      :negative_duration => "a visit can't take a negative time"
    }
  }
}

type OpenVisit { serial: Int, started: MonotonicTime }
type Rest { from: MonotonicTime, length: Duration }
type Activity = unvisited | visiting(OpenVisit) | resting(Rest)
type Host { activity: Activity = :unvisited }

pub type Ledger {
  policy: Policy,
  hosts: List<Host> = [],
  next_serial: Int = 0,
  pub readonly open_visits: Int = 0,
}

pub fn Ledger.new(policy: Policy) -> Ledger { Ledger { policy } }

// Returns the new host's id. Ids count up from 0.
pub fn Ledger.add_host(edit self) -> Size {
  @hosts.push(Host {})
  @hosts.size - 1
}

// Returns the time at which a host's rest ends, or none while it has a visit open.
pub fn Ledger.host_ready_at(self, host: Size) -> MonotonicTime? {
  match @hosts[host].activity {
    :unvisited => MonotonicTime.distant_past()
    :visiting(_) => none
    :resting(rest) => rest.from + rest.length
  }
}

pub fn Ledger.may_start(self, host: Size, now: MonotonicTime) -> Bool {
  @host_ready_at(host) is some(ready_at) and ready_at <= now
}

pub fn Ledger.start(edit self, host: Size, now: MonotonicTime) -> Ticket {
  require @may_start(host, now)

  serial = @next_serial
  @next_serial += 1
  @open_visits += 1
  @hosts[host].activity = :visiting(OpenVisit { serial, started: now })
  Ticket { host, serial }
}

// Closes a visit, and begins its host's rest.
pub fn Ledger.finish(
  edit self,
  ticket: Ticket,
  ended: MonotonicTime,
  took: Duration,
  pause: Duration,
) fails FinishError {
  visit = @open_visit(ticket) else fail :not_open
  if took < 0s { fail :negative_duration }

  // A caller who passes a reading of the clock from before the visit mustn't shorten the rest.
  end = max(ended, visit.started + took)
  @hosts[ticket.host].activity =
    :resting(Rest { from: end, length: @policy.rest_after(took, pause) })
  @open_visits -= 1
}

fn Ledger.open_visit(self, ticket: Ticket) -> OpenVisit? {
  :visiting(visit) = (try @hosts.get(ticket.host)).activity else return none
  if visit.serial == ticket.serial { visit } else { none }
}
