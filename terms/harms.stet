// The terms that only proved.stet uses. It takes a caller's side, so these go by names, tickets and
// visits.

part of polite

// --- Names ---

internal spec fn is_same_name(a: Str, b: Str) -> Bool { canonical(a) == canonical(b) }

internal spec fn Visit.is_to(self, host: Str) -> Bool { @host == canonical(host) }

// --- Where an item is ---

internal spec fn Frontier.has_waiting(self, host: Str, item: Item) -> Bool {
  id = @host_names.position(canonical(host)) else return false
  @waiting_count(id, item) > 0
}

// Whether this host's item has been given up, and not yet collected.
internal spec fn Frontier.awaits_collection(self, host: Str, item: Item) -> Bool {
  any lost in @given_up { lost.host == canonical(host) and identical(lost.item, item) }
}

internal spec fn Frontier.given_up_since(self, before: Frontier<Item>) -> [GivenUp<Item>] {
  @given_up[min(before.given_up.size, @given_up.size)..]
}

// Whether the frontier still has the priority and the try that it gave with this visit.
internal spec fn Frontier.remembers(self, visit: Visit<Item>) -> Bool {
  @last_attempt(visit.ticket.id.host)
    == Attempt { priority: visit.priority, try_number: visit.try_number }
}

// Whether a visit's item is waiting or given up, with its priority, and with that try counted.
internal spec fn Frontier.has_back(self, visit: Visit<Item>) -> Bool {
  (any entry in @backlog(visit.ticket.id.host) {
    identical(entry.item, visit.item)
      and entry.rank.priority() == visit.priority
      and entry.tries == visit.try_number
  })
    or any lost in @given_up {
      identical(lost.item, visit.item)
        and lost.host == visit.host
        and lost.priority == visit.priority
        and lost.tries == visit.try_number
    }
}

// --- Failures and backoffs ---

internal spec fn Frontier.first_backoff(self) -> Duration { @ledger.policy.first_backoff }

// Whether the host that a ticket names can have no visit before this time.
internal spec fn Frontier.is_closed_until(self, ticket: Ticket, time: MonotonicTime) -> Bool {
  ticket.id.host < @host_names.size
    and @host_names.key_at(ticket.id.host) == ticket.host_name
    and (@schedule.now >= time
      or (@ledger.host(ticket.id.host).activity is :resting(rest)
        and rest.from + rest.length >= time))
}

// Whether this ticket's visit is to the same host as the other's, and started before this time.
internal spec fn Ticket.revisits_before(self, other: Ticket, time: MonotonicTime) -> Bool {
  @host_name == other.host_name and @id.started < time
}

// Whether this ticket's visit was an item's first try on this host, which is now down.
internal spec fn Frontier.went_down_on_first_try(
  self,
  before: Frontier<Item>,
  host: Str,
  ticket: Ticket,
) -> Bool {
  before.is_open(ticket)
    and ticket.host_name == host
    and before.last_attempt(ticket.id.host).try_number == 1
    and @ledger.host(ticket.id.host).is_down
}

// --- A host that's forgotten during a visit ---

// Whether this ticket's visit is open, and is to this host.
internal spec fn Frontier.is_visiting(self, host: Str, ticket: Ticket) -> Bool {
  @is_open(ticket) and @host_names.position(canonical(host)) == ticket.id.host
}

// Whether the host that a ticket names was forgotten during its open visit.
internal spec fn Frontier.has_forgotten_visit(self, ticket: Ticket) -> Bool {
  @ledger.host(ticket.id.host).has_forgotten_visit()
}

// Whether this host is up, and has no failures in a row.
internal spec fn Frontier.is_blameless(self, host: Str) -> Bool {
  id = @host_names.position(canonical(host)) else return true
  @ledger.host(id).failures == 0 and not @ledger.host(id).is_down
}

// --- What a call leaves alone ---

internal spec fn Frontier.is_on(self, host: Str, machine: Str) -> Bool {
  id = @host_names.position(canonical(host)) else return false
  @machine_ids.get(canonical(machine)) == @ledger.host(id).machine
}

// Whether a ticket's visit is to this host, or counts against the machine that it was put on.
internal spec fn Frontier.concerns(self, host: Str, ticket: Ticket) -> Bool {
  id = @host_names.position(canonical(host)) else return false
  machine = @ledger.host(id).machine
  ticket.id.host == id
    or (machine != ledger.unknown_machine and @ledger.host(ticket.id.host).occupies(machine))
}

// Whether this host, if it was known before, is ready at the same time as it was.
internal spec fn Frontier.keeps_ready_time(self, before: Frontier<Item>, host: Str) -> Bool {
  id = before.host_names.position(canonical(host)) else return true
  @ledger.ready_at(id) == before.ledger.ready_at(id)
}

// Whether this host, if it was known before, has the same items, tries, failures and settings.
internal spec fn Frontier.keeps_host(self, before: Frontier<Item>, host: Str) -> Bool {
  id = before.host_names.position(canonical(host)) else return true
  identical(@backlog(id), before.backlog(id))
    and @last_attempt(id) == before.last_attempt(id)
    and @ledger.host(id) == before.ledger.host(id)
}

// Whether every machine is the same in both frontiers, and so is every host but the ticket's: its
// items and their tries, its failures, and when it's ready.
internal spec fn Frontier.is_same_elsewhere(self, other: Frontier<Item>, ticket: Ticket) -> Bool {
  @has_backlogs_of(other, apart_from: ticket.id.host)
    and @ledger.has_hosts_of(other.ledger, apart_from: ticket.id.host)
    and @ledger.has_machines_of(other.ledger, apart_from: none)
    and every id: Size {
      @last_attempt(id) == other.last_attempt(id)
        and (id == ticket.id.host or @ledger.ready_at(id) == other.ledger.ready_at(id))
    }
}
