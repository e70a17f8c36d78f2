// The terms in which the frontier's claims are written. None of this is compiled.

part of polite

spec fn Frontier.has_matching_ids(self) -> Bool {
  @host_names.size == @backlogs.size
    and @ledger.hosts.size == @backlogs.size
    and @schedule.lanes.size == @ledger.machines.size
    and every _, id in @machine_ids { ledger.unknown_machine < id < @ledger.machines.size }
}

spec fn Frontier.has_exact_size(self) -> Bool {
  @size == @backlogs.sum(backlog => backlog.items().size)
}

// Whether each waiting item has a try left and a host that's up, and each open visit is a try.
spec fn Frontier.has_only_live_items(self) -> Bool {
  every host, backlog in @backlogs {
    backlog.is_within_tries(@ledger.policy.max_tries)
      and (backlog.last_attempt.try_number > 0 or @ledger.host(host).activity is not :visiting(_))
      and (backlog.items().size == 0 or not @ledger.host(host).is_down)
  }
}

spec fn Frontier.has_current_lanes(self) -> Bool {
  every machine in 0..@ledger.machines.size {
    @schedule.opens_at(machine) == @ledger.machine_ready_at(machine)
  }
}

spec fn Frontier.has_current_offers(self) -> Bool {
  every machine: Size {
    every host: Size {
      @schedule.offer(machine, host) == @expected_offer(machine, host)
    }
  }
}

spec fn Frontier.expected_offer(self, machine: Size, host: Size) -> Offer? {
  if (try @ledger.hosts.get(host)).machine != machine { return none }
  best = try (try @backlogs.get(host)).items().first()
  Offer { rank: best.rank, ready_at: try @ledger.host_ready_at(host) }
}

spec fn Frontier.backlog(self, host: Int) -> [Entry<Item>] {
  if @backlogs.get(host) is some(backlog) { backlog.items() } else { [] }
}

spec fn Frontier.waiting_count(self, host: Int, item: Item) -> Int {
  @backlog(host).count(entry => identical(entry.item, item))
}

spec fn Frontier.last_attempt(self, host: Int) -> Attempt {
  @backlogs.get(host)?.last_attempt else Attempt { priority: 0, try_number: 0 }
}

// Whether every other host has the same items in both frontiers.
internal spec fn Frontier.has_backlogs_of(self, other: Frontier<Item>, apart_from: Int?) -> Bool {
  every host: Size {
    apart_from == host or identical(@backlog(host), other.backlog(host))
  }
}

// The time from which one of a host's items may be released, if nothing changes before then.
spec fn Frontier.due_at(self, host: Size) -> MonotonicTime? {
  if @backlog(host).size == 0 { return none }
  @ledger.ready_at(host)
}

// Whether this host's front item is at least as good as each item that's due, on any host.
spec fn Frontier.is_best(self, host: Size, now: MonotonicTime) -> Bool {
  best = @backlog(host).first() else return false
  every other in 0..@backlogs.size {
    if @due_at(other) is some(due) and due <= now {
      every entry in @backlog(other) {
        best.rank.priority() > entry.rank.priority()
          or (best.rank.priority() == entry.rank.priority()
            and best.rank.arrival <= entry.rank.arrival)
      }
    }
  }
}

// Whether the visit holds its host's front item, only that item has left, and the visit is open.
spec fn Frontier.has_released(self, before: Frontier<Item>, visit: Visit<Item>) -> Bool {
  host = visit.ticket.id.host
  best = before.backlog(host).first() else return false
  identical(visit.item, best.item)
    and visit.priority == best.rank.priority()
    and visit.try_number == best.tries + 1
    and @last_attempt(host) == Attempt { priority: visit.priority, try_number: visit.try_number }
    and visit.host == before.host_names.key_at(host)
    and is_permutation(@backlog(host) + [best], before.backlog(host))
    and @has_backlogs_of(before, apart_from: host)
    and (every other: Size {
      other == host or @last_attempt(other) == before.last_attempt(other)
    })
    and @is_open(visit.ticket)
    and visit.ticket.host_name == visit.host
    and visit.ticket.id.started == @schedule.now
    and @ledger.has_started(before.ledger, visit.ticket.id)
}

// Whether this item has joined its host's backlog, and no other has moved.
spec fn Frontier.has_queued(self, before: Frontier<Item>, id: Size, entry: Entry<Item>) -> Bool {
  // This is stated so that `gone_item_stays_gone` in proved.stet needn't derive it.
  claim if result {
    every item: Item {
      identical(item, entry.item) or @waiting_count(id, item) == before.waiting_count(id, item)
    }
  }

  is_permutation(@backlog(id), before.backlog(id) + [entry])
    and @has_backlogs_of(before, apart_from: id)
    and identical(@given_up, before.given_up)
    and @arrivals == before.arrivals + 1
}

// Whether this item has been given up, and no other has moved.
spec fn Frontier.has_given_up_alone(
  self,
  before: Frontier<Item>,
  id: Size,
  entry: Entry<Item>,
  reason: GiveUpReason,
) -> Bool {
  first = before.given_up.size
  @given_up.size == first + 1
    and identical(@given_up[..first], before.given_up)
    and @has_given_up(first, id, entry, reason)
    and @has_backlogs_of(before, apart_from: none)
    and @arrivals == before.arrivals
}

// Whether this item has been given up, and then the `stranded` ones, which are all of its host's
// waiting items, best first. No other has moved.
spec fn Frontier.has_given_up_with_backlog(
  self,
  before: Frontier<Item>,
  id: Size,
  entry: Entry<Item>,
  reason: GiveUpReason,
  stranded: [Entry<Item>],
) -> Bool {
  first = before.given_up.size
  @given_up.size == first + 1 + stranded.size
    and identical(@given_up[..first], before.given_up)
    and @has_given_up(first, id, entry, reason)
    and (every at, other in stranded { @has_given_up(first + 1 + at, id, other, :host_down) })
    and is_permutation(stranded, before.backlog(id))
    and is_best_first(stranded)
    and @backlog(id).size == 0
    and @has_backlogs_of(before, apart_from: id)
    and @arrivals == before.arrivals
}

// Why a report has to be refused, or none if it has to be accepted.
spec fn Frontier.refusal_of(self, ticket: Ticket, took: Duration) -> FinishError? {
  if not @is_open(ticket) { return :not_open }
  if took < 0s { :negative_duration } else { none }
}

// Whether just this ticket's visit has closed, whatever its outcome. Its host rests for its
// ordinary rest or this backoff, whichever is longer.
spec fn Frontier.has_closed(
  self,
  before: Frontier<Item>,
  ticket: Ticket,
  ended: MonotonicTime,
  took: Duration,
  pause: Duration,
  backoff: Duration,
) -> Bool {
  @is_spent(ticket)
    and (every other: Ticket { other == ticket or @is_open(other) == before.is_open(other) })
    and @ledger.has_finished(before.ledger, ticket.id.host, ended, took, pause, backoff)
}

// Whether each item that has been given up since, apart from one, was waiting for this host.
spec fn Frontier.has_lost_only_waiting(
  self,
  before: Frontier<Item>,
  id: Size,
  apart_from: Item,
) -> Bool {
  every at in before.given_up.size..@given_up.size {
    identical(@given_up[at].item, apart_from)
      or (id < @host_names.size
        and @given_up[at].host == @host_names.key_at(id)
        and any entry in before.backlog(id) { identical(entry.item, @given_up[at].item) })
  }
}

spec fn is_best_first<Item: Owned>(entries: [Entry<Item>]) -> Bool {
  every at in 1..entries.size {
    (ahead, behind) = (entries[at - 1].rank, entries[at].rank)
    ahead.priority() > behind.priority()
      or (ahead.priority() == behind.priority() and ahead.arrival <= behind.arrival)
  }
}

// Whether these are the same items in the same order, each with its priority and its tries.
spec fn are_returned_as<Item: Owned>(entries: [Entry<Item>], returned: [Forgotten<Item>]) -> Bool {
  returned.size == entries.size and every at, entry in entries {
    identical(returned[at].item, entry.item)
      and returned[at].priority == entry.rank.priority()
      and returned[at].tries == entry.tries
  }
}

// Whether this host's item is at this position among those that have been given up.
spec fn Frontier.has_given_up(
  self,
  at: Int,
  id: Size,
  entry: Entry<Item>,
  reason: GiveUpReason,
) -> Bool {
  lost = @given_up.get(at) else return false
  id < @host_names.size
    and lost.host == @host_names.key_at(id)
    and identical(lost.item, entry.item)
    and lost.priority == entry.rank.priority()
    and lost.tries == entry.tries
    and lost.reason == reason
}

// Whether the host that a ticket names has a visit open, with the ticket's number and start.
internal spec fn Frontier.is_open(self, ticket: Ticket) -> Bool {
  ticket.id.host < @host_names.size
    and @host_names.key_at(ticket.id.host) == ticket.host_name
    and @ledger.hosts.get(ticket.id.host) is some(host)
    and host.activity is :visiting(visit)
    and visit.serial == ticket.id.serial
    and visit.started == ticket.id.started
}

// Whether this ticket's visit is open, and is to this host.
internal spec fn Frontier.is_visiting(self, host: Str, ticket: Ticket) -> Bool {
  @is_open(ticket) and @host_names.position(canonical(host)) == ticket.id.host
}

internal spec fn Frontier.is_forgotten(self, ticket: Ticket) -> Bool {
  @ledger.host(ticket.id.host).has_forgotten_visit()
}

// Whether this host is up, and has no failures in a row.
internal spec fn Frontier.is_blameless(self, host: Str) -> Bool {
  id = @host_names.position(canonical(host)) else return true
  @ledger.host(id).failures == 0 and not @ledger.host(id).is_down
}

// Whether a ticket's number has been given out, and isn't that of its host's open visit.
internal spec fn Frontier.is_spent(self, ticket: Ticket) -> Bool {
  ticket.id.serial < @ledger.next_serial
    and not (@ledger.host(ticket.id.host).activity is :visiting(visit)
      and visit.serial == ticket.id.serial)
}

// Whether this host, if it was known before, is ready at the same time as it was.
internal spec fn Frontier.keeps_ready_time(self, before: Frontier<Item>, host: Str) -> Bool {
  id = before.host_names.position(canonical(host)) else return true
  @ledger.ready_at(id) == before.ledger.ready_at(id)
}

internal spec fn Frontier.is_on(self, host: Str, machine: Str) -> Bool {
  id = @host_names.position(canonical(host)) else return false
  @machine_ids.get(canonical(machine)) == @ledger.host(id).machine
}

// Whether a ticket's visit is to this host, or counts against the machine that it was put on.
internal spec fn Frontier.concerns(self, host: Str, ticket: Ticket) -> Bool {
  id = @host_names.position(canonical(host)) else return false
  machine = @ledger.host(id).machine
  ticket.id.host == id
    or (machine != ledger.unknown_machine and @ledger.host(ticket.id.host).occupies(machine))
}

// The number of items that are waiting, being visited, or given up and not yet collected.
internal spec fn Frontier.held(self) -> Int { @size + @ledger.open_visits + @given_up.size }

// Whether the host that a ticket names can have no visit before this time.
internal spec fn Frontier.is_closed_until(self, ticket: Ticket, time: MonotonicTime) -> Bool {
  ticket.id.host < @host_names.size
    and @host_names.key_at(ticket.id.host) == ticket.host_name
    and (@schedule.now >= time
      or (@ledger.host(ticket.id.host).activity is :resting(rest)
        and rest.from + rest.length >= time))
}

internal spec fn Frontier.first_backoff(self) -> Duration { @ledger.policy.first_backoff }

// Whether this ticket's visit is to the same host as the other's, and started before this time.
internal spec fn Ticket.revisits_before(self, other: Ticket, time: MonotonicTime) -> Bool {
  @host_name == other.host_name and @id.started < time
}

// Whether the frontier still has the priority and the try that it gave with this visit.
internal spec fn Frontier.remembers(self, visit: Visit<Item>) -> Bool {
  @last_attempt(visit.ticket.id.host)
    == Attempt { priority: visit.priority, try_number: visit.try_number }
}

// Whether a visit's item is waiting or given up, with its priority, and with that try counted.
internal spec fn Frontier.has_back(self, visit: Visit<Item>) -> Bool {
  (any entry in @backlog(visit.ticket.id.host) {
    identical(entry.item, visit.item)
      and entry.rank.priority() == visit.priority
      and entry.tries == visit.try_number
  })
    or any lost in @given_up {
      identical(lost.item, visit.item)
        and lost.host == visit.host
        and lost.priority == visit.priority
        and lost.tries == visit.try_number
    }
}

// Whether every machine is the same in both frontiers, and so is every host but the ticket's: its
// items and their tries, its failures, and when it's ready.
internal spec fn Frontier.is_same_elsewhere(self, other: Frontier<Item>, ticket: Ticket) -> Bool {
  @has_backlogs_of(other, apart_from: ticket.id.host)
    and @ledger.has_hosts_of(other.ledger, apart_from: ticket.id.host)
    and @ledger.has_machines_of(other.ledger, apart_from: none)
    and every id: Size {
      @last_attempt(id) == other.last_attempt(id)
        and (id == ticket.id.host or @ledger.ready_at(id) == other.ledger.ready_at(id))
    }
}

internal spec fn Frontier.has_waiting(self, host: Str, item: Item) -> Bool {
  id = @host_names.position(canonical(host)) else return false
  @waiting_count(id, item) > 0
}

// Whether this host's item has been given up, and not yet collected.
internal spec fn Frontier.has_lost(self, host: Str, item: Item) -> Bool {
  any lost in @given_up { lost.host == canonical(host) and identical(lost.item, item) }
}

internal spec fn Frontier.given_up_since(self, before: Frontier<Item>) -> [GivenUp<Item>] {
  @given_up[min(before.given_up.size, @given_up.size)..]
}

// Whether this ticket's visit was an item's first try on this host, which is now down.
internal spec fn Frontier.went_down_on_first_try(
  self,
  before: Frontier<Item>,
  host: Str,
  ticket: Ticket,
) -> Bool {
  before.is_open(ticket)
    and ticket.host_name == host
    and before.last_attempt(ticket.id.host).try_number == 1
    and @ledger.host(ticket.id.host).is_down
}

// Whether this host, if it was known before, has the same items, tries, failures and settings.
internal spec fn Frontier.keeps_host(self, before: Frontier<Item>, host: Str) -> Bool {
  id = before.host_names.position(canonical(host)) else return true
  identical(@backlog(id), before.backlog(id))
    and @last_attempt(id) == before.last_attempt(id)
    and @ledger.host(id) == before.ledger.host(id)
}

internal spec fn Visit.is_to(self, host: Str) -> Bool { @host == canonical(host) }

internal spec fn is_same_name(a: Str, b: Str) -> Bool { canonical(a) == canonical(b) }

spec fn Frontier.is_first_due(self, time: MonotonicTime) -> Bool {
  (any host in 0..@backlogs.size { @due_at(host) == time }) and every host in 0..@backlogs.size {
    if @due_at(host) is some(due) { due >= time }
  }
}

spec fn Frontier.has_nothing_due(self) -> Bool {
  every host in 0..@backlogs.size { @due_at(host) is none }
}

spec fn Frontier.has_open_visit(self) -> Bool {
  any host in @ledger.hosts { host.activity is :visiting(_) }
}

// Whether each host and machine that had a name still goes by it, and each new name is a new
// machine.
spec fn Frontier.keeps_names_of(self, before: Frontier<Item>) -> Bool {
  @host_names.size >= before.host_names.size
    and (every id in 0..before.host_names.size {
      @host_names.key_at(id) == before.host_names.key_at(id)
    })
    and (every name, id in before.machine_ids { @machine_ids.get(name) == id })
    and every name, id in @machine_ids {
      before.machine_ids.has(name) or id >= before.ledger.machines.size
    }
}

// With no visit open, no machine is full, so any item that's waiting is due at some time.
proof fn nothing_waits_when_idle<Item: Owned>(frontier: Frontier<Item>) {
  claim if frontier.has_nothing_due() and not frontier.has_open_visit() { frontier.size == 0 }

  if frontier.has_nothing_due() and not frontier.has_open_visit() {
    prove every machine in frontier.ledger.machines { machine.open_visits == 0 }
  }
}

// An item that's as good as the front item of each due host is as good as all of their items.
proof fn best_front_is_best<Item: Owned>(frontier: Frontier<Item>, host: Size, now: MonotonicTime) {
  require frontier.backlog(host).size > 0
  require every other in 0..frontier.backlogs.size {
    if frontier.due_at(other) is some(due) and due <= now {
      frontier.backlog(host)[0].rank <= frontier.backlog(other)[0].rank
    }
  }

  claim frontier.is_best(host, now)
}

// A host that goes down gives up no item but the one handed back and those that were waiting.
proof fn stranded_items_were_waiting<Item: Owned>(
  after: Frontier<Item>,
  before: Frontier<Item>,
  id: Size,
  entry: Entry<Item>,
  reason: GiveUpReason,
  stranded: [Entry<Item>],
) {
  claim if after.has_given_up_with_backlog(before, id, entry, reason, stranded) {
    after.has_lost_only_waiting(before, id, apart_from: entry.item)
  }
}

// A host's items can be counted by its id even in an earlier frontier that hadn't heard its name,
// since no other host had that id.
internal proof fn id_finds_earlier_items<Item: Owned>(
  after: Frontier<Item>,
  before: Frontier<Item>,
  host: Str,
  item: Item,
) {
  require after.keeps_names_of(before)

  claim if after.host_names.position(canonical(host)) is some(id) {
    before.has_waiting(host, item) == (before.waiting_count(id, item) > 0)
  }
}
