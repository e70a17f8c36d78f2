// The terms in which each of the frontier's calls says what it does.

part of polite

// --- For `next` ---

// The time from which one of a host's items may be released, if nothing changes before then.
spec fn Frontier.due_at(self, host: Size) -> MonotonicTime? {
  if @backlog(host).size == 0 { return none }
  @ledger.ready_at(host)
}

// Whether this host's front item is at least as good as each item that's due, on any host.
spec fn Frontier.is_best(self, host: Size, now: MonotonicTime) -> Bool {
  best = @backlog(host).first() else return false
  every other in 0..@backlogs.size {
    if @due_at(other) is some(due) and due <= now {
      every entry in @backlog(other) {
        best.rank.priority() > entry.rank.priority()
          or (best.rank.priority() == entry.rank.priority()
            and best.rank.arrival <= entry.rank.arrival)
      }
    }
  }
}

// Whether the visit holds its host's front item, only that item has left, and the visit is open.
spec fn Frontier.has_released(self, before: Frontier<Item>, visit: Visit<Item>) -> Bool {
  host = visit.ticket.id.host
  best = before.backlog(host).first() else return false
  identical(visit.item, best.item)
    and visit.priority == best.rank.priority()
    and visit.try_number == best.tries + 1
    and @last_attempt(host) == Attempt { priority: visit.priority, try_number: visit.try_number }
    and visit.host == before.host_names.key_at(host)
    and is_permutation(@backlog(host) + [best], before.backlog(host))
    and @has_backlogs_of(before, apart_from: host)
    and (every other: Size {
      other == host or @last_attempt(other) == before.last_attempt(other)
    })
    and @is_open(visit.ticket)
    and visit.ticket.host_name == visit.host
    and visit.ticket.id.started == @schedule.now
    and @ledger.has_started(before.ledger, visit.ticket.id)
}

// Whether this is the first time at which any item is due.
spec fn Frontier.is_first_due(self, time: MonotonicTime) -> Bool {
  (any host in 0..@backlogs.size { @due_at(host) == time }) and every host in 0..@backlogs.size {
    if @due_at(host) is some(due) { due >= time }
  }
}

spec fn Frontier.has_nothing_due(self) -> Bool {
  every host in 0..@backlogs.size { @due_at(host) is none }
}

spec fn Frontier.has_open_visit(self) -> Bool {
  any host in @ledger.hosts { host.activity is :visiting(_) }
}

// --- For `finish` and `finish_failed`: what happens to the visit ---

// Why a report has to be refused, or none if it has to be accepted.
spec fn Frontier.refusal_of(self, ticket: Ticket, took: Duration) -> FinishError? {
  if not @is_open(ticket) { return :not_open }
  if took < 0s { :negative_duration } else { none }
}

// Whether just this ticket's visit has closed, whatever its outcome. Its host rests for its
// ordinary rest or this backoff, whichever is longer.
spec fn Frontier.has_closed(
  self,
  before: Frontier<Item>,
  ticket: Ticket,
  ended: MonotonicTime,
  took: Duration,
  pause: Duration,
  backoff: Duration,
) -> Bool {
  @is_spent(ticket)
    and (every other: Ticket { other == ticket or @is_open(other) == before.is_open(other) })
    and @ledger.has_finished(before.ledger, ticket.id.host, ended, took, pause, backoff)
}

// --- For `add` and `finish_failed`: what happens to the item ---

// Whether this item has joined its host's backlog, and no other has moved.
spec fn Frontier.has_queued(self, before: Frontier<Item>, id: Size, entry: Entry<Item>) -> Bool {
  // These follow from the permutation, and are stated so that proved.stet needn't derive them.
  claim if result {
    any waiting in @backlog(id) { identical(waiting, entry) }
  }

  claim if result {
    every item: Item {
      identical(item, entry.item) or @waiting_count(id, item) == before.waiting_count(id, item)
    }
  }

  is_permutation(@backlog(id), before.backlog(id) + [entry])
    and @has_backlogs_of(before, apart_from: id)
    and identical(@given_up, before.given_up)
    and @arrivals == before.arrivals + 1
}

// Whether this item has been given up, and no other has moved.
spec fn Frontier.has_given_up_alone(
  self,
  before: Frontier<Item>,
  id: Size,
  entry: Entry<Item>,
  reason: GiveUpReason,
) -> Bool {
  first = before.given_up.size
  @given_up.size == first + 1
    and identical(@given_up[..first], before.given_up)
    and @is_listed_at(first, id, entry, reason)
    and @has_backlogs_of(before, apart_from: none)
    and @arrivals == before.arrivals
}

// Whether this item has been given up, and then the `stranded` ones, which are all of its host's
// waiting items, best first. No other has moved.
spec fn Frontier.has_given_up_with_backlog(
  self,
  before: Frontier<Item>,
  id: Size,
  entry: Entry<Item>,
  reason: GiveUpReason,
  stranded: [Entry<Item>],
) -> Bool {
  first = before.given_up.size
  @given_up.size == first + 1 + stranded.size
    and identical(@given_up[..first], before.given_up)
    and @is_listed_at(first, id, entry, reason)
    and (every at, other in stranded { @is_listed_at(first + 1 + at, id, other, :host_down) })
    and is_permutation(stranded, before.backlog(id))
    and is_best_first(stranded)
    and @backlog(id).size == 0
    and @has_backlogs_of(before, apart_from: id)
    and @arrivals == before.arrivals
}

// Whether this host's item is at this position among those that have been given up.
spec fn Frontier.is_listed_at(
  self,
  at: Int,
  id: Size,
  entry: Entry<Item>,
  reason: GiveUpReason,
) -> Bool {
  lost = @given_up.get(at) else return false
  id < @host_names.size
    and lost.host == @host_names.key_at(id)
    and identical(lost.item, entry.item)
    and lost.priority == entry.rank.priority()
    and lost.tries == entry.tries
    and lost.reason == reason
}

// Whether each item that has been given up since, apart from one, was waiting for this host.
spec fn Frontier.given_up_came_from_backlog(
  self,
  before: Frontier<Item>,
  id: Size,
  apart_from: Item,
) -> Bool {
  every at in before.given_up.size..@given_up.size {
    identical(@given_up[at].item, apart_from)
      or (id < @host_names.size
        and @given_up[at].host == @host_names.key_at(id)
        and any entry in before.backlog(id) { identical(entry.item, @given_up[at].item) })
  }
}

// --- For `forget`, whose order is also that of a down host's items ---

spec fn is_best_first<Item: Owned>(entries: [Entry<Item>]) -> Bool {
  every at in 1..entries.size {
    (ahead, behind) = (entries[at - 1].rank, entries[at].rank)
    ahead.priority() > behind.priority()
      or (ahead.priority() == behind.priority() and ahead.arrival <= behind.arrival)
  }
}

// Whether these are the same items in the same order, each with its priority and its tries.
spec fn are_returned_as<Item: Owned>(entries: [Entry<Item>], returned: [Forgotten<Item>]) -> Bool {
  returned.size == entries.size and every at, entry in entries {
    identical(returned[at].item, entry.item)
      and returned[at].priority == entry.rank.priority()
      and returned[at].tries == entry.tries
  }
}
