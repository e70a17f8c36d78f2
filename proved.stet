// The harms that must never happen, as a caller would see them. Each function makes real calls on
// any frontier. This file is only here for its proofs, and the package's users can't import it.

import ./polite {
  Frontier, MachineLimits, Next, Ticket, Visit, id_finds_earlier_items, is_same_name,
}

// It's of a failure if it hands an item back.
pub data Report {
  ticket: Ticket,
  ended: MonotonicTime,
  took: Duration,
  pause: Duration,
  handed_back: Int? = none,
}

pub type Call =
  | add(Text, Int, Int)
  | next(MonotonicTime)
  | finish(Report)
  | set_machine(Text, Text)
  | set_machine_limits(Text, MachineLimits)
  | set_crawl_delay(Text, Duration)
  | revive(Text)
  | forget(Text)
  | collect_given_up

// Returns whether the report was accepted.
fn finish(edit frontier: Frontier<Int>, report: Report) -> Bool {
  Report { ticket, ended, took, pause, handed_back } = report
  if handed_back is some(item) {
    frontier.finish_failed(ticket, item, ended, took, pause) catch _ { return false }
  } else {
    frontier.finish(ticket, ended, took, pause) catch _ { return false }
  }

  true
}

// Returns the visit that the call released, if any.
fn make(edit frontier: Frontier<Int>, call: Call) -> Visit<Int>? {
  claim every ticket: Ticket {
    if (old frontier).is_open(ticket) {
      frontier.is_open(ticket) or (call is :finish(report) and report.ticket == ticket)
    }
  }

  match call {
    :add(host, item, priority) => frontier.add(host, item, priority)
    :next(now) => if frontier.next(now) is :visit(visit) { return visit }
    :finish(report) => _ = finish(edit frontier, report)
    :set_machine(host, machine) => frontier.set_machine(host, machine)
    :set_machine_limits(machine, limits) => frontier.set_machine_limits(machine, limits)
    :set_crawl_delay(host, delay) => frontier.set_crawl_delay(host, delay)
    :revive(host) => frontier.revive(host)
    :forget(host) => _ = frontier.forget(host)
    :collect_given_up => _ = frontier.collect_given_up()
  }

  none
}

// Until a visit's own ticket is handed back, no calls get its host released again, or get that
// ticket refused.
pub fn host_is_not_visited_twice(
  edit frontier: Frontier<Int>,
  now: MonotonicTime,
  calls: [Call],
) -> Bool {
  claim result

  :visit(first) = frontier.next(now) else return true
  for call in calls {
    invariant frontier.is_open(first.ticket)

    if call is :finish(report) and report.ticket == first.ticket { continue }
    if make(edit frontier, call) is some(visit) and visit.host == first.host { return false }
  }

  finish(edit frontier, Report { ticket: first.ticket, ended: now, took: 0s, pause: 0s })
}

// A report that's repeated closes no other visit, whatever has happened in between.
pub fn ticket_works_once(edit frontier: Frontier<Int>, report: Report, calls: [Call]) -> Bool {
  claim result

  if not finish(edit frontier, report) { return true }
  for call in calls {
    invariant frontier.is_spent(report.ticket)

    _ = make(edit frontier, call)
  }

  not finish(edit frontier, report)
}

// Whatever happens during a visit, its failure keeps the item and uses up the try.
pub fn failed_try_is_counted(
  edit frontier: Frontier<Int>,
  now: MonotonicTime,
  calls: [Call],
) -> Visit<Int>? {
  claim if result is some(visit) { frontier.has_back(visit) }

  :visit(visit) = frontier.next(now) else return none
  for call in calls {
    invariant frontier.is_open(visit.ticket) and frontier.remembers(visit)

    if call is :finish(report) and report.ticket == visit.ticket { continue }
    _ = make(edit frontier, call)
  }

  _ = finish(edit frontier, Report {
    ticket: visit.ticket,
    ended: now,
    took: 0s,
    pause: 0s,
    handed_back: visit.item,
  })

  visit
}

// However quickly a host fails, no calls get it visited within the first backoff. This returns the
// last visit that the calls released.
pub fn failing_host_is_left_alone(
  edit frontier: Frontier<Int>,
  report: Report,
  calls: [Call],
) -> Ticket? {
  spec until = report.ended + (old frontier).first_backoff()

  claim if result is some(ticket) { not ticket.revisits_before(report.ticket, until) }

  if report.handed_back is none or not finish(edit frontier, report) { return none }
  var last: Ticket? = none
  for call in calls {
    invariant frontier.is_closed_until(report.ticket, until)

    if make(edit frontier, call) is some(visit) { last = visit.ticket }
  }

  last
}

// A host that's down stays down, and no call gets it visited, until it's revived or forgotten.
pub fn down_host_is_left_alone(edit frontier: Frontier<Int>, host: Str, call: Call) -> Visit<Int>? {
  claim if (old frontier).is_down(host) {
    (frontier.is_down(host)
        or (call is :revive(named) | :forget(named) and is_same_name(named, host)))
      and not (result is some(visit) and visit.is_to(host))
  }

  make(edit frontier, call)
}

// No call gives up an untried item, unless it adds that item for a host that's down, or takes the
// item's host down by reporting a first try.
pub fn untried_item_is_spared(edit frontier: Frontier<Int>, call: Call) {
  claim every lost in frontier.given_up_since(old frontier) {
    lost.tries > 0
      or (call is :add(host, item, _) and item == lost.item and (old frontier).is_down(host))
      or (call is :finish(report)
        and frontier.went_down_on_first_try(old frontier, lost.host, report.ticket))
  }

  _ = make(edit frontier, call)
}

// Other hosts can't tell whether a visit was reported as a failure or as a success.
pub fn failure_costs_no_other_host(
  frontier: Frontier<Int>,
  report: Report,
  item: Int,
) -> ProofOnly<Bool> {
  claim result

  var failed = copy frontier, succeeded = copy frontier
  _ = finish(edit failed, Report { ..report, handed_back: item })
  _ = finish(edit succeeded, Report { ..report, handed_back: none })
  proof_only(failed.is_same_elsewhere(succeeded, report.ticket))
}

spec fn Call.brings_in(self, item: Int) -> Bool {
  (self is :add(_, added, _) and added == item)
    or (self is :finish(report) and report.handed_back == item)
}

// Forgetting a host leaves none of its items waiting, and gives none up.
pub fn forgotten_item_is_gone(edit frontier: Frontier<Int>, host: Str, item: Int) {
  claim not frontier.has_waiting(host, item)
  claim frontier.awaits_collection(host, item) == (old frontier).awaits_collection(host, item)

  _ = frontier.forget(host)
}

// An item that's gone stays gone, and no call gets it released or given up, unless the call brings
// it in again.
pub fn gone_item_stays_gone(
  edit frontier: Frontier<Int>,
  host: Str,
  item: Int,
  call: Call,
) -> Visit<Int>? {
  spec is_gone = not (old frontier).has_waiting(host, item) and not call.brings_in(item)

  claim if is_gone { not frontier.has_waiting(host, item) }
  claim if is_gone and frontier.awaits_collection(host, item) {
    (old frontier).awaits_collection(host, item)
  }

  claim if is_gone and result is some(visit) { not (visit.is_to(host) and visit.item == item) }

  spec before = frontier
  visit = make(edit frontier, call)
  proof id_finds_earlier_items(frontier, before, host, item)
  visit
}

// Nor does an item come back that was being visited when its host was forgotten. Whatever happens
// before that visit is reported, the report leaves every waiting item as it is and adds none, and
// the host is up, with no failures in a row.
pub fn forgotten_visit_leaves_a_fresh_host(
  edit frontier: Frontier<Int>,
  host: Str,
  calls: [Call],
  report: Report,
) -> ProofOnly<Bool> {
  spec was_open = (old frontier).is_visiting(host, report.ticket)

  claim if was_open { result }

  _ = frontier.forget(host)
  for call in calls {
    invariant if was_open {
      frontier.is_open(report.ticket) and frontier.has_forgotten_visit(report.ticket)
    }

    if call is :finish(other) and other.ticket == report.ticket { continue }
    _ = make(edit frontier, call)
  }

  spec before = frontier
  _ = finish(edit frontier, report)
  proof_only(frontier.has_backlogs_of(before, apart_from: none) and frontier.is_blameless(host))
}

// The rest say that what's done to other hosts and machines never changes when a host is ready.

pub fn add_anywhere(edit frontier: Frontier<Int>, host: Str, other: Str, item: Int, priority: Int) {
  claim frontier.keeps_ready_time(old frontier, host)

  frontier.add(other, item, priority)
}

pub fn visit_elsewhere(edit frontier: Frontier<Int>, host: Str, now: MonotonicTime) -> Next<Int> {
  claim (result is :visit(visit) and frontier.concerns(host, visit.ticket))
    or frontier.keeps_ready_time(old frontier, host)

  frontier.next(now)
}

pub fn finish_elsewhere(edit frontier: Frontier<Int>, host: Str, report: Report) {
  claim (old frontier).concerns(host, report.ticket)
    or frontier.keeps_ready_time(old frontier, host)

  _ = finish(edit frontier, report)
}

pub fn group_elsewhere(edit frontier: Frontier<Int>, host: Str, other: Str, machine: Str) {
  claim is_same_name(other, host)
    or (old frontier).is_on(host, machine)
    or frontier.keeps_ready_time(old frontier, host)

  frontier.set_machine(other, machine)
}

pub fn limit_elsewhere(
  edit frontier: Frontier<Int>,
  host: Str,
  machine: Str,
  limits: MachineLimits,
) {
  claim (old frontier).is_on(host, machine) or frontier.keeps_ready_time(old frontier, host)

  frontier.set_machine_limits(machine, limits)
}

pub fn delay_elsewhere(edit frontier: Frontier<Int>, host: Str, other: Str, delay: Duration) {
  claim is_same_name(other, host) or frontier.keeps_ready_time(old frontier, host)

  frontier.set_crawl_delay(other, delay)
}

// Even a host's own revival doesn't cut its backoff short.
pub fn revive_anywhere(edit frontier: Frontier<Int>, host: Str, other: Str) {
  claim frontier.keeps_ready_time(old frontier, host)

  frontier.revive(other)
}

// This holds even for a host on the same machine, and nothing else of that host's changes either.
pub fn forget_elsewhere(edit frontier: Frontier<Int>, host: Str, other: Str) {
  claim is_same_name(other, host)
    or (frontier.keeps_ready_time(old frontier, host) and frontier.keeps_host(old frontier, host))

  _ = frontier.forget(other)
}
