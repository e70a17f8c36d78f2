// A queue that serves important items first, while spacing visits to each host and to hosts that
// share a machine.
//
// It never reads the clock or waits. Pass it the time, and it says what to do.

pub module

part terms/state, terms/calls, terms/harms, terms/lemmas

import ./backlog { Attempt, Backlog, Entry }
import ./lane { Offer, Rank }
import ./ledger { Host, Ledger, Machine, VisitId }
import ./outcome { Outcome }
import ./policy
import ./schedule { Schedule }

pub type Policy = policy.Policy
pub type MachineLimits = policy.MachineLimits
pub type FinishError = ledger.FinishError
pub type GiveUpReason = outcome.GiveUpReason

// Identifies an open visit. Every frontier numbers its hosts and visits alike, so it's the host's
// name and the time of the release that tell it from another frontier's ticket.
pub type Ticket { host_name: Text, id: VisitId }

pub Ticket is Equal

// Permission to visit a host for one item. Give its ticket to `finish` or `finish_failed`.
pub data Visit<Item: Owned> {
  host: Text,
  item: Item,
  priority: Int,
  try_number: Int,  // Which try of this item it is, from 1.
  ticket: Ticket,
}

// Why the report of a failure was refused. It returns the item, which may be the only copy.
pub data Refused<Item: Owned> { reason: FinishError, item: Item }

Refused<Item: Owned> is Shown {
  fn text(self) -> Text { "{@reason}" }
}

// An item that won't be tried again.
pub data GivenUp<Item: Owned> {
  host: Text,
  item: Item,
  priority: Int,
  tries: Int,
  reason: GiveUpReason,
}

// An item that was waiting when its host was forgotten.
pub data Forgotten<Item: Owned> { item: Item, priority: Int, tries: Int }

// What to do next. Any call that changes the frontier may change this, so ask again after one.
pub type Next<Item: Owned> =
  | visit(Visit<Item>)  // Make this visit now.
  | wait_until(MonotonicTime)  // Nothing is ready until this time.
  | busy  // Visits are open, and nothing will be ready until one of them is finished.
  | done  // No item is waiting, and no visit is open.

pub type Frontier<Item: Owned> {
  // A host's position in this map is its id everywhere else.
  host_names: Map<Text, ()> = Map(),
  machine_ids: Map<Text, Size> = Map(),
  backlogs: List<Backlog<Item>> = [],
  given_up: List<GivenUp<Item>> = [],
  ledger: Ledger,
  schedule: Schedule,
  arrivals: Int = 0,
  pub readonly size: Int = 0,  // The number of items that are waiting.
}
  // The frontier's parts agree.
  claim @has_matching_ids()
  claim @has_exact_size()
  claim @has_only_live_items()
  claim @has_current_lanes()
  claim @has_current_offers()
  // No more items are waiting or have been released than have arrived, as new or after a failure.
  claim @arrivals >= @size + @ledger.next_serial
  // Two names never share a machine, and a name never changes its meaning.
  claim every name, id in @machine_ids {
    every other, other_id in @machine_ids { name == other or id != other_id }
  }
  claim every pub method { @keeps_names_of(old self) }
  // Only `add`, `next`, a failure and `forget` change the waiting items, only a report closes a
  // visit, and only a new visit replaces a rest.
  claim every pub method except [add, finish_failed] { @arrivals == old @arrivals }
  claim every pub method except [add, next, finish_failed, forget] {
    @has_backlogs_of(old self, apart_from: none)
  }
  claim every pub method except [finish, finish_failed] {
    @ledger.keeps_open_visits_of(old @ledger)
  }
  claim every pub method except [next] { @ledger.keeps_rests_of(old @ledger) }
  // Only `add` brings an item in, and only a success, a collection or `forget` takes one out.
  claim every pub method except [add, finish, collect_given_up, forget] {
    @held() == (old self).held()
  }
  // Only `add` and a failure give an item up, and it stays until it's collected.
  claim every pub method except [add, finish_failed, collect_given_up] {
    identical(@given_up, old @given_up)
  }
  // A released item's priority and try are remembered until its host's next visit.
  claim every pub method except [next] {
    every id: Size { @last_attempt(id) == (old self).last_attempt(id) }
  }
  // Only a report, a revival or `forget` changes a host's failures or whether it's down, so those
  // follow it when it moves.
  claim every pub method except [finish, finish_failed, revive, forget] {
    every id: Size {
      @ledger.host(id).failures == (old @ledger).host(id).failures
        and @ledger.host(id).is_down == (old @ledger).host(id).is_down
    }
  }
  // Only `forget` marks a visit as forgotten, and the mark lasts until that visit is reported.
  claim every pub method except [finish, finish_failed, forget] {
    every id: Size {
      @ledger.host(id).has_forgotten_visit() == (old @ledger).host(id).has_forgotten_visit()
    }
  }
  // Only `next` moves the time, so a report from the future cuts no other host's rest short.
  claim every pub method except [next] { @schedule.now == old @schedule.now }
  // A ticket that has been used stays used.
  claim every pub method {
    every used: Ticket {
      if (old self).is_spent(used) { @is_spent(used) }
    }
  }
  // A setting lasts until its own call changes it, or its host is forgotten.
  claim every pub method { @ledger.policy == old @ledger.policy }
  claim every pub method except [set_machine, forget] {
    every id: Size { @ledger.host(id).machine == (old @ledger).host(id).machine }
  }
  claim every pub method except [set_machine_limits] {
    every id: Size {
      @ledger.machine(id).limits == (old @ledger).machine(id).limits
    }
  }
  claim every pub method except [set_crawl_delay, forget] {
    every id: Size {
      @ledger.host(id).crawl_delay == (old @ledger).host(id).crawl_delay
    }
  }

pub fn Frontier.new(policy: Policy = Policy {}) -> Frontier<Item> {
  claim result.backlogs.size == 0 and result.machine_ids.size == 0 and result.arrivals == 0
  claim result.given_up.size == 0
  claim result.schedule.now == MonotonicTime.distant_past() and result.ledger.policy == policy
  claim never panics
  claim terminates

  var schedule = Schedule.new()
  schedule.add_lane()  // For the hosts whose machine is unknown.
  Frontier { ledger: Ledger.new(policy), schedule }
}

// Adds an item for a host. Higher priorities go first, and equal ones go in the order added. If the
// host is down, the item is given up at once.
pub fn Frontier.add(edit self, host: Str, take item: Item, priority: Int = 0) {
  spec entry = Entry { rank: Rank.of(priority, old @arrivals), item: old item, tries: 0 }

  claim @host_names.position(canonical(host)) is some(id)
    and if @ledger.host(id).is_down {
      @has_given_up_alone(old self, id, entry, :host_down)
    } else {
      @has_queued(old self, id, entry)
    }

  claim @held() == (old self).held() + 1
  claim @ledger.has_hosts_of(old @ledger, apart_from: none)
  claim @ledger.has_machines_of(old @ledger, apart_from: none)
  claim never panics except [too_many_items]
  claim before too_many_items() { (old self).arrivals == Int.max_value() }
  claim terminates

  id = @host_id(host)
  if @ledger.is_down(id) {
    @give_up(id, item, priority, tries: 0, reason: :host_down)
  } else {
    @enqueue(id, item, priority, tries: 0)
  }
}

// Releases the best item that may be visited now, or else says what to wait for. A time that's
// earlier than one from a previous call counts as that later one.
pub fn Frontier.next(edit self, now: MonotonicTime) -> Next<Item> {
  spec before = old self
  spec time = max(before.schedule.now, now)

  claim @schedule.now == time
  claim if result is :visit(visit) { before.ledger.is_polite(visit.ticket.id.host, time) }
  claim if result is :visit(visit) { not before.ledger.host(visit.ticket.id.host).is_down }

  claim if result is :visit(visit) { 1 <= visit.try_number <= @ledger.policy.max_tries }
  claim if result is :visit(visit) { before.is_best(visit.ticket.id.host, time) }
  claim if result is :visit(visit) { @has_released(before, visit) }
  claim if result is :wait_until(until) { until > time and before.is_first_due(until) }
  claim if result is :busy { before.has_nothing_due() and before.has_open_visit() }
  claim if result is :done { before.size == 0 and not before.has_open_visit() }
  claim result is :visit(_) or identical(self, Frontier { ..before, schedule: @schedule })
  claim never panics
  claim terminates

  @schedule.advance(now)
  prove every host in 0..@backlogs.size {
    before.due_at(host) == @schedule.due_at(@ledger.hosts[host].machine, host)
  }

  if @schedule.best() is some(choice) {
    // The schedule only compares each host's front item, so this extends that to the others.
    proof best_front_is_best(before, choice.host, time)
    return :visit(@release(choice.host))
  }

  if @schedule.wakes_at() is some(until) { return :wait_until(until) }
  proof nothing_waits_when_idle(before)
  if @open_visits() > 0 { :busy } else { :done }
}

// Reports that a visit has succeeded, and how long it took. `pause` is a wait that the host asked
// for, as with Retry-After. If this fails, nothing has changed.
pub fn Frontier.finish(
  edit self,
  ticket: Ticket,
  ended: MonotonicTime,
  took: Duration,
  pause: Duration = 0s,
) fails FinishError {
  spec id = ticket.id.host
  spec refusal = (old self).refusal_of(ticket, took)

  claim succeeds == (refusal is none)
  claim if fails reason { reason == refusal and identical(self, old self) }
  claim if succeeds {
    @has_closed(old self, ticket, ended, took, pause, backoff: 0s)
  }

  claim if succeeds {
    @ledger.host(id).failures == 0 and not @ledger.host(id).is_down
  }

  claim if succeeds { @held() == (old self).held() - 1 }
  claim never panics
  claim terminates

  if not @knows_host_of(ticket) { fail :not_open }

  close_visit(edit @schedule, edit @ledger, ticket.id, ended, took, pause, :success)
  update_offer(edit @schedule, @ledger, ticket.id.host, @backlogs[ticket.id.host])
}

// Reports that a visit has failed, and hands its item back. The host backs off, and the item waits
// again or is given up, as it always is if its host was forgotten during the visit. If this is
// refused, nothing has changed.
pub fn Frontier.finish_failed(
  edit self,
  ticket: Ticket,
  take item: Item,
  ended: MonotonicTime,
  took: Duration,
  pause: Duration = 0s,
) fails Refused<Item> {
  spec id = ticket.id.host
  spec refusal = (old self).refusal_of(ticket, took)
  spec attempt = (old self).last_attempt(id)
  spec was_forgotten = (old @ledger).host(id).has_forgotten_visit()
  spec is_spared = attempt.try_number > 1
    and any entry in (old self).backlog(id) { entry.tries == 0 }
  spec retry = Entry {
    rank: Rank.of(attempt.priority, old @arrivals),
    item: old item,
    tries: attempt.try_number,
  }

  spec is_out_of_tries = attempt.try_number >= (old @ledger).policy.max_tries
  spec why = if was_forgotten {
    GiveUpReason.host_forgotten
  } else if is_out_of_tries {
    GiveUpReason.out_of_tries
  } else {
    GiveUpReason.host_down
  }

  claim succeeds == (refusal is none)
  claim if fails Refused { reason, item: returned } {
    reason == refusal and identical(returned, old item) and identical(self, old self)
  }

  // The host backs off, and may go down.
  claim if succeeds {
    policy = @ledger.policy
    state = @ledger.host(id)
    backoff = if was_forgotten {
      policy.first_backoff
    } else {
      policy.backoff_after(state.failures)
    }

    @has_closed(old self, ticket, ended, took, pause, backoff)
      and state.failures == (if was_forgotten { 0 } else { (old @ledger).host(id).failures + 1 })
      and state.is_down == (state.has_reached_limit(policy) and not is_spared)
  }

  // The item waits again or is given up, and a host that's down loses its other items too.
  claim if succeeds {
    if @ledger.host(id).is_down {
      any stranded: List<Entry<Item>> {
        @has_given_up_with_backlog(old self, id, retry, why, stranded)
      }
    } else if was_forgotten or is_out_of_tries {
      @has_given_up_alone(old self, id, retry, why)
    } else {
      @has_queued(old self, id, retry)
    }
  }

  // This follows from the claim above, but the prover can't derive it where it's needed, which is
  // in `gone_item_stays_gone` in proved.stet.
  claim if succeeds {
    @given_up_came_from_backlog(old self, id, apart_from: old item)
  }

  claim never panics except [too_many_items]
  claim before too_many_items() { (old self).arrivals == Int.max_value() }
  claim terminates

  if not @knows_host_of(ticket) { fail Refused { reason: :not_open, item } }

  host = ticket.id.host
  Attempt { priority, try_number } = @backlogs[host].last_attempt
  outcome = Outcome.of_failure(
    is_forgotten: @ledger.has_forgotten_visit(host),
    try_number: try_number,
    has_untried: @backlogs[host].has_untried(),
  )

  prove (outcome is :spared_failure) == (is_spared and not was_forgotten)
  close_visit(edit @schedule, edit @ledger, ticket.id, ended, took, pause, outcome) catch reason {
    fail Refused { reason, item }
  }

  // No item waits for a host that's down. Those that did are given up after the one that failed.
  is_down = @ledger.is_down(host)
  stranded = if is_down { @backlogs[host].remove_all() } else { [] }
  @size -= stranded.size
  update_offer(edit @schedule, @ledger, host, @backlogs[host])

  if outcome.reason_to_give_up(try_number, is_down, @ledger.policy) is some(reason) {
    @give_up(host, item, priority, try_number, reason)
  } else {
    @enqueue(host, item, priority, try_number)
  }

  spec all = stranded
  @give_up_stranded(host, stranded)
  prove if is_down { @has_given_up_with_backlog(old self, host, retry, why, all) }
  proof stranded_items_were_waiting(self, old self, host, retry, why, all)
}

// Returns whether a failure has taken a host down, and it hasn't been revived or forgotten since.
pub fn Frontier.is_down(self, host: Str) -> Bool {
  claim result == (@host_names.position(canonical(host)) is some(id) and @ledger.host(id).is_down)
  claim never panics
  claim terminates

  @host_names.position(canonical(host)) is some(id) and @ledger.is_down(id)
}

// Leaves a host up, with no failures in a row. It shortens no rest or backoff that has begun, and
// brings no item back.
pub fn Frontier.revive(edit self, host: Str) {
  spec named = (old self).host_names.position(canonical(host))

  claim not @is_down(host)
  claim if named is some(id) {
    @ledger.host(id) == Host { ..(old @ledger).host(id), failures: 0, is_down: false }
  }

  claim @ledger.has_hosts_of(old @ledger, apart_from: named)
  claim @ledger.has_machines_of(old @ledger, apart_from: none)
  claim never panics
  claim terminates

  if @host_names.position(canonical(host)) is some(id) { @ledger.revive(id) }
}

// Removes and returns a host's waiting items, best first, and leaves it with no machine, crawl
// delay or failures. It closes no visit, and shortens no rest or backoff that has begun. If an open
// visit then fails, its item is given up, and the failure isn't counted.
pub fn Frontier.forget(edit self, host: Str) -> List<Forgotten<Item>> {
  spec named = (old self).host_names.position(canonical(host))

  claim if named is none { result.size == 0 and identical(self, old self) }
  claim if named is some(id) {
    any removed: List<Entry<Item>> {
      is_permutation(removed, (old self).backlog(id))
        and is_best_first(removed)
        and are_returned_as(removed, result)
    }
  }

  claim if named is some(id) {
    @backlog(id).size == 0 and @ledger.has_reset_host(old @ledger, id)
  }

  claim @has_backlogs_of(old self, apart_from: named)
  claim @held() == (old self).held() - result.size
  claim not @is_down(host)
  claim never panics
  claim terminates

  id = @host_names.position(canonical(host)) else return []
  entries = @backlogs[id].remove_all()
  @size -= entries.size
  @schedule.set_offer(@ledger.machine_of(id), id, none)
  @ledger.forget(id)

  var forgotten = List<Forgotten<Item>>()
  for entry in take entries {
    forgotten.push(Forgotten {
      item: entry.item,
      priority: entry.rank.priority(),
      tries: entry.tries,
    })
  }

  forgotten
}

// Removes and returns the items that have been given up, in the order that they were.
pub fn Frontier.collect_given_up(edit self) -> List<GivenUp<Item>> {
  claim identical(result, old @given_up) and identical(self, Frontier { ..old self, given_up: [] })
  claim never panics
  claim terminates

  replace(edit @given_up, [])
}

// States which machine a host is on, by any name that its hosts have in common, such as an IP
// address. The host's open or last visit counts against that machine from now on.
pub fn Frontier.set_machine(edit self, host: Str, machine: Str) {
  claim @host_names.position(canonical(host)) is some(id)
    and @machine_ids.get(canonical(machine)) is some(machine_id)
    and @ledger.has_moved(old @ledger, id, machine_id)
  claim never panics
  claim terminates

  id = @host_id(host)
  machine_id = @machine_id(machine)
  @move_host(id, machine_id)
}

// Gives a machine its own limits in place of the policy's. They apply at once, even to a gap that
// has begun.
pub fn Frontier.set_machine_limits(edit self, machine: Str, limits: MachineLimits) {
  claim @machine_ids.get(canonical(machine)) is some(id)
    and @ledger.machine(id) == Machine { ..(old @ledger).machine(id), limits }
    and @ledger.has_machines_of(old @ledger, apart_from: id)
  claim @ledger.has_hosts_of(old @ledger, apart_from: none)
  claim never panics
  claim terminates

  id = @machine_id(machine)
  @ledger.set_limits(id, limits)
  update_lane(edit @schedule, @ledger, id)
}

// Sets a pause that a host has asked for after every visit, as with Crawl-delay in robots.txt. It
// replaces any earlier one, and applies at once, even to a rest that has begun.
pub fn Frontier.set_crawl_delay(edit self, host: Str, delay: Duration) {
  claim @host_names.position(canonical(host)) is some(id)
    and @ledger.host(id) == Host { ..(old @ledger).host(id), crawl_delay: delay }
    and @ledger.has_hosts_of(old @ledger, apart_from: id)
  claim @ledger.has_machines_of(old @ledger, apart_from: none)
  claim never panics
  claim terminates

  id = @host_id(host)
  @ledger.set_crawl_delay(id, delay)
  update_offer(edit @schedule, @ledger, id, @backlogs[id])
}

// Returns the number of visits that have been released and not yet finished.
pub fn Frontier.open_visits(self) -> Int {
  claim result == @ledger.hosts.count(host => host.activity is :visiting(_))
  claim never panics
  claim terminates

  @ledger.open_visits
}

// Returns whether this frontier numbers the ticket's host as the one that gave the ticket does.
fn Frontier.knows_host_of(self, ticket: Ticket) -> Bool {
  ticket.id.host < @host_names.size and @host_names.key_at(ticket.id.host) == ticket.host_name
}

// Makes an item wait behind its equals.
fn Frontier.enqueue(edit self, host: Size, take item: Item, priority: Int, tries: Int) {
  require host < @backlogs.size
  proved require 0 <= tries < @ledger.policy.max_tries and not @ledger.is_down(host)

  @backlogs[host].push(Entry { rank: Rank.of(priority, @arrivals), item, tries })
  @arrivals = @arrivals.checked_add(1) else too_many_items()
  @size += 1
  update_offer(edit @schedule, @ledger, host, @backlogs[host])
}

fn Frontier.give_up(
  edit self,
  host: Size,
  take item: Item,
  priority: Int,
  tries: Int,
  reason: GiveUpReason,
) {
  require host < @host_names.size

  @given_up.push(GivenUp { host: @host_names.key_at(host), item, priority, tries, reason })
}

// Gives up the items that were waiting when their host went down, in order.
fn Frontier.give_up_stranded(edit self, host: Size, take stranded: List<Entry<Item>>) {
  require host < @host_names.size

  spec first = old @given_up.size
  spec all = old stranded

  claim identical(self, Frontier { ..old self, given_up: @given_up })
  claim @given_up.size == first + all.size and identical(@given_up[..first], old @given_up)
  claim every at, entry in all { @is_listed_at(first + at, host, entry, :host_down) }

  for at, entry in take stranded {
    invariant @given_up.size == first + at and identical(@given_up[..first], old @given_up)

    @give_up(host, entry.item, entry.rank.priority(), entry.tries, :host_down)
  }
}

fn Frontier.release(edit self, host: Size) -> Visit<Item> {
  proved require @due_at(host) is some(due) and due <= @schedule.now

  claim result.ticket.id.host == host and @schedule.now == old @schedule.now
  claim (old @ledger).is_polite(host, @schedule.now)
  claim @has_released(old self, result) and @held() == (old self).held()
  claim never panics

  id = @ledger.start(host, @schedule.now)
  item = @backlogs[host].release() else panic("an offer has an item")
  Attempt { priority, try_number } = @backlogs[host].last_attempt
  @size -= 1
  update_lane(edit @schedule, @ledger, @ledger.machine_of(host))
  update_offer(edit @schedule, @ledger, host, @backlogs[host])
  host_name = @host_names.key_at(host)
  Visit { host: host_name, item, priority, try_number, ticket: Ticket { host_name, id } }
}

fn Frontier.move_host(edit self, host: Size, machine: Size) {
  require host < @ledger.hosts.size and machine < @ledger.machines.size

  claim identical(self, Frontier { ..old self, ledger: @ledger, schedule: @schedule })
  claim @ledger.has_moved(old @ledger, host, machine)
  claim @ledger.keeps_open_visits_of(old @ledger)
  claim never panics

  @schedule.set_offer(@ledger.machine_of(host), host, none)
  @ledger.set_machine(host, machine)
  update_lane(edit @schedule, @ledger, machine)
  update_offer(edit @schedule, @ledger, host, @backlogs[host])
}

// The next three keep the schedule up to date. They take the frontier's parts, since a whole
// frontier can't be passed on while those disagree.

// Closes a visit, and updates the lanes of its machines. Its host's offer is left to the caller.
fn close_visit(
  edit schedule: Schedule,
  edit ledger: Ledger,
  visit_id: VisitId,
  ended: MonotonicTime,
  took: Duration,
  pause: Duration,
  outcome: Outcome,
) fails FinishError {
  require schedule.lanes.size == ledger.machines.size

  claim succeeds == ((old ledger).open_visit(visit_id) is not none and took >= 0s)
  claim (fails :not_open) == ((old ledger).open_visit(visit_id) is none)

  spec before = schedule
  machines = ledger.finish(visit_id, ended, took, pause, outcome)
  for at, machine in machines {
    invariant schedule.has_offers_of(before) and schedule.lanes.size == before.lanes.size
    invariant every id in 0..schedule.lanes.size {
      schedule.opens_at(id)
        == if machines[..at].has(id) { ledger.machine_ready_at(id) } else { before.opens_at(id) }
    }

    update_lane(edit schedule, ledger, machine)
  }
}

fn update_offer<Item: Owned>(
  edit schedule: Schedule,
  ledger: Ledger,
  host: Size,
  backlog: Backlog<Item>,
) {
  require host < ledger.hosts.size and schedule.lanes.size == ledger.machines.size
  claim never panics

  schedule.set_offer(ledger.machine_of(host), host, offer(ledger, host, backlog))
}

fn update_lane(edit schedule: Schedule, ledger: Ledger, machine: Size) {
  require machine < ledger.machines.size and schedule.lanes.size == ledger.machines.size
  claim never panics

  schedule.set_opens_at(machine, ledger.machine_ready_at(machine))
}

fn offer<Item: Owned>(ledger: Ledger, host: Size, backlog: Backlog<Item>) -> Offer? {
  require host < ledger.hosts.size

  Offer { rank: try backlog.best_rank(), ready_at: try ledger.host_ready_at(host) }
}

// Returns a host's id, and adds the host if it's new.
fn Frontier.host_id(edit self, name: Str) -> Size {
  id = @host_names.position_or_insert(canonical(name), ())
  if id == @backlogs.size {
    @backlogs.push(Backlog.new())
    _ = @ledger.add_host()
  }

  id
}

// Returns a machine's id, and adds the machine if it's new.
fn Frontier.machine_id(edit self, name: Str) -> Size {
  key = canonical(name)
  if @machine_ids.get(key) is some(id) { return id }

  id = @ledger.add_machine()
  @schedule.add_lane()
  @machine_ids[key] = id
  id
}

// DNS ignores case and a final dot, so such spellings mustn't get a visit each.
fn canonical(name: Str) -> Text {
  // Nothing else is ignored, or unrelated hosts would wait for each other.
  claim result.size <= name.size and result.bytes == name.lower_ascii().bytes[..result.size]
  claim every at in result.size..name.size { name[at] == '.' }
  claim not result.ends_with(".")
  claim never panics
  claim terminates

  var key = name.lower_ascii()
  while key.ends_with(".") { key.truncate(key.size - 1) }

  key
}

fn too_many_items() -> never { panic("a frontier can't number more than 2^63 - 1 items") }
