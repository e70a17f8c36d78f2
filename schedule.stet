// Chooses among the machines' lanes. It keeps each lane's best rank and next waking time in a
// queue, so a choice only touches the lanes in which something has changed.

import ./keyed_queue { KeyedQueue }
import ./lane { Choice, Lane, Offer, Rank }

pub type Schedule {
  pub readonly now: MonotonicTime = MonotonicTime.distant_past(),
  lanes: List<Lane> = [],  // Indexed by machine.
  ready: KeyedQueue<Rank> = KeyedQueue.new(),
  waking: KeyedQueue<MonotonicTime> = KeyedQueue.new(),
}

pub fn Schedule.new() -> Schedule { Schedule {} }

// Adds an open lane for the next machine id.
pub fn Schedule.add_lane(edit self) { @lanes.push(Lane.new()) }

// Replaces a host's offer in a machine's lane, or withdraws it if the new one is none.
pub fn Schedule.set_offer(edit self, machine: Size, host: Size, offer: Offer?) {
  @lanes[machine].set_offer(host, offer)
  relist(edit @ready, edit @waking, machine, @lanes[machine])
}

// Closes a machine's lane until a time, or until further notice if that's none.
pub fn Schedule.set_opens_at(edit self, machine: Size, opens_at: MonotonicTime?) {
  @lanes[machine].opens_at = opens_at
  relist(edit @ready, edit @waking, machine, @lanes[machine])
}

// Moves the time forward. Call this after a change, and before `best` or `wakes_at`.
pub fn Schedule.advance(edit self, now: MonotonicTime) {
  @now = max(@now, now)
  while @waking.front() is some(front) and front.key <= @now {
    @lanes[front.id].advance(@now)
    relist(edit @ready, edit @waking, front.id, @lanes[front.id])
  }
}

// Returns the best host that's ready and whose lane is open.
pub fn Schedule.best(self) -> Choice? { @lanes[(try @ready.front()).id].best() }

// Returns the next time at which another host may be visited.
pub fn Schedule.wakes_at(self) -> MonotonicTime? { (try @waking.front()).key }

fn relist(
  edit ready: KeyedQueue<Rank>,
  edit waking: KeyedQueue<MonotonicTime>,
  machine: Size,
  lane: Lane,
) {
  ready.set(machine, lane.best()?.rank)
  waking.set(machine, lane.wakes_at())
}
