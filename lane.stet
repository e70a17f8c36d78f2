// Lines up one machine's hosts: those that are ready by rank, and the others by time. A lane opens
// and closes as a whole, so a machine's rest costs the same however many hosts it has.

import ./keyed_queue { KeyedQueue }

// An item's place in line. The lesser rank goes first.
pub data Rank { inverted_priority: Int, arrival: Int }

pub Rank is Ordered

// Higher priorities go first, and then earlier arrivals.
pub fn Rank.of(priority: Int, arrival: Int) -> Rank {
  Rank { inverted_priority: -1 - priority, arrival }  // Plain negation overflows at the least Int.
}

pub fn Rank.priority(self) -> Int { -1 - @inverted_priority }

// A host's best item, and the time from which the host may be visited.
pub data Offer { rank: Rank, ready_at: MonotonicTime }

pub Offer is Ordered

pub data Choice { host: Size, rank: Rank }

pub type Lane {
  pub readonly now: MonotonicTime,
  pub opens_at: MonotonicTime? = MonotonicTime.distant_past(),  // None while the machine is full.
  ready: KeyedQueue<Offer>,
  resting: KeyedQueue<(MonotonicTime, Rank)>,
}

pub fn Lane.new() -> Lane {
  Lane { now: MonotonicTime.distant_past(), ready: KeyedQueue.new(), resting: KeyedQueue.new() }
}

// Replaces a host's offer, or withdraws it if the new one is none.
pub fn Lane.set_offer(edit self, host: Size, offer: Offer?) {
  if offer is some(later) and later.ready_at > @now {
    @ready.set(host, none)
    @resting.set(host, (later.ready_at, later.rank))
  } else {
    @resting.set(host, none)
    @ready.set(host, offer)
  }
}

// Moves the lane's time forward, and wakes the hosts whose rests have ended.
pub fn Lane.advance(edit self, now: MonotonicTime) {
  @now = max(@now, now)
  while @resting.front() is some(front) and front.key.0 <= @now {
    (ready_at, rank) = front.key
    @resting.set(front.id, none)
    @ready.set(front.id, Offer { rank, ready_at })
  }
}

// Returns the best host that may be visited at the lane's time.
pub fn Lane.best(self) -> Choice? {
  if (try @opens_at) > @now { return none }
  front = try @ready.front()
  Choice { host: front.id, rank: front.key.rank }
}

// Returns the next time at which another host may be visited.
pub fn Lane.wakes_at(self) -> MonotonicTime? {
  opens_at = try @opens_at
  if opens_at > @now and @ready.front() is not none { return opens_at }
  max(opens_at, (try @resting.front()).key.0)
}
