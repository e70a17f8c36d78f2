// Lines up one machine's hosts: those that are ready by rank, and the others by time. A lane opens
// and closes as a whole, so a machine's rest costs the same however many hosts it has.

import ./keyed_queue { KeyedQueue }

// An item's place in line. The lesser rank goes first.
pub data Rank { inverted_priority: Int, arrival: Int }

pub Rank is Ordered

// Higher priorities go first, and then earlier arrivals.
pub fn Rank.of(priority: Int, arrival: Int) -> Rank {
  claim result.priority() == priority and result.arrival == arrival

  Rank { inverted_priority: -1 - priority, arrival }  // Plain negation overflows at the least Int.
}

pub fn Rank.priority(self) -> Int { -1 - @inverted_priority }

// A host's best item, and the time from which the host may be visited.
pub data Offer { rank: Rank, ready_at: MonotonicTime }

pub Offer is Ordered

pub data Choice { host: Size, rank: Rank }

pub type Lane {
  pub readonly now: MonotonicTime,
  pub opens_at: MonotonicTime? = MonotonicTime.distant_past(),  // None while the machine is full.
  ready: KeyedQueue<Offer>,
  resting: KeyedQueue<(MonotonicTime, Rank)>,
}
  claim every host: Size { @ready.key(host) is none or @resting.key(host) is none }
  claim every host: Size {
    if @ready.key(host) is some(offer) { offer.ready_at <= @now }
  }
  claim every host: Size {
    if @resting.key(host) is some(key) { key.0 > @now }
  }

pub spec fn Lane.offer(self, host: Size) -> Offer? {
  (ready_at, rank) = @resting.key(host) else return @ready.key(host)
  Offer { rank, ready_at }
}

// The time from which a host has work, has rested and has an open lane.
pub spec fn Lane.due_at(self, host: Size) -> MonotonicTime? {
  max((try @offer(host)).ready_at, try @opens_at)
}

pub fn Lane.new() -> Lane {
  claim result.now == MonotonicTime.distant_past() and result.opens_at == result.now
  claim every host: Size { result.offer(host) is none }

  Lane { now: MonotonicTime.distant_past(), ready: KeyedQueue.new(), resting: KeyedQueue.new() }
}

// Replaces a host's offer, or withdraws it if the new one is none.
pub fn Lane.set_offer(edit self, host: Size, offer: Offer?) {
  claim @offer(host) == offer and @now == old @now and @opens_at == old @opens_at
  claim every other: Size { other == host or @offer(other) == (old self).offer(other) }

  if offer is some(later) and later.ready_at > @now {
    @ready.set(host, none)
    @resting.set(host, (later.ready_at, later.rank))
  } else {
    @resting.set(host, none)
    @ready.set(host, offer)
  }
}

// Moves the lane's time forward, and wakes the hosts whose rests have ended.
pub fn Lane.advance(edit self, now: MonotonicTime) {
  claim @now == max(old @now, now) and @opens_at == old @opens_at
  claim every host: Size { @offer(host) == (old self).offer(host) }

  @now = max(@now, now)
  while @resting.front() is some(front) and front.key.0 <= @now {
    decreases @resting.count()

    (ready_at, rank) = front.key
    @resting.set(front.id, none)
    @ready.set(front.id, Offer { rank, ready_at })
  }
}

// Returns the best host that may be visited at the lane's time.
pub fn Lane.best(self) -> Choice? {
  claim if result is some(choice) {
    @offer(choice.host)?.rank == choice.rank and @due_at(choice.host) is some(due) and due <= @now
  }

  claim every host: Size {
    if @due_at(host) is some(due) and due <= @now and @offer(host) is some(offer) {
      result is some(choice) and choice.rank <= offer.rank
    }
  }

  if (try @opens_at) > @now { return none }
  front = try @ready.front()
  Choice { host: front.id, rank: front.key.rank }
}

// Returns the next time at which another host may be visited.
pub fn Lane.wakes_at(self) -> MonotonicTime? {
  claim if result is some(time) {
    time > @now and any host: Size { @due_at(host) == time }
  }

  claim every host: Size {
    if @due_at(host) is some(due) and due > @now { result is some(time) and time <= due }
  }

  opens_at = try @opens_at
  if opens_at > @now and @ready.front() is not none { return opens_at }
  max(opens_at, (try @resting.front()).key.0)
}
