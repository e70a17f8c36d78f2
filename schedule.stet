// Chooses among the machines' lanes. It keeps each lane's best rank and next waking time in a
// queue, so a choice only touches the lanes in which something has changed.

import ./keyed_queue { KeyedQueue }
import ./lane { Choice, Lane, Offer, Rank }

pub type Schedule {
  pub readonly now: MonotonicTime = MonotonicTime.distant_past(),
  pub readonly lanes: List<Lane> = [],  // Indexed by machine.
  ready: KeyedQueue<Rank> = KeyedQueue.new(),
  waking: KeyedQueue<MonotonicTime> = KeyedQueue.new(),
}
  claim every machine, lane in @lanes {
    lane.now <= @now
      and @ready.key(machine) == lane.best()?.rank
      and @waking.key(machine) == lane.wakes_at()
  }
  claim every machine: Size {
    machine < @lanes.size or (@ready.key(machine) is none and @waking.key(machine) is none)
  }

pub spec fn Schedule.offer(self, machine: Size, host: Size) -> Offer? {
  (try @lanes.get(machine)).offer(host)
}

pub spec fn Schedule.opens_at(self, machine: Size) -> MonotonicTime? {
  (try @lanes.get(machine)).opens_at
}

pub spec fn Schedule.due_at(self, machine: Size, host: Size) -> MonotonicTime? {
  (try @lanes.get(machine)).due_at(host)
}

// Whether every lane that's due to wake has been woken.
pub spec fn Schedule.is_current(self) -> Bool {
  every machine: Size {
    if @waking.key(machine) is some(time) { time > @now }
  }
}

pub spec fn Schedule.has_offers_of(self, other: Schedule) -> Bool {
  every machine: Size {
    every host: Size { @offer(machine, host) == other.offer(machine, host) }
  }
}

pub spec fn Schedule.has_openings_of(self, other: Schedule) -> Bool {
  @lanes.size == other.lanes.size
    and every machine: Size { @opens_at(machine) == other.opens_at(machine) }
}

pub fn Schedule.new() -> Schedule {
  claim result.lanes.size == 0 and result.now == MonotonicTime.distant_past()

  Schedule {}
}

// Adds an open lane for the next machine id.
pub fn Schedule.add_lane(edit self) {
  spec added = old @lanes.size

  claim @lanes.size == added + 1 and @opens_at(added) == MonotonicTime.distant_past()
  claim every other: Size {
    other == added or @opens_at(other) == (old self).opens_at(other)
  }

  claim @has_offers_of(old self) and @now == old @now

  @lanes.push(Lane.new())
}

// Replaces a host's offer in a machine's lane, or withdraws it if the new one is none.
pub fn Schedule.set_offer(edit self, machine: Size, host: Size, offer: Offer?) {
  require machine < @lanes.size

  claim @offer(machine, host) == offer and @has_openings_of(old self) and @now == old @now
  claim every m: Size {
    every h: Size {
      (m == machine and h == host) or @offer(m, h) == (old self).offer(m, h)
    }
  }

  @lanes[machine].set_offer(host, offer)
  relist(edit @ready, edit @waking, machine, @lanes[machine])
}

// Closes a machine's lane until a time, or until further notice if that's none.
pub fn Schedule.set_opens_at(edit self, machine: Size, opens_at: MonotonicTime?) {
  require machine < @lanes.size

  claim @opens_at(machine) == opens_at and @lanes.size == old @lanes.size
  claim every other: Size {
    other == machine or @opens_at(other) == (old self).opens_at(other)
  }

  claim @has_offers_of(old self) and @now == old @now

  @lanes[machine].opens_at = opens_at
  relist(edit @ready, edit @waking, machine, @lanes[machine])
}

// Moves the time forward. Call this after a change, and before `best` or `wakes_at`.
pub fn Schedule.advance(edit self, now: MonotonicTime) {
  claim @now == max(old @now, now) and @is_current()
  claim @has_offers_of(old self) and @has_openings_of(old self)

  @now = max(@now, now)
  while @waking.front() is some(front) and front.key <= @now {
    decreases @lanes.count(lane => lane.now < @now)

    @lanes[front.id].advance(@now)
    relist(edit @ready, edit @waking, front.id, @lanes[front.id])
  }
}

// Returns the best host that's ready and whose lane is open.
pub fn Schedule.best(self) -> Choice? {
  claim if result is some(choice) {
    any machine: Size {
      @offer(machine, choice.host)?.rank == choice.rank
        and @due_at(machine, choice.host) is some(due)
        and due <= @now
    }
  }

  claim every machine: Size {
    every host: Size {
      if @is_current()
          and @due_at(machine, host) is some(due)
          and due <= @now
          and @offer(machine, host) is some(offer) {
        result is some(choice) and choice.rank <= offer.rank
      }
    }
  }

  @lanes[(try @ready.front()).id].best()
}

// Returns the next time at which another host may be visited.
pub fn Schedule.wakes_at(self) -> MonotonicTime? {
  claim if @is_current() and result is some(time) { time > @now }
  claim if result is some(time) {
    any machine: Size {
      any host: Size { @due_at(machine, host) == time }
    }
  }

  claim every machine: Size {
    every host: Size {
      if @due_at(machine, host) is some(due) and due > @now { result is some(time) and time <= due }
    }
  }

  (try @waking.front()).key
}

fn relist(
  edit ready: KeyedQueue<Rank>,
  edit waking: KeyedQueue<MonotonicTime>,
  machine: Size,
  lane: Lane,
) {
  ready.set(machine, lane.best()?.rank)
  waking.set(machine, lane.wakes_at())
}
