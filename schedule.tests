import ./helpers { at }

// Host 0 is in lane 0 and is ready. Host 1 is in lane 1, is better, and rests until 5s.
fn two_lanes() -> Schedule {
  var schedule = Schedule.new()
  schedule.add_lane()
  schedule.add_lane()
  schedule.set_offer(0, 0, Offer { rank: Rank.of(1, 0), ready_at: at(0s) })
  schedule.set_offer(1, 1, Offer { rank: Rank.of(9, 1), ready_at: at(5s) })
  schedule
}

test "the best ready host of any lane is chosen" {
  var schedule = two_lanes()
  schedule.advance(at(0s))
  expect schedule.best()?.host == 0
  schedule.advance(at(5s))
  expect schedule.best()?.host == 1
}

test "a closed lane holds back only its own hosts" {
  var schedule = two_lanes()
  schedule.set_opens_at(1, none)
  schedule.advance(at(1h))
  expect schedule.best()?.host == 0 and schedule.wakes_at() is none
}

test "a wait lasts until both the host and its lane are ready" {
  var schedule = two_lanes()
  schedule.set_opens_at(0, none)
  schedule.set_opens_at(1, at(3s))
  schedule.advance(at(0s))
  expect schedule.best() is none and schedule.wakes_at() == at(5s)

  schedule.set_opens_at(1, at(8s))
  schedule.advance(at(6s))
  expect schedule.best() is none and schedule.wakes_at() == at(8s)
}
