import ./helpers { at }

fn offer(priority: Int, ready: Duration) -> Offer {
  Offer { rank: Rank.of(priority, 0), ready_at: at(ready) }
}

test "ranks go by priority and then by arrival, even at the ends of Int" {
  expect Rank.of(2, 9) < Rank.of(1, 0)
  expect Rank.of(1, 0) < Rank.of(1, 1)
  expect Rank.of(Int.max_value(), 1) < Rank.of(Int.min_value(), 0)
}

test "a better host takes the lead when its rest ends" {
  var lane = Lane.new()
  lane.set_offer(0, offer(1, 0s))
  lane.set_offer(1, offer(9, 5s))
  lane.advance(at(5s - 1us))
  expect lane.best()?.host == 0 and lane.wakes_at() == at(5s)

  lane.advance(at(5s))
  expect lane.best()?.host == 1 and lane.wakes_at() is none
}

test "a new offer replaces the old one, whether the host was ready or resting" {
  var lane = Lane.new()
  lane.advance(at(0s))
  lane.set_offer(0, offer(1, 0s))
  lane.set_offer(0, offer(1, 5s))
  expect lane.best() is none and lane.wakes_at() == at(5s)

  lane.set_offer(0, none)
  expect lane.best() is none and lane.wakes_at() is none
}
