import sim
import tasks

test "by default, a host rests ten times as long as its visit took, and at least a second" {
  expect Policy {}.rest_after(300ms, 0s) == 3s
  expect Policy {}.rest_after(20ms, 0s) == 1s
  expect Policy {}.rest_after(1h, 0s) == 10h
}

test "a pause lengthens a rest, and never shortens it" {
  expect Policy {}.rest_after(300ms, 2m) == 2m
  expect Policy {}.rest_after(300ms, 2s) == 3s
  expect Policy {}.rest_after(300ms, -5s) == 3s
}

test "max_rest limits the rest after a slow visit, but not a pause" {
  policy = Policy { max_rest: 30s }
  expect policy.rest_after(1m, 0s) == 30s
  expect policy.rest_after(1m, 1h) == 1h
}

test "a huge factor gives a huge rest, and doesn't overflow" {
  expect Policy { rest_factor: Int.max_value() }.rest_after(1h, 0s) > 24h * 365 * 1000
}

fn policy_of(min_rest: Duration, rest_factor: Int, max_rest: Duration?) -> Policy {
  tasks.isolated(() => Policy { min_rest, rest_factor, max_rest })
}

fn limits_of(max_open: Int, gap: Duration) -> MachineLimits {
  tasks.isolated(() => MachineLimits { max_open, gap })
}

test "a setting that's out of range panics where it's made" {
  sim.allow_panics(5)
  expect policy_of(0s, 0, 0s) succeeds
  expect policy_of(-1us, 0, none) fails tasks.StopReport { .. }
  expect policy_of(0s, -1, none) fails tasks.StopReport { .. }
  expect policy_of(1s, 0, 1s - 1us) fails tasks.StopReport { .. }

  expect limits_of(1, 0s) succeeds
  expect limits_of(0, 0s) fails tasks.StopReport { .. }
  expect limits_of(1, -1us) fails tasks.StopReport { .. }
}

fn retry_policy_of(
  first_backoff: Duration,
  max_backoff: Duration,
  max_tries: Int,
  down_after: Int?,
) -> Policy {
  tasks.isolated(() => Policy { first_backoff, max_backoff, max_tries, down_after })
}

test "a setting for failures that's out of range panics where it's made" {
  sim.allow_panics(4)
  expect retry_policy_of(0s, 0s, 1, 1) succeeds
  expect retry_policy_of(0s, 0s, 1, none) succeeds
  expect retry_policy_of(-1us, 0s, 1, 1) fails tasks.StopReport { .. }
  expect retry_policy_of(1s, 1s - 1us, 1, 1) fails tasks.StopReport { .. }
  expect retry_policy_of(0s, 0s, 0, 1) fails tasks.StopReport { .. }
  expect retry_policy_of(0s, 0s, 1, 0) fails tasks.StopReport { .. }
}

test "by default, a backoff doubles from 30 seconds to an hour" {
  expect List.filled_by(10, failures => Policy {}.backoff_after(failures).seconds())
    == [0, 30, 60, 120, 240, 480, 960, 1920, 3600, 3600]
}

test "a backoff goes on doubling for as long as the policy allows, and doesn't overflow" {
  longest = Duration.from_ms(Int.max_value())
  policy = Policy { first_backoff: each(0s, 1us, 3us, 1h, longest), max_backoff: longest }
  var expected = policy.first_backoff
  for failures in 1..100 {
    expect policy.backoff_after(failures) == expected
    expected += expected
  }

  expect policy.backoff_after(Int.max_value()) == expected
}
