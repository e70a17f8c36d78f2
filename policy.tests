test "by default, a host rests ten times as long as its visit took, and at least a second" {
  expect Policy {}.rest_after(300ms, 0s) == 3s
  expect Policy {}.rest_after(20ms, 0s) == 1s
  expect Policy {}.rest_after(1h, 0s) == 10h
}

test "a pause lengthens a rest, and never shortens it" {
  expect Policy {}.rest_after(300ms, 2m) == 2m
  expect Policy {}.rest_after(300ms, 2s) == 3s
  expect Policy {}.rest_after(300ms, -5s) == 3s
}

test "max_rest limits the rest after a slow visit, but not a pause" {
  policy = Policy { max_rest: 30s }
  expect policy.rest_after(1m, 0s) == 30s
  expect policy.rest_after(1m, 1h) == 1h
}

test "a huge factor gives a huge rest, and doesn't overflow" {
  expect Policy { rest_factor: Int.max_value() }.rest_after(1h, 0s) > 24h * 365 * 1000
}
