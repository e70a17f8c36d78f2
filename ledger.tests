import ./helpers { at }

test "a host is closed during its visit, and rests from the end of it" {
  var ledger = Ledger.new(Policy {})
  host = ledger.add_host()
  visit = ledger.start(host, at(0s))
  expect not ledger.may_start(host, at(24h))

  ledger.finish(visit, at(7s), 2s, 0s)
  expect not ledger.may_start(host, at(27s - 1us)) and ledger.may_start(host, at(27s))
}

test "an end that's too early to be true doesn't shorten the rest" {
  var ledger = Ledger.new(Policy {})
  host = ledger.add_host()
  ledger.finish(ledger.start(host, at(0s)), at(0s), 2s, 0s)
  expect ledger.host_ready_at(host) == at(22s)
}

test "a finished visit's id can't close the host's next visit" {
  var ledger = Ledger.new(Policy {})
  host = ledger.add_host()
  first = ledger.start(host, at(0s))
  ledger.finish(first, at(0s), 0s, 0s)
  expect ledger.finish(first, at(0s), 0s, 0s) fails :not_open

  _ = ledger.start(host, at(1s))
  expect ledger.finish(first, at(1s), 0s, 0s) fails :not_open
  expect ledger.open_visits == 1
}

test "a report of a negative time is refused, and can be made again" {
  var ledger = Ledger.new(Policy {})
  visit = ledger.start(ledger.add_host(), at(0s))
  expect ledger.finish(visit, at(1s), -1s, 0s) fails :negative_duration
  expect ledger.finish(visit, at(1s), 1s, 0s) succeeds
}
