import ./helpers { at }

test "a host is closed during its visit, and rests from the end of it" {
  var ledger = Ledger.new(Policy {})
  host = ledger.add_host()
  visit = ledger.start(host, at(0s))
  expect not ledger.may_start(host, at(24h))

  ledger.finish(visit, at(7s), 2s, 0s, :success)
  expect not ledger.may_start(host, at(27s - 1us)) and ledger.may_start(host, at(27s))
}

test "an end that's too early to be true doesn't shorten the rest" {
  var ledger = Ledger.new(Policy {})
  host = ledger.add_host()
  ledger.finish(ledger.start(host, at(0s)), at(0s), 2s, 0s, :success)
  expect ledger.host_ready_at(host) == at(22s)
}

test "a finished visit's id can't close the host's next visit" {
  var ledger = Ledger.new(Policy {})
  host = ledger.add_host()
  first = ledger.start(host, at(0s))
  ledger.finish(first, at(0s), 0s, 0s, :success)
  expect ledger.finish(first, at(0s), 0s, 0s, :success) fails :not_open

  _ = ledger.start(host, at(1s))
  expect ledger.finish(first, at(1s), 0s, 0s, :success) fails :not_open
  expect ledger.open_visits == 1
}

test "a report of a negative time is refused, and can be made again" {
  var ledger = Ledger.new(Policy {})
  visit = ledger.start(ledger.add_host(), at(0s))
  expect ledger.finish(visit, at(1s), -1s, 0s, :success) fails :negative_duration
  expect ledger.finish(visit, at(1s), 1s, 0s, :success) succeeds
}

test "failures in a row lengthen a host's rest, until a success" {
  var ledger = Ledger.new(Policy {}), now = at(0s)
  host = ledger.add_host()
  for (outcome, rest) in [
    (Outcome.failure, 30s),
    (Outcome.failure, 60s),
    (Outcome.success, 1s),
    (Outcome.failure, 30s),
  ] {
    ledger.finish(ledger.start(host, now), now, 0s, 0s, outcome)
    now += rest
    expect ledger.host_ready_at(host) == now
  }
}

test "a backoff follows a host that moves, and holds up neither machine" {
  var ledger = Ledger.new(Policy {})
  host = ledger.add_host()
  machines = [ledger.add_machine(), ledger.add_machine()]
  ledger.set_machine(host, machines[0])
  ledger.finish(ledger.start(host, at(0s)), at(0s), 0s, 0s, :failure)
  ledger.set_machine(host, machines[1])
  expect ledger.host_ready_at(host) == at(30s)
  for machine in machines { expect ledger.machine_ready_at(machine) == at(1s) }

  ledger.finish(ledger.start(host, at(30s)), at(30s), 0s, 0s, :failure)
  expect ledger.host_ready_at(host) == at(90s)
}
