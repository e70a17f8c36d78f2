import ./helpers { Job, at, expect_visit, frontier_with_hosts }

const three_second_gap = Policy { machine_limits: MachineLimits { gap: 3s } }

test "items come out by priority, and then in the order added" {
  var frontier = Frontier<Text>.new()
  frontier.add("a", "low", -1)
  frontier.add("b", "first tie", 5)
  frontier.add("c", "high", 9)
  frontier.add("d", "second tie", 5)
  for item in ["high", "first tie", "second tie", "low"] {
    _ = expect_visit(edit frontier, 0s, item)
  }
}

test "a host has one visit at a time, and rests from the end of each" {
  var frontier = Frontier<Text>.new()
  expect frontier.next(at(0s)) is :done
  frontier.add("a", "one")
  frontier.add("a", "two")
  first = expect_visit(edit frontier, 0s, "one").ticket
  expect frontier.next(at(1h)) is :busy
  expect frontier.size == 1 and frontier.open_visits() == 1

  frontier.finish(first, at(1h), 2s)
  expect frontier.next(at(1h + 20s - 1us)) == :wait_until(at(1h + 20s))
  second = expect_visit(edit frontier, 1h + 20s, "two").ticket
  expect frontier.next(at(2h)) is :busy

  frontier.finish(second, at(2h), 2s)
  expect frontier.next(at(2h)) is :done
}

test "a paused host doesn't block a ready one, and keeps its pause while it has no items" {
  var frontier = Frontier<Text>.new()
  frontier.add("a", "refused")
  frontier.finish(expect_visit(edit frontier, 0s, "refused").ticket, at(1s), 10ms, pause: 5m)
  expect frontier.next(at(1s)) is :done

  frontier.add("a", "urgent", 9)
  frontier.add("b", "routine", 1)
  _ = expect_visit(edit frontier, 2s, "routine")
  expect frontier.next(at(2s)) == :wait_until(at(5m + 1s))
}

test "an item that's added later can move its host up the line" {
  var frontier = Frontier<Text>.new()
  frontier.add("a", "low", 1)
  frontier.add("b", "middle", 5)
  frontier.add("a", "high", 9)
  _ = expect_visit(edit frontier, 0s, "high")
}

test "spellings that DNS treats alike are one host" {
  var frontier = Frontier<Text>.new()
  frontier.add("Example.ORG.", "one", Int.max_value())
  frontier.add("example.org", "two", Int.min_value())
  :visit(visit) = frontier.next(at(0s)) else panic("expected a visit")
  expect visit.host == "example.org" and visit.priority == Int.max_value()
  expect frontier.next(at(0s)) is :busy
}

test "a host's canonical name leads back to the same host" (name: Text, dots: u8) {
  once = canonical(name + ".".repeat(dots % 4))
  expect canonical(once) == once
}

test "a stale time counts as the latest one" {
  var frontier = Frontier<Text>.new()
  expect frontier.next(at(1m)) is :done
  frontier.add("a", "one")
  frontier.add("a", "two")
  frontier.finish(expect_visit(edit frontier, 0s, "one").ticket, at(0s), 0s)
  expect frontier.next(at(0s)) == :wait_until(at(1m + 1s))
}

test "a ticket for a host that this frontier has never seen is refused" {
  var frontier = Frontier<Text>.new(), other = Frontier<Text>.new()
  other.add("a", "one")
  expect frontier.finish(expect_visit(edit other, 0s, "one").ticket, at(0s), 0s) fails :not_open
}

test "another frontier's ticket for a different host or time doesn't close a visit" {
  (host, started) = each(("b", 0s), ("a", 1us), ("b", 1us))
  var frontier = frontier_with_hosts(["a", "a"]), other = frontier_with_hosts([host])
  real = expect_visit(edit frontier, 0s, "a").ticket
  foreign = expect_visit(edit other, started, host).ticket
  expect frontier.finish(foreign, at(1s), 0s) fails :not_open
  expect frontier.next(at(1h)) is :busy
  expect frontier.finish(real, at(1h), 0s) succeeds
  expect other.finish(foreign, at(1h), 0s) succeeds
}

// This is the limit that README.md gives.
test "frontiers that release the same host at the same time and turn give the same ticket" {
  var frontier = frontier_with_hosts(["a"]), twin = frontier_with_hosts(["a"])
  expect expect_visit(edit frontier, 0s, "a").ticket == expect_visit(edit twin, 0s, "a").ticket
}

test "a used ticket can't close a later visit that began at the same time" {
  var frontier = Frontier<Text>.new(Policy { min_rest: 0s })
  for item in ["one", "two"] { frontier.add("a", item) }
  used = expect_visit(edit frontier, 0s, "one").ticket
  frontier.finish(used, at(0s), 0s)
  _ = expect_visit(edit frontier, 0s, "two")
  expect frontier.finish(used, at(0s), 0s) fails :not_open
}

test "hosts on one machine take turns, and don't hold up others" {
  var frontier = frontier_with_hosts(["a", "b", "c"], three_second_gap)
  for host in ["a", "b"] { frontier.set_machine(host, "shared") }
  first = expect_visit(edit frontier, 0s, "a").ticket
  _ = expect_visit(edit frontier, 0s, "c")
  expect frontier.next(at(1m)) is :busy

  frontier.finish(first, at(1m), 1m, pause: 1h)
  expect frontier.next(at(1m)) == :wait_until(at(1m + 3s))
  _ = expect_visit(edit frontier, 1m + 3s, "b")
}

test "spellings that DNS treats alike are one machine, with one set of limits" {
  var frontier = frontier_with_hosts(["a", "b"], three_second_gap)
  frontier.set_machine("A.", "Rack.Example")
  frontier.set_machine("b", "rack.example.")
  frontier.set_machine_limits("RACK.EXAMPLE..", MachineLimits { max_open: 2, gap: 7s })
  _ = expect_visit(edit frontier, 0s, "a")
  expect frontier.next(at(0s)) == :wait_until(at(7s))
}

test "names that differ in any other way are different hosts and machines" {
  names: List<Str> = ["", "a", ".a", "a ", "a.b", "a..b", "ab", "é", "É", "1.11.1.1", "11.1.1.1"]
  var frontier = frontier_with_hosts(names, three_second_gap)
  for name in names { frontier.set_machine(name, name) }
  for name in names { _ = expect_visit(edit frontier, 0s, name) }
}

test "a host isn't on a machine just because they have the same name" {
  var frontier = frontier_with_hosts(["a", "b"], three_second_gap)
  frontier.set_machine("a", "b")
  for item in ["a", "b"] { _ = expect_visit(edit frontier, 0s, item) }
}

test "visits that were open before their hosts were grouped all have to end" {
  var frontier = frontier_with_hosts(["a", "b", "c"], three_second_gap)
  first = expect_visit(edit frontier, 0s, "a").ticket
  second = expect_visit(edit frontier, 0s, "b").ticket
  for host in ["a", "b", "c"] { frontier.set_machine(host, "shared") }
  frontier.finish(first, at(10s), 0s)
  expect frontier.next(at(20s)) is :busy

  frontier.finish(second, at(20s), 0s)
  expect frontier.next(at(20s)) == :wait_until(at(23s))
}

test "a visit that ended before its host was grouped starts the machine's gap" {
  var frontier = frontier_with_hosts(["a", "b"], three_second_gap)
  frontier.finish(expect_visit(edit frontier, 0s, "a").ticket, at(1s), 1s)
  for host in ["b", "a"] { frontier.set_machine(host, "shared") }
  expect frontier.next(at(2s)) == :wait_until(at(4s))
}

test "a host that moves during a visit holds both machines until it ends" {
  var frontier = frontier_with_hosts(["mover", "a", "b"], three_second_gap)
  for host in ["mover", "a"] { frontier.set_machine(host, "old") }
  frontier.set_machine("b", "new")
  ticket = expect_visit(edit frontier, 0s, "mover").ticket
  for machine in ["new", "old", "new"] { frontier.set_machine("mover", machine) }
  expect frontier.next(at(1m)) is :busy

  frontier.finish(ticket, at(1m), 0s)
  expect frontier.next(at(1m)) == :wait_until(at(1m + 3s))
  for item in ["a", "b"] { _ = expect_visit(edit frontier, 1m + 3s, item) }
}

test "a machine's own limits allow several visits, whose starts are still spaced" {
  var frontier = frontier_with_hosts(["a", "b", "c"], three_second_gap)
  frontier.set_machine_limits("large", MachineLimits { max_open: 2, gap: 100ms })
  for host in ["a", "b", "c"] { frontier.set_machine(host, "large") }
  _ = expect_visit(edit frontier, 0s, "a")
  expect frontier.next(at(0s)) == :wait_until(at(100ms))
  _ = expect_visit(edit frontier, 100ms, "b")
  expect frontier.next(at(1h)) is :busy
}

test "lowered limits wait for the visits that are open, and a new gap applies at once" {
  var frontier = frontier_with_hosts(["a", "b", "c", "d"])
  for host in ["a", "b", "c", "d"] { frontier.set_machine(host, "shared") }
  frontier.set_machine_limits("shared", MachineLimits { max_open: 3, gap: 0s })
  a = expect_visit(edit frontier, 0s, "a").ticket
  b = expect_visit(edit frontier, 0s, "b").ticket
  c = expect_visit(edit frontier, 0s, "c").ticket
  frontier.set_machine_limits("shared", MachineLimits { max_open: 1, gap: 5s })
  for ticket in [a, b] { frontier.finish(ticket, at(10s), 0s) }
  expect frontier.next(at(20s)) is :busy

  frontier.finish(c, at(20s), 0s)
  expect frontier.next(at(20s)) == :wait_until(at(25s))
  frontier.set_machine_limits("shared", MachineLimits { max_open: 1, gap: 2s })
  expect frontier.next(at(20s)) == :wait_until(at(22s))
}

test "a crawl delay applies to a rest that has begun, and dropping it keeps a requested pause" {
  var frontier = frontier_with_hosts(["a", "a"])
  frontier.finish(expect_visit(edit frontier, 0s, "a").ticket, at(1s), 0s, pause: 5s)
  frontier.set_crawl_delay("a", 30s)
  expect frontier.next(at(10s)) == :wait_until(at(31s))

  frontier.set_crawl_delay("a", 0s)
  frontier.finish(expect_visit(edit frontier, 10s, "a").ticket, at(10s), 0s, pause: 5s)
  frontier.add("a", "last")
  frontier.set_crawl_delay("a", 0s)
  expect frontier.next(at(10s)) == :wait_until(at(15s))
}

test "a report from the far future neither holds up another host nor cuts its rest short" {
  huge = Duration.from_ms(Int.max_value())
  var frontier = frontier_with_hosts(["odd", "odd", "b", "b"])
  odd = expect_visit(edit frontier, 0s, "odd").ticket
  frontier.finish(expect_visit(edit frontier, 0s, "b").ticket, at(0s), 0s)
  (ended, took, pause) = each((at(huge), 0s, 0s), (at(0s), huge, 0s), (at(0s), 0s, huge))
  frontier.finish(odd, ended, took, pause)
  expect frontier.next(at(0s)) == :wait_until(at(1s))

  _ = expect_visit(edit frontier, 1s, "b")
  expect frontier.next(at(1s)) == :wait_until(MonotonicTime.distant_future())
}

// The next three are limits that README.md or NOTES.md gives.

test "a report from the far future holds up the host's machine until then" {
  var frontier = frontier_with_hosts(["odd", "neighbor"], three_second_gap)
  for host in ["odd", "neighbor"] { frontier.set_machine(host, "shared") }
  frontier.finish(expect_visit(edit frontier, 0s, "odd").ticket, at(1s), took: 1000h)
  expect frontier.next(at(1s)) == :wait_until(at(1000h + 3s))
}

test "at the end of time, no host rests" {
  end = MonotonicTime.distant_future()
  var frontier = frontier_with_hosts(["a", "a"])
  :visit(visit) = frontier.next(end) else panic("expected a visit")
  frontier.finish(visit.ticket, end, 1s, pause: 1h)
  expect frontier.next(end) is :visit(_)
}

test "two spellings of an IPv6 address are two machines" {
  var frontier = frontier_with_hosts(["a", "b"], three_second_gap)
  frontier.set_machine("a", "2001:db8::1")
  frontier.set_machine("b", "2001:db8:0:0:0:0:0:1")
  for item in ["a", "b"] { _ = expect_visit(edit frontier, 0s, item) }
}

test "an item needn't be copyable" {
  var frontier = Frontier<Job>.new()
  for number in 0..10 { frontier.add("a", Job { number }, priority: number) }
  for turn in 0..10 {
    now = at(turn * 1s)
    :visit(visit) = frontier.next(now) else panic("expected a visit")
    expect visit.item.number == 9 - turn
    frontier.finish(visit.ticket, now, 0s)
  }
}
