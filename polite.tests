import ./helpers { at }

// Expects a visit at this time, for this item.
fn expect_visit(edit frontier: Frontier<Text>, elapsed: Duration, item: Str) -> Ticket {
  :visit(visit) = frontier.next(at(elapsed)) else panic("expected a visit for {item}")
  expect visit.item == item
  visit.ticket
}

test "items come out by priority, and then in the order added" {
  var frontier = Frontier<Text>.new()
  frontier.add("a", "low", -1)
  frontier.add("b", "first tie", 5)
  frontier.add("c", "high", 9)
  frontier.add("d", "second tie", 5)
  for item in ["high", "first tie", "second tie", "low"] {
    _ = expect_visit(edit frontier, 0s, item)
  }
}

test "a host has one visit at a time, and rests from the end of each" {
  var frontier = Frontier<Text>.new()
  expect frontier.next(at(0s)) is :done
  frontier.add("a", "one")
  frontier.add("a", "two")
  first = expect_visit(edit frontier, 0s, "one")
  expect frontier.next(at(1h)) is :busy
  expect frontier.size == 1 and frontier.open_visits() == 1

  frontier.finish(first, at(1h), 2s)
  expect frontier.next(at(1h + 20s - 1us)) == :wait_until(at(1h + 20s))
  second = expect_visit(edit frontier, 1h + 20s, "two")
  expect frontier.next(at(2h)) is :busy

  frontier.finish(second, at(2h), 2s)
  expect frontier.next(at(2h)) is :done
}

test "a paused host doesn't block a ready one, and keeps its pause while it has no items" {
  var frontier = Frontier<Text>.new()
  frontier.add("a", "refused")
  frontier.finish(expect_visit(edit frontier, 0s, "refused"), at(1s), 10ms, pause: 5m)
  expect frontier.next(at(1s)) is :done

  frontier.add("a", "urgent", 9)
  frontier.add("b", "routine", 1)
  _ = expect_visit(edit frontier, 2s, "routine")
  expect frontier.next(at(2s)) == :wait_until(at(5m + 1s))
}

test "an item that's added later can move its host up the line" {
  var frontier = Frontier<Text>.new()
  frontier.add("a", "low", 1)
  frontier.add("b", "middle", 5)
  frontier.add("a", "high", 9)
  _ = expect_visit(edit frontier, 0s, "high")
}

test "spellings that DNS treats alike are one host" {
  var frontier = Frontier<Text>.new()
  frontier.add("Example.ORG.", "one", Int.max_value())
  frontier.add("example.org", "two", Int.min_value())
  :visit(visit) = frontier.next(at(0s)) else panic("expected a visit")
  expect visit.host == "example.org" and visit.priority == Int.max_value()
  expect frontier.next(at(0s)) is :busy
}

test "a host's canonical name leads back to the same host" (name: Text, dots: u8) {
  once = canonical(name + ".".repeat(dots % 4))
  expect canonical(once) == once
}

test "a stale time counts as the latest one" {
  var frontier = Frontier<Text>.new()
  expect frontier.next(at(1m)) is :done
  frontier.add("a", "one")
  frontier.add("a", "two")
  frontier.finish(expect_visit(edit frontier, 0s, "one"), at(0s), 0s)
  expect frontier.next(at(0s)) == :wait_until(at(1m + 1s))
}

test "a ticket for a host that this frontier has never seen is refused" {
  var frontier = Frontier<Text>.new(), other = Frontier<Text>.new()
  other.add("a", "one")
  expect frontier.finish(expect_visit(edit other, 0s, "one"), at(0s), 0s) fails :not_open
}
