// What the test files share. These helpers only make the calls that a user could.

import ./polite { Frontier, GiveUpReason, GivenUp, Policy, Visit }

// An item that can't be copied.
pub unique data Job { number: Int }

// Returns the time that's this long after a test's start.
pub fn at(elapsed: Duration) -> MonotonicTime { MonotonicTime.distant_past() + 1000h + elapsed }

// All of the items are on host a.
pub fn frontier_with_items(items: [Str], policy: Policy = Policy {}) -> Frontier<Text> {
  var frontier = Frontier<Text>.new(policy)
  for item in items { frontier.add("a", item) }
  frontier
}

// Each name adds an item to that host, and the item is the name.
pub fn frontier_with_hosts(hosts: [Str], policy: Policy = Policy {}) -> Frontier<Text> {
  var frontier = Frontier<Text>.new(policy)
  for host in hosts { frontier.add(host, host) }
  frontier
}

// The item is on host a.
pub fn given_up(item: Str, tries: Int, reason: GiveUpReason, priority: Int = 0) -> GivenUp<Text> {
  GivenUp { host: "a", item, priority, tries, reason }
}

// Expects this try of this item to be released at this time, and leaves its visit open.
pub fn expect_visit(
  edit frontier: Frontier<Text>,
  elapsed: Duration,
  item: Str,
  try_number: Int = 1,
) -> Visit<Text> {
  :visit(visit) = frontier.next(at(elapsed)) else panic("expected a visit for {item}")
  expect visit.item == item and visit.try_number == try_number
  visit
}

// Expects a visit, and at once reports that it succeeded.
pub fn pass_visit(edit frontier: Frontier<Text>, elapsed: Duration, item: Str, try_number: Int) {
  visit = expect_visit(edit frontier, elapsed, item, try_number)
  frontier.finish(visit.ticket, at(elapsed), took: 0s)
}

// Expects a visit, and at once reports that it failed.
pub fn fail_visit(edit frontier: Frontier<Text>, elapsed: Duration, item: Str, try_number: Int) {
  visit = expect_visit(edit frontier, elapsed, item, try_number)
  frontier.finish_failed(visit.ticket, visit.item, at(elapsed), took: 0s)
}

// Fails a visit at the first time that it's allowed, while host a is still up.
pub fn fail_on_time(edit frontier: Frontier<Text>, elapsed: Duration, item: Str, try_number: Int) {
  expect frontier.next(at(elapsed - 1us)) == :wait_until(at(elapsed))
  expect not frontier.is_down("a")
  fail_visit(edit frontier, elapsed, item, try_number)
}
