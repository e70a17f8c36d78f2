// Helpers for tests that take a caller's side.

import polite { Frontier, GiveUpReason, GivenUp, Policy, Visit }
import ../helpers { at }

// All of the items are on host a.
pub fn frontier_of(items: [Str], policy: Policy = Policy {}) -> Frontier<Text> {
  var frontier = Frontier<Text>.new(policy)
  for item in items { frontier.add("a", item) }
  frontier
}

pub fn given_up(item: Str, tries: Int, reason: GiveUpReason, priority: Int = 0) -> GivenUp<Text> {
  GivenUp { host: "a", item, priority, tries, reason }
}

pub fn expect_visit(
  edit frontier: Frontier<Text>,
  elapsed: Duration,
  item: Str,
  try_number: Int,
) -> Visit<Text> {
  :visit(visit) = frontier.next(at(elapsed)) else panic("expected a visit for {item}")
  expect visit.item == item and visit.try_number == try_number
  visit
}

pub fn fail_visit(edit frontier: Frontier<Text>, elapsed: Duration, item: Str, try_number: Int) {
  visit = expect_visit(edit frontier, elapsed, item, try_number)
  frontier.finish_failed(visit.ticket, visit.item, at(elapsed), took: 0s)
}

pub fn pass_visit(edit frontier: Frontier<Text>, elapsed: Duration, item: Str, try_number: Int) {
  visit = expect_visit(edit frontier, elapsed, item, try_number)
  frontier.finish(visit.ticket, at(elapsed), took: 0s)
}
