// Holds the defaults to what README.md says, as a caller who passes no options sees them.

import polite { Frontier, MachineLimits, Policy }
import ../helpers { at }

test "the default policy is the one in the README's table" {
  expect Policy {} == Policy {
    rest_factor: 10,
    min_rest: 1s,
    max_rest: none,
    machine_limits: MachineLimits { max_open: 1, gap: 1s },
    first_backoff: 30s,
    max_backoff: 1h,
    max_tries: 3,
    down_after: 5,
  }

  expect MachineLimits {} == MachineLimits { max_open: 1, gap: 1s }
}

test "the README's example visits the shop and the news at once, and the blog a second later" {
  var frontier = Frontier<Text>.new()
  frontier.add("blog.example", "/archive")
  frontier.add("shop.example", "/feed", priority: 9)
  frontier.add("news.example", "/feed")
  frontier.set_machine("blog.example", "192.0.2.1")
  frontier.set_machine("shop.example", "192.0.2.1")

  expect visit_all(edit frontier)
    == [(0s, "shop.example/feed"), (0s, "news.example/feed"), (1s, "blog.example/archive")]
}

test "by default, an item's priority is 0, and a quick visit earns a second's rest" {
  var frontier = Frontier<Text>.new()
  frontier.add("a", "/low", -1)
  frontier.add("a", "/plain")
  frontier.add("a", "/high", 1)
  expect visit_all(edit frontier) == [(0s, "a/high"), (1s, "a/plain"), (2s, "a/low")]
}

test "by default, a host has asked for no pause and no crawl delay" {
  var frontier = Frontier<Text>.new(Policy { min_rest: 0s })
  frontier.add("a", "/one")
  frontier.add("a", "/two")
  expect visit_all(edit frontier) == [(0s, "a/one"), (0s, "a/two")]
}

test "by default, an outage of up to 90s loses no item" {
  (outage, lost) = each((90s, 0), (90s + 1us, 1))
  var frontier = Frontier<Text>.new()
  frontier.add("a", "/")
  expect visit_all(edit frontier, outage).size == 1 - lost
  expect frontier.collect_given_up().size == lost
}

test "by default, an outage of up to 450s takes no host down, and a longer one's items can be saved" {
  (outage, is_too_long) = each((450s, false), (450s + 1us, true))
  var frontier = Frontier<Text>.new()
  for page in 0..100 { frontier.add("a", "/{page}") }
  var visits = visit_all(edit frontier, outage)
  expect frontier.is_down("a") == is_too_long
  expect visits.size == if is_too_long { 0 } else { 100 }

  for lost in frontier.collect_given_up() {
    frontier.revive(lost.host)
    frontier.add(lost.host, lost.item, lost.priority)
  }

  visits += visit_all(edit frontier)
  expect visits.map(visit => visit.1).sorted() == List.filled_by(100, page => "a/{page}").sorted()
  expect visits[0].0 == if is_too_long { 930s } else { 450s }
}

test "by default, five broken links in a row take a host down" {
  var frontier = Frontier<Text>.new()
  for page in 0..6 { frontier.add("a", "/{page}") }
  expect visit_all(edit frontier, outage: 451s).is_empty()
  expect frontier.collect_given_up().map(lost => (lost.item, lost.tries)).sorted()
    == [("/0", 1), ("/1", 1), ("/2", 1), ("/3", 1), ("/4", 1), ("/5", 0)]
}

// Makes each visit as soon as it's allowed, in no time, and returns when and where those that
// succeeded were made. They fail until the outage is over.
fn visit_all(edit frontier: Frontier<Text>, outage: Duration = 0s) -> List<(Duration, Text)> {
  var now = at(0s), visits = List<(Duration, Text)>()
  loop {
    match frontier.next(now) {
      :visit(visit) if now < at(outage) =>
        frontier.finish_failed(visit.ticket, visit.item, now, took: 0s)
      :visit(visit) => {
        visits.push((now - at(0s), "{visit.host}{visit.item}"))
        frontier.finish(visit.ticket, now, took: 0s)
      }
      :wait_until(time) => now = time
      :busy => panic("this loop leaves no visit open")
      :done => return visits
    }
  }
}
