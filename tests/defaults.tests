// Holds the defaults to what README.md says, as a caller who passes no options sees them.

import polite { Frontier, MachineLimits, Policy }
import ../helpers { at }

test "the default policy is the one in the README's table" {
  expect Policy {} == Policy {
    rest_factor: 10,
    min_rest: 1s,
    max_rest: none,
    machine_limits: MachineLimits { max_open: 1, gap: 1s },
    first_backoff: 30s,
    max_backoff: 1h,
    max_tries: 3,
    down_after: 5,
  }

  expect MachineLimits {} == MachineLimits { max_open: 1, gap: 1s }
}

test "the README's example visits the shop and the news at once, and the blog a second later" {
  var frontier = Frontier<Text>.new()
  frontier.add("blog.example", "/archive")
  frontier.add("shop.example", "/feed", priority: 9)
  frontier.add("news.example", "/feed")
  frontier.set_machine("blog.example", "192.0.2.1")
  frontier.set_machine("shop.example", "192.0.2.1")

  expect visit_all(edit frontier)
    == [(0s, "shop.example/feed"), (0s, "news.example/feed"), (1s, "blog.example/archive")]
}

test "by default, an item's priority is 0, and a quick visit earns a second's rest" {
  var frontier = Frontier<Text>.new()
  frontier.add("a", "/low", -1)
  frontier.add("a", "/plain")
  frontier.add("a", "/high", 1)
  expect visit_all(edit frontier) == [(0s, "a/high"), (1s, "a/plain"), (2s, "a/low")]
}

test "by default, a host has asked for no pause and no crawl delay" {
  var frontier = Frontier<Text>.new(Policy { min_rest: 0s })
  frontier.add("a", "/one")
  frontier.add("a", "/two")
  expect visit_all(edit frontier) == [(0s, "a/one"), (0s, "a/two")]
}

// Makes each visit as soon as it's allowed, in no time, and returns when and where they were made.
fn visit_all(edit frontier: Frontier<Text>) -> List<(Duration, Text)> {
  var now = at(0s), visits = List<(Duration, Text)>()
  loop {
    match frontier.next(now) {
      :visit(visit) => {
        visits.push((now - at(0s), "{visit.host}{visit.item}"))
        frontier.finish(visit.ticket, now, took: 0s)
      }
      :wait_until(time) => now = time
      :busy => panic("this loop leaves no visit open")
      :done => return visits
    }
  }
}
