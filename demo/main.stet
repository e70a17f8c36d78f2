// Checks the links of a small pretend web, with three workers that share one frontier.

import polite { FinishError, Frontier, GivenUp, MachineLimits, Next, Policy, Refused, Visit }
import tasks

const worker_count = 3
const changed = tasks.Notify.new()

data Link { host: Text, path: Text, priority: Int }
data Response { address: Text, links: List<Link> = [], retry_after: Duration? = none }

// The workers reach the frontier through this port, whose methods run one at a time.
shared port Crawl = Crawler { next, report, collect_given_up }

type Crawler { frontier: Frontier<Text> }

fn Crawler.next(edit self) -> Next<Text> { @frontier.next(Clock.monotonic()) }

fn Crawler.report(edit self, visit: Visit<Text>, took: Duration, answer: Response?)
    fails FinishError | Refused<Text> {
  if answer is some(response) {
    // A host's machine is only learned by visiting it.
    @frontier.set_machine(visit.host, response.address)
    for link in response.links { @frontier.add(link.host, link.path, link.priority) }
  }

  pause = answer?.retry_after
  if answer is none or pause is not none {
    @frontier.finish_failed(visit.ticket, visit.item, Clock.monotonic(), took, pause else 0s)
  } else {
    @frontier.finish(visit.ticket, Clock.monotonic(), took)
  }

  changed.wake_all()
}

fn Crawler.collect_given_up(edit self) -> List<GivenUp<Text>> { @frontier.collect_given_up() }

fn work(start: MonotonicTime) {
  while not tasks.is_canceled() {
    match Crawl.next() {
      :visit(visit) => {
        began = Clock.monotonic()
        Console.print("{(began - start).float_seconds().to_fixed(2)}s {visit.host}{visit.item}")
        answer = fetch(visit.host, visit.item, began - start)
        Crawl.report(visit, Clock.monotonic() - began, answer)
      }
      // Another worker's report may make something ready sooner, so this isn't a plain sleep.
      :wait_until(time) => _ = changed.wait(time - Clock.monotonic())
      :busy => _ = changed.wait()
      :done => return
    }
  }
}

// Stands in for an HTTP client. The blog and the shop share a machine, and the news site asks
// visitors to stay away for the first second. The dead host refuses connections, which gives none.
fn fetch(host: Str, path: Str, elapsed: Duration) -> Response? {
  if host == "dead.example" { return none }

  _ = tasks.sleep(if host == "shop.example" { 100ms } else { 30ms })
  address = if host == "news.example" { "192.0.2.2" } else { "192.0.2.1" }
  if host == "news.example" and elapsed < 1s { return Response { address, retry_after: 1s } }
  if path != "/" { return Response { address } }

  links: List<Link> = [
    Link { host, path: "/archive", priority: 1 },
    Link { host, path: "/latest", priority: 5 },
  ]

  Response { address, links }
}

fn main() {
  policy = Policy {
    min_rest: 200ms,
    rest_factor: 4,
    machine_limits: MachineLimits { gap: 100ms },
    first_backoff: 300ms,
    max_tries: 2,
    down_after: 3,
  }

  var frontier = Frontier<Text>.new(policy)
  for host in ["news.example", "blog.example", "shop.example"] { frontier.add(host, "/", 9) }
  frontier.add("dead.example", "/", 5)
  for path in ["/about", "/contact"] { frontier.add("dead.example", path) }

  start = Clock.monotonic()
  with Crawl = Crawler { frontier } {
    tasks.each_index(worker_count, _ => work(start))
    for lost in Crawl.collect_given_up() {
      tries = lost.tries.with_noun("try", "tries")
      Console.print("gave up {lost.host}{lost.item} after {tries}: {lost.reason}")
    }
  }
}
