// Checks the links of a small pretend web, with three workers that share one frontier.

import polite { FinishError, Frontier, MachineLimits, Next, Policy, Visit }
import tasks

const worker_count = 3
const changed = tasks.Notify.new()

data Link { host: Text, path: Text, priority: Int }
data Response { address: Text, links: List<Link> = [], retry_after: Duration? = none }

// The workers reach the frontier through this port, whose methods run one at a time.
shared port Crawl = Crawler { next, report }

type Crawler { frontier: Frontier<Text> }

fn Crawler.next(edit self) -> Next<Text> { @frontier.next(Clock.monotonic()) }

fn Crawler.report(edit self, visit: Visit<Text>, took: Duration, response: Response)
    fails FinishError {
  // A host's machine is only learned by visiting it.
  @frontier.set_machine(visit.host, response.address)
  for link in response.links { @frontier.add(link.host, link.path, link.priority) }
  if response.retry_after is not none { @frontier.add(visit.host, visit.item, visit.priority) }

  @frontier.finish(visit.ticket, Clock.monotonic(), took, pause: response.retry_after else 0s)
  changed.wake_all()
}

fn work(start: MonotonicTime) {
  while not tasks.is_canceled() {
    match Crawl.next() {
      :visit(visit) => {
        began = Clock.monotonic()
        Console.print("{(began - start).float_seconds().to_fixed(2)}s {visit.host}{visit.item}")
        response = fetch(visit.host, visit.item, began - start)
        Crawl.report(visit, Clock.monotonic() - began, response)
      }
      // Another worker's report may make something ready sooner, so this isn't a plain sleep.
      :wait_until(time) => _ = changed.wait(time - Clock.monotonic())
      :busy => _ = changed.wait()
      :done => return
    }
  }
}

// Stands in for an HTTP client. The blog and the shop share a machine, and the news site asks
// visitors to stay away for the first second.
fn fetch(host: Str, path: Str, elapsed: Duration) -> Response {
  _ = tasks.sleep(if host == "shop.example" { 100ms } else { 30ms })
  address = if host == "news.example" { "192.0.2.2" } else { "192.0.2.1" }
  if host == "news.example" and elapsed < 1s { return Response { address, retry_after: 1s } }
  if path != "/" { return Response { address } }

  links: List<Link> = [
    Link { host, path: "/archive", priority: 1 },
    Link { host, path: "/latest", priority: 5 },
  ]

  Response { address, links }
}

fn main() {
  policy = Policy { min_rest: 200ms, rest_factor: 4, machine_limits: MachineLimits { gap: 100ms } }
  var frontier = Frontier<Text>.new(policy)
  for host in ["news.example", "blog.example", "shop.example"] { frontier.add(host, "/", 9) }

  start = Clock.monotonic()
  with Crawl = Crawler { frontier } { tasks.each_index(worker_count, _ => work(start)) }
}
