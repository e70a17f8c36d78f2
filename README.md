# polite

This package is a queue for link checkers, feed readers and crawlers, which have to avoid crowding any one server. It serves important items first, while spacing visits to each host and to hosts that share a machine. It backs off from a host that fails, tries its items again, and gives up on one that's down. It never reads the clock, waits or uses the network: you pass it the time, and it says what to do.

## An example
Add the package to a Stet program with `stet add PATH/TO/THIS/FOLDER crawl/polite`. The queue is called a `Frontier`. You add items to it, ask it what to do next, make the visit that it gives you, and report how that went.

```stet
import crawl/polite { Frontier }
import tasks

// Stands in for your client. It returns whether the visit succeeded, so catch any failure in it.
// A page that's simply missing, on a host that answered, counts as a success.
fn fetch(host: Str, path: Str) -> Bool {
  Console.print("{host}{path}")
  true
}

fn main() {
  var frontier = Frontier<Text>.new()
  frontier.add("blog.example", "/archive")
  frontier.add("shop.example", "/feed", priority: 9)
  frontier.add("news.example", "/feed")
  frontier.set_machine("blog.example", "192.0.2.1")
  frontier.set_machine("shop.example", "192.0.2.1")

  while not tasks.is_canceled() {
    match frontier.next(Clock.monotonic()) {
      :visit(visit) => {
        began = Clock.monotonic()
        is_fetched = fetch(visit.host, visit.item)
        ended = Clock.monotonic()
        if is_fetched {
          frontier.finish(visit.ticket, ended, took: ended - began)
        } else {
          frontier.finish_failed(visit.ticket, visit.item, ended, took: ended - began)
        }
      }
      :wait_until(time) => _ = tasks.sleep(time - Clock.monotonic())
      :busy => panic("this loop leaves no visit open")
      :done => break
    }
  }

  for lost in frontier.collect_given_up() {
    Console.print("gave up {lost.host}{lost.item}: {lost.reason}")
  }
}
```

When you run it with `stet run`, it prints the first two lines at once. The third comes a second later, since the blog shares the shop's machine.

```text
shop.example/feed
news.example/feed
blog.example/archive
```

[demo/main.stet](demo/main.stet) has several workers that share a frontier, learn machines as they go, obey a Retry-After and give up on a dead host. Run it from this folder with `stet run demo/main.stet`.

## What you need first
These calls are enough for most programs.

| Call | What it does |
|-|-|
| `Frontier<Item>.new(policy)` | Makes an empty queue of your own type of item. The policy is optional. |
| `add(host, item, priority)` | Adds an item. Higher priorities go first, and equal ones go in the order added. The default is 0. |
| `set_machine(host, machine)` | Says which machine a host is on, by any name, such as its IP address. The host's open or last visit counts against that machine. |
| `next(now)` | Returns `:visit(visit)` for the best item that's ready, `:wait_until(time)`, `:busy` if only the end of an open visit can help, or `:done`. Ask again after any other change. |
| `finish(ticket, ended, took, pause)` | Closes a visit that succeeded, and begins the host's rest. The optional pause is one that the host asked for. It fails if the visit isn't open, or `took` is negative. |
| `finish_failed(ticket, item, ended, took, pause)` | Closes a visit that failed, and takes its item back. It's refused for the same reasons as `finish`, and then fails with `Refused { reason, item }`. |
| `collect_given_up()` | Removes and returns the given-up items, in the order given up. Each is a `GivenUp { host, item, priority, tries, reason }`. |
| `size`, `open_visits()` | Count the items that are waiting, and the visits that are open. |

There are four things to get right from the start.
- **Finish every visit, even one that fails,** or its host stays closed and keeps its place on its machine.
- **Report a page that's simply missing with `finish`,** if its host answered. The queue can't know whether the page or the host is at fault, so five broken links in a row still take a host down if you report them as failures.
- **Collect the items that were given up.** They don't count as waiting, so `:done` can come before they're collected. They take memory until then, so a program that runs for long should collect as it goes.
- **Pass a bare host name,** with no scheme or port, and in Punycode if it isn't ASCII. Case and final dots are ignored, in a machine's name too. Nothing else is, so write each IPv6 address in one way.

## What can wait
Read each of these parts when you need it. [NOTES.md](NOTES.md) has the finer rules.

### Changing the pace
Pass a `Policy` to `new` to change any of these defaults, as in `Frontier<Text>.new(Policy { min_rest: 5s })`.

| Policy | Default | Meaning |
|-|-|-|
| `rest_factor` | 10 | A host rests this many times as long as its last visit took. |
| `min_rest` | 1s | The shortest rest. |
| `max_rest` | none | The longest rest, unless the host asked for a longer pause. |
| `machine_limits.max_open` | 1 | The most visits that a machine may have open. |
| `machine_limits.gap` | 1s | No visit to a machine starts until this long after another has started or ended. |
| `first_backoff` | 30s | The backoff after a host's first failure in a row. Each further one doubles it. |
| `max_backoff` | 1h | The longest backoff. `max_rest` doesn't limit one. |
| `max_tries` | 3 | How many tries each item gets. |
| `down_after` | 5 | How many failures in a row take a host down, as "When a visit fails" describes. With `none`, no host goes down. |

Two calls set the pace of a single machine or host.

| Call | What it does |
|-|-|
| `set_machine_limits(machine, limits)` | Gives a machine its own limits. |
| `set_crawl_delay(host, delay)` | Sets a pause that follows every visit to a host. |

### When a visit fails
This is what `finish_failed` does, unless you forgot the host during the visit.
- The host rests for its ordinary rest or its backoff, whichever is longer. Its machine just keeps its usual gap. A success sets the host's failures in a row back to zero.
- The item waits again with its priority, behind its equals, or is given up as `:out_of_tries`. A visit's `try_number` counts from 1.
- The host goes down if its failures in a row are now at or above `down_after`. But a failed retry doesn't take it down if it has an untried item waiting when you report it. That failure still counts, and lengthens the backoff.
- If the host is now down, the item is given up as `:host_down`, unless it's out of tries. The host's waiting items follow, best first, and so does any that's added before it's revived.

| Call | What it does |
|-|-|
| `is_down(host)` | Says whether a host is down. |
| `revive(host)` | Leaves a host up, with no failures in a row. It shortens no rest or backoff, and brings no item back. |

A refusal holds your type of item, so a function that reports failures to frontiers of two types has to catch one of them.

### Recovering from an outage
An outage of your own network looks like dead hosts. With the defaults, and no earlier failures, there are two limits.
- An outage of up to 90 seconds loses nothing. After that an item can run out of tries, since one that's alone on its host is tried at 0, 30 and 90 seconds.
- An outage of up to 7.5 minutes (450 seconds) takes no host down. After that any host can have failed five times, and have all of its items given up. It stays down when the network is back.

To recover, call `collect_given_up()`, `revive` the host of each item, and then `add` the item again with its priority. Revive first, or it's given up again at once. Leave out those that are `:host_forgotten`. Each item gets all of its tries anew, and each host still finishes its backoff.

### Forgetting a host
`forget(host)` removes and returns a host's waiting items, best first. Each is a `Forgotten { item, priority, tries }`. The host is left up, with no failures in a row.

**Forgetting a host drops its machine and its crawl delay at once.** Its later visits obey neither until you set them again. They do still wait for a rest, a requested pause or a backoff that has begun. Forgotten items aren't given up, and those that already were stay until they're collected.

A visit that's open when you forget its host stays open, and keeps its place on its machine until you report it. If it fails, its item is given up as `:host_forgotten`, even on its last try. That failure isn't one of the host's failures in a row, but the host still rests for its ordinary rest or the first backoff, whichever is longer.

### Using more than one frontier
Give a ticket to the frontier that it came from. Another one refuses it, unless that one has a visit open to the same host, released in the same microsecond and after the same number of visits, as a copy of the frontier would. Stet makes such a copy silently if you store a frontier and go on using the original. Frontiers know nothing of each other's visits, so keep each host in just one.

### Speed
Adding, releasing and finishing an item take logarithmic time on average, which came to 1 to 7 µs in all with a million items on up to 100,000 hosts. One call can take longer: `next` took a quarter of a second when a million rests had ended at once. If a host moves during a visit, `set_machine`, `forget` and `finish` go through every machine that it has been on since the visit began. A failure costs about what a report and an add do, and one that takes its host down also sorts that host's items, which took 0.2 s for a million. Forgetting a host sorts its items too, and took 0.15 s for a million.

### Memory
Each host and machine keeps a record of a few hundred bytes for as long as the frontier lives, even if it's forgotten. A host with nothing waiting keeps just that, however many items it had and however large they were. The rest of a frontier's memory follows the items that are waiting or given up, and is given back as they're released, collected or forgotten.

## What's proved
Stet's prover has checked these rules for every input, within the limits under "Where the proofs stop". The claims are in polite.stet, and proved.stet has those that take a caller's side. The terms that they use are defined in terms/.

**Hosts**
- A host never has two visits open. A visit stays open until you report it with its own ticket, which works only once.
- A report is refused just when its visit isn't open (`:not_open`), or else its `took` is negative. A refusal changes nothing.
- A host isn't visited until its rest and its crawl delay have passed, counting from the end of its last visit. A rest is at least the pause that was reported, and otherwise follows the policy.

**Machines**
- A visit starts only if its machine has room, and its gap has passed since the latest start or end of a visit that counts against it.
- A visit counts against the machine that its host was on when it started. It also counts against any that you put the host on before its next visit, and against no other. Moving the host away doesn't undo that.

**Order**
- A host is ready as soon as its own rest and its own machine allow. What's done to other hosts and machines never changes that time, unless it involves this host's machine.
- Of the items whose host is ready, you get the best. If there's none, you get exactly the first time at which there will be one, or `:busy` if a visit has to end first.
- `:done` means that no item is waiting and no visit is open. `size` and `open_visits()` are exact.

**Items**
- An item waits until it's released, given up or forgotten. Once released, it waits again only if you report that its visit failed. It then keeps its priority, and has used up a try. No item is released more often than `max_tries`.
- An item is given up just when it fails its last try, its host is down, or it fails on a visit during which its host was forgotten. It has the reason and the order given under "When a visit fails" or "Forgetting a host". It then stays until it's collected, and is collected once.
- An untried item is given up only if a failed first try takes its host down, or you add it for a host that's down.

**Failures**
- A host isn't visited until its backoff has passed. That's the first backoff, doubled for each further failure in a row, up to the longest.
- A host's failures in a row change only when you report its visit, revive it or forget it. Reviving it shortens no wait.
- A host goes down just when a failure leaves its failures in a row at or above `down_after`, unless that was a retry and the host had an untried item waiting. It then has no item waiting, and gets no visit until it's revived or forgotten.
- A failure leaves every machine and every other host as a success would: with the same items, tries and failures, and ready at the same time.

**Forgetting**
- Forgetting a host returns each of its waiting items once, best first, with its priority and tries. No later call releases one or gives it up, unless you add it again or hand it back. Those already given up stay as they are.
- An item that's being visited isn't returned, and never waits again, whatever calls come before its report. If it fails, it's given up, and the host rests for its ordinary rest or the first backoff, whichever is longer. The host is still up, with no failures in a row, and keeps the items that you've added since.
- Forgetting leaves the host up, with no machine, crawl delay or failures in a row. Its open visit, or its rest and backoff, stay as they were.
- No machine changes, and no other host does: each has the same items, tries, failures and settings, and is ready at the same time.
- Forgetting a host that was never named returns nothing and changes nothing.

**Names and settings**
- Two names mean the same host, or the same machine, exactly when they differ only in ASCII case and final dots.
- A machine's limits, a host's machine and a crawl delay each apply only to what was named, and last until they're set again. Forgetting a host also drops its machine and its delay. At first a machine has the policy's limits, and a host has no machine and no delay.

**Every call returns.** None loops forever, and none panics until 2^63 items and retries have been queued.

## Where the proofs stop
- They're about one frontier. Two frontiers can each have a visit open to the same host, and can then give equal tickets, as described under "Using more than one frontier". Either of those closes either visit.
- They go by a host's current machine and crawl delay. A forgotten host has neither, so an item that you add for it later can be visited while its old machine is full, or before its old delay has passed.
- They take your word for the time, and for a visit having ended. No call undoes a time, a `took` or a pause that's far too large. A wait that would run past `MonotonicTime.distant_future()` ends there, so once `next` has been given that time, nothing waits at all.
- They take your word for the item that you hand back. Whatever it is takes the released item's place, with its host, priority and tries.
- They're checked for a frontier of Int. The code never looks inside an item, and other types are only tested.
- They assume that memory doesn't run out, and that Stet's own libraries meet their claims.

## What's checked at run time
A policy or a machine's limits with a value out of range panics where you make it.

## What's only tested
- Tests check the defaults in the tables above, and the timing of the example.
- Tests run several workers that share a frontier.
- Tests check how long an outage the defaults survive.
- Tests check that memory is given back, and that an emptied host keeps only its small record.
- A script puts a million items through. The times above were measured, and no test or claim bounds them.

The proved rules are also compared with a plain model, under generated policies, spellings, failures, forgotten hosts and mistaken reports.
