# Reviews

## 2027-01-07: after "Forget a host" (d474ca4)
One small bug, in memory. No wrong answer, lost item, panic or slow call was found.

### What was tried
- README.md's example and the cases below, from a program that imports the package, and the demo.
- A new model, written from README.md and NOTES.md, against 50,000 random runs of 400 calls (1.5 million visits). They had random policies, many ties, late grouping, times that run backward, repeated reports, and hosts forgotten during visits, rests and backoffs. Every answer matched.
- Empty, all-dot, non-ASCII and padded names, the longest pause, and items of type `()`.
- Sixteen mixes of calls, with 30,000 and 300,000 hosts on one machine or one each. They included forgetting and adding again, forgetting with every visit open, and moving a host that has 300,000 items. No round of calls averaged over 2.6 µs, or grew by more than 1.6 times with ten times the hosts.
- Memory, with small and large items that were released or forgotten.

### Bugs
**1. A host that has had only one to three items waiting keeps their memory after they're released (minor).**
- Input: for each of 100,000 hosts in turn, add three items, and then release and finish all three, so that no more than three ever wait. The item is a record of six empty Texts, a `[u8; 32]` and two Ints.
- Right answer: about 20 MiB. README.md says that a host keeps "a few hundred bytes", and that the rest of the memory "follows the items that are waiting or given up, and is given back as they're released". A few items for each host is usual in a feed reader.
- What it did: it peaked at 121 MiB, or about 1,270 bytes for each empty host. What's kept grows with the size of the item's type, and four items for each host leave less than one does. Forgetting the items in place of releasing them does give it all back.

| Peak memory, by items for each host | 1 | 3 | 4 | 20 | 3, forgotten |
|-|-|-|-|-|-|
| `Int` | 26 MiB | 32 MiB | 20 MiB | 20 MiB | 20 MiB |
| The record above | 42 MiB | 121 MiB | 20 MiB | 20 MiB | 20 MiB |
| `[u8; 2048]` | 234 MiB | 833 MiB | 20 MiB | 20 MiB | 20 MiB |

### For the owner to decide
README.md or NOTES.md allows each of these, but each could hurt a user. All were run. Times are in seconds, with the default policy unless one is given.

1. **A forgotten host can be visited again, without its machine's limits or its crawl delay.** Put a and b on one machine, give a a crawl delay of 600, and add x on a and y on b. Release x at 0, forget a, and report that x failed. Release y at 29. At 30, x is released again, so the server has two visits open, though its limit is one and the user added nothing after forgetting. Should a visit that fails after its host is forgotten be retried at all?
2. **A visit from before forgetting can take the fresh host down.** With `down_after: 1`, release x on a, forget a, add z on a, and report that x failed. Now a is down, and z is given up with 0 tries. The ticket has z served like a new host's item. Forgetting again returns neither item.
3. **Forgetting cuts short a crawl delay that has begun,** though not a requested pause. Give a a crawl delay of 60, visit it at 0, forget it and add an item. That's released at 1.
4. **Nothing undoes a wait that's far too long, not even forgetting.**
   - After a server asks for the longest pause, and is forgotten and revived, its next item waits for 36,000 years.
   - After a report for a with `took: 1000h`, under `max_rest: 60s`, forget a and put a and b on a new machine. Then b waits for 1,000 hours, even if a is forgotten again.
   - After one `next` with a time that's 1,000 hours ahead, a host gets one more visit, and then waits for those 1,000 hours.
5. **A lost ticket closes a machine for good.** Put a and b on one machine, release a's item, never report it, and forget a. After 10,000 hours, b's item still gets `:busy`.
6. **Two frontiers can take each other's tickets.** If each releases its first item, both on a and at the same time, one accepts the other's ticket with a wrong item, and retries that item. It then refuses its own ticket.

## 2027-01-07: a second look at the same code (26dfb85)
No new bug, but the one above is wider than it says. No wrong answer, lost item, panic or slow call was found.

### What was tried
- Shipping: `stet release` of the package, `stet add` and `stet prove deps` in a new program, and a release of README.md's example.
- The main tests and the model, built as JavaScript, as Wasm and optimized.
- Four cores sharing a frontier of 500,000 items, with failures, late grouping and forgetting. Each item came out once, and no host had two visits open. The demo also ended properly in 134 simulated runs.
- 166,714 items that have a cleanup, through refusals, retries, giving up and forgetting. Each was dropped just once, and none early. A `must finish` type is refused when the program is compiled.
- Four feed readers that each made 20 million visits to 50,000 hosts. Memory stayed level, at 21 to 22 MiB. In 384 shorter runs, with counts of hosts and machines at and around powers of two, a round of calls averaged at most 3.2 µs.
- What an idle machine keeps (320 to about 700 bytes), and what an emptied host keeps after each count of items from 1 to 1,000.
- The largest `rest_factor`, 200 failures in a row, and a policy that's edited out of range after it's made.

### Bugs
**1. Hosts that had many more than three items also keep memory after they're emptied (minor, and widens bug 1 above).**
- Input: for each of 100,000 hosts in turn, add 16 items, and then release and finish them all.
- Right answer: about 20 MiB, as with 4 or 20 items. README.md says that a host keeps "a few hundred bytes", and that the rest is given back as items are released.
- What it did: it peaked at 96 MiB with the record above as the item, and at 716 MiB with a 2 KB one. Of the counts from 1 to 1,000, 660 leave memory behind: 1 to 3, 8 to 19, 36 to 83, 148 to 339, and 596 to 1,000. So a fix has to be tried on more than the smallest hosts.

| Peak memory, by items for each host | 4 | 10 | 16 | 20 | 50 | 70 | 100 |
|-|-|-|-|-|-|-|-|
| `Int` | 20 MiB | 23 MiB | 29 MiB | 20 MiB | 23 MiB | 29 MiB | 20 MiB |
| The record above | 20 MiB | 41 MiB | 96 MiB | 20 MiB | 43 MiB | 96 MiB | 20 MiB |
| A record of `[u8; 2048]` | 20 MiB | 272 MiB | 716 MiB | 20 MiB | 272 MiB | 716 MiB | 21 MiB |

### For the owner to decide
These are in addition to the six above. README.md or NOTES.md allows each, and all were run, with the default policy.

1. **If the caller's own network is out for eight minutes, everything can be given up.** Add 100 items on each of 100 hosts, and fail every visit for the first 451 seconds. All 10,000 are given up, 9,500 of them untried, and the queue is done. With an outage a second shorter, none is lost. The hosts are still down 10,000 hours later, so new items are given up too, until each host is revived. Should there be a way to hand an item back without blaming its host, or should a host that's down be tried again in time?
2. **Two broken links can take a healthy host down.** Add two items with priority 1 that always fail, and 1,000 with priority 0 that would succeed, all on one host. The two are retried first, which makes five failures in a row, and the 1,000 are given up untried. README.md doesn't say whether a bad page on a live server should be reported as a failure.
3. **Nothing spaces the first visits to hosts whose machine isn't known yet.** Add an item on each of 1,000 subdomains of one server, and all 1,000 are released at once. A program that learns machines by visiting, as the demo does, is held back only by its number of workers.
4. **A server with two addresses gets two sets of limits.** Put a on one address and then the other, and b on the same two in the opposite order, as rotating DNS answers would. Both are visited at once, since only the last address counts.
5. **A name that isn't a bare host is taken silently as another host.** `a.example`, `a.example:443` and `https://a.example` have three visits open at once, and so do `bücher.example`, `BÜCHER.example` and its Punycode. `forget("https://a.example/")` returns nothing, and leaves the items of `a.example` waiting.
6. **One feed can keep its machine's other hosts waiting for good.** Put a and b on one machine, with an item of priority 1 on a and one of priority 0 on b. Add a's item again after each visit, which takes 100 ms. After 100,000 visits and 30 hours, b has had none.
7. **One `next(MonotonicTime.distant_future())` turns off every wait for good.** A caller might pass it to ask whether anything is left. After that, a host with a crawl delay of an hour, which also asks for an hour's pause each time, gets 100 visits with no wait between them.
8. **A frontier that's stored and then used again is copied without warning.** Add x on a, store the frontier in a record, and add y to the original. Both then release x at the same time, and the stored one never sees y.
