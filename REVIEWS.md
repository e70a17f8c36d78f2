# Reviews

## 2027-01-07: after "Forget a host" (d474ca4)
One small bug, in memory. No wrong answer, lost item, panic or slow call was found.

### What was tried
- README.md's example and the cases below, from a program that imports the package, and the demo.
- A new model, written from README.md and NOTES.md, against 50,000 random runs of 400 calls (1.5 million visits). They had random policies, many ties, late grouping, times that run backward, repeated reports, and hosts forgotten during visits, rests and backoffs. Every answer matched.
- Empty, all-dot, non-ASCII and padded names, the longest pause, and items of type `()`.
- Sixteen mixes of calls, with 30,000 and 300,000 hosts on one machine or one each. They included forgetting and adding again, forgetting with every visit open, and moving a host that has 300,000 items. No round of calls averaged over 2.6 µs, or grew by more than 1.6 times with ten times the hosts.
- Memory, with small and large items that were released or forgotten.

### Bugs
**1. A host that has had only one to three items waiting keeps their memory after they're released (minor).**
- Input: for each of 100,000 hosts in turn, add three items, and then release and finish all three, so that no more than three ever wait. The item is a record of six empty Texts, a `[u8; 32]` and two Ints.
- Right answer: about 20 MiB. README.md says that a host keeps "a few hundred bytes", and that the rest of the memory "follows the items that are waiting or given up, and is given back as they're released". A few items for each host is usual in a feed reader.
- What it did: it peaked at 121 MiB, or about 1,270 bytes for each empty host. What's kept grows with the size of the item's type, and four items for each host leave less than one does. Forgetting the items in place of releasing them does give it all back.

| Peak memory, by items for each host | 1 | 3 | 4 | 20 | 3, forgotten |
|-|-|-|-|-|-|
| `Int` | 26 MiB | 32 MiB | 20 MiB | 20 MiB | 20 MiB |
| The record above | 42 MiB | 121 MiB | 20 MiB | 20 MiB | 20 MiB |
| `[u8; 2048]` | 234 MiB | 833 MiB | 20 MiB | 20 MiB | 20 MiB |

### For the owner to decide
README.md or NOTES.md allows each of these, but each could hurt a user. All were run. Times are in seconds, with the default policy unless one is given.

1. **A forgotten host can be visited again, without its machine's limits or its crawl delay.** Put a and b on one machine, give a a crawl delay of 600, and add x on a and y on b. Release x at 0, forget a, and report that x failed. Release y at 29. At 30, x is released again, so the server has two visits open, though its limit is one and the user added nothing after forgetting. Should a visit that fails after its host is forgotten be retried at all?
2. **A visit from before forgetting can take the fresh host down.** With `down_after: 1`, release x on a, forget a, add z on a, and report that x failed. Now a is down, and z is given up with 0 tries. The ticket has z served like a new host's item. Forgetting again returns neither item.
3. **Forgetting cuts short a crawl delay that has begun,** though not a requested pause. Give a a crawl delay of 60, visit it at 0, forget it and add an item. That's released at 1.
4. **Nothing undoes a wait that's far too long, not even forgetting.**
   - After a server asks for the longest pause, and is forgotten and revived, its next item waits for 36,000 years.
   - After a report for a with `took: 1000h`, under `max_rest: 60s`, forget a and put a and b on a new machine. Then b waits for 1,000 hours, even if a is forgotten again.
   - After one `next` with a time that's 1,000 hours ahead, a host gets one more visit, and then waits for those 1,000 hours.
5. **A lost ticket closes a machine for good.** Put a and b on one machine, release a's item, never report it, and forget a. After 10,000 hours, b's item still gets `:busy`.
6. **Two frontiers can take each other's tickets.** If each releases its first item, both on a and at the same time, one accepts the other's ticket with a wrong item, and retries that item. It then refuses its own ticket.
