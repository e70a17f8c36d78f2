# Notes

## Open questions
- **What are a machine's limits?** SPEC.md doesn't name them. Here they are the most visits that may be open at once, and a gap that follows each start and each end of a visit.
- **Can a host change machines?** Here it can, since addresses change. It's on one machine at a time, so a host with several addresses has to be given one of them.
- **What if a visit is never reported?** Here it stays open, and its host and its place on the machine stay taken. A timeout could open a second visit beside one that's only slow.
- **May a long requested pause be cut short?** Here it never is. A caller who distrusts a server's pause has to limit it before reporting it.
- **Should each frontier have an identity of its own?** Here it has none, so two that release the same host in the same microsecond, after the same number of visits, may give the same ticket. A random id would tell them apart, but every program that imports the package would then have to grant it `Random`. A copy would share that id.
- **May a frontier be copied?** Here it may, which gives a snapshot, but the copy releases the same items and knows nothing of the original's later visits. A `unique type` would make a copy by mistake a compile error, and rule out snapshots.
- **Should a report from the far future be refused?** Here it's believed. A `took` or an `ended` that's wrong by weeks holds up every host on that machine for as long, whatever `max_rest` is, and no call undoes it. The frontier reads no clock, so refusing one would need a limit that the caller sets.
- **Should names be parsed?** Here they aren't, so `a.example:443` is another host than `a.example`, a Unicode name is another than its Punycode, and two spellings of an IPv6 address are two machines. Parsing would join those, but a name could then no longer be any text.

## Rules that must always hold
1. A host never has two visits open.
2. A host isn't visited until it has rested, counting from the end of its last visit. The rest is never shorter than a pause that it asked for.
3. No visit starts on a machine that's full or within its gap, even if its hosts were grouped during or after their visits.
4. I get the best item that may be visited now. A resting host or a busy machine never holds up an unrelated ready host.
5. If nothing is ready, the time that I'm given is exactly the first at which something will be.
6. Each item that I add comes out once, and the queue isn't done until all have come out and been reported.
7. A ticket closes only its own visit, and only once.
8. A setting applies only to the host or machine that I name, and lasts until I change it.

## Other rules
- A host with no stated machine is limited only by its own rest.
- A host that moves during a visit holds a place on each machine that it has been on, until the visit is finished. A machine that it leaves keeps its gap.
- Late grouping or a lowered limit can leave a machine with too many visits open. They carry on, and no new one starts until there's room.
- A visit ends at the later of the reported end and its release plus the time that it took.
- A time given to `next` that's earlier than a previous one counts as that later one.
- A negative pause or crawl delay asks for no wait, as with a Retry-After date that has passed.
- New limits and crawl delays apply at once, even to a gap or a rest that has begun.
- Machines' names ignore case and final dots too. A visit names its host in lower case, with no final dot.
- Priority is strict, so a steady supply of better items can keep a worse one waiting. Equal items aren't merged.
- A policy with a negative time or factor, a `max_rest` below `min_rest` or a `max_open` below 1 is the caller's mistake, and panics where it's made.
