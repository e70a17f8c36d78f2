# Notes

## Open questions
- **Should forgetting a host end its rest or backoff, or its open visit?** The ticket has its later items served like a new host's, which would be at once. That clashes with rules 1, 2, 3 and 9, so here those win: its later items wait for a visit that's open, and for a rest, a requested pause or a backoff that has begun. Otherwise unsubscribing and subscribing again would crowd a server.

## Rules that must always hold
1. A host never has two visits open.
2. A host isn't visited until it has rested, counting from the end of its last visit. The rest is never shorter than a pause that it asked for.
3. No visit starts on a machine that's full or within its gap, even if its hosts were grouped during or after their visits.
4. I get the best item that may be visited now. A resting host or a busy machine never holds up an unrelated ready host.
5. If nothing is ready, the time that I'm given is exactly the first at which something will be.
6. Each item that I add is in exactly one state: waiting, being visited, succeeded, given up, collected or forgotten. It's released again only after a failure, and never more often than its tries allow. The queue isn't done while any is waiting or being visited.
7. A ticket closes only its own visit, and only once.
8. A setting applies only to the host or machine that I name, and lasts until I change it or forget its host.
9. No host is visited while it's down, or before its backoff has passed.
10. A host's failures never cost another host an item or a try, or delay it more than ordinary reports of the same visits would.
11. Forgetting a host returns each of its waiting items exactly once, and none of them is released or given up afterwards.
12. Forgetting a host never changes another host's items, tries, failures or settings, or any machine's limits.
13. Once I forget a host, no item that I added for it before is released again, and no earlier visit's failure counts against it.
14. An untried item is given up only if its host went down on an item's first try, or was already down when I added it.
15. A host with no items waiting keeps only a small record, of a size that doesn't depend on its past items.

## Other rules
- A machine's limits are the most visits that may be open at once, and a gap that follows each start and each end of a visit.
- A host can change machines. It's on one at a time, so a host with several addresses has to be given one of them.
- A visit that's never reported stays open, and its host and its place on the machine stay taken.
- A requested pause is never cut short. A caller who distrusts a server's pause has to limit it before reporting it.
- A frontier has no identity of its own, so two that release the same host in the same microsecond, after the same number of visits, may give the same ticket.
- A frontier may be copied, which gives a snapshot. The copy releases the same items, and knows nothing of the original's later visits.
- A report from the far future is believed. A `took` or an `ended` that's wrong by weeks holds up every host on that machine for as long, whatever `max_rest` is, and no call undoes it.
- Names aren't parsed, so `a.example:443` is another host than `a.example`, a Unicode name is another than its Punycode, and two spellings of an IPv6 address are two machines.
- A host with no stated machine is limited only by its own rest.
- A host that moves during a visit holds a place on each machine that it has been on, until the visit is finished. A machine that it leaves keeps its gap.
- Late grouping or a lowered limit can leave a machine with too many visits open. They carry on, and no new one starts until there's room.
- A visit ends at the later of the reported end and its release plus the time that it took.
- A time given to `next` that's earlier than a previous one counts as that later one.
- A negative pause or crawl delay asks for no wait, as with a Retry-After date that has passed.
- New limits and crawl delays apply at once, even to a gap or a rest that has begun.
- Machines' names ignore case and final dots too. A visit names its host in lower case, with no final dot.
- Priority is strict, so a steady supply of better items can keep a worse one waiting. Equal items aren't merged.
- A report of a failure that's refused returns the item with the reason, so that one that can't be copied isn't lost.
- The queue takes my word for the item that I hand back after a failure, since an item needn't be copyable or comparable. Whatever is handed back takes the released item's place, with its host, priority and tries.
- Only a success, a revival or forgetting the host ends a run of failures. Time doesn't, and nor does having no items.
- A host that an untried item has kept up stays up until a later failure takes it down, though its failures in a row are at or above the limit.
- An item that I add again, after it was given up or forgotten, is an untried one.
- If a host is revived during a visit and that visit fails, it's the first failure in a row, unless the host was also forgotten during that visit.
- Given-up items are kept until they're collected, however many there are. Each names its host as a visit does.
- A forgotten host leaves its machine as one that moves does: its open visit holds its place there, and the machine keeps its gap. Its last visit still counts against a machine that it's put on later.
- Forgetting a host drops its crawl delay at once, even during a rest, as setting it to zero would.
- A policy with a negative time or factor, a `max_rest` below `min_rest`, a `max_backoff` below `first_backoff`, or a `max_open`, `max_tries` or `down_after` below 1 is the caller's mistake, and panics where it's made.
