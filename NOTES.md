# Notes

## Rules that must always hold
1. A host never has two visits open.
2. A host isn't visited while it's down, or until its rest and its backoff have passed, counting from the end of its last visit. The rest is never shorter than a pause that it asked for.
3. No visit starts on a machine that's full or within its gap, even if its hosts were grouped during or after their visits.
4. I get the best item that may be visited now. A resting host or a busy machine never holds up an unrelated ready host.
5. If nothing is ready, the time that I'm given is exactly the first at which something will be.
6. Each item that I add is in exactly one state: waiting, being visited, succeeded, given up, collected or forgotten. It's released again only after a failure, and never more often than its tries allow. The queue isn't done while any is waiting or being visited.
7. A ticket closes only its own visit, and only once.
8. A setting applies only to the host or machine that I name, and lasts until I change it or forget its host.
9. A host's failures never cost another host an item or a try, or delay it more than ordinary reports of the same visits would.
10. An untried item is given up only if its host went down on an item's first try, or was already down when I added it.
11. Forgetting a host returns each of its waiting items exactly once, and none of those is given up afterwards. No item that I added for it before is released again, and no earlier visit's failure counts against it.
12. Forgetting a host ends no open visit, rest, requested pause or backoff. Otherwise unsubscribing and subscribing again would crowd a server.
13. Forgetting a host never changes another host's items, tries, failures or settings, or any machine's limits.
14. A host with no items waiting keeps only a small record, of a size that doesn't depend on its past items.

## Other rules
- A host is on one machine at a time, so a host with several addresses has to be given one of them. One with no stated machine is limited only by its own rest.
- Late grouping or a lowered limit can leave a machine with too many visits open. They carry on, and no new one starts until there's room.
- New limits and crawl delays apply at once, even to a gap or a rest that has begun.
- A visit ends at the later of the reported end and its release plus the time that it took.
- A time given to `next` that's earlier than a previous one counts as that later one.
- A `took` or an `ended` that's wrong by weeks holds up every host on that machine for as long, whatever `max_rest` is.
- A caller who distrusts a server's pause has to limit it before reporting it. A negative pause or crawl delay asks for no wait, as with a Retry-After date that has passed.
- A visit or a given-up item names its host in lower case, with no final dot.
- Priority is strict, so a steady supply of better items can keep a worse one waiting. Equal items aren't merged.
- An item needn't be copyable or comparable.
- An item that I add again, after it was given up or forgotten, is an untried one.
- If a host is revived during a visit and that visit fails, it's the first failure in a row, unless the host was also forgotten during that visit.
- A copy of a frontier is a snapshot, which releases the same items as the original.
- A policy or a machine's limits is out of range if it has a negative time or factor, a `max_rest` below `min_rest`, a `max_backoff` below `first_backoff`, or a `max_open`, `max_tries` or `down_after` below 1.
