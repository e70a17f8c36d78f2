# Notes

## Open questions
- **What are a machine's limits?** SPEC.md doesn't name them. Here they are the most visits that may be open at once, and a gap that follows each start and each end of a visit.
- **Can a host change machines?** Here it can, since addresses change. It's on one machine at a time, so a host with several addresses has to be given one of them.
- **What if a visit is never reported?** Here it stays open, and its host and its place on the machine stay taken. A timeout could open a second visit beside one that's only slow.
- **May a long requested pause be cut short?** Here it never is. A caller who distrusts a server's pause has to limit it before reporting it.

## Rules that must always hold
1. A host never has two visits open.
2. A host isn't visited until it has rested, counting from the end of its last visit. The rest is never shorter than a pause that it asked for.
3. No visit starts on a machine that's full or within its gap, even if its hosts were grouped during or after their visits.
4. I get the best item that may be visited now. A resting host or a busy machine never holds up an unrelated ready host.
5. If nothing is ready, the time that I'm given is exactly the first at which something will be.
6. Each item that I add comes out once, and the queue isn't done until all have come out and been reported.
