# polite

A queue that serves important items first, while spacing visits to each host and to hosts that share a machine. SPEC.md describes it, and NOTES.md lists its rules.
