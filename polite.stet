// A queue that serves important items first, while spacing visits to each host and to hosts that
// share a machine.

pub module

import ./policy

pub type Policy = policy.Policy
