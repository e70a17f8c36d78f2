// The settings that say how gently hosts are treated.

// The limits that a machine's hosts share, on top of each one's own rest.
pub data MachineLimits {
  max_open: Int = 1,   // The most visits that may be open at once.
  gap: Duration = 1s,  // No visit starts until this long after another has started or ended.
} where max_open >= 1 and gap >= 0s

pub data Policy {
  min_rest: Duration = 1s,  // The shortest rest after any visit.
  rest_factor: Int = 10,  // A host rests this many times as long as its last visit took.
  max_rest: Duration? = none,  // Limits the rest after a slow visit, but not a requested pause.
  machine_limits: MachineLimits = MachineLimits {},  // For a machine that has none of its own.
  first_backoff: Duration = 30s,  // The backoff after a host's first failure in a row.
  max_backoff: Duration = 1h,  // Each further failure doubles the backoff, up to this.
  max_tries: Int = 3,  // For each item.
  down_after: Int? = 5,  // This many failures in a row can take a host down. None means never.
}
  where min_rest >= 0s
    and rest_factor >= 0
    and (max_rest else min_rest) >= min_rest
    and 0s <= first_backoff <= max_backoff
    and max_tries >= 1
    and (down_after else 1) >= 1

// Returns how long a host rests after a visit, given the pause that it asked for.
pub fn Policy.rest_after(self, took: Duration, pause: Duration) -> Duration {
  claim result >= pause and result >= @min_rest
  claim result >= took * @rest_factor or (@max_rest is some(limit) and result >= limit)
  claim result == pause or result == @min_rest or result <= took * @rest_factor
  claim if @max_rest is some(limit) { result <= limit or result == pause }

  scaled = took * @rest_factor
  earned = if @max_rest is some(limit) { min(scaled, limit) } else { scaled }
  max(max(earned, @min_rest), pause)
}

// Returns the backoff that a host earns by this many failures in a row.
pub fn Policy.backoff_after(self, failures: Int) -> Duration {
  claim 0s <= result <= @max_backoff

  if failures <= 0 { return 0s }

  // Sixty doublings take even a microsecond to the longest Duration, so more would change nothing.
  doublings = min(failures - 1, 60)
  min(@first_backoff * (1 << doublings), @max_backoff)
}

pub proof fn backoff_doubles(policy: Policy, failures: Int) {
  require failures >= 2

  claim policy.backoff_after(0) == 0s and policy.backoff_after(1) == policy.first_backoff
  claim policy.backoff_after(failures)
    == min(policy.backoff_after(failures - 1) * 2, policy.max_backoff)
}

// Returns whether this many failures in a row are enough to take a host down, unless it's spared.
internal fn Policy.reaches_failure_limit(self, failures: Int) -> Bool {
  @down_after is some(limit) and failures >= limit
}

// Returns whether this many failures in a row have reached `down_after`. To learn whether a host is
// down, ask `Frontier.is_down`. This older name is only kept for the programs that call it.
pub fn Policy.is_down_after(self, failures: Int) -> Bool { @reaches_failure_limit(failures) }
