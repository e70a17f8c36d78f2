// The settings that say how gently hosts are treated.

pub data Policy {
  min_rest: Duration = 1s,     // The shortest rest after any visit.
  rest_factor: Int = 10,       // A host rests this many times as long as its last visit took.
  max_rest: Duration? = none,  // Limits the rest after a slow visit, but not a requested pause.
} where min_rest >= 0s and rest_factor >= 0 and (max_rest else min_rest) >= min_rest

// Returns how long a host rests after a visit, given the pause that it asked for.
pub fn Policy.rest_after(self, took: Duration, pause: Duration) -> Duration {
  scaled = took * @rest_factor
  earned = if @max_rest is some(limit) { min(scaled, limit) } else { scaled }
  max(max(earned, @min_rest), pause)
}
