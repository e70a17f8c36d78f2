// Decides what the end of a visit does to its host and its item. The rules about failures are all
// here, and the ledger and the frontier only carry them out.

import ./policy { Policy }

pub type Outcome =
  | success
  | failure
  | spared_failure     // It counts against the host, but doesn't take it down.
  | forgotten_failure  // The host was forgotten during the visit, so it doesn't count.

// What a visit leaves its host with.
pub data Verdict { failures: Int, is_down: Bool, backoff: Duration }

pub type GiveUpReason = out_of_tries | host_down | host_forgotten

GiveUpReason is Shown {
  fn text(self) -> Text {
    match self {
      :out_of_tries => "out of tries"
      :host_down => "host down"
      :host_forgotten => "host forgotten"
    }
  }
}

// Returns which kind of failure a visit had. `has_untried` says whether its host has an untried
// item waiting.
pub fn Outcome.of_failure(is_forgotten: Bool, try_number: Int, has_untried: Bool) -> Outcome {
  if is_forgotten { return :forgotten_failure }

  // A retry may only show that one page is broken, so an untried item gets its chance first.
  if try_number > 1 and has_untried { :spared_failure } else { :failure }
}

// Judges a host that had this many failures in a row before the visit.
pub fn Outcome.verdict(self, earlier_failures: Int, policy: Policy) -> Verdict {
  match self {
    :success => Verdict { failures: 0, is_down: false, backoff: 0s }
    :failure | :spared_failure => {
      failures = earlier_failures + 1
      is_down = self is :failure and policy.reaches_failure_limit(failures)
      Verdict { failures, is_down, backoff: policy.backoff_after(failures) }
    }
    // The host is a fresh one, but its server still gets time to recover.
    :forgotten_failure => Verdict { failures: 0, is_down: false, backoff: policy.first_backoff }
  }
}

// Returns why a failed visit's item is given up, or none if it waits again. `is_down` is the
// verdict on its host.
pub fn Outcome.reason_to_give_up(self, tries: Int, is_down: Bool, policy: Policy) -> GiveUpReason? {
  if self is :forgotten_failure { return :host_forgotten }
  if tries >= policy.max_tries { return :out_of_tries }
  if is_down { :host_down } else { none }
}
