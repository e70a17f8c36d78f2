test "only a retry is spared, and being forgotten comes before that" {
  expect Outcome.of_failure(false, try_number: 1, has_untried: true) == :failure
  expect Outcome.of_failure(false, try_number: 2, has_untried: false) == :failure
  expect Outcome.of_failure(false, try_number: 2, has_untried: true) == :spared_failure
  expect Outcome.of_failure(true, try_number: 2, has_untried: true) == :forgotten_failure
}

test "each outcome has its own verdict on a host that's one failure from the limit" {
  (outcome, verdict) = each(
    (Outcome.success, Verdict { failures: 0, is_down: false, backoff: 0s }),
    (Outcome.failure, Verdict { failures: 5, is_down: true, backoff: 480s }),
    (Outcome.spared_failure, Verdict { failures: 5, is_down: false, backoff: 480s }),
    (Outcome.forgotten_failure, Verdict { failures: 0, is_down: false, backoff: 30s }),
  )

  expect outcome.verdict(earlier_failures: 4, policy: Policy {}) == verdict
}

test "an item with several reasons to be given up gets the first of them" {
  policy = Policy { max_tries: 3 }
  expect Outcome.forgotten_failure.reason_to_give_up(3, false, policy) == :host_forgotten
  expect Outcome.failure.reason_to_give_up(3, true, policy) == :out_of_tries
  expect Outcome.failure.reason_to_give_up(2, true, policy) == :host_down
  expect Outcome.failure.reason_to_give_up(2, false, policy) is none
}
