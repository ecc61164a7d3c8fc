// The laws are about what their functions measure, so they'd say nothing if those measured wrongly.

const policy = Policy { min: 10ms, max: 1s, initial: 50ms, trial_share: 0.25, min_calls: 1 }

fn grant_steps(kind: Str, count: Size) -> List<Step> { List.filled(count, Step.grant(kind, none)) }

test "a tally counts one kind's grants and trials" {
  steps =
    grant_steps("read", 20) + grant_steps("write", 9) + [:forget("write")] + grant_steps("read", 23)
  expect trials_never_exceed_share(policy, steps, "read")
    == Tally { grants: 43, long: 10, hurried: 0, was_interrupted: false }
}

test "a tally counts the hurried grants, and leaves out those that were refused" {
  steps = grant_steps("read", 3) + [50ms, 20ms, 5ms, 80ms, 1s].map(left => Step.grant("read", left))
  expect trials_never_exceed_share(policy, steps, "read")
    == Tally { grants: 7, long: 1, hurried: 2, was_interrupted: false }
}

test "a restart doesn't interrupt a tally" {
  steps = grant_steps("read", 43).flat_map(step => [step, :restart])
  expect trials_never_exceed_share(policy, steps, "read")
    == Tally { grants: 43, long: 10, hurried: 0, was_interrupted: false }
}

test "forgetting a kind, or reaching max, interrupts its trials" {
  step = each(Step.forget("read"), :report("read", :finished, 1s))
  steps = grant_steps("read", 3) + [step] + grant_steps("read", 3)
  expect trials_never_exceed_share(policy, steps, "read")
    == Tally { grants: 6, long: 0, hurried: 0, was_interrupted: true }
}

test "a reach has one kind's highest rise, longest finish and speculative grants" {
  steps = grant_steps("read", 4) + grant_steps("write", 4) + [
    :report("read", :finished, 70ms),
    :report("read", :timed_out, 90ms),
    :report("write", :finished, 800ms),
    :grant("read", none),
  ]

  expect only_trials_look_further(policy, steps, "read")
    == Reach { highest_rise: 70.001ms, longest_finish: 70ms, grants: 5, speculative: 1 }
}

test "the trial after a timeout is the kind's next, so long as it stays short of the target" {
  (between, next) = each<(Step, Duration?)>(
    (Step.report("read", :timed_out, 50ms), some(200ms)),
    (Step.forget("write"), some(200ms)),
    (Step.restart, some(200ms)),
    (Step.report("read", :finished, 300ms), none),
    (Step.forget("read"), none),
  )

  var timeouts = Timeouts.new(Policy { ..policy, window: 1 })
  expect trials_stay_near_share(edit timeouts, grant_steps("read", 4), "read").long == 1
  steps = grant_steps("write", 8) + [between] + grant_steps("read", 20)
  expect trials_keep_climbing(edit timeouts, 100ms, steps, "read")?.length == next
}

test "the trial after a timeout comes with its own call's time left" {
  var timeouts = Timeouts.new(policy)
  expect trials_stay_near_share(edit timeouts, grant_steps("read", 4), "read").long == 1
  steps = List.filled(20, Step.grant("read", 30ms)) + [:grant("read", 0s), :grant("read", 70ms)]
  expect trials_keep_climbing(edit timeouts, 100ms, steps, "read")
    == Trial { length: 70ms, time_left: 70ms }
}

test "the trial after an overlap is the first once the long one has timed out" {
  var timeouts = Timeouts.new(policy)
  expect trials_stay_near_share(edit timeouts, grant_steps("read", 3), "read").long == 0
  during = List.filled(20, Step.grant("read", 60ms)) + [:restart, :forget("write")]
  expect climb_survives_shortened_trials(
    edit timeouts,
    none,
    during,
    grant_steps("read", 20),
    "read",
  ) == (100ms, Trial { length: 200ms, time_left: none })
}
