// Laws about the recommended timeout and the curve that it comes from.

part of proved

// A recommendation is the one that the textbook's curve gives for the calls that were reported.
// It holds for every deadline, `time`, so it says both that a timeout is enough and that no shorter
// one is. The last moment at which a call can finish is 1us before its deadline.
pub proof fn follows_the_textbook(timeouts: Timeouts, kind: Str, time: Duration) {
  spec policy = timeouts.policy
  spec calls = timeouts.history(kind)
  spec answer = timeouts.recommend(kind)
  spec is_met = textbook.meets(calls, time.micros() - 1, policy.target)
  claim (answer.status is :too_few_calls)
    == (calls.count(call => call.outcome is :finished | :timed_out) < policy.min_calls)
  claim if answer.status is :not_reached { not is_met }
  claim if answer.status is :above_max(needed) {
    is_met == (time > needed) and needed >= policy.max and answer.timeout == policy.max
  }

  claim if answer.status is :on_target and time >= policy.min { is_met == (time >= answer.timeout) }

  sorted = timeouts.sorted(kind)
  prove is_permutation(sorted, calls) and is_in_order(sorted)
  prove every needed: Duration? {
    if is_first_to_reach(sorted, policy.target, needed) {
      is_met == (needed is some(first) and first < time)
    }
  } by {
    textbook.agrees(calls, sorted, policy.target, needed, time.micros() - 1)
  }
}

// A deadline cuts off a call that ties with it. So for a timeout to be on target, the target share
// of calls has to finish strictly before it.
pub proof fn on_target_beats_the_deadline(timeouts: Timeouts, kind: Str) {
  spec answer = timeouts.recommend(kind)
  spec just_before = answer.timeout - 1us
  claim if answer.status is :on_target {
    textbook.meets(timeouts.history(kind), just_before.micros(), timeouts.policy.target)
  }

  follows_the_textbook(timeouts, kind, answer.timeout)
}
