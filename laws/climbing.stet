// Laws about how trials get longer while the curve doesn't reach the target.

part of proved

// What a trial was granted, and the time left that it was asked for with.
pub data Trial { length: Duration, time_left: Duration? }

// Trials keep climbing, whatever the window. This reports that one of a kind's calls timed out,
// takes the steps, and returns the kind's next trial. It's none if there's no such trial, or the
// kind didn't stay `:not_reached` until then.
pub fn trials_keep_climbing(
  edit timeouts: Timeouts,
  elapsed: Duration,
  steps: [Step],
  kind: Str,
) -> Trial? {
  spec counted = min(elapsed, (old timeouts).climb(kind).wait_limit)
  claim fails == (elapsed < 0s)
  claim if succeeds and result is some(next) {
    next.length > counted or next.length == timeouts.policy.max or next.time_left == next.length
  }

  timeouts.report(kind, :timed_out, elapsed)
  for step in steps {
    invariant if timeouts.recommend(kind).status is :not_reached {
      timeouts.climb(kind).longest_cutoff >= counted
    }

    if timeouts.recommend(kind).status is not :not_reached { return none }
    grant = take_step(edit timeouts, step, kind) else continue
    if grant.is_trial {
      return Trial { length: grant.timeout, time_left: step.time_left() }
    }
  }

  none
}

// A shortened trial never sets back the climb. This asks for a trial, takes the steps `during`
// while it runs out, and then goes on as above. It returns that trial's length and the next trial.
// It's also none if there was no trial, or if while it ran the kind was forgotten or had a shorter
// one that wasn't shortened.
pub fn climb_survives_shortened_trials(
  edit timeouts: Timeouts,
  first_time_left: Duration?,
  during: [Step],
  later: [Step],
  kind: Str,
) -> (Duration, Trial)? {
  claim fails == is_refused(first_time_left, old timeouts.policy)
  claim if succeeds and result is some((length, next)) {
    next.length > length or next.length == timeouts.policy.max or next.time_left == next.length
  }

  first = ask(edit timeouts, kind, first_time_left)
  if not first.is_trial { return none }
  for step in during {
    invariant timeouts.climb(kind).wait_limit >= first.timeout

    if step.forgets(kind) { return none }
    var plain = copy timeouts
    grant = take_step(edit timeouts, step, kind) else continue
    if grant.is_trial and grant == plain.grant(kind) and grant.timeout < first.timeout {
      return none
    }
  }

  (first.timeout, try trials_keep_climbing(edit timeouts, first.timeout, later, kind))
}
