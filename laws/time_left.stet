// Laws about calls that say how much time they have left.

part of proved

// A time left only shortens a grant, or keeps a trial for later. This asks two equal sets for a
// grant, one with a time left and one without, and returns them in that order.
pub fn time_left_only_shortens_or_defers(
  edit fitted: Timeouts,
  edit plain: Timeouts,
  kind: Str,
  time_left: Duration,
) -> (Grant, Grant) {
  proved require identical(fitted, plain)
  spec has_room = time_left > (old plain).recommend(kind).timeout
  spec earned = (old plain).credit(kind) + old plain.policy.trial_share.units
  claim fails == (time_left < plain.policy.min)
  claim if succeeds and result is (grant, usual) {
    grant.timeout == min(usual.timeout, time_left)
      and grant.status == usual.status
      and grant.is_trial == (usual.is_trial and has_room)
      and if usual.is_trial and not has_room {
        fitted.credit(kind) == min(earned, 1_999_999)
      } else {
        fitted.trials(kind) == plain.trials(kind)
      }
  }

  (fitted.grant_within(kind, time_left), plain.grant(kind))
}

// A trial that's due waits for the next call that can use it. This asks for grants that have no
// time for a trial, and then for one that has. It returns whether a plain grant would have been a
// trial at the start, and whether that last one is.
pub fn due_trial_waits_for_time(
  start: Timeouts,
  kind: Str,
  hurried: [Duration],
  time_left: Duration?,
) -> (Bool, Bool) {
  spec recommended = start.recommend(kind).timeout
  proved require every left in hurried { left <= recommended }
  proved require if time_left is some(left) { left > recommended }
  claim succeeds and if result.0 { result.1 }

  var plain = copy start, fitted = copy start
  was_due = plain.grant(kind).is_trial
  for left in hurried {
    invariant fitted.policy == start.policy and fitted.recommend(kind).timeout == recommended
    invariant if was_due { fitted.trials(kind).is_due(start.policy.trial_share) }

    _ = fitted.grant_within(kind, left) catch _ {}
  }

  (was_due, ask(edit fitted, kind, time_left).is_trial)
}
