// What a save and a restore keep. A call that times out is granted first, and is reported at
// exactly its timeout before the next is granted.

import timeouts {
  Grant, Outcome, Policy, PolicyError, Rate, Recommendation, SaveError, Status, Timeouts,
}
import ./helpers { calls, grants_of, hang, next_trial, others_get, restart, trial_lengths }

const policy = Policy { min: 10ms, max: 60s, initial: 50ms }

fn report_many(edit timeouts: Timeouts, kind: Str, count: Size, outcome: Outcome, ran: Duration) {
  for _ in 0..count { timeouts.report(kind, outcome, ran) }
}

// The slowest call is the oldest, so the timeout shows which calls have left the window.
fn getting_faster() -> Timeouts {
  var timeouts = Timeouts.new(policy)
  for millis in reverse 1..1001 { timeouts.report("op", :finished, millis * 1ms) }

  timeouts
}

test "a restored kind has the same curve, and its oldest calls leave first" {
  original = getting_faster()
  var restored = Timeouts.restore(policy, original.save())
  expect restored.curve("op") == original.curve("op")
  expect restored.recommend("op") == Recommendation { timeout: 990.001ms, status: :on_target }

  report_many(edit restored, "op", 500, :finished, 5ms)
  expect restored.recommend("op") == Recommendation { timeout: 490.001ms, status: :on_target }
}

test "trials fall due and climb as ever, with a restart after every grant and every report" {
  (window, min_calls, at_first, at_max) = each((1000, 100, 4, 86), (5, 5, 1, 89))
  var timeouts = Timeouts.new(Policy { ..policy, window, min_calls }), grants = List<Grant>()
  for _ in 0..2000 {
    grant = timeouts.grant("op")
    restart(edit timeouts)
    timeouts.report("op", :timed_out, grant.timeout)
    restart(edit timeouts)
    grants.push(grant)
  }

  var unbroken = Timeouts.new(timeouts.policy)
  expect grants == calls(edit unbroken, 2000, hang)
  expect others_get(grants, 50ms)

  climb = [200ms, 400ms, 800ms, 1.6s, 3.2s, 6.4s, 12.8s, 25.6s, 51.2s]
  expect trial_lengths(grants) == List.filled(at_first, 100ms) + climb + List.filled(at_max, 60s)
}

test "a changed policy applies at once" {
  (changed, timeout, status, calls) = each<(Policy, Duration, Status, Int)>(
    (Policy { ..policy, target: 0.9 }, 900.001ms, :on_target, 1000),
    (Policy { ..policy, max: 500ms }, 500ms, :above_max(990ms), 1000),
    (Policy { ..policy, window: 200 }, 198.001ms, :on_target, 200),
    (Policy { ..policy, window: 5000, min_calls: 2000 }, 990.001ms, :too_few_calls, 1000),
    (Policy { ..policy, min: 2s, initial: 2s }, 2s, :on_target, 1000),
  )

  restored = Timeouts.restore(changed, getting_faster().save())
  expect restored.recommend("op") == Recommendation { timeout, status }
  expect restored.curve("op").sum(point => point.finished + point.cut_off) == calls
}

test "setting an initial timeout frees a kind that's stuck at max" {
  var stuck = Timeouts.new(Policy { ..policy, initial: none })
  expect calls(edit stuck, 200, hang).all(grant => grant.timeout == 60s)
  restart(edit stuck)
  expect stuck.recommend("op") == Recommendation { timeout: 60s, status: :not_reached }

  var freed = Timeouts.restore(policy, stuck.save())
  expect freed.recommend("op") == Recommendation { timeout: 50ms, status: :not_reached }
  expect next_trial(edit freed) == 100ms
}

test "a kind that has only had grants starts at the new first timeout" {
  (initial, timeout) = each<(Duration?, Duration)>((some(1s), 1s), (none, 60s))
  var original = Timeouts.new(policy)
  _ = original.grant("op")
  expect Timeouts.restore(Policy { ..policy, initial }, original.save()).recommend("op")
    == Recommendation { timeout, status: :too_few_calls }
}

test "a timeout that equals the old first one becomes the new one, even if it was learned" {
  (needed, learned, timeout) = each((5ms, 10ms, 1s), (20ms, 20.001ms, 20.001ms))
  var original = Timeouts.new(Policy { ..policy, initial: 10ms })
  report_many(edit original, "op", 100, :finished, needed)
  expect original.recommend("op") == Recommendation { timeout: learned, status: :on_target }

  restored = Timeouts.restore(Policy { ..policy, initial: 1s, min_calls: 200 }, original.save())
  expect restored.recommend("op") == Recommendation { timeout, status: :too_few_calls }
}

test "calls that a smaller window dropped don't come back under a larger one" {
  var original = Timeouts.new(policy)
  for millis in 1..=1000 { original.report("op", :finished, millis * 1ms) }

  narrowed = Timeouts.restore(Policy { ..policy, window: 200 }, original.save())
  widened = Timeouts.restore(policy, narrowed.save())
  expect widened.curve("op").map(point => point.time) == List.filled_by(200, i => (801 + i) * 1ms)
  expect widened.recommend("op") == Recommendation { timeout: 998.001ms, status: :on_target }
}

// A kind that was healthy, and whose trials have since climbed to max in an outage.
fn restored_in_outage(changed: Policy) -> Timeouts {
  var original = Timeouts.new(policy)
  _ = calls(edit original, 1000, 20ms)
  _ = calls(edit original, 2000, hang)
  restored = Timeouts.restore(changed, original.save())
  expect restored.recommend("op").status is :not_reached
  restored
}

test "in an outage, a learned timeout and its trials go on within the new bounds" {
  (changed, timeout, trial) = each(
    (Policy { ..policy, initial: 1s }, 20.001ms, 60s),
    (Policy { ..policy, min: 30ms, max: 5s }, 30ms, 5s),
  )

  var restored = restored_in_outage(changed)
  expect restored.recommend("op").timeout == timeout
  expect grants_of(edit restored, 2) == [
    Grant { timeout, is_trial: false, status: :not_reached },
    Grant { timeout: trial, is_trial: true, status: :not_reached },
  ]
}

test "under another trial share, trials fall due as for a new kind" {
  var untried = restored_in_outage(Policy { ..policy, trial_share: 0 })
  expect grants_of(edit untried, 1000).all(grant => not grant.is_trial)

  var eager = restored_in_outage(Policy { ..policy, trial_share: 0.1 })
  expect grants_of(edit eager, 10).map(grant => grant.timeout) == List.filled(9, 20.001ms) + [60s]
}

test "trials start again from the timeout if the new policy puts a kind on target" {
  (target, trial) = each<(Rate, Duration)>((0.5, 40.002ms), (0.99, 400ms))
  var original = Timeouts.new(Policy { ..policy, min_calls: 1 })
  expect calls(edit original, 60, hang).count(grant => grant.is_trial) == 2
  report_many(edit original, "op", 60, :finished, 20ms)

  // One more cutoff leaves it short of either target.
  var restored = Timeouts.restore(Policy { ..original.policy, target }, original.save())
  restored.report("op", :timed_out, 20ms)
  expect restored.recommend("op").status is :not_reached
  expect next_trial(edit restored) == trial
}

fn oddly_named() -> Timeouts {
  var timeouts = Timeouts.new(policy)
  report_many(edit timeouts, "Z", 50, :canceled, 5ms)
  report_many(edit timeouts, "Z", 99, :finished, 20ms)
  for kind in ["é", "a b", "", "a\nb"] { _ = timeouts.grant(kind) }

  timeouts.report("old", :finished, 20ms)
  timeouts.forget("old")
  _ = timeouts.recommend("asked")
  _ = timeouts.curve("asked")
  expect timeouts.report("bad", :finished, -1ms) fails _
  timeouts
}

test "a restore holds the same kinds, even those that haven't learned anything yet" {
  var timeouts = oddly_named()
  expect timeouts.kinds() == ["", "Z", "a\nb", "a b", "é"]
  restart(edit timeouts)
  expect timeouts.kinds() == ["", "Z", "a\nb", "a b", "é"]
  expect timeouts.recommend("Z") == Recommendation { timeout: 50ms, status: :too_few_calls }

  timeouts.report("Z", :finished, 20ms)
  expect timeouts.recommend("Z") == Recommendation { timeout: 20.001ms, status: :on_target }
}

test "a set with no kinds saves and restores" {
  expect Timeouts.restore(policy, Timeouts.new(policy).save()).kinds().is_empty()
}

test "any name and any time can be saved" (kind: Text, outcome: Outcome, elapsed: Duration) {
  var original = Timeouts.new(Policy { min: 1us, max: forever, min_calls: 1 })
  original.report(kind, outcome, elapsed.abs())
  restored = Timeouts.restore(original.policy, original.save())
  expect restored.kinds() == [kind]
  expect restored.recommend(kind) == original.recommend(kind)
  expect restored.curve(kind) == original.curve(kind)
}

test "a save that's cut short, has a byte added or has a byte changed is refused" {
  save = oddly_named().save()
  for size in 0..save.size {
    expect Timeouts.restore(policy, save[..size]) fails SaveError.damaged
  }

  expect Timeouts.restore(policy, save + [0]) fails SaveError.damaged
  for at in 0..save.size {
    for flipped in 1..=255 {
      var changed = copy save
      changed[at] ^= u8(flipped)
      expect Timeouts.restore(policy, changed) fails SaveError(_)
    }
  }
}

test "a bad policy is refused before the save is looked at" {
  save = each(oddly_named().save(), [])
  expect Timeouts.restore(Policy { ..policy, min: 0s }, save) fails PolicyError.min
}
