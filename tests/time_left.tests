// What a call gets when it says how much time it has left.

import timeouts { Grant, Policy, Recommendation, Timeouts, TooLittleTime }
import ./helpers {
  ask, call, calls, grants_of, hang, next_trial, others_get, restart, trial_lengths, trial_places,
}

const policy = Policy { min: 10ms, max: 60s, initial: 50ms }

// A plain grant would now be the kind's first trial.
fn with_trial_due() -> Timeouts {
  var timeouts = Timeouts.new(policy)
  _ = grants_of(edit timeouts, 19)
  timeouts
}

fn ordinary(timeout: Duration) -> Grant {
  Grant { timeout, is_trial: false, status: :too_few_calls }
}

fn trial(timeout: Duration) -> Grant { Grant { timeout, is_trial: true, status: :too_few_calls } }

test "a call gets its time left if that's shorter, and the recommendation doesn't move" {
  var timeouts = Timeouts.new(policy)
  expect timeouts.grant_within("op", 30ms) == ordinary(30ms)
  expect timeouts.grant_within("op", 50ms) == ordinary(50ms)
  expect timeouts.grant_within("op", 1s) == ordinary(50ms)
  expect timeouts.recommend("op") == Recommendation { timeout: 50ms, status: :too_few_calls }
}

test "a trial that's shortened is still a trial, and doesn't move the later ones" {
  (time_left, length) =
    each((forever, 100ms), (1s, 100ms), (100ms, 100ms), (80ms, 80ms), (50.001ms, 50.001ms))

  var timeouts = with_trial_due()
  expect timeouts.grant_within("op", time_left) == trial(length)
  later = grants_of(edit timeouts, 45)
  expect trial_places(later) == [33, 45] and trial_lengths(later) == [100ms, 100ms]
}

test "a trial waits for a call that has time for it, and a restart doesn't move the later ones" {
  restarts = each(false, true)
  plain = List<Duration?>.filled(46, none)
  var timeouts = Timeouts.new(policy), grants = List<Grant>()
  for time_left in plain[..19] + [some(50ms), some(40ms), some(20ms)] + plain {
    grants.push(ask(edit timeouts, time_left))
    if restarts { restart(edit timeouts) }
  }

  expect grants[19..22] == [ordinary(50ms), ordinary(40ms), ordinary(20ms)]
  expect trial_places(grants) == [23, 46, 61] and trial_lengths(grants) == [100ms, 100ms, 100ms]
}

test "short calls count toward trials, but never save up a second one" {
  (count, places) =
    each<(Int, List<Int>)>((19, [1, 34, 46]), (40, [1, 6, 21, 42]), (1000, [1, 6, 21, 42]))

  var timeouts = Timeouts.new(policy)
  for _ in 0..count { expect timeouts.grant_within("op", 30ms) == ordinary(30ms) }

  later = grants_of(edit timeouts, 50)
  expect trial_places(later) == places and trial_lengths(later) == List.filled(places.size, 100ms)
}

test "trials climb as far as the time left allows, and go on from there when there's more" {
  var timeouts = Timeouts.new(policy)
  grants = calls(edit timeouts, 2000, hang, time_left: 1s)
  expect trial_lengths(grants)
    == List.filled(4, 100ms) + [200ms, 400ms, 800ms] + List.filled(92, 1s)
  expect others_get(grants, 50ms)
  expect next_trial(edit timeouts) == 2s
}

test "a shortened trial finds a service that has come back" {
  var timeouts = Timeouts.new(policy)
  _ = calls(edit timeouts, 2000, hang, time_left: 1s)
  for _ in 0..40 {
    grant = call(edit timeouts, 700ms, time_left: 1s)
    expect grant.timeout == if grant.is_trial { 1s } else { 50ms }
    if grant.is_trial { break }
  }

  expect timeouts.recommend("op") == Recommendation { timeout: 700.001ms, status: :not_reached }
}

test "a call with no time left, or less than min, is refused and changes nothing" {
  var fresh = Timeouts.new(policy), due = with_trial_due()
  for time_left in [0s, -1ms, -forever, 1us, 9.999ms] {
    expect fresh.grant_within("op", time_left) fails TooLittleTime { .. }
    expect due.grant_within("op", time_left) fails TooLittleTime { .. }
  }

  expect fresh.kinds().is_empty()
  expect due.save() == with_trial_due().save()
  expect due.grant("op") == trial(100ms)
  expect fresh.grant_within("op", 10ms) == ordinary(10ms)
}

test "a refusal says why" {
  (time_left, reason) = each(
    (0s, "a call with 0s left has no time to run"),
    (-1ms, "a call with -1ms left has no time to run"),
    (5ms, "a call with 5ms left has no time for the minimum timeout of 10ms"),
  )

  var timeouts = Timeouts.new(policy), said = ""
  _ = timeouts.grant_within("op", time_left) catch e { said = "{e}" }
  expect said == reason
}

test "at max no trial waits, so short calls count as plain ones do" {
  var short = Timeouts.new(Policy { ..policy, initial: none }), plain = copy short
  for _ in 0..100 {
    expect short.grant_within("op", 30ms) == ordinary(30ms)
    expect plain.grant("op") == ordinary(60s)
    expect short.save() == plain.save()
  }
}

test "if min and max are equal, every call gets that timeout or is refused" {
  var timeouts = Timeouts.new(Policy { min: 50ms, max: 50ms, initial: 50ms, trial_share: 1 })
  for _ in 0..100 { timeouts.report("op", :finished, 50ms) }
  expect timeouts.recommend("op") == Recommendation { timeout: 50ms, status: :above_max(50ms) }

  only = Grant { timeout: 50ms, is_trial: false, status: :above_max(50ms) }
  expect grants_of(edit timeouts, 100) == List.filled(100, only)
  expect timeouts.grant_within("op", 1s) == only
  expect timeouts.grant_within("op", 49.999ms) fails TooLittleTime { .. }
}

test "a plain grant has no limit but max, even if that's beyond `forever`" {
  var timeouts = Timeouts.new(Policy { ..policy, initial: forever * 2, max: forever * 3 })
  grants = grants_of(edit timeouts, 65)
  expect grants[0] == ordinary(forever * 2)
  expect trial_places(grants) == [20, 53, 65]
  expect trial_lengths(grants) == List.filled(3, forever * 3)
}

const eager = Policy { ..policy, min_calls: 1 }

test "a shortened trial that's reported late counts only for what it was granted" {
  var timeouts = Timeouts.new(eager)
  expect next_trial(edit timeouts, 80ms) == 80ms
  timeouts.report("op", :timed_out, 5s)
  expect next_trial(edit timeouts, 1h) == 160ms
}

test "a shortened trial doesn't undo the climb so far" {
  var timeouts = Timeouts.new(eager)
  for (time_left, length) in [(1h, 100ms), (1h, 200ms), (1h, 400ms), (60ms, 60ms), (1h, 800ms)] {
    expect next_trial(edit timeouts, time_left) == length
    timeouts.report("op", :timed_out, length)
  }
}

test "a trial in flight counts in full, though a shortened one was granted after it" {
  var timeouts = Timeouts.new(eager)
  expect next_trial(edit timeouts, 1h) == 100ms
  expect next_trial(edit timeouts, 60ms) == 60ms
  timeouts.report("op", :timed_out, 60ms)
  timeouts.report("op", :timed_out, 100ms)
  expect next_trial(edit timeouts, 1h) == 200ms
}

test "after an outage, only a trial that isn't shortened lowers what a late report counts for" {
  (time_left, next) = each((1h, 80.004ms), (40.002ms, 80.004ms), (40.001ms, 2s))
  var timeouts = Timeouts.new(Policy { ..eager, window: 1 })
  _ = calls(edit timeouts, 2000, hang, time_left: 1s)
  timeouts.report("op", :finished, 20ms)
  expect next_trial(edit timeouts, time_left) == min(time_left, 40.002ms)
  timeouts.report("op", :timed_out, 5s)
  expect next_trial(edit timeouts, 1h) == next
}
