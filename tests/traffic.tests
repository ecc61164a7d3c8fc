// The package under traffic as real callers make it. Calls overlap, so a slow one is reported after
// faster ones that began later, and each reported time is a little over the true one.

import random
import tasks
import timeouts { Outcome, Policy, Recommendation, Timeouts }
import ./helpers { call, hang }
import ./traffic_helpers { Traffic, up_to }

const policy = Policy { min: 1ms, max: 60s, target: 0.9, window: 200, min_calls: 20 }

test "it settles near the true quantile, even with more calls in flight than the window holds" {
  cancels = each(0.0, 0.4)
  var traffic = Traffic { timeouts: Timeouts.new(policy), gap: each(5ms, 100us) }
  var rng = random.new(each(1..=3))
  _ = traffic.mean_timeout(edit rng, 4000, 100ms, cancels)
  for _ in 0..3 {
    expect 85ms <= traffic.mean_timeout(edit rng, 2000, 100ms, cancels) <= 100ms
  }

  expect traffic.overtakes > traffic.grants / 2
}

test "about the target share of calls do finish" {
  var traffic = Traffic { timeouts: Timeouts.new(policy), gap: 5ms }, rng = random.new(each(1..=3))
  _ = traffic.mean_timeout(edit rng, 5000, 100ms)
  expect 4450 <= traffic.finished <= 4650
}

test "it follows a service that slows down tenfold and then recovers" {
  var traffic = Traffic { timeouts: Timeouts.new(policy), gap: 5ms }, rng = random.new(each(1..=3))
  for longest in [100ms, 1s, 100ms] {
    _ = traffic.mean_timeout(edit rng, 2000, longest)
    expect longest * 85 / 100 <= traffic.mean_timeout(edit rng, 1000, longest) <= longest
  }
}

test "calls that hung, and are reported after the service recovers, only delay the recovery" {
  initial = each(50ms, policy.max)
  var traffic = Traffic { timeouts: Timeouts.new(Policy { ..policy, initial }), gap: 500ms }
  for _ in 0..1000 { traffic.call(hang, 1ms) }
  expect traffic.recommended() == Recommendation { timeout: initial, status: :not_reached }

  // Hung calls that got max keep being reported for a minute, which is 120 calls.
  for _ in 0..120 + policy.window {
    traffic.call(30ms, 1ms)
    expect traffic.recommended() == Recommendation { timeout: initial, status: :not_reached }
      or traffic.recommended() == Recommendation { timeout: 31.001ms, status: :on_target }
  }

  expect traffic.recommended() == Recommendation { timeout: 31.001ms, status: :on_target }
}

test "without trials, calls that are reported late don't raise the timeout" {
  late = each(1ms, 1h)
  untried = Policy { ..policy, initial: 50ms, trial_share: 0, min_calls: 1 }
  var traffic = Traffic { timeouts: Timeouts.new(untried), gap: 2h }
  for _ in 0..500 {
    traffic.call(hang, late)
    expect traffic.recommended() == Recommendation { timeout: 50ms, status: :not_reached }
  }
}

test "late reports don't raise a timeout that meets the target" {
  var traffic = Traffic { timeouts: Timeouts.new(policy), gap: 5ms }
  for turn in 1..=3000 {
    traffic.call(if turn % 25 == 0 { hang } else { 30ms }, 1ms)
    if turn >= 50 {
      expect traffic.recommended() == Recommendation { timeout: 31.001ms, status: :on_target }
    }
  }
}

test "a burst's fastest calls lower the timeout, until its slow ones are reported" {
  var traffic = Traffic { timeouts: Timeouts.new(policy), gap: 0s }
  for millis in reverse 1..101 { traffic.call(millis * 1ms, 0s) }
  traffic.wait(20ms)
  expect traffic.recommended() == Recommendation { timeout: 18.001ms, status: :on_target }
  traffic.wait(80ms)
  expect traffic.recommended() == Recommendation { timeout: 90.001ms, status: :on_target }
}

test "trials find a slow service within a minute, though 99 calls in 100 have little time left" {
  seed = each(0..=5)  // With 0, it's every 100th call that has time.
  var timeouts = Timeouts.new(Policy { min: 10ms, max: 60s, initial: 50ms })
  var traffic = Traffic { timeouts, gap: 1ms }, rng = random.new(seed)

  // A call that starts in the first 55s ends in the first minute.
  while traffic.finished == 0 and traffic.now < 55s {
    has_time = if seed == 0 { traffic.grants % 100 == 99 } else { rng.chance(0.01) }
    traffic.call(5s, 0s, time_left: if has_time { 30s } else { 100ms })
  }

  expect traffic.finished == 1
}

shared port Learned = Timeouts { grant, grant_within, report, recommend, curve, save }

test "tasks that time their own calls never have a cutoff counted as a finish" {
  // The simulation resumes tasks a little late, and `min` leaves room for that.
  roomy = Policy { ..policy, min: 500ms, initial: 1s, trial_share: 0.25 }
  simulate(only: [], () => {
    with Learned = Timeouts.new(roomy) {
      were_finished = tasks.map_index(40, max_tasks: 8, turn => {
        grant = Learned.grant("op")
        start = Clock.monotonic()
        ended = tasks.within(grant.timeout, () => {
          _ = tasks.sleep(if turn % 4 == 0 { hang } else { 3ms })
        })

        outcome: Outcome = if ended is :whole(_) { :finished } else { :timed_out }
        Learned.report("op", outcome, Clock.monotonic() - start)
        outcome is :finished
      })

      curve = Learned.curve("op")
      finished = were_finished.count(was_finished => was_finished)
      expect curve.sum(point => point.finished) == finished
      expect curve.sum(point => point.cut_off) == 40 - finished
      expect finished == 30
      expect Learned.recommend("op").status is :not_reached
    }
  })
}

test "a save holds just the calls reported so far, while other tasks have calls in flight" {
  simulate(only: [], () => {
    with Learned = Timeouts.new(policy) {
      _ = tasks.map_index(24, max_tasks: 8, turn => {
        _ = Learned.grant("op")
        _ = tasks.sleep(turn % 5 * 1ms)
        Learned.report("op", :finished, turn * 1ms)

        before = Learned.curve("op")
        saved = Timeouts.restore(policy, Learned.save()).curve("op").map(point => point.time)
        after = Learned.curve("op").map(point => point.time)
        expect saved.has(turn * 1ms) and before.all(point => saved.has(point.time))
        expect saved.all(time => after.has(time))
      })

      expect Timeouts.restore(policy, Learned.save()).recommend("op") == Learned.recommend("op")
    }
  })
}

test "of the tasks that ask at once, just one that has time for it gets a waiting trial" {
  simulate(only: [], () => {
    with Learned = Timeouts.new(Policy { ..policy, initial: 50ms }) {
      for _ in 0..19 { _ = Learned.grant("op") }
      granted = tasks.map_index(24, max_tasks: 8, turn => {
        _ = tasks.sleep(turn % 3 * 1ms)
        Learned.grant_within("op", if turn % 6 == 5 { 80ms } else { 30ms }).timeout
      })

      expect granted.sorted() == List.filled(20, 30ms) + [50ms, 50ms, 50ms, 80ms]
    }
  })
}

test "no trial is wasted when half of the calls have less time left than the timeout" {
  var timeouts = Timeouts.new(Policy { min: 10ms, max: 60s, initial: 200ms })
  var rng = random.new(each(1..=2)), trials = 0
  for _ in 0..5000 {
    time_left = if rng.chance(0.5) { 100ms } else { 1s }
    grant = call(edit timeouts, up_to(edit rng, 200ms), time_left)
    expect grant.timeout <= time_left
    if grant.is_trial {
      expect time_left == 1s
      trials += 1
    }
  }

  // The short calls earn their share too, and few trials wait long enough to lose any of it.
  expect 247 <= trials <= 250
  expect 190ms <= timeouts.recommend("op").timeout <= 200ms
}

test "a call that always takes the same time isn't cut off by the timeout that it taught" {
  var timeouts = Timeouts.new(Policy { ..policy, initial: each(1s, 20ms, 10ms) })
  for turn in 0..1000 {
    grant = timeouts.grant("op")
    start = Clock.monotonic()
    ended = tasks.within(grant.timeout, () => { _ = tasks.sleep(20ms) })
    outcome: Outcome = if ended is :whole(_) { :finished } else { :timed_out }
    timeouts.report("op", outcome, Clock.monotonic() - start)
    if turn >= 100 { expect outcome is :finished }
  }

  expect timeouts.recommend("op").status is :on_target
}
