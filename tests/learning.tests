// The package as its users see it, with each call cut off at the timeout that it was granted.

import random
import tasks
import timeouts { Policy, Recommendation, Status, Timeouts }
import ./helpers { call, calls, hang }
import ./traffic_helpers { Traffic }

const policy = Policy { min: 1ms, max: 60s, target: 0.9, window: 200, min_calls: 20 }

// Each call ends before the next starts, and is reported with its exact time.
fn one_at_a_time() -> Traffic {
  Traffic { timeouts: Timeouts.new(policy), gap: policy.max, lateness: 0s }
}

test "it settles near the true quantile and stays there, even if many calls are canceled" {
  cancels = each(0.0, 0.4)
  var traffic = one_at_a_time(), rng = random.new(each(1..=3))
  _ = traffic.mean_timeout(edit rng, 1000, 100ms, cancels)
  for _ in 0..4 {
    expect 85ms <= traffic.mean_timeout(edit rng, 1000, 100ms, cancels) <= 100ms
  }
}

test "it follows a service that slows down tenfold and then recovers" {
  var traffic = one_at_a_time(), rng = random.new(each(1..=3))
  for longest in [100ms, 1s, 100ms] {
    _ = traffic.mean_timeout(edit rng, 1000, longest)
    expect longest * 85 / 100 <= traffic.mean_timeout(edit rng, 1000, longest) <= longest
  }
}

test "without trials it can't see beyond its cutoff, and says so" {
  var timeouts = Timeouts.new(Policy { ..policy, initial: 50ms, trial_share: 0 })
  _ = calls(edit timeouts, 500, 80ms)
  expect timeouts.recommend("op") == Recommendation { timeout: 50ms, status: :not_reached }
}

test "trials find slow calls that come at a fixed interval" {
  slow_turn = each(0, 1)
  var timeouts = Timeouts.new(Policy { ..policy, initial: 50ms })
  for turn in 0..500 {
    _ = call(edit timeouts, if turn % 2 == slow_turn { 300ms } else { 10ms })
  }

  expect timeouts.recommend("op") == Recommendation { timeout: 300.001ms, status: :on_target }
}

test "a service that hangs leaves the timeout where it was, and never meets the target" {
  var timeouts = Timeouts.new(Policy { ..policy, initial: 50ms })
  _ = calls(edit timeouts, 500, hang)
  expect timeouts.recommend("op") == Recommendation { timeout: 50ms, status: :not_reached }
}

test "callers who all give up early don't shrink the timeout" {
  var timeouts = Timeouts.new(policy)
  _ = calls(edit timeouts, 200, 80ms)
  for _ in 0..500 {
    _ = call(edit timeouts, 80ms, patience: 5ms)
    expect timeouts.recommend("op").timeout == 80.001ms
  }
}

test "a target of 1 is met only if every call that was cut off ended before the slowest finish" {
  (canceled_at, status) = each((19.999ms, Status.on_target), (20ms, Status.not_reached))
  var timeouts = Timeouts.new(Policy { min: 10ms, max: 60s, initial: 50ms, target: 1 })
  _ = calls(edit timeouts, 100, 20ms)
  timeouts.report("op", :canceled, canceled_at)
  expect timeouts.recommend("op") == Recommendation { timeout: 20.001ms, status }
}

shared port Learned = Timeouts { grant, report, curve }

test "calls that overlap are all counted, and share one budget for trials" {
  simulate(only: [], () => {
    with Learned = Timeouts.new(Policy { ..policy, initial: 5ms, trial_share: 0.25 }) {
      were_trials = tasks.map_index(40, max_tasks: 8, turn => {
        grant = Learned.grant("op")
        elapsed = (turn % 3 + 1) * 1ms
        _ = tasks.sleep(elapsed)
        Learned.report("op", :finished, elapsed)
        grant.is_trial
      })

      expect 9 <= were_trials.count(was_trial => was_trial) <= 10
      expect Learned.curve("op").map(point => point.finished) == [14, 13, 13]
    }
  })
}
