// What an outage does to the timeouts. Each call is reported before the next is granted.

import random
import timeouts { Grant, Outcome, Policy, Recommendation, Timeouts }
import ./helpers { call, calls, hang, next_trial, others_get, trial_lengths }

const policy = Policy { min: 10ms, max: 60s, initial: 50ms }

const climb = [200ms, 400ms, 800ms, 1.6s, 3.2s, 6.4s, 12.8s, 25.6s, 51.2s]

// Expects these trials to begin with `first`, and all the rest to get max.
fn expect_trials(grants: [Grant], first: [Duration]) {
  trials = trial_lengths(grants)
  expect trials.size > first.size and trials[..first.size] == first
  expect trials[first.size..].all(trial => trial == 60s)
}

fn after_outage() -> Timeouts {
  var timeouts = Timeouts.new(policy)
  _ = calls(edit timeouts, 2000, hang)
  timeouts
}

test "in an outage, only the trials' share of calls wait longer" {
  var timeouts = Timeouts.new(policy)
  grants = calls(edit timeouts, 2000, hang)
  expect grants.count(grant => grant.timeout > 50ms) <= 100
  expect others_get(grants, 50ms)
  expect trial_lengths(grants[..100]) == [100ms, 100ms, 100ms, 100ms]
  expect_trials(grants[100..], climb)
  expect timeouts.recommend("op") == Recommendation { timeout: 50ms, status: :not_reached }
}

test "a trial that finishes in an outage raises the timeout just past it" {
  var timeouts = after_outage()
  _ = next_trial(edit timeouts, others_time_out: true)
  timeouts.report("op", :finished, 80ms)
  expect timeouts.recommend("op") == Recommendation { timeout: 80.001ms, status: :not_reached }
  expect next_trial(edit timeouts, others_time_out: true) == 60s
}

test "once a service has recovered, trials start again from its timeout" {
  var timeouts = after_outage()
  _ = calls(edit timeouts, 1000, 20ms)
  expect timeouts.recommend("op") == Recommendation { timeout: 20.001ms, status: :on_target }

  var healthy = copy timeouts
  expect trial_lengths(calls(edit healthy, 40, 20ms)).first() == 40.002ms

  grants = calls(edit timeouts, 2000, hang)
  expect others_get(grants, 20.001ms)
  var steps = trial_lengths(grants)
  steps.dedup()
  expect steps == [1, 2, 4, 8, 16, 32, 64, 128, 256, 512, 1024].map(n => 40.002ms * n) + [60s]
}

test "trials find a service that's much slower than the timeout" {
  var timeouts = Timeouts.new(policy)
  early = calls(edit timeouts, 100, 700ms)
  expect others_get(early, 50ms) and trial_lengths(early) == [100ms, 100ms, 100ms, 100ms]

  var search = List<Grant>()
  while trial_lengths(search).size < 3 { search.push(call(edit timeouts, 700ms)) }

  expect others_get(search, 50ms) and trial_lengths(search) == [200ms, 400ms, 800ms]
  expect timeouts.recommend("op") == Recommendation { timeout: 700.001ms, status: :on_target }

  later = calls(edit timeouts, 2000, 700ms)
  expect others_get(later, 700.001ms)
  expect trial_lengths(later).size >= 99 and trial_lengths(later).all(trial => trial == 1400.002ms)
}

test "the next trial climbs from how long the last one waited, up to what it was granted" {
  (outcome, elapsed, next) = each(
    (Outcome.timed_out, 5s, 200ms),
    (Outcome.canceled, 70ms, 140ms),
    (Outcome.canceled, 30ms, 100ms),
  )

  var timeouts = Timeouts.new(Policy { ..policy, min_calls: 1 })
  expect next_trial(edit timeouts, others_time_out: true) == 100ms
  timeouts.report("op", outcome, elapsed)
  expect timeouts.recommend("op") == Recommendation { timeout: 50ms, status: :not_reached }
  expect next_trial(edit timeouts, others_time_out: true) == next
}

test "a wait counts for nothing before the first trial" {
  var timeouts = Timeouts.new(Policy { ..policy, min_calls: 1 })
  timeouts.report("op", each(Outcome.timed_out, :canceled), 5s)
  expect next_trial(edit timeouts, others_time_out: true) == 100ms
  expect next_trial(edit timeouts, others_time_out: true) == 100ms
}

test "trials climb even if each has left the window before the next" {
  var timeouts = Timeouts.new(Policy { ..policy, window: 5, min_calls: 5 })
  grants = calls(edit timeouts, 2000, hang)
  expect others_get(grants, 50ms)
  expect_trials(grants, [100ms] + climb)
}

test "trials climb by the policy's factor" {
  var timeouts = Timeouts.new(Policy { ..policy, trial_factor: 3, min_calls: 1 })
  grants = calls(edit timeouts, 200, hang)
  expect others_get(grants, 50ms)
  expect trial_lengths(grants).first_items(8)
    == [150ms, 450ms, 1.35s, 4.05s, 12.15s, 36.45s, 60s, 60s]
}

test "a kind that starts at max, and hangs too often from its first call, stays there" {
  var timeouts = Timeouts.new(Policy { ..policy, initial: none })
  for turn in 0..2000 {
    expect call(edit timeouts, if turn % 50 == 0 { hang } else { 20ms }).timeout == 60s
  }
}

test "a steady 2% of hangs only holds up the trials" {
  var timeouts = Timeouts.new(Policy { ..policy, max: 30s }), rng = random.new(each(1..=3))
  var held_up = 0
  for _ in 0..5000 {
    needed = if rng.chance(0.02) { hang } else { rng.below(100_000) * 1us }
    if call(edit timeouts, needed).timeout > 100ms { held_up += 1 }
  }

  expect held_up <= 250
  expect timeouts.recommend("op").timeout <= 100ms
}
