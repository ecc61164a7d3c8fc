// A slow, plain model of the package for the tests to compare with. Its Kaplan-Meier curve follows
// the textbook's formula and takes calls in any order, and `Plain` models one kind. It shares no
// logic with the package, except for when trials fall due.

import big { Integer }
import ./calls { Call, Outcome }
import ./curve { Point }
import ./rate { Rate }
import ./timeouts { Grant, Policy, Recommendation }
import ./trials { TrialBudget }

// With few times, generated calls often tie.
pub type Millis = Int where 0 <= it <= 12
pub type Percent = Int where 1 <= it <= 100

pub fn calls_of(samples: [(Outcome, Millis)]) -> List<Call> {
  samples.map(((outcome, millis)) => Call { outcome, elapsed: millis * 1ms })
}

pub fn rate_of(percent: Percent) -> Rate { Rate.units(percent * 10_000) }

// The chance that a call takes longer than `time`, as a numerator and a denominator.
pub fn survival(calls: [Call], time: Duration) -> (Integer, Integer) {
  var numerator = Integer.from_int(1), denominator = Integer.from_int(1)
  for step in Set.of(calls.map(call => call.elapsed)) {
    if step > time { continue }
    at_risk = calls.count(call => call.elapsed >= step)
    finished = calls.count(call => call.elapsed == step and call.outcome is :finished)
    numerator = numerator.mul_int(at_risk - finished)
    denominator = denominator.mul_int(at_risk)
  }

  (numerator, denominator)
}

pub fn meets(calls: [Call], time: Duration, target: Rate) -> Bool {
  (numerator, denominator) = survival(calls, time)
  completed = denominator.sub(numerator)
  completed.mul_int(1_000_000).compare(denominator.mul_int(target.units)) >= 0
}

pub fn quantile(calls: [Call], target: Rate) -> Duration? {
  Set.of(calls.map(call => call.elapsed)).keys().filter(time => meets(calls, time, target)).min()
}

pub fn expect_curve(curve: [Point], calls: [Call]) {
  expect curve.map(point => point.time) == Set.of(calls.map(call => call.elapsed)).keys().sorted()
  for point in curve { expect_point(point, calls) }
}

pub fn expect_point(point: Point, calls: [Call]) {
  ties = calls.filter(call => call.elapsed == point.time)
  expect point.at_risk == calls.count(call => call.elapsed >= point.time)
  expect point.finished == ties.count(call => call.outcome is :finished)
  expect point.cut_off == ties.count(call => call.outcome is :timed_out | :canceled)
  (numerator, denominator) = survival(calls, point.time)
  expect numerator.divide_to_float(denominator) is some(exact)
    and (1.0 - exact - point.completed).abs() < 1e-12
}

// All that has happened to one kind.
pub data Plain {
  answer: Recommendation,
  is_held: Bool = false,
  calls: List<Call> = [],

  // These count from when the trial share was last changed.
  grants: Int = 0,
  trials: Int = 0,
  schedule: TrialBudget = TrialBudget.new(),  // It's the package's own, but is never saved.

  // The lengths of its trials, from the latest one that wasn't shortened.
  lengths: List<Duration> = [],

  // What each wait counted for, of those that were cut off since the kind was last on target.
  cutoffs: List<Duration> = [],
}

pub fn Plain.new(policy: Policy) -> Plain {
  Plain {
    answer: Recommendation { timeout: policy.initial else policy.max, status: :too_few_calls },
  }
}

pub fn plain_answer(calls: [Call], policy: Policy, previous: Duration) -> Recommendation {
  latest = calls.last_items(policy.window)
  if latest.size - latest.count(call => call.outcome is :canceled) < policy.min_calls {
    return Recommendation { timeout: previous, status: :too_few_calls }
  }

  match quantile(latest, policy.target) {
    some(time) if time >= policy.max => Recommendation {
      timeout: policy.max,
      status: :above_max(time),
    }
    some(time) => Recommendation { timeout: max(time + 1us, policy.min), status: :on_target }
    none => {
      var timeout = previous
      for call in latest {
        if call.outcome is :finished { timeout = max(timeout, min(call.elapsed + 1us, policy.max)) }
      }

      Recommendation { timeout, status: :not_reached }
    }
  }
}

fn Plain.trial(self, policy: Policy) -> Duration {
  var longest = @answer.timeout
  if @answer.status is :not_reached {
    for wait in @cutoffs { longest = max(longest, wait) }
  }

  min(longest * policy.trial_factor, policy.max)
}

pub fn Plain.grant(edit self, policy: Policy) -> Grant {
  @is_held = true
  @grants += 1
  is_trial = @schedule.spend_if_due(policy.trial_share) and @answer.timeout < policy.max
  timeout = if is_trial { @trial(policy) } else { @answer.timeout }
  if is_trial {
    @trials += 1
    @lengths = [timeout]
  }

  expect @trials * 1_000_000 <= @grants * policy.trial_share.units
  Grant { timeout, is_trial, status: @answer.status }
}

// Makes a plain grant, and takes it back if it's a trial that the call can't use.
pub fn Plain.grant_within(edit self, policy: Policy, time_left: Duration) -> Grant {
  before = copy self
  var grant = @grant(policy)
  is_shortened = time_left < grant.timeout
  grant.timeout = min(grant.timeout, time_left)
  if grant.is_trial and time_left <= @answer.timeout {
    self = before
    @schedule.keep_waiting(policy.trial_share)
    @grants += 1
    grant.is_trial = false
  }

  @is_held = true
  if grant.is_trial and is_shortened { @lengths = before.lengths + [grant.timeout] }
  grant
}

pub fn Plain.report(edit self, policy: Policy, call: Call) {
  @is_held = true
  @calls.push(call)
  @answer = plain_answer(@calls, policy, @answer.timeout)
  if call.outcome is not :finished { @cutoffs.push(min(call.elapsed, @lengths.max() else 0s)) }
  if @answer.status is :on_target { @cutoffs.clear() }
}

pub fn Plain.change_policy(edit self, before: Policy, after: Policy) {
  @calls = copy @calls.last_items(min(before.window, after.window))
  var previous = min(max(@answer.timeout, after.min), after.max)
  if @answer.timeout == (before.initial else before.max) { previous = after.initial else after.max }
  @answer = plain_answer(@calls, after, previous)
  if @answer.status is :on_target { @cutoffs.clear() }
  if after.trial_share != before.trial_share {
    @grants = 0
    @trials = 0
    @schedule = TrialBudget.new()
  }
}
