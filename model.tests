// A slow, plain Kaplan-Meier curve for the tests to compare with. It follows the textbook's
// formula, takes calls in any order, and shares no logic with the package.

import big { Integer }
import ./calls { Call, Outcome }
import ./curve { Point, Rate }

// With few times, generated calls often tie.
pub type Millis = Int where 0 <= it <= 12
pub type Percent = Int where 1 <= it <= 100

pub fn calls_of(samples: [(Outcome, Millis)]) -> List<Call> {
  samples.map(((outcome, millis)) => Call { outcome, elapsed: millis * 1ms })
}

pub fn rate_of(percent: Percent) -> Rate { Rate.units(percent * 10_000) }

// The chance that a call takes longer than `time`, as a numerator and a denominator.
pub fn survival(calls: [Call], time: Duration) -> (Integer, Integer) {
  var numerator = Integer.from_int(1), denominator = Integer.from_int(1)
  for step in Set.of(calls.map(call => call.elapsed)) {
    if step > time { continue }
    at_risk = calls.count(call => call.elapsed >= step)
    finished = calls.count(call => call.elapsed == step and call.outcome is :finished)
    numerator = numerator.mul_int(at_risk - finished)
    denominator = denominator.mul_int(at_risk)
  }

  (numerator, denominator)
}

pub fn meets(calls: [Call], time: Duration, target: Rate) -> Bool {
  (numerator, denominator) = survival(calls, time)
  completed = denominator.sub(numerator)
  completed.mul_int(1_000_000).compare(denominator.mul_int(target.units)) >= 0
}

pub fn quantile(calls: [Call], target: Rate) -> Duration? {
  Set.of(calls.map(call => call.elapsed)).keys().filter(time => meets(calls, time, target)).min()
}

pub fn expect_curve(curve: [Point], calls: [Call]) {
  expect curve.map(point => point.time) == Set.of(calls.map(call => call.elapsed)).keys().sorted()
  for point in curve { expect_point(point, calls) }
}

pub fn expect_point(point: Point, calls: [Call]) {
  ties = calls.filter(call => call.elapsed == point.time)
  expect point.at_risk == calls.count(call => call.elapsed >= point.time)
  expect point.finished == ties.count(call => call.outcome is :finished)
  expect point.cut_off == ties.count(call => call.outcome is :timed_out | :canceled)
  (numerator, denominator) = survival(calls, point.time)
  expect numerator.divide_to_float(denominator) is some(exact)
    and (1.0 - exact - point.completed).abs() < 1e-12
}
