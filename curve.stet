// The Kaplan-Meier curve, which estimates how many calls finish within a given time, when some of
// the calls were cut off before they could.
//
// Each call that finishes takes its share of the calls that were still waiting. One that's cut off
// only leaves the count of those waiting, so it's assumed to go on as the longer calls did.
//
// Every function here takes calls in the order of `Call.sorts_before`.

part proofs/curve, proofs/points

import big { Integer }
import ./calls { Call, is_in_order }
import ./rate { Rate, million }

// The scale of the running estimate in `time_to_reach`.
const trillion = million * million

// Returns the shortest time at which the curve reaches the target, or none if it never does.
pub fn time_to_reach(calls: [Call], target: Rate) -> Duration? {
  claim is_first_to_reach(calls, target, result)

  // The answer is always the time of a call that really finished.
  claim if result is some(time) { calls.has(Call { outcome: :finished, elapsed: time }) }

  allowed = (million - target.units) * trillion

  // The share of calls that haven't finished. Each step rounds it up by less than 1.
  var unfinished = million * trillion
  for at, call in calls {
    // The rounding error is bounded, so the estimate settles all but the closest cases.
    invariant approximates(calls, at, unfinished)
    invariant every earlier in 0..at { not reaches_at(calls, earlier, target) }

    proof approximation_steps(calls, at, unfinished)
    if call.outcome is not :finished { continue }
    unfinished -= unfinished / (calls.size - at)
    proof approximation_decides(calls, at, unfinished, target)
    if unfinished <= allowed { return call.elapsed }

    is_too_close_to_tell = unfinished - (at + 1) <= allowed
    if is_too_close_to_tell and reaches_exactly(calls, at, target) { return call.elapsed }
  }

  none
}

// Whether the curve has reached the target once the call at `last` is counted, with no rounding.
//
// Over a run of finished calls the curve's factors cancel, and leave the number waiting after the
// run over the number waiting before it. So the big numbers only grow where a run starts or ends.
fn reaches_exactly(calls: [Call], last: Size, target: Rate) -> Bool {
  require last < calls.size and calls[last].outcome is :finished
  claim result == reaches_at(calls, last, target)

  var numerator = Integer.from_int(1), denominator = Integer.from_int(1), in_run = false
  for at in 0..last + 1 {
    invariant in_run == (at > 0 and calls[at - 1].outcome is :finished)
    invariant is_exact(calls, at, numerator.value(), denominator.value(), in_run)

    is_finished = calls[at].outcome is :finished
    if is_finished and not in_run { denominator = denominator.mul_int(calls.size - at) }
    if in_run and not is_finished { numerator = numerator.mul_int(calls.size - at) }
    in_run = is_finished
  }

  proof exact_decides(calls, last, numerator.value(), denominator.value(), target)
  unfinished = numerator.mul_int(calls.size - last - 1).mul_int(million)
  unfinished.compare(denominator.mul_int(million - target.units)) <= 0
}

// The curve at a time when some calls ended.
pub data Point {
  time: Duration,

  // The calls that ran at least this long. The fewer there are, the rougher the estimate is.
  at_risk: Int,

  // The calls that finished at this time, and those that timed out or were canceled at it.
  finished: Int,
  cut_off: Int,

  // The estimated share of all calls that finish within this time. It's for showing to people, and
  // may be a rounding error away from the exact share that a target is compared with.
  completed: F64,
}

// Returns the whole curve, with a point for each different time.
pub fn points(calls: [Call]) -> List<Point> {
  proved require is_in_order(calls)
  claim counts_every_call(result, calls)
  claim follows_the_formula(result)
  claim only_rises_at_finishes(result)

  var curve = List<Point>(), unfinished = 1.0, first_tie = 0
  for at, call in calls {
    invariant starts_ties(calls, first_tie, at)
    invariant counts_so_far(curve, calls, first_tie)
    invariant 0.0 <= unfinished <= 1.0
    invariant identical(unfinished, unfinished_after(curve))
    invariant completed_before(curve, curve.size) == 1.0 - unfinished
    invariant follows_the_formula(curve)
    invariant only_rises_at_finishes(curve)

    if calls.get(at + 1)?.elapsed == call.elapsed { continue }
    proof ties_are_counted(calls, first_tie, at + 1, call.elapsed.micros())
    ties = calls[first_tie..at + 1]
    waiting = calls.size - first_tie
    finished = ties.count(tie => tie.outcome is :finished)
    proof factor_never_raises(unfinished, waiting, finished)
    unfinished *= F64(waiting - finished) / F64(waiting)
    curve.push(Point {
      time: call.elapsed,
      at_risk: waiting,
      finished,
      cut_off: ties.size - finished,
      completed: 1.0 - unfinished,
    })

    first_tie = at + 1
  }

  curve
}

// The claims are written in terms of these definitions, which are never compiled.

// After its first `count` calls, the curve says that `survived / at_risk` of calls are unfinished.
// Each finished call multiplies that by (n - 1) / n, where n calls were still waiting.
pub spec fn survived(calls: [Call], count: Int) -> Int {
  claim result >= 0

  if count <= 0 or count > calls.size { return 1 }
  before = survived(calls, count - 1)
  if calls[count - 1].outcome is :finished { before * (calls.size - count) } else { before }
}

pub spec fn at_risk(calls: [Call], count: Int) -> Int {
  claim result >= 1

  if count <= 0 or count > calls.size { return 1 }
  before = at_risk(calls, count - 1)
  if calls[count - 1].outcome is :finished { before * (calls.size - count + 1) } else { before }
}

// Whether the call at this position finished, and left the curve at or above the target.
pub spec fn reaches_at(calls: [Call], at: Int, target: Rate) -> Bool {
  0 <= at < calls.size
    and calls[at].outcome is :finished
    and survived(calls, at + 1) * 1_000_000 <= at_risk(calls, at + 1) * (1_000_000 - target.units)
}

// Whether `time` is when the curve first reaches the target, or is none and it never does.
pub spec fn is_first_to_reach(calls: [Call], target: Rate, time: Duration?) -> Bool {
  if time is none {
    return every at in 0..calls.size { not reaches_at(calls, at, target) }
  }

  any at in 0..calls.size {
    time == calls[at].elapsed
      and reaches_at(calls, at, target)
      and every earlier in 0..at { not reaches_at(calls, earlier, target) }
  }
}

// These count the calls at a time, in microseconds, and take the calls in any order.
pub spec fn waiting_at(calls: [Call], time: Int) -> Int {
  calls.count(call => call.elapsed.micros() >= time)
}

pub spec fn finished_at(calls: [Call], time: Int) -> Int {
  calls.count(call => call.elapsed.micros() == time and call.outcome is :finished)
}

pub spec fn cut_off_at(calls: [Call], time: Int) -> Int {
  calls.count(call => call.elapsed.micros() == time and call.outcome is :timed_out | :canceled)
}

// Whether a curve has one point for each time at which a call ended, in order, with its counts.
pub spec fn counts_every_call(curve: [Point], calls: [Call]) -> Bool {
  every i in 1..curve.size { curve[i - 1].time < curve[i].time }
    and every call in calls {
      any point in curve { point.time == call.elapsed }
    }
    and every point in curve { counts_calls_at(point, calls) }
}

spec fn counts_calls_at(point: Point, calls: [Call]) -> Bool {
  point.at_risk == waiting_at(calls, point.time.micros())
    and point.finished == finished_at(calls, point.time.micros())
    and point.cut_off == cut_off_at(calls, point.time.micros())
    and point.finished + point.cut_off >= 1
}

// Whether each point's `completed` is the Kaplan-Meier product of the counts so far, in floats.
pub spec fn follows_the_formula(curve: [Point]) -> Bool {
  every i, point in curve { point.completed == 1.0 - unfinished_after(curve[..i + 1]) }
}

spec fn unfinished_after(curve: [Point]) -> F64 {
  last = curve.last() else return 1.0
  if not (0 <= last.finished <= last.at_risk) { return 1.0 }
  unfinished_after(curve[..curve.size - 1])
    * (F64(last.at_risk - last.finished) / F64(last.at_risk))
}

// Whether the share completed goes from 0 toward 1, never falls, and stays level where calls were
// only cut off. Rounding is no excuse for any of these.
pub spec fn only_rises_at_finishes(curve: [Point]) -> Bool {
  every i, point in curve {
    0.0 <= completed_before(curve, i) <= point.completed <= 1.0
      and (point.finished > 0 or point.completed == completed_before(curve, i))
  }
}

spec fn completed_before(curve: [Point], at: Int) -> F64 {
  if 0 < at <= curve.size { curve[at - 1].completed } else { 0.0 }
}
