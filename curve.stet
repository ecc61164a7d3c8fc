// The Kaplan-Meier curve, which estimates how many calls finish within a given time, when some of
// the calls were cut off before they could.
//
// Each call that finishes takes its share of the calls that were still waiting. One that's cut off
// only leaves the count of those waiting, so it's assumed to go on as the longer calls did.
//
// Every function here takes calls in the order of `Call.sorts_before`.

import big { Integer }
import ./calls { Call }

// A share of calls, from 0 to 1. It's exact, so that 99 calls in 100 meet a target of 0.99.
pub type Rate = Decimal(6) where 0 <= it <= 1

// The number of a Rate's units that make 1.
pub const million = 1_000_000

// The scale of the running estimate in `time_to_reach`.
const trillion = million * million

// Returns the shortest time at which the curve reaches the target, or none if it never does.
pub fn time_to_reach(calls: [Call], target: Rate) -> Duration? {
  allowed = (million - target.units) * trillion

  // The share of calls that haven't finished. Each step rounds it up by less than 1.
  var unfinished = million * trillion
  for at, call in calls {
    if call.outcome is not :finished { continue }
    unfinished -= unfinished / (calls.size - at)
    if unfinished <= allowed { return call.elapsed }

    is_too_close_to_tell = unfinished - (at + 1) <= allowed
    if is_too_close_to_tell and reaches_exactly(calls, at, target) { return call.elapsed }
  }

  none
}

// Whether the curve has reached the target once the call at `last` is counted, with no rounding.
//
// Every call starts with the same weight, and one that's cut off hands its weight on to the longer
// ones. That gives the same curve, and the numbers only grow at calls that were cut off.
fn reaches_exactly(calls: [Call], last: Size, target: Rate) -> Bool {
  require last < calls.size

  var numerator = Integer.from_int(1), denominator = Integer.from_int(calls.size)
  for at in 0..last {
    if calls[at].outcome is :finished { continue }
    numerator = numerator.mul_int(calls.size - at)
    denominator = denominator.mul_int(calls.size - at - 1)
  }

  unfinished = numerator.mul_int(calls.size - last - 1).mul_int(million)
  unfinished.compare(denominator.mul_int(million - target.units)) <= 0
}
