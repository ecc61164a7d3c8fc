// The Kaplan-Meier curve as a textbook defines it, for the claims. None of this is compiled.
//
// The code reads sorted calls one at a time. This only counts calls, so it depends neither on their
// order nor on how ties are broken. Times are in microseconds.

part proofs/textbook

import ./calls { Call, is_in_order }
import ./curve { at_risk, finished_at, is_first_to_reach, reaches_at, survived, waiting_at }
import ./rate { Rate }

// The share of calls that take longer than `time` is `numerator / denominator`. Each time at which
// d calls finished, of n that were waiting, multiplies it by (n - d) / n.
spec fn numerator(calls: [Call], time: Int) -> Int {
  decreases time + 1

  if time < 0 { return 1 }
  finished = finished_at(calls, time)
  numerator(calls, time - 1) * if finished == 0 { 1 } else { waiting_at(calls, time) - finished }
}

spec fn denominator(calls: [Call], time: Int) -> Int {
  decreases time + 1
  claim result >= 1

  if time < 0 { return 1 }
  denominator(calls, time - 1)
    * if finished_at(calls, time) == 0 { 1 } else { waiting_at(calls, time) }
}

// Whether the curve says that the target share of calls finish within this time.
pub spec fn meets(calls: [Call], time: Int, target: Rate) -> Bool {
  numerator(calls, time) * 1_000_000 <= denominator(calls, time) * (1_000_000 - target.units)
}

// What `curve.time_to_reach` finds in the sorted calls is just when this curve meets the target.
pub proof fn agrees(calls: [Call], sorted: [Call], target: Rate, needed: Duration?, time: Int) {
  require is_permutation(sorted, calls), is_in_order(sorted)
  require target.units > 0, is_first_to_reach(sorted, target, needed)
  claim meets(calls, time, target) == (needed is some(first) and first.micros() <= time)

  count = ended_by(sorted, time)
  order_is_ignored(sorted, calls, time)
  fractions_are_equal(sorted, time)
  fractions_compare_alike(
    survived(sorted, count),
    at_risk(sorted, count),
    numerator(sorted, time),
    denominator(sorted, time),
    1_000_000 - target.units,
  )
  met_once_reached(sorted, count, target)
  ended_come_first(sorted, time)
}
