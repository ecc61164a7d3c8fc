// Why the rounded estimate and the exact fraction both follow the Kaplan-Meier curve.

part of curve

// The estimate is never below the true share of unfinished calls, and at most `count` above it.
spec fn approximates(calls: [Call], count: Int, estimate: Int) -> Bool {
  exact = survived(calls, count) * million * trillion
  (estimate - count) * at_risk(calls, count) <= exact <= estimate * at_risk(calls, count)
}

proof fn rounding_steps(exact: Int, scale: Int, estimate: Int, error: Int, n: Int) {
  require scale >= 1, estimate >= 0, error >= 0, n >= 1
  require (estimate - error) * scale <= exact <= estimate * scale

  spec next = estimate - estimate / n
  claim (next - error - 1) * (scale * n) <= exact * (n - 1) <= next * (scale * n)
}

proof fn approximation_steps(calls: [Call], at: Int, estimate: Int) {
  require 0 <= at < calls.size, estimate >= 0, approximates(calls, at, estimate)

  spec next = if calls[at].outcome is :finished {
    estimate - estimate / (calls.size - at)
  } else {
    estimate
  }

  claim approximates(calls, at + 1, next)

  exact = survived(calls, at) * million * trillion
  rounding_steps(exact, at_risk(calls, at), estimate, at, calls.size - at)
}

proof fn approximation_decides(calls: [Call], at: Int, estimate: Int, target: Rate) {
  require 0 <= at < calls.size, calls[at].outcome is :finished
  require approximates(calls, at + 1, estimate)

  spec allowed = (million - target.units) * trillion
  claim if estimate <= allowed { reaches_at(calls, at, target) }
  claim if estimate - (at + 1) > allowed { not reaches_at(calls, at, target) }

  scaling_keeps_order(estimate, allowed, at_risk(calls, at + 1))
  scaling_keeps_order(estimate - (at + 1), allowed, at_risk(calls, at + 1))
}

// The fraction is the share of unfinished calls, except that a run that's still open hasn't yet put
// its factor in the numerator.
spec fn is_exact(
  calls: [Call],
  count: Int,
  numerator: Int,
  denominator: Int,
  in_run: Bool,
) -> Bool {
  whole = if in_run { numerator * (calls.size - count) } else { numerator }
  denominator >= 1 and survived(calls, count) * denominator == at_risk(calls, count) * whole
}

proof fn equal_fractions_compare(a: Int, b: Int, c: Int, d: Int, limit: Int) {
  require b >= 1, d >= 1, a * d == b * c
  claim (a <= b * limit) == (c <= d * limit)
}

proof fn exact_decides(calls: [Call], at: Int, numerator: Int, denominator: Int, target: Rate) {
  require 0 <= at < calls.size, calls[at].outcome is :finished
  require is_exact(calls, at + 1, numerator, denominator, true)

  spec unfinished = numerator * (calls.size - at - 1) * million
  spec allowed = million - target.units
  claim reaches_at(calls, at, target) == (unfinished <= denominator * allowed)

  exact = survived(calls, at + 1) * million
  equal_fractions_compare(exact, at_risk(calls, at + 1), unfinished, denominator, allowed)
}
