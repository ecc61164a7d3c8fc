// Why the rounded estimate and the exact weights both follow the Kaplan-Meier curve.

part of curve

// The estimate is never below the true share of unfinished calls, and at most `count` above it.
spec fn approximates(calls: [Call], count: Int, estimate: Int) -> Bool {
  exact = survived(calls, count) * million * trillion
  (estimate - count) * at_risk(calls, count) <= exact <= estimate * at_risk(calls, count)
}

proof fn rounding_steps(exact: Int, scale: Int, estimate: Int, error: Int, n: Int) {
  require scale >= 1, estimate >= 0, error >= 0, n >= 1
  require (estimate - error) * scale <= exact <= estimate * scale

  spec next = estimate - estimate / n
  claim (next - error - 1) * (scale * n) <= exact * (n - 1) <= next * (scale * n)

  prove estimate * (n - 1) <= next * n
  prove (next - error - 1) * n <= (estimate - error) * (n - 1)
  mul_monotonic(exact, estimate * scale, n - 1)
  mul_monotonic(estimate * (n - 1), next * n, scale)
  mul_monotonic((estimate - error) * scale, exact, n - 1)
  mul_monotonic((next - error - 1) * n, (estimate - error) * (n - 1), scale)
}

proof fn approximation_steps(calls: [Call], at: Int, estimate: Int) {
  require 0 <= at < calls.size, estimate >= 0, approximates(calls, at, estimate)

  spec next = if calls[at].outcome is :finished {
    estimate - estimate / (calls.size - at)
  } else {
    estimate
  }

  claim approximates(calls, at + 1, next)

  exact = survived(calls, at) * million * trillion
  rounding_steps(exact, at_risk(calls, at), estimate, at, calls.size - at)
}

proof fn approximation_decides(calls: [Call], at: Int, estimate: Int, target: Rate) {
  require 0 <= at < calls.size, calls[at].outcome is :finished
  require approximates(calls, at + 1, estimate)

  spec allowed = (million - target.units) * trillion
  claim if estimate <= allowed { reaches_at(calls, at, target) }
  claim if estimate - (at + 1) > allowed { not reaches_at(calls, at, target) }

  scaling_keeps_order(estimate, allowed, at_risk(calls, at + 1))
  scaling_keeps_order(estimate - (at + 1), allowed, at_risk(calls, at + 1))
}

// Each call that's still waiting stands for `numerator / denominator` of all calls.
spec fn is_weight(calls: [Call], count: Int, numerator: Int, denominator: Int) -> Bool {
  denominator >= 1
    and survived(calls, count) * denominator
      == at_risk(calls, count) * numerator * (calls.size - count)
}

proof fn weight_steps(calls: [Call], at: Int, numerator: Int, denominator: Int) {
  require 0 <= at < calls.size - 1, is_weight(calls, at, numerator, denominator)

  spec n = calls.size - at
  claim if calls[at].outcome is :finished {
    is_weight(calls, at + 1, numerator, denominator)
  } else {
    is_weight(calls, at + 1, numerator * n, denominator * (n - 1))
  }

  multiply_both_sides(survived(calls, at) * denominator, at_risk(calls, at) * numerator * n, n - 1)
}

proof fn equal_fractions_compare(a: Int, b: Int, c: Int, d: Int, limit: Int) {
  require b >= 1, d >= 1, a * d == b * c
  claim (a <= b * limit) == (c <= d * limit)

  scaling_keeps_order(a, b * limit, d)
  scaling_keeps_order(c, d * limit, b)
}

proof fn weight_decides(calls: [Call], at: Int, numerator: Int, denominator: Int, target: Rate) {
  require 0 <= at < calls.size, calls[at].outcome is :finished
  require is_weight(calls, at, numerator, denominator)

  spec n = calls.size - at
  spec allowed = million - target.units
  claim reaches_at(calls, at, target) == (numerator * (n - 1) * million <= denominator * allowed)

  multiply_both_sides(survived(calls, at) * denominator, at_risk(calls, at) * numerator * n, n - 1)
  unfinished = survived(calls, at + 1) * million
  equal_fractions_compare(
    unfinished,
    at_risk(calls, at + 1),
    numerator * (n - 1) * million,
    denominator,
    allowed,
  )
}
