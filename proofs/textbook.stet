// Why reading the sorted calls one at a time gives the textbook's curve.

part of textbook

proof fn order_is_ignored(a: [Call], b: [Call], time: Int) {
  require is_permutation(a, b)
  decreases time + 1
  claim numerator(a, time) == numerator(b, time) and denominator(a, time) == denominator(b, time)

  if time >= 0 {
    order_is_ignored(a, b, time - 1)
    prove finished_at(a, time) == finished_at(b, time)
  }
}

spec fn ended_by(calls: [Call], time: Int) -> Int {
  calls.count(call => call.elapsed.micros() <= time)
}

proof fn ended_come_first(calls: [Call], time: Int) {
  require is_in_order(calls)
  decreases calls.size
  claim every i, call in calls {
    (i < ended_by(calls, time)) == (call.elapsed.micros() <= time)
  }

  if calls.size > 0 { ended_come_first(calls[..calls.size - 1], time) }
}

// Of the calls that ended at one time, those that finished come first. This is where the order of
// tied calls matters.
proof fn finished_come_first(calls: [Call], time: Int) {
  require is_in_order(calls)
  decreases calls.size
  claim every i, call in calls {
    (i < ended_by(calls, time - 1) + finished_at(calls, time))
      == (call.elapsed.micros() < time
        or (call.elapsed.micros() == time and call.outcome is :finished))
  }

  if calls.size > 0 { finished_come_first(calls[..calls.size - 1], time) }
}

proof fn counts_add_up(calls: [Call], time: Int) {
  claim ended_by(calls, time - 1) + waiting_at(calls, time) == calls.size
  claim ended_by(calls, time - 1) + finished_at(calls, time) <= ended_by(calls, time)
}

// Over a run of finished calls, the factors cancel and leave one for the whole run.
proof fn finished_run_cancels(calls: [Call], start: Int, end: Int) {
  require 0 <= start <= end <= calls.size
  require every i in start..end { calls[i].outcome is :finished }
  decreases end - start
  claim survived(calls, end) * at_risk(calls, start) * (calls.size - start)
    == at_risk(calls, end) * survived(calls, start) * (calls.size - end)

  if start < end { finished_run_cancels(calls, start, end - 1) }
}

proof fn cut_off_run_is_level(calls: [Call], start: Int, end: Int) {
  require 0 <= start <= end <= calls.size
  require every i in start..end { calls[i].outcome is not :finished }
  decreases end - start
  claim survived(calls, end) == survived(calls, start)
    and at_risk(calls, end) == at_risk(calls, start)

  if start < end { cut_off_run_is_level(calls, start, end - 1) }
}

// If a / b is p / q, and c / d is a / b times left / waiting, then c / d is p / q times the same.
proof fn equal_after_factor(
  a: Int,
  b: Int,
  c: Int,
  d: Int,
  p: Int,
  q: Int,
  left: Int,
  waiting: Int,
) {
  require b >= 1, a * q == b * p, c * b * waiting == d * a * left
  claim c * (q * waiting) == d * (p * left)
}

// The two curves agree at every time. In each microsecond, a run of finished calls gives the
// textbook's factor, and the calls that were cut off after them change nothing.
proof fn fractions_are_equal(calls: [Call], time: Int) {
  require is_in_order(calls)
  decreases time + 1

  spec end = ended_by(calls, time)
  claim survived(calls, end) * denominator(calls, time)
    == at_risk(calls, end) * numerator(calls, time)

  if time >= 0 {
    start = ended_by(calls, time - 1)
    middle = start + finished_at(calls, time)
    fractions_are_equal(calls, time - 1)
    counts_add_up(calls, time)
    ended_come_first(calls, time - 1)
    ended_come_first(calls, time)
    finished_come_first(calls, time)
    finished_run_cancels(calls, start, middle)
    cut_off_run_is_level(calls, middle, end)
    equal_after_factor(
      survived(calls, start),
      at_risk(calls, start),
      survived(calls, middle),
      at_risk(calls, middle),
      numerator(calls, time - 1),
      denominator(calls, time - 1),
      calls.size - middle,
      calls.size - start,
    )
  }
}

proof fn fractions_compare_alike(a: Int, b: Int, c: Int, d: Int, limit: Int) {
  require b >= 1, d >= 1, a * d == b * c
  claim (a * 1_000_000 <= b * limit) == (c * 1_000_000 <= d * limit)
}

// The curve never falls, so it meets the target from the first call that reaches it.
proof fn met_once_reached(calls: [Call], count: Int, target: Rate) {
  require 0 <= count <= calls.size, target.units > 0
  decreases count
  claim (survived(calls, count) * 1_000_000 <= at_risk(calls, count) * (1_000_000 - target.units))
    == any at in 0..count { reaches_at(calls, at, target) }

  if count > 0 { met_once_reached(calls, count - 1, target) }
}
