// Why each point has the right counts, and why rounding never makes the curve fall.

part of curve

// The calls that tie with the one at `at` begin at `start`.
spec fn starts_ties(calls: [Call], start: Int, at: Int) -> Bool {
  if not (0 <= start <= at <= calls.size) { return false }
  if at == calls.size { return start == at }
  calls[start].elapsed == calls[at].elapsed
    and (start == 0 or calls[start - 1].elapsed < calls[start].elapsed)
}

// The curve has the points of just the first `count` calls.
spec fn counts_so_far(curve: [Point], calls: [Call], count: Int) -> Bool {
  0 <= count <= calls.size
    and every point in curve { counts_calls_at(point, calls) }
    and every point in curve { count > 0 and point.time <= calls[count - 1].elapsed }
    and every i in 1..curve.size { curve[i - 1].time < curve[i].time }
    and every i in 0..count {
      any point in curve { point.time == calls[i].elapsed }
    }
}

// The calls from `start` up to `end` are all those that ended at this time.
spec fn are_ties(calls: [Call], start: Int, end: Int, time: Int) -> Bool {
  0 <= start <= end <= calls.size
    and every i in 0..start { calls[i].elapsed.micros() < time }
    and every i in start..end { calls[i].elapsed.micros() == time }
    and every i in end..calls.size { calls[i].elapsed.micros() > time }
}

proof fn ties_are_counted(calls: [Call], start: Int, end: Int, time: Int) {
  require are_ties(calls, start, end, time)

  spec finished = calls[start..end].count(tie => tie.outcome is :finished)
  claim waiting_at(calls, time) == calls.size - start
  claim finished_at(calls, time) == finished
  claim cut_off_at(calls, time) == end - start - finished

  before = calls[..start]
  ties = calls[start..end]
  after = calls[end..]
  prove calls == before + ties + after
  prove waiting_at(before, time) == 0
    and waiting_at(ties, time) == ties.size
    and waiting_at(after, time) == after.size
  prove cut_off_at(before, time) == 0 and cut_off_at(after, time) == 0
}

proof fn factor_never_raises(unfinished: F64, waiting: Size, finished: Size) {
  require 0.0 <= unfinished <= 1.0, waiting >= 1, finished <= waiting

  spec factor = F64(waiting - finished) / F64(waiting)
  claim 0.0 <= unfinished * factor <= unfinished
  claim 1.0 - unfinished <= 1.0 - unfinished * factor
  claim if finished == 0 { unfinished * factor == unfinished }

  prove 0.0 <= F64(waiting - finished) <= F64(waiting)
}
