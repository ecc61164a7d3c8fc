// Why each point has the right counts.

part of curve

// The calls from `start` up to `end` are all those that ended at this time.
spec fn are_ties(calls: [Call], start: Int, end: Int, time: Int) -> Bool {
  0 <= start <= end <= calls.size
    and every i in 0..start { calls[i].elapsed.micros() < time }
    and every i in start..end { calls[i].elapsed.micros() == time }
    and every i in end..calls.size { calls[i].elapsed.micros() > time }
}

proof fn ties_are_counted(calls: [Call], start: Int, end: Int, time: Int) {
  require are_ties(calls, start, end, time)

  spec finished = calls[start..end].count(tie => tie.outcome is :finished)
  claim waiting_at(calls, time) == calls.size - start
  claim finished_at(calls, time) == finished
  claim cut_off_at(calls, time) == end - start - finished

  before = calls[..start]
  ties = calls[start..end]
  after = calls[end..]
  prove calls == before + ties + after
  prove waiting_at(before, time) == 0
    and waiting_at(ties, time) == ties.size
    and waiting_at(after, time) == after.size
  prove finished_at(before, time) == 0 and finished_at(after, time) == 0
  prove cut_off_at(before, time) == 0 and cut_off_at(after, time) == 0
  prove finished_at(ties, time) == finished
  prove cut_off_at(ties, time) == ties.size - finished
}
