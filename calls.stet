// What's known about a call that has ended.

// How a call ended. A call that timed out or was canceled would have finished at some unknown later
// time, or never.
pub type Outcome = finished | timed_out | canceled

pub data Call { outcome: Outcome, elapsed: Duration }

// The curve reads calls from shortest to longest. At equal times the finished ones come first,
// because a call that was cut off at that time was still waiting when they finished.
pub fn Call.sorts_before(self, other: Call) -> Bool {
  if @elapsed != other.elapsed { return @elapsed < other.elapsed }
  Int(@outcome) < Int(other.outcome)
}
