// What's known about a call that has ended.

// How a call ended. A call that timed out or was canceled would have finished at some unknown later
// time, or never.
pub type Outcome = finished | timed_out | canceled

pub data Call { outcome: Outcome, elapsed: Duration } where elapsed >= 0s

// The curve reads calls from shortest to longest. At equal times the finished ones come first,
// because a call that was cut off at that time was still waiting when they finished.
pub fn Call.sorts_before(self, other: Call) -> Bool {
  if @elapsed != other.elapsed { return @elapsed < other.elapsed }
  tie_rank(@outcome) < tie_rank(other.outcome)
}

// The curve treats both kinds of cutoff alike. They're ranked so that a search can tell them apart.
table tie_rank(outcome: Outcome) -> Int {
  :finished  => 0
  :timed_out => 1
  :canceled  => 2
}

// Calls go from shortest to longest, and at equal times from finished to timed out to canceled.
// This names the cases itself, so that a slip in `tie_rank` can't change the claims too.
pub spec fn is_in_order(calls: [Call]) -> Bool {
  every j, later in calls {
    every i in 0..j {
      calls[i].elapsed < later.elapsed
        or (calls[i].elapsed == later.elapsed and may_tie(calls[i].outcome, later.outcome))
    }
  }
}

spec fn may_tie(earlier: Outcome, later: Outcome) -> Bool {
  earlier == later or earlier is :finished or later is :canceled
}
