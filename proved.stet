// Laws about the whole package. They're only here for their proofs, and users can't import them.
// Each is a function that's named for what it promises, and its claims are the promise. This file
// has the steps that the laws share, and laws/ has a file for each subject.

part laws/recommendations, laws/share, laws/climbing, laws/time_left, laws/saves
part proofs/same_answers

import ./calls { Call, is_in_order }
import ./curve { is_first_to_reach }
import ./envelope
import ./learner
import ./textbook
import ./timeouts { Grant, Outcome, Policy, SaveError, Timeouts }
import ./trials { TrialBudget }

// All that a user can do to change a set of timeouts. A grant may give a time left.
pub type Step = grant(Text, Duration?) | report(Text, Outcome, Duration) | forget(Text) | restart

// Takes a `:grant` step, which may say how much time its call has left.
fn ask(edit timeouts: Timeouts, kind: Str, time_left: Duration?) -> Grant {
  claim fails == is_refused(time_left, old timeouts.policy)
  claim if succeeds and result.is_trial and result.status is :not_reached {
    result.timeout > timeouts.climb(kind).longest_cutoff
      or result.timeout == timeouts.policy.max
      or time_left == result.timeout
  }

  if time_left is some(left) { timeouts.grant_within(kind, left) } else { timeouts.grant(kind) }
}

spec fn is_refused(time_left: Duration?, policy: Policy) -> Bool {
  time_left is some(left) and left < policy.min
}
