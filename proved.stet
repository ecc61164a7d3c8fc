// Laws about the whole package. They're only here for their proofs, and users can't import them.
// Each is a function that's named for what it promises, and its claims are the promise. This file
// has the steps that the laws share, and laws/ has a file for each subject.

part laws/recommendations, laws/share, laws/climbing, laws/time_left, laws/saves
part proofs/same_answers

import ./calls { Call, is_in_order }
import ./curve { is_first_to_reach }
import ./envelope
import ./learner
import ./textbook
import ./timeouts { Grant, Outcome, Policy, SaveError, Timeouts, is_counted, is_right_grant }
import ./trials { TrialBudget }

// All that a user can do to change a set of timeouts. A grant may give a time left.
pub type Step = grant(Text, Duration?) | report(Text, Outcome, Duration) | forget(Text) | restart

fn Step.time_left(self) -> Duration? {
  if self is :grant(_, time_left) { time_left } else { none }
}

fn Step.forgets(self, kind: Str) -> Bool { self is :forget(name) and name == kind }

// Takes a step, and returns its grant if it made one for the kind that a law is about.
fn take_step(edit timeouts: Timeouts, step: Step, kind: Str) -> Grant? {
  claim timeouts.policy == old timeouts.policy
  claim (result is not none) == is_grant_of(step, kind, timeouts.policy)
  claim if result is some(grant) {
    is_right_grant(grant, kind, step.time_left(), old timeouts)
      and is_counted(grant, kind, step.time_left(), old timeouts, timeouts)
  }

  // Only a kind's own grants, or forgetting it, move its trials.
  claim if result is none and not step.forgets(kind) {
    timeouts.credit(kind) == (old timeouts).credit(kind)
      and timeouts.climb(kind).wait_limit == (old timeouts).climb(kind).wait_limit
  }

  match step {
    :grant(name, time_left) => {
      grant = ask(edit timeouts, name, time_left) catch _ { return none }
      if name == kind { return grant }
    }
    :report(name, outcome, elapsed) => timeouts.report(name, outcome, elapsed) catch _ {}
    :forget(name) => timeouts.forget(name)
    :restart => restart_keeps_everything(edit timeouts)
  }

  none
}

// Asks for a grant, which may say how much time its call has left.
fn ask(edit timeouts: Timeouts, kind: Str, time_left: Duration?) -> Grant {
  claim fails == is_refused(time_left, old timeouts.policy)
  claim if succeeds and result.is_trial and result.status is :not_reached {
    result.timeout > timeouts.climb(kind).longest_cutoff
      or result.timeout == timeouts.policy.max
      or time_left == result.timeout
  }

  if time_left is some(left) { timeouts.grant_within(kind, left) } else { timeouts.grant(kind) }
}

spec fn is_refused(time_left: Duration?, policy: Policy) -> Bool {
  time_left is some(left) and left < policy.min
}

spec fn is_grant_of(step: Step, kind: Str, policy: Policy) -> Bool {
  step is :grant(name, time_left) and name == kind and not is_refused(time_left, policy)
}
