// Decides how long a trial is.
//
// While the curve doesn't reach the target, each trial that's cut off makes the next one longer, so
// that a service which has become much slower is still found.

import ./answers { Grant, Recommendation, Status }
import ./calls { Call }
import ./policy { Policy }
import ./snapshot { SavedKind }

// It's kept apart from the window, which may turn over between one trial and the next.
pub type Climb {
  // The most that a reported wait counts for, or 0s before the first trial.
  pub readonly wait_limit: Duration,

  // The longest wait that was cut off since the kind was last on target, for trials to climb from.
  pub readonly longest_cutoff: Duration,
}

pub fn Climb.new() -> Climb { Climb { wait_limit: 0s, longest_cutoff: 0s } }

// Goes on from a save, for a kind that now has this status.
pub fn Climb.restore(saved: SavedKind, status: Status) -> Climb {
  longest_cutoff = if status is :on_target { 0s } else { saved.longest_cutoff }
  Climb { wait_limit: saved.wait_limit, longest_cutoff }
}

// Returns the length of the next trial, unless its call's time left shortens it.
pub fn Climb.trial_length(self, recommended: Recommendation, policy: Policy) -> Duration {
  Recommendation { timeout, status } = recommended
  base = if status is :not_reached { max(timeout, @longest_cutoff) } else { timeout }
  min(base * policy.trial_factor, policy.max)
}

// Counts a trial that was granted this length.
pub fn Climb.count_trial(edit self, length: Duration, is_shortened: Bool) {
  // A longer trial may still be running, and a short deadline is no reason to count it for less.
  @wait_limit = if is_shortened { max(@wait_limit, length) } else { length }
}

// Counts a call whose report has left the kind with this status.
pub fn Climb.count_report(edit self, call: Call, status: Status) {
  if status is :on_target {
    @longest_cutoff = 0s
  } else if call.outcome is not :finished {
    // A call that's reported late mustn't make the next trial skip ahead.
    @longest_cutoff = max(@longest_cutoff, min(call.elapsed, @wait_limit))
  }
}

// The claims are written in terms of these definitions, which are never compiled.

// Whether a trial is `trial_factor` times the recommended timeout, up to `max` and the time left.
// While the curve doesn't reach the target, a longer cutoff takes the recommended timeout's place.
pub spec fn is_trial_length(
  trial: Duration,
  climb: Climb,
  recommended: Recommendation,
  policy: Policy,
  time_left: Duration?,
) -> Bool {
  climbs = recommended.status is :not_reached and climb.longest_cutoff > recommended.timeout
  base = if climbs { climb.longest_cutoff } else { recommended.timeout }
  whole = min(base.micros() * policy.trial_factor, policy.max.micros())
  trial.micros() == if time_left is some(left) { min(whole, left.micros()) } else { whole }
}

// Each trial sets the wait limit to its own length, but one that's shortened never lowers it.
pub spec fn after_grant(
  before: Climb,
  grant: Grant,
  recommended: Recommendation,
  policy: Policy,
) -> Climb {
  is_whole = is_trial_length(grant.timeout, before, recommended, policy, none)
  sets_limit = grant.is_trial and (is_whole or grant.timeout > before.wait_limit)
  if sets_limit { Climb { ..before, wait_limit: grant.timeout } } else { before }
}

// The climb once a report of this call has left the kind with this status.
pub spec fn after_report(before: Climb, call: Call, status: Status) -> Climb {
  longest_cutoff = match call.outcome {
    _ if status is :on_target => 0s
    :finished => before.longest_cutoff
    :timed_out | :canceled => max(before.longest_cutoff, min(call.elapsed, before.wait_limit))
  }

  Climb { ..before, longest_cutoff }
}

// The climb once a restore has left the kind with this status.
pub spec fn after_restore(saved: SavedKind, status: Status) -> Climb {
  kept = Climb { wait_limit: saved.wait_limit, longest_cutoff: saved.longest_cutoff }
  if status is :on_target { Climb { ..kept, longest_cutoff: 0s } } else { kept }
}
