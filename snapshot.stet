// What a save holds. Later versions have to read these types as they were written, and saved/ has
// the record that they're checked against.

import bytes { Bytes }
import ./calls { Call }
import ./trials { TrialBudget }

pub data Snapshot is Bytes {
  first_timeout: Duration,  // What a new kind started at.
  kinds: Map<Text, SavedKind>,
}
  // A timeout can't have moved without a call.
  where every _, kind in kinds { kind.calls.size > 0 or kind.timeout == first_timeout }

// The status isn't saved. It's worked out again from the calls, so no bytes can make it untrue.
pub data SavedKind {
  calls: List<Call>,  // Oldest first.
  timeout: Duration,
  trials: TrialBudget,
  latest_trial: Duration,
  longest_cutoff: Duration,
}
