// What a save holds. Later versions have to read these types as they were written, and saved/ has
// the record that they're checked against.

import bytes { Bytes }
import ./calls { Call }
import ./curve { Rate }
import ./trials { TrialBudget }

pub data Snapshot is Bytes { policy: SavedPolicy, kinds: Map<Text, SavedKind> }

// All that a restore has to know of the policy that a save was made under.
pub data SavedPolicy { first_timeout: Duration, trial_share: Rate }

// The status isn't saved. It's worked out again from the calls, so no bytes can make it untrue.
pub data SavedKind {
  calls: List<Call>,  // Oldest first.
  timeout: Duration,
  trials: TrialBudget,
  latest_trial: Duration,
  longest_cutoff: Duration,
}
