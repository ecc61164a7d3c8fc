// What a save holds. Later versions have to read these types as they were written, and saved/ has
// the record that they're checked against.

import bytes { Bytes }
import ./calls { Call }
import ./envelope { SaveError }
import ./rate { Rate, million }

pub data Snapshot is Bytes { policy: SavedPolicy, kinds: Map<Text, SavedKind> }

// All that a restore has to know of the policy that a save was made under.
pub data SavedPolicy { first_timeout: Duration, trial_share: Rate }

// The status isn't saved. It's worked out again from the calls, so no bytes can make it untrue.
pub data SavedKind {
  calls: List<Call>,  // Oldest first.
  timeout: Duration,
  trials: SavedTrials,
  wait_limit: Duration,
  longest_cutoff: Duration,
}

SavedKind is Bytes { wait_limit as "latest_trial" }

// A field of its own for the seed would make earlier versions refuse every save.
pub data SavedTrials { credit: Int, seed_or_delay: Int }
  where 0 <= credit < 2 * million and 0 <= seed_or_delay

SavedTrials is Bytes { seed_or_delay as "delay" }

// Only a call can move a timeout, so a snapshot that says otherwise was never saved.
pub fn Snapshot.is_possible(self) -> Bool {
  @kinds.all((_, kind) => kind.calls.size > 0 or kind.timeout == @policy.first_timeout)
}

pub fn write(snapshot: Snapshot) -> List<u8> {
  claim spells(result, snapshot)

  envelope.seal(bytes.encode(snapshot))
}

pub fn read(save: [u8]) -> Snapshot fails SaveError {
  claim if succeeds { envelope.is_intact(save) and result.is_possible() }
  claim every saved: Snapshot {
    if spells(save, saved) and saved.is_possible() { succeeds and result == saved }
  }

  snapshot = bytes.try_decode<Snapshot>(envelope.unseal(save)) else fail :damaged
  if not snapshot.is_possible() { fail :damaged }
  snapshot
}

// Whether these are the bytes that a snapshot is written as.
pub spec fn spells(save: [u8], snapshot: Snapshot) -> Bool {
  envelope.is_intact(save) and bytes.spells(envelope.contents_of(save), snapshot)
}
