// Decides which calls get a longer trial.
//
// Each call earns its share of a trial, and a trial is only granted once it's been earned in full.

import bytes { Bytes }
import ./curve { Rate, million }

// Each trial is held back by a different part of the gap between two. If trials came at a fixed
// interval, a slow call that recurs at a fixed interval might never get one. This is 1 over the
// golden ratio, whose multiples spread evenly over any cycle.
const delay_step = 618_033

// Both fields are in millionths of a trial.
pub type TrialBudget { pub readonly credit: Int, delay: Int }
  where 0 <= credit < 2 * million and 0 <= delay < million

pub TrialBudget is Bytes

pub fn TrialBudget.new() -> TrialBudget {
  claim result.credit == 0

  TrialBudget { credit: 0, delay: 0 }
}

// Whether the next call that's counted will be due a trial.
pub fn TrialBudget.is_due(self, share: Rate) -> Bool { @credit + share.units >= million + @delay }

// Counts one more call, and returns whether it's due a trial.
pub fn TrialBudget.next_is_trial(edit self, share: Rate) -> Bool {
  claim @credit == old @credit + share.units - if result { million } else { 0 }

  earned = @credit + share.units
  if not @is_due(share) {
    @credit = earned
    return false
  }

  @credit = earned - million
  @delay = (@delay + delay_step) % million
  true
}
