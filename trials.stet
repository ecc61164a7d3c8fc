// Decides which calls get a longer trial.
//
// Each call earns its share of a trial, and a trial is only granted once it's been earned in full.

import bytes { Bytes }
import random
import ./rate { Rate, million }

// Each trial is held back by a different part of the gap between two. If trials came at a fixed
// interval, a slow call that recurs at a fixed interval might never get one. This is 1 over the
// golden ratio, whose multiples spread evenly over any cycle.
const delay_step = 618_033

pub type TrialBudget {
  pub readonly credit: Int,  // In millionths of a trial.

  // Its last six digits are the next trial's delay, in the same unit. It's below a million until a
  // trial has had to wait, and from then on it's also the seed that the next phase is drawn from.
  phase: Int,
} where 0 <= credit < 2 * million and 0 <= phase

// A field of its own for the seed would make earlier versions refuse every save.
pub TrialBudget is Bytes { phase as "delay" }

pub fn TrialBudget.new() -> TrialBudget {
  claim result.credit == 0

  TrialBudget { credit: 0, phase: 0 }
}

fn TrialBudget.delay(self) -> Int { @phase % million }

fn TrialBudget.has_waited(self) -> Bool { @phase >= million }

// Whether the next call will be due a trial.
pub fn TrialBudget.is_due(self, share: Rate) -> Bool { @credit + share.units >= million + @delay() }

// Counts one more call, and returns whether it's due a trial.
pub fn TrialBudget.next_is_trial(edit self, share: Rate) -> Bool {
  claim @credit == old @credit + share.units - if result { million } else { 0 }

  earned = @credit + share.units
  if not @is_due(share) {
    @credit = earned
    return false
  }

  @credit = earned - million
  if @has_waited() {
    // Waiting moves trials into step with the calls, so any regular steps could keep missing one.
    var rng = random.new(@phase)
    @phase = rng.between(million, Int.max_value())
  } else {
    @phase = (@phase + delay_step) % million
  }

  true
}

// Counts a call that has no time for the trial that's due, which stays due.
//
// The call still earns its share, or the calls just after a run of short ones could never afford
// the next trial. But it stops short of two whole trials, or a long run would save up a burst.
pub fn TrialBudget.keep_waiting(edit self, share: Rate) {
  @credit = min(@credit + share.units, 2 * million - 1)
  if not @has_waited() { @phase += million }
}
