// Decides which calls get a longer trial.
//
// Each call earns its share of a trial, and a trial is only granted once it's been earned in full.

import random
import ./rate { Rate, million }
import ./snapshot { SavedTrials }

// Each trial is held back by a different part of the gap between two. If trials came at a fixed
// interval, a slow call that recurs at a fixed interval might never get one. This is 1 over the
// golden ratio, whose multiples spread evenly over any cycle.
const delay_step = 618_033

// The credit beyond a whole trial that's needed before the next one falls due.
type Delay = Int where 0 <= it < million

// A save has one number for a delay or a seed, so seeds start where delays end.
const lowest_seed = million

type Seed = Int where it >= lowest_seed

pub type TrialBudget {
  pub readonly credit: Int,  // In millionths of a trial, as the delay is.
  delay: Delay,

  // What the next delay is drawn from. It's none until a trial has had to wait, and until then
  // delays go by `delay_step`.
  seed: Seed?,
} where 0 <= credit < 2 * million
  // So a save that has the seed needn't have the delay.
  claim if @seed is some(seed) { @delay == delay_of(seed) }

fn delay_of(seed: Seed) -> Delay { seed % million }

pub fn TrialBudget.new() -> TrialBudget {
  claim result.credit == 0

  TrialBudget { credit: 0, delay: 0, seed: none }
}

// Whether the next call will be due a trial.
pub fn TrialBudget.is_due(self, share: Rate) -> Bool { @credit + share.units >= million + @delay }

// Counts one more call. If it's due a trial, this spends the trial and returns true.
pub fn TrialBudget.spend_if_due(edit self, share: Rate) -> Bool {
  claim @credit == old @credit + share.units - if result { million } else { 0 }

  earned = @credit + share.units
  if not @is_due(share) {
    @credit = earned
    return false
  }

  @credit = earned - million
  @choose_next_delay()
  true
}

fn TrialBudget.choose_next_delay(edit self) {
  if @seed is some(seed) {
    // Waiting moves trials into step with the calls, so any regular steps could keep missing one.
    var rng = random.new(seed)
    drawn = rng.between(lowest_seed, Int.max_value())
    @seed = drawn
    @delay = delay_of(drawn)
  } else {
    @delay = (@delay + delay_step) % million
  }
}

// Counts a call that has no time for the trial that's due, which stays due.
//
// The call still earns its share, or the calls just after a run of short ones could never afford
// the next trial. But it stops short of two whole trials, or a long run would save up a burst.
pub fn TrialBudget.keep_waiting(edit self, share: Rate) {
  @credit = min(@credit + share.units, 2 * million - 1)

  // The first seed is the lowest one that gives the waiting trial's delay.
  if @seed is none { @seed = lowest_seed + @delay }
}

pub fn TrialBudget.saved(self) -> SavedTrials {
  claim is_saved_as(self, result)

  SavedTrials { credit: @credit, seed_or_delay: @seed else @delay }
}

pub fn TrialBudget.restore(saved: SavedTrials) -> TrialBudget {
  claim is_saved_as(result, saved)

  match Seed.of(saved.seed_or_delay) {
    some(seed) => TrialBudget { credit: saved.credit, delay: delay_of(seed), seed }
    none => TrialBudget { credit: saved.credit, delay: saved.seed_or_delay, seed: none }
  }
}

pub spec fn is_saved_as(budget: TrialBudget, saved: SavedTrials) -> Bool {
  saved.credit == budget.credit
    and saved.seed_or_delay == if budget.seed is some(seed) { seed } else { budget.delay }
}
