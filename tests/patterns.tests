// Which calls get trials when a kind's calls come in a repeating pattern, and some of them have no
// time for one.

import random
import timeouts { Policy, Rate, Recommendation, Timeouts }
import ./helpers { call, restart }

const policy = Policy { min: 10ms, max: 60s, initial: 50ms }

test "trials find the slow call in a request whose last calls have little time left" {
  var timeouts = Timeouts.new(policy), whole_requests = 0
  for _ in 0..5000 {
    var time_left = 100ms, finished = 0
    for needed in [10ms, 60ms, 5ms, 5ms, 5ms] {
      timeout = call(edit timeouts, needed, time_left).timeout
      time_left -= min(needed, timeout)
      if needed < timeout { finished += 1 }
    }

    if finished == 5 { whole_requests += 1 }
  }

  expect whole_requests >= 4900
  expect timeouts.recommend("op") == Recommendation { timeout: 60.001ms, status: :on_target }
}

// Asks for one grant for each place in the pattern, and counts the trials. Nothing is reported.
fn ask_round(edit timeouts: Timeouts, pattern: [Duration], edit trials: List<Int>) {
  for place, time_left in pattern {
    if timeouts.grant_within("op", time_left).is_trial { trials[place] += 1 }
  }
}

// Whether trials reach just the places that have time for one, within this many rounds.
fn reaches_all(pattern: [Duration], rounds: Size) -> Bool {
  var timeouts = Timeouts.new(policy), trials = List.filled(pattern.size, 0)
  has_room = pattern.map(time_left => time_left > 50ms)
  for _ in 0..rounds {
    ask_round(edit timeouts, pattern, edit trials)
    if trials.map(count => count > 0) == has_room { return true }
  }

  false
}

test "trials reach each place that has time, in every pattern of up to 10" {
  size = each(2..=10)
  for bits in 0..(1 << size) {
    pattern = List.filled_by(size, place => if ((bits >> place) & 1) == 1 { 1s } else { 30ms })
    expect reaches_all(pattern, 1000)
  }
}

test "and in every pattern of up to 60 whose short calls come last" {
  size = each(2..=60)
  for long in 1..=size {
    expect reaches_all(List.filled(long, 1s) + List.filled(size - long, 30ms), 5000)
  }
}

type Percent = Int where 1 <= it <= 100

test "once a trial has waited, no place that has time is starved, in any pattern at any share" (
  percent: Percent,
  seed: Int,
) {
  // A run of calls may be far shorter than the gap between two trials, or span several.
  gap = 100.ceil_div(percent)
  var rng = random.new(seed), pattern = List<Duration>()
  for _ in 0..rng.between(2, 6) {
    longest = if rng.chance(0.5) { 3 } else { 3 * gap }
    time_left = [30ms, 50ms, 50.001ms, 1s][rng.below(4)]
    pattern.grow_by(rng.between(1, longest), time_left)
  }

  var timeouts = Timeouts.new(Policy { ..policy, trial_share: Rate.units(percent * 10_000) })
  for _ in 0..gap { _ = timeouts.grant_within("op", 30ms) }

  var trials = List.filled(pattern.size, 0)
  for _ in 0..60 * gap { ask_round(edit timeouts, pattern, edit trials) }

  // Each place's share is 60 or more. Chance alone wouldn't leave it with less than a quarter.
  for place, time_left in pattern {
    expect if time_left > 50ms { trials[place] >= 15 } else { trials[place] == 0 }
  }
}

test "with long and short calls by turns, trials keep their share, and a restart moves none" {
  var unbroken = Timeouts.new(policy), broken = Timeouts.new(policy), trials = 0
  for turn in 0..10_000 {
    time_left = [1s, 30ms][turn % 2]
    grant = unbroken.grant_within("op", time_left)
    expect broken.grant_within("op", time_left) == grant
    restart(edit broken)
    if grant.is_trial { trials += 1 }
  }

  expect 480 <= trials <= 500
}
