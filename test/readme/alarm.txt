// Tests of README.md's alarm example.

import random
import scope/timeouts { Outcome, Policy, Recommendation }

const policy = Policy { min: 10ms, max: 60s, initial: 50ms }
const hang = 24h

// Makes a call that needs this long, and is cut off at exactly its timeout.
fn call(edit timeouts: Timeouts, needed: Duration, time_left: Duration?) {
  timeout = match time_left {
    some(left) => timeouts.grant_within("op", left).timeout
    none => timeouts.grant("op").timeout
  }

  timeouts.report("op", if needed < timeout { :finished } else { :timed_out }, min(needed, timeout))
}

fn expect_quiet(edit timeouts: Timeouts, count: Size, time_left: Duration?) {
  for turn in 0..count {
    call(edit timeouts, (turn % 40 + 1) * 1ms, time_left)
    expect not is_in_trouble(timeouts, "op")
  }
}

test "the alarm goes off when calls with little time left hang, and not when they're healthy" {
  var timeouts = Timeouts.new(policy)
  expect not is_in_trouble(timeouts, "op")
  expect_quiet(edit timeouts, 2000, none)

  var healthy = copy timeouts
  expect_quiet(edit healthy, 900, 30ms)

  for _ in 0..900 { call(edit timeouts, hang, 30ms) }
  expect timeouts.recommend("op") == Recommendation { timeout: 40.001ms, status: :on_target }
  expect is_in_trouble(timeouts, "op")
}

test "it's on once most of the window hung, and off once most finished, whatever came before" (
  seed: Int,
) {
  var rng = random.new(seed)
  window = rng.between(1, 60)
  var timeouts = Timeouts.new(Policy { ..policy, window, min_calls: rng.between(1, window) })
  for _ in 0..10 {
    (is_down, cancels, longest) = (rng.chance(0.5), rng.float(), 10 << rng.below(10))
    for _ in 0..rng.between(window / 2 + 1, window) {
      cutoff: Outcome = if rng.chance(cancels) { :canceled } else { :timed_out }
      timeouts.report("op", if is_down { cutoff } else { :finished }, rng.below(longest) * 1ms)
    }

    expect is_in_trouble(timeouts, "op") == is_down
  }
}

test "it's quiet at exactly half, and one more call that's cut off sets it off" {
  var timeouts = Timeouts.new(policy)
  for (count, outcome) in [(500, Outcome.finished), (250, :timed_out), (250, :canceled)] {
    for _ in 0..count { timeouts.report("op", outcome, 20ms) }
  }

  expect not is_in_trouble(timeouts, "op")
  timeouts.report("op", :canceled, 20ms)
  expect is_in_trouble(timeouts, "op")
}

test "a new kind's first call sets it off if it times out" {
  var timeouts = Timeouts.new(policy)
  timeouts.report("op", :timed_out, 20ms)
  expect is_in_trouble(timeouts, "op")
}
