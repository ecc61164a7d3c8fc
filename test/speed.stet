// Saves and restores large sets in the built package, and expects each to take under a second.

import random
import timeouts { Outcome, Policy, Timeouts }

const policy = Policy { min: 10ms, max: 60s, initial: 50ms }

fn main() {
  check("200 kinds of 1,000 calls", filled(policy, 200))

  // Reports are far quicker while there are too few calls to learn from.
  large = Policy { ..policy, window: 100_000, min_calls: 100_000 }
  check("a window of 100,000 calls", filled(large, 1))
  check("100,000 kinds of one call", filled(Policy { ..policy, window: 1, min_calls: 1 }, 100_000))
}

fn filled(under: Policy, kinds: Size) -> Timeouts {
  var timeouts = Timeouts.new(under), rng = random.new(1)
  for kind in 0..kinds {
    for _ in 0..under.window {
      outcome: Outcome = if rng.chance(0.9) { :finished } else { :timed_out }
      timeouts.report("kind {kind}", outcome, rng.below(1_000_000) * 1us)
    }
  }

  timeouts
}

fn check(name: Str, original: Timeouts) {
  start = Clock.monotonic()
  save = original.save()
  saved_at = Clock.monotonic()
  restored = Timeouts.restore(original.policy, save)
  (saving, restoring) = (saved_at - start, Clock.monotonic() - saved_at)
  Console.print("{name}: {save.size} bytes, saved in {saving} and restored in {restoring}")

  if saving >= 1s or restoring >= 1s { panic("too slow") }
  if restored.kinds() != original.kinds() { panic("the kinds differ") }
  for kind in original.kinds() {
    if restored.recommend(kind) != original.recommend(kind) { panic("a recommendation differs") }
    if restored.curve(kind) != original.curve(kind) { panic("a curve differs") }
  }
}
