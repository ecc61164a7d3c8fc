// Saves that earlier versions wrote, which every later one has to open. Never write one again to
// make a test pass. Add another beside it.

import codec
import timeouts { Policy, Recommendation, Timeouts }
import ./helpers { calls, grants_of, hang, trial_lengths, trial_places }

const policy = Policy {
  min: 10ms,
  max: 60s,
  initial: 50ms,
  trial_share: 0.25,
  window: 5,
  min_calls: 3,
}

// What `format_1` was saved from.
fn lived_through() -> Timeouts {
  var timeouts = Timeouts.new(policy)
  for _ in 0..14 {
    timeouts.report("down", :timed_out, timeouts.grant("down").timeout)
  }

  for ran in [40ms, 30ms, 20ms, 15ms] { timeouts.report("é", :finished, ran) }
  timeouts.report("é", :canceled, 5ms)
  _ = timeouts.grant("")
  timeouts
}

const format_1 = """
  74696d656f75747320310aba0000000000000082bf34ddfb82f611f69e1950c31a90d0036644646f776e857e143d151a
  3ce24d66891950c382de3909bf1a20a1071a53080da5020881aa8dc0a7b01950c3c0a7b01a400d03c0a7b01950c3c0a7
  b01a801a06c0a7b01950c31a801a061a801a0642c3a9857e143d151a3ce24d668919419c82de3909bf0000a5020881aa
  8dc042db19409cc042db193075c042db19204ec042db19983ac07425198813000040857e143d151a3ce24d66891950c3
  82de3909bf1a90d00300600000f1a1fba4
  """

fn save_of(hex: Str) -> List<u8> { codec.from_hex(hex.replace("\n", "")) else panic("not hex") }

test "a save in format 1 goes on as the timeouts that wrote it would have" {
  var restored = Timeouts.restore(policy, save_of(format_1)), original = lived_through()
  expect restored.kinds() == ["", "down", "é"]
  expect restored.recommend("") == Recommendation { timeout: 50ms, status: :too_few_calls }
  expect restored.recommend("down") == Recommendation { timeout: 50ms, status: :not_reached }
  expect restored.recommend("é") == Recommendation { timeout: 40.001ms, status: :on_target }

  for kind in original.kinds() {
    for _ in 0..20 {
      expect restored.curve(kind) == original.curve(kind)
      expect restored.grant(kind) == original.grant(kind)
      restored.report(kind, :timed_out, 1s)
      original.report(kind, :timed_out, 1s)
    }
  }
}

test "until a trial has had to wait, a save is one that earlier versions can open" {
  expect lived_through().save() == save_of(format_1)
}

test "a save in format 1 says what its kinds started at" {
  restored = Timeouts.restore(Policy { ..policy, initial: 1s }, save_of(format_1))
  expect restored.recommend("down") == Recommendation { timeout: 1s, status: :not_reached }
}

// Its one kind had a trial that was shortened to 80ms, and then 50 calls timed out with 30ms left.
const with_waiting_trial = """
  74696d656f75747320310a5b0000000000000082bf34ddfb82f611f69e1950c31a90d00362426f70857e143d151a3ce2
  4d66891950c382de3909bf1a60e3161a316e09a5020881aa8dc0a7b0193075c0a7b0193075c0a7b0193075c0a7b01930
  75c0a7b01930751930751a803801f0da9815
  """

test "plain grants go on as they did from a save in which a trial was waiting" {
  var restored = Timeouts.restore(policy, save_of(with_waiting_trial))
  restored.report("op", :timed_out, 5s)
  grants = calls(edit restored, 30, hang)
  expect trial_places(grants) == [1, 3, 10, 12, 15, 21, 24, 30]
  expect trial_lengths(grants) == [160ms, 320ms, 640ms, 1.28s, 2.56s, 5.12s, 10.24s, 20.48s]
}

const defaults = Policy { min: 10ms, max: 60s, initial: 50ms }

// Its one kind had 40 grants with 30ms left, so a trial has waited and the later ones are drawn.
const with_seed = """
  74696d656f75747320310a320000000000000082bf34ddfb82f611f69e1950c31950c362426f70857e143d151a3ce24d
  66891950c382de3909bf1a7f841e1a40420f600000df4ed861
  """

test "once a trial has had to wait, a save has the same bytes as it always had" {
  var timeouts = Timeouts.new(defaults)
  _ = grants_of(edit timeouts, 40, time_left: 30ms)
  expect timeouts.save() == save_of(with_seed)
}

test "trials are drawn as they were from a save's seed" {
  var restored = Timeouts.restore(defaults, save_of(with_seed))
  expect trial_places(grants_of(edit restored, 200))
    == [1, 6, 21, 42, 62, 99, 106, 139, 158, 179, 198]
}

test "a save's seed is dropped under another trial share" {
  eager = Policy { ..defaults, trial_share: 0.1 }
  var timeouts = each(Timeouts.restore(eager, save_of(with_seed)), Timeouts.new(eager))
  expect trial_places(grants_of(edit timeouts, 50)) == [10, 27, 33, 49]
}

test "a save's seed is dropped when its kind is forgotten" {
  var restored = Timeouts.restore(defaults, save_of(with_seed))
  restored.forget("op")
  expect trial_places(grants_of(edit restored, 70)) == [20, 53, 65]
}
