// A checksum only stops accidents. These saves have the right one, around contents that `save`
// never wrote.

import ./calls { Outcome }
import ./envelope
import ./model { Millis, Percent, calls_of, rate_of }
import ./timeouts { Policy, SaveError, Timeouts }

const small = Policy { min: 2ms, max: 10ms, initial: 6ms, target: 0.6, window: 4, min_calls: 2 }

// Expects every status to be true of the calls kept, and every timeout to be within the bounds.
fn expect_sound(edit timeouts: Timeouts) {
  policy = timeouts.policy
  for kind in timeouts.kinds() {
    calls = timeouts.learners[kind].saved().calls
    expect calls.size <= policy.window
    has_enough = calls.count(call => call.outcome is not :canceled) >= policy.min_calls
    expect timeouts.recommend(kind).status == match model.quantile(calls, policy.target) {
      _ if not has_enough => :too_few_calls
      some(time) if time >= policy.max => :above_max(time)
      some(_) => :on_target
      none => :not_reached
    }

    for _ in 0..40 {
      expect policy.min <= timeouts.grant(kind).timeout <= policy.max
    }
  }
}

test "whatever a save says, the timeouts are within bounds and the statuses are true" (
  saved: SavedKind,
  before: SavedPolicy,
  samples: List<(Outcome, Millis)>,
  target: Percent,
) {
  kind = SavedKind { ..saved, calls: saved.calls + calls_of(samples) }
  first_timeout = if kind.calls.is_empty() { kind.timeout } else { before.first_timeout }
  snapshot = Snapshot {
    policy: SavedPolicy { ..before, first_timeout },
    kinds: Map.of_pairs([("op", kind)]),
  }

  policy = Policy { ..small, target: rate_of(target), trial_share: before.trial_share }
  var restored = Timeouts.restore(policy, envelope.seal(bytes.encode(snapshot)))
  expect restored.kinds() == ["op"]
  expect_sound(edit restored)
}

fn sample_contents() -> List<u8> {
  var timeouts = Timeouts.new(small)
  for _ in 0..30 {
    timeouts.report("a", :timed_out, timeouts.grant("a").timeout)
  }

  for outcome in Outcome.all { timeouts.report("a", outcome, 3ms) }
  _ = timeouts.grant("b")
  copy envelope.unseal(timeouts.save())
}

test "contents with any byte changed are refused, or are sound" {
  contents = sample_contents()
  var accepted = 0
  for at in 0..contents.size {
    for flipped in 1..=255 {
      var changed = copy contents
      changed[at] ^= u8(flipped)
      var restored = Timeouts.restore(small, envelope.seal(changed)) catch e {
        expect e is SaveError(:damaged)
        continue
      }

      expect_sound(edit restored)
      accepted += 1
    }
  }

  expect accepted > 1000
}

// Returns a save whose contents have the last `part` of the sample's replaced.
fn forged(part: [u8], replacement: [u8]) -> List<u8> {
  contents = sample_contents()
  var at = contents.size
  while not contents[at..].starts_with(part) { at -= 1 }

  envelope.seal(concat([contents[..at], replacement, contents[at + part.size..]]))
}

test "a name that's repeated, or isn't UTF-8, is refused" {
  name = bytes.encode("b")
  expect Timeouts.restore(small, forged(name, bytes.encode("c"))).kinds() == ["a", "c"]
  replacement = each(bytes.encode("a"), bytes.encode<List<u8>>([0xff]))
  expect Timeouts.restore(small, forged(name, replacement)) fails SaveError.damaged
}

test "a timeout that moved without a call is refused" {
  save = forged(bytes.encode(6ms), bytes.encode(7ms))
  expect Timeouts.restore(small, save) fails SaveError.damaged
}

test "no room is made for what a save only says that it holds" {
  // In Stet's format, these begin a text, a list or a map, and a list of records, of 2^40 items.
  huge: List<u8> = [each(u8(93), 125, 189), 0, 0, 0, 0, 0, 1]
  contents = sample_contents()
  for at in 0..contents.size {
    save = envelope.seal(concat([contents[..at], huge, contents[at + 1..]]))
    _ = Timeouts.restore(small, save) catch e { expect e is SaveError(:damaged) }
  }
}

test "nor for the calls that a window could hold" {
  vast = Policy { ..small, window: Int.max_value() }
  expect Timeouts.restore(vast, envelope.seal(sample_contents())).kinds() == ["a", "b"]
}
