import random { Rng }
import ./model { Millis, Percent, Plain, plain_answer, rate_of }

const eager = Policy { min: 10ms, max: 1s, target: 0.9, trial_share: 0.5, min_calls: 1 }

test "a policy that can't work is refused" {
  expect Timeouts.new(Policy { min: 2s, max: 1s }) fails :max
}

test "each kind has its own timeout and its own trials" {
  var timeouts = Timeouts.new(eager)
  timeouts.report("read", :finished, 20ms)
  timeouts.report("write", :finished, 300ms)
  expect timeouts.grant("read") == Grant { timeout: 20.001ms, is_trial: false, status: :on_target }
  expect timeouts.grant("write")
    == Grant { timeout: 300.001ms, is_trial: false, status: :on_target }
  expect timeouts.grant("read") == Grant { timeout: 40.002ms, is_trial: true, status: :on_target }
  expect timeouts.recommend("scan") == Recommendation { timeout: 1s, status: :too_few_calls }
}

test "a kind that's forgotten starts again" {
  var timeouts = Timeouts.new(eager)
  timeouts.report("read", :finished, 20ms)
  timeouts.forget("read")
  expect timeouts.recommend("read") == Recommendation { timeout: 1s, status: :too_few_calls }
  expect timeouts.learners.is_empty()
}

test "a kind is listed from its first grant or accepted report until it's forgotten" {
  var timeouts = Timeouts.new(eager)
  _ = timeouts.recommend("asked")
  _ = timeouts.curve("asked")
  expect timeouts.report("bad", :finished, -1ms) fails NegativeElapsed { .. }
  expect timeouts.kinds().is_empty()

  timeouts.report("reported", :canceled, 0s)
  _ = timeouts.grant("granted")
  expect timeouts.kinds() == ["granted", "reported"]
  for kind in timeouts.kinds() { timeouts.forget(kind) }

  expect timeouts.kinds().is_empty()
}

test "kinds are listed in the order of their UTF-8 bytes" {
  // UTF-16 would put the last two the other way around.
  names: List<Text> = ["", "Z", "a", "a\u{0}", "a\nb", "a b", "é", "\u{ffff}", "\u{10000}"]
  var timeouts = Timeouts.new(eager)
  for name in names.reversed() { _ = timeouts.grant(name) }

  expect timeouts.kinds() == names
}

test "a negative time is refused, and isn't learned from" {
  var timeouts = Timeouts.new(eager)
  expect timeouts.report("read", :finished, -1ms) fails NegativeElapsed { elapsed: -1ms }
  expect timeouts.recommend("read").status is :too_few_calls
  expect "{NegativeElapsed { elapsed: -1ms }}" == "a call can't have run for -1ms"
}

type Kind = search | upload

type Step =
  | ask(Kind)
  | ask_within(Kind, Millis)
  | tell(Kind, Outcome, Millis)
  | drop(Kind)
  | restart
  | deploy(Seed)

// Picks the policy that a deploy restores under.
type Seed = Int

// Takes the steps in both the package and the model, and compares them.
fn compare(first_policy: Policy, steps: [Step]) {
  var policy = first_policy
  var timeouts = Timeouts.new(policy), plain = [Plain.new(policy), Plain.new(policy)]
  for step in steps {
    match step {
      :ask(kind) => expect timeouts.grant(kind.name) == plain[Int(kind)].grant(policy)
      :ask_within(kind, millis) => {
        time_left = millis * 1ms
        if time_left < policy.min {
          expect timeouts.grant_within(kind.name, time_left) fails TooLittleTime { .. }
        } else {
          expect timeouts.grant_within(kind.name, time_left)
            == plain[Int(kind)].grant_within(policy, time_left)
        }
      }
      :tell(kind, outcome, millis) => {
        timeouts.report(kind.name, outcome, millis * 1ms)
        plain[Int(kind)].report(policy, Call { outcome, elapsed: millis * 1ms })
      }
      :drop(kind) => {
        timeouts.forget(kind.name)
        plain[Int(kind)] = Plain.new(policy)
      }
      :restart => timeouts = Timeouts.restore(policy, timeouts.save())
      :deploy(seed) => {
        changed = changed_policy(policy, seed)
        timeouts = Timeouts.restore(changed, timeouts.save())
        for edit past in plain { past.change_policy(policy, changed) }
        policy = changed
      }
    }

    expect timeouts.kinds()
      == Kind.all.filter(kind => plain[Int(kind)].is_held).map(kind => "{kind.name}")
    for kind in Kind.all {
      expect timeouts.recommend(kind.name) == plain[Int(kind)].answer
    }
  }

  for kind in Kind.all {
    model.expect_curve(timeouts.curve(kind.name), plain[Int(kind)].calls.last_items(policy.window))
  }
}

test "it agrees with a plain model" (steps: List<Step>, target: Percent, share: Percent) {
  policy = Policy {
    min: 2ms,
    max: 10ms,
    initial: 6ms,
    target: rate_of(target),
    trial_share: rate_of(share),
    window: 4,
    min_calls: 2,
  }

  compare(policy, steps)
}

fn random_policy(edit rng: Rng, window: Int) -> Policy {
  shortest = 1 + rng.below(4)
  longest = shortest + rng.below(10)
  Policy {
    min: shortest * 1ms,
    max: longest * 1ms,
    initial: if rng.chance(0.2) {
      none
    } else {
      (shortest + rng.below(longest - shortest + 1)) * 1ms
    },
    target: rate_of(1 + rng.below(100)),
    trial_share: Rate.units(rng.below(1_000_001)),
    trial_factor: 2 + rng.below(3),
    window,
    min_calls: 1 + rng.below(window),
  }
}

fn changed_policy(policy: Policy, seed: Seed) -> Policy {
  var rng = random.new(seed)
  window = 1 + rng.below(policy.window + 3)
  changed = random_policy(edit rng, window)
  if rng.chance(0.5) { Policy { ..changed, trial_share: policy.trial_share } } else { changed }
}

// Generated lists of steps are too short to fill a large window. These come in spells, each with
// its own mix of outcomes, so that the status changes as the window turns over.
fn random_steps(edit rng: Rng, spell_size: Int) -> List<Step> {
  var steps = List<Step>()
  for _ in 0..5 {
    (slowest, finishes, cancels) = (rng.below(13), rng.float(), rng.float())
    if rng.chance(0.1) { steps.push(:drop(:search)) }
    for _ in 0..spell_size {
      kind: Kind = if rng.chance(0.8) { :search } else { :upload }
      cutoff: Outcome = if rng.chance(cancels) { :canceled } else { :timed_out }
      outcome: Outcome = if rng.chance(finishes) { :finished } else { cutoff }
      steps.push(:ask(kind))
      steps.push(:tell(kind, outcome, rng.below(slowest + 1)))
    }
  }

  steps
}

type WindowSize = Int where 1 <= it <= 24

test "it agrees with the model under any policy, as the window turns over" (
  window: WindowSize,
  seed: Int,
) {
  var rng = random.new(seed)
  policy = random_policy(edit rng, window)
  compare(policy, random_steps(edit rng, window))
}

test "it agrees with the model across restarts and changes of policy" (
  window: WindowSize,
  seed: Int,
) {
  var rng = random.new(seed), steps = List<Step>()
  policy = random_policy(edit rng, window)
  for step in random_steps(edit rng, window) {
    steps.push(step)
    if rng.chance(0.2) { steps.push(:restart) }
    if rng.chance(0.05) { steps.push(:deploy(rng.below(1_000_000))) }
  }

  compare(policy, steps)
}

test "it agrees with the model when calls say how much time they have left" (
  window: WindowSize,
  seed: Int,
) {
  var rng = random.new(seed), steps = List<Step>()
  policy = random_policy(edit rng, window)
  deadlines = rng.float()
  for step in random_steps(edit rng, window) {
    if step is :ask(kind) and rng.chance(deadlines) {
      steps.push(:ask_within(kind, rng.below(13)))
    } else {
      steps.push(step)
    }

    if rng.chance(0.1) { steps.push(:restart) }
    if rng.chance(0.02) { steps.push(:deploy(rng.below(1_000_000))) }
  }

  compare(policy, steps)
}

test "it agrees with the model at the default window" {
  policy = Policy { min: 2ms, max: 30ms }
  var timeouts = Timeouts.new(policy), calls = List<Call>(), rng = random.new(each(1..=2))
  var statuses = List<Status>()
  for (slowest, cutoff, cancels) in [(20, 20, 0.2), (40, 25, 0.1), (40, 40, 0.0), (9, 9, 0.95)] {
    for _ in 0..1200 {
      needed = rng.below(slowest + 1)
      call = if rng.chance(cancels) {
        Call { outcome: :canceled, elapsed: needed / 2 * 1ms }
      } else if needed > cutoff {
        Call { outcome: :timed_out, elapsed: cutoff * 1ms }
      } else {
        Call { outcome: :finished, elapsed: needed * 1ms }
      }

      previous = timeouts.recommend("search").timeout
      timeouts.report("search", call.outcome, call.elapsed)
      calls.push(call)

      // The model is slow, so it only looks now and then, and as the window first overflows.
      if calls.size % 199 == 0 or (calls.size - policy.window).abs() <= 1 {
        expect timeouts.recommend("search") == plain_answer(calls, policy, previous)
        model.expect_curve(timeouts.curve("search"), calls.last_items(policy.window))
      }
    }

    statuses.push(timeouts.recommend("search").status)
  }

  expect statuses == [:on_target, :not_reached, :above_max(40ms), :too_few_calls]
}

test "a kind's curve shows how far it got" {
  var timeouts = Timeouts.new(eager)
  expect timeouts.curve("read").is_empty()
  timeouts.report("read", :timed_out, 50ms)
  timeouts.report("read", :finished, 20ms)
  expect timeouts.curve("read") == [
    Point { time: 20ms, at_risk: 2, finished: 1, cut_off: 0, completed: 0.5 },
    Point { time: 50ms, at_risk: 1, finished: 0, cut_off: 1, completed: 0.5 },
  ]
}
