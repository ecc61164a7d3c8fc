import ./model { Millis, Percent, rate_of }

const eager = Policy { min: 10ms, max: 1s, target: 0.9, trial_share: 0.5, min_calls: 1 }

test "a policy that can't work is refused" {
  expect Timeouts.new(Policy { min: 2s, max: 1s }) fails :max
}

test "each kind has its own timeout and its own trials" {
  var timeouts = Timeouts.new(eager)
  timeouts.report("read", :finished, 20ms)
  timeouts.report("write", :finished, 300ms)
  expect timeouts.grant("read") == Grant { timeout: 20ms, is_trial: false, status: :on_target }
  expect timeouts.grant("write") == Grant { timeout: 300ms, is_trial: false, status: :on_target }
  expect timeouts.grant("read") == Grant { timeout: 40ms, is_trial: true, status: :on_target }
  expect timeouts.recommend("scan") == Recommendation { timeout: 1s, status: :too_few_calls }
}

test "a kind that's forgotten starts again" {
  var timeouts = Timeouts.new(eager)
  timeouts.report("read", :finished, 20ms)
  timeouts.forget("read")
  expect timeouts.recommend("read") == Recommendation { timeout: 1s, status: :too_few_calls }
  expect timeouts.learners.is_empty()
}

test "a negative time is refused, and isn't learned from" {
  var timeouts = Timeouts.new(eager)
  expect timeouts.report("read", :finished, -1ms) fails NegativeElapsed { elapsed: -1ms }
  expect timeouts.recommend("read").status is :too_few_calls
  expect "{NegativeElapsed { elapsed: -1ms }}" == "a call can't have run for -1ms"
}

type Kind = search | upload
type Step = ask(Kind) | tell(Kind, Outcome, Millis) | drop(Kind)

// All that has happened to one kind.
data Plain { calls: List<Call> = [], timeout: Duration = 6ms, grants: Int = 0, trials: Int = 0 }

fn Plain.recommend(self, policy: Policy) -> Recommendation {
  latest = @calls.last_items(policy.window)
  if latest.size - latest.count(call => call.outcome is :canceled) < policy.min_calls {
    return Recommendation { timeout: @timeout, status: :too_few_calls }
  }

  match model.quantile(latest, policy.target) {
    some(time) if time > policy.max => Recommendation {
      timeout: policy.max,
      status: :above_max(time),
    }
    some(time) => Recommendation { timeout: max(time, policy.min), status: :on_target }
    none => {
      var timeout = @timeout
      for call in latest { timeout = max(timeout, min(call.elapsed, policy.max)) }
      Recommendation { timeout, status: :not_reached }
    }
  }
}

test "it agrees with a plain model" (steps: List<Step>, target: Percent, share: Percent) {
  policy = Policy {
    min: 2ms,
    max: 10ms,
    initial: 6ms,
    target: rate_of(target),
    trial_share: rate_of(share),
    window: 4,
    min_calls: 2,
  }

  var timeouts = Timeouts.new(policy), plain = [Plain {}, Plain {}]
  for step in steps {
    match step {
      :ask(kind) => {
        edit past = plain[Int(kind)]
        grant = timeouts.grant(kind.name)
        past.grants += 1
        if grant.is_trial { past.trials += 1 }
        expect past.trials * 100 <= past.grants * share
        expect grant.timeout == min(past.timeout * if grant.is_trial { 2 } else { 1 }, 10ms)
      }
      :tell(kind, outcome, millis) => {
        edit past = plain[Int(kind)]
        timeouts.report(kind.name, outcome, millis * 1ms)
        past.calls.push(Call { outcome, elapsed: millis * 1ms })
        past.timeout = past.recommend(policy).timeout
      }
      :drop(kind) => {
        timeouts.forget(kind.name)
        plain[Int(kind)] = Plain {}
      }
    }

    for kind in Kind.all {
      expect timeouts.recommend(kind.name) == plain[Int(kind)].recommend(policy)
    }
  }
}

test "a kind's curve shows how far it got" {
  var timeouts = Timeouts.new(eager)
  expect timeouts.curve("read").is_empty()
  timeouts.report("read", :timed_out, 50ms)
  timeouts.report("read", :finished, 20ms)
  expect timeouts.curve("read") == [
    Point { time: 20ms, at_risk: 2, finished: 1, cut_off: 0, completed: 0.5 },
    Point { time: 50ms, at_risk: 1, finished: 0, cut_off: 1, completed: 0.5 },
  ]
}
