import ./calls { Outcome }

const small = Policy { min: 10ms, max: 1s, initial: 500ms, target: 0.9, window: 20, min_calls: 10 }

fn Learner.report_many(edit self, count: Size, outcome: Outcome, elapsed: Duration) {
  for _ in 0..count { @report(Call { outcome, elapsed }) }
}

test "it starts at max, unless it's given a timeout to start at" {
  expect Learner.new(small).recommendation.timeout == 500ms
  expect Learner.new(Policy { ..small, initial: none }).recommendation.timeout == 1s
}

test "the timeout doesn't move until enough calls finished or timed out" {
  var learner = Learner.new(small)
  learner.report_many(9, :finished, 40ms)
  learner.report_many(5, :canceled, 1ms)
  expect learner.recommendation == Recommendation { timeout: 500ms, status: :too_few_calls }
  learner.report_many(1, :finished, 40ms)
  expect learner.recommendation == Recommendation { timeout: 40.001ms, status: :on_target }
}

test "calls that were cut off aren't dropped, or taken to have finished" {
  var learner = Learner.new(small)
  learner.report_many(4, each(Outcome.timed_out, :canceled), 100ms)
  learner.report_many(15, :finished, 40ms)
  expect learner.recommendation == Recommendation { timeout: 500ms, status: :not_reached }

  // Dropping them would give 40ms, and taking them to have finished would give 100ms.
  learner.report_many(1, :finished, 300ms)
  expect learner.recommendation == Recommendation { timeout: 300.001ms, status: :on_target }
}

test "short of the target, the timeout rises past the slowest finish, up to max" {
  var learner = Learner.new(small)
  learner.report_many(10, :timed_out, 2h)
  learner.report_many(1, :finished, 700ms)
  learner.report_many(1, :finished, 600ms)
  expect learner.recommendation == Recommendation { timeout: 700.001ms, status: :not_reached }
  learner.report_many(1, :finished, 1h)
  expect learner.recommendation == Recommendation { timeout: 1s, status: :not_reached }
}

test "short of the target, a wait that was cut off doesn't raise the timeout, even a trial's" {
  var learner = Learner.new(Policy { ..small, initial: 100ms, trial_share: 1 })
  learner.report_many(10, :timed_out, 700ms)
  expect learner.recommendation == Recommendation { timeout: 100ms, status: :not_reached }
  expect learner.grant().timeout == 200ms
  learner.report_many(1, each(Outcome.timed_out, :canceled), 700ms)
  expect learner.recommendation == Recommendation { timeout: 100ms, status: :not_reached }
  learner.report_many(1, :finished, 300ms)
  expect learner.recommendation == Recommendation { timeout: 300.001ms, status: :not_reached }
}

test "a target outside the bounds gets the nearer bound" {
  var learner = Learner.new(small)
  learner.report_many(20, :finished, 0s)
  expect learner.recommendation == Recommendation { timeout: 10ms, status: :on_target }
  learner.report_many(20, :finished, 1s - 1us)
  expect learner.recommendation == Recommendation { timeout: 1s, status: :on_target }
  learner.report_many(20, :finished, 1s)
  expect learner.recommendation == Recommendation { timeout: 1s, status: :above_max(1s) }
  learner.report_many(20, :finished, 3s)
  expect learner.recommendation == Recommendation { timeout: 1s, status: :above_max(3s) }
}

test "an outage is forgotten as it leaves the window" {
  var learner = Learner.new(Policy { ..small, initial: 1s })
  learner.report_many(20, :timed_out, 1s)
  learner.report_many(17, :finished, 40ms)
  expect learner.recommendation == Recommendation { timeout: 1s, status: :not_reached }
  learner.report_many(1, :finished, 40ms)
  expect learner.recommendation == Recommendation { timeout: 40.001ms, status: :on_target }
}

test "a trial multiplies the timeout, up to max" {
  (trial_factor, expected) = each((2, 200ms), (7, 700ms), (11, 1s), (Int.max_value(), 1s))
  var learner = Learner.new(Policy { ..small, initial: 100ms, trial_share: 0.5, trial_factor })
  expect learner.grant() == Grant { timeout: 100ms, is_trial: false, status: :too_few_calls }
  expect learner.grant() == Grant { timeout: expected, is_trial: true, status: :too_few_calls }
}

test "there are no trials at max, and none are saved up there" {
  var learner = Learner.new(Policy { ..small, initial: 1s, trial_share: 0.1 })
  for _ in 0..1000 { expect not learner.grant().is_trial }

  learner.report_many(20, :finished, 40ms)
  var trials = 0
  for _ in 0..50 {
    if learner.grant().is_trial { trials += 1 }
  }

  expect trials == 5
}
