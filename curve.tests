import ./calls { Outcome }
import ./model { Millis, Percent, calls_of, rate_of }

fn in_order(calls: [Call]) -> List<Call> {
  var sorted = copy calls
  sorted.sort_with((a, b) => a.sorts_before(b))
  sorted
}

fn ended(outcome: Outcome, millis: [Int]) -> List<Call> {
  millis.map(n => Call { outcome, elapsed: n * 1ms })
}

// The treated group in Freireich's 1963 trial, which most textbooks work through. Its survival is
// 0.857, 0.807, 0.753, 0.690, 0.627, 0.538 and 0.448, at 6, 7, 10, 13, 16, 22 and 23.
fn freireich() -> List<Call> {
  finished = ended(:finished, [6, 6, 6, 7, 10, 13, 16, 22, 23])
  in_order(finished + ended(:canceled, [6, 9, 10, 11, 17, 19, 20, 25, 32, 32, 34, 35]))
}

test "the quantiles of a published curve" {
  expect time_to_reach(freireich(), 0.14) == 6ms
  expect time_to_reach(freireich(), 0.15) == 7ms
  expect time_to_reach(freireich(), 0.25) == 13ms
  expect time_to_reach(freireich(), 0.55) == 23ms
  expect time_to_reach(freireich(), 0.56) is none
}

test "calls that were cut off never reach a target" {
  expect time_to_reach([], 0.5) is none
  expect time_to_reach(ended(each(Outcome.timed_out, :canceled), [5, 5, 9]), 0.000001) is none
}

test "a call that's cut off as another finishes counts as the longer one" {
  calls = in_order(ended(:timed_out, [5]) + ended(:finished, [5]))
  expect time_to_reach(calls, 0.5) == 5ms
  expect time_to_reach(calls, 0.500001) is none
}

test "a target that's met exactly is reached" {
  percent = each(1..=100)
  calls = ended(:finished, List.filled_by(300, i => i + 1))
  expect time_to_reach(calls, rate_of(percent)) == percent * 3ms
}

test "rounding never decides whether a target is met" {
  // What's unfinished at 5ms is 6/7 * 5/6 * 3/4 * 2/3 * 1/2, which lies between two Rates.
  calls = in_order(ended(:finished, [1, 2, 3, 4, 5, 6]) + ended(:canceled, [2]))
  expect time_to_reach(calls, 0.821428) == 5ms
  expect time_to_reach(calls, 0.821429) == 6ms

  // Here it's 5/6 * 3/4 at 3ms, which is 0.625, though 5/6 has to be rounded on the way.
  exact = in_order(ended(:finished, [1, 3, 4, 5, 6]) + ended(:canceled, [2]))
  expect time_to_reach(exact, 0.375) == 3ms
  expect time_to_reach(exact, 0.375001) == 4ms
}

test "it agrees with the textbook's formula" (samples: List<(Outcome, Millis)>, percent: Percent) {
  calls = calls_of(samples)
  target = rate_of(percent)
  expect time_to_reach(in_order(calls), target) == model.quantile(calls, target)
}

test "one more call that was cut off never makes the curve look faster" (
  samples: List<(Outcome, Millis)>,
  cutoff: Millis,
  percent: Percent,
) {
  calls = calls_of(samples)
  after = time_to_reach(in_order(calls + ended(:timed_out, [cutoff])), rate_of(percent)) else return
  expect time_to_reach(in_order(calls), rate_of(percent)) is some(before) and before <= after
}

test "the points of a published curve" {
  steps = points(freireich()).filter(point => point.finished > 0)
  expect steps.map(point => point.time.ms()) == [6, 7, 10, 13, 16, 22, 23]
  expect steps.map(point => point.at_risk) == [21, 17, 15, 12, 11, 7, 6]
  survival = steps.map(point => (1.0 - point.completed).to_fixed(3))
  expect survival.join(" ") == "0.857 0.807 0.753 0.690 0.627 0.538 0.448"
}

test "the points agree with the textbook's formula" (samples: List<(Outcome, Millis)>) {
  calls = calls_of(samples)
  model.expect_curve(points(in_order(calls)), calls)
}

test "rounding stays small over a thousand different times" {
  calls = List.filled_by(1000, i => Call {
    outcome: if i % 7 == 3 { :timed_out } else { :finished },
    elapsed: i * 1ms,
  })

  curve = points(calls)
  for at in [99, 499, 998] { model.expect_point(curve[at], calls) }
}
