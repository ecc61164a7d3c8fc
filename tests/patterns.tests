// Which calls get trials when a kind's calls come in a repeating pattern, and some of them have no
// time for one.

import timeouts { Outcome, Policy, Recommendation, Timeouts }

const policy = Policy { min: 10ms, max: 60s, initial: 50ms }

test "trials find the slow call in a request whose last calls have little time left" {
  var timeouts = Timeouts.new(policy), whole_requests = 0
  for _ in 0..5000 {
    var time_left = 100ms, finished = 0
    for needed in [10ms, 60ms, 5ms, 5ms, 5ms] {
      timeout = timeouts.grant_within("op", time_left).timeout
      outcome: Outcome = if needed < timeout { :finished } else { :timed_out }
      timeouts.report("op", outcome, min(needed, timeout))
      time_left -= min(needed, timeout)
      if outcome is :finished { finished += 1 }
    }

    if finished == 5 { whole_requests += 1 }
  }

  expect whole_requests >= 4900
  expect timeouts.recommend("op") == Recommendation { timeout: 60.001ms, status: :on_target }
}
