// What an outage does to the timeouts. Each call is reported before the next is granted.

import random
import timeouts { Grant, Policy, Recommendation, Timeouts }

const policy = Policy { min: 10ms, max: 60s, initial: 50ms }
const hang = 24h

// Makes a call that needs this long, and is cut off at exactly the timeout that it's granted.
fn call(edit timeouts: Timeouts, needed: Duration) -> Grant {
  grant = timeouts.grant("op")
  if needed < grant.timeout {
    timeouts.report("op", :finished, needed)
  } else {
    timeouts.report("op", :timed_out, grant.timeout)
  }

  grant
}

fn calls(edit timeouts: Timeouts, count: Size, needed: Duration) -> List<Grant> {
  var grants = List<Grant>()
  for _ in 0..count { grants.push(call(edit timeouts, needed)) }

  grants
}

test "in an outage, only the trials' share of calls wait longer" {
  var timeouts = Timeouts.new(policy)
  grants = calls(edit timeouts, 2000, hang)
  expect grants.count(grant => grant.timeout > 50ms) <= 100
  expect timeouts.recommend("op") == Recommendation { timeout: 50ms, status: :not_reached }
}

test "a steady 2% of hangs only holds up the trials" {
  var timeouts = Timeouts.new(Policy { ..policy, max: 30s }), rng = random.new(each(1..=3))
  var held_up = 0
  for _ in 0..5000 {
    needed = if rng.chance(0.02) { hang } else { rng.below(100_000) * 1us }
    if call(edit timeouts, needed).timeout > 100ms { held_up += 1 }
  }

  expect held_up <= 250
  expect timeouts.recommend("op").timeout <= 100ms
}
