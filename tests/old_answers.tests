// A program that never gives a time left gets the answers that earlier versions gave it. Never
// change the checksum to make this pass.

import crc
import random
import timeouts { Outcome, Policy, Rate, Timeouts }

const shares: List<Rate> = [0, 0.01, 0.05, 0.333333, 0.7, 0.95, 1]

test "plain grants are as they were, through outages, late reports and restarts" {
  var rng = random.new(1), checksum: u32 = 0
  for trial_share in shares {
    policy = Policy { min: 10ms, max: 5s, initial: 50ms, trial_share, window: 30, min_calls: 10 }
    var timeouts = Timeouts.new(policy)
    for _ in 0..40 {
      (slowest, trouble) = (10 << rng.below(11), if rng.chance(0.5) { rng.float() } else { 0.0 })
      for _ in 0..100 {
        grant = timeouts.grant("op")
        checksum = crc.crc32(checksum, "{grant.timeout.micros()} {grant.is_trial} {grant.status}")
        if rng.chance(trouble) {
          outcome: Outcome = if rng.chance(0.2) { :canceled } else { :timed_out }
          timeouts.report("op", outcome, grant.timeout * rng.below(4))
        } else {
          timeouts.report("op", :finished, rng.below(slowest) * 1ms)
        }
      }

      timeouts = Timeouts.restore(policy, timeouts.save())
    }
  }

  expect checksum == 1_611_456_713
}
