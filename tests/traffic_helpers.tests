// Simulated callers for the tests in this folder. Their calls may overlap, and be reported late.

import random { Rng }
import timeouts { Outcome, Recommendation, Timeouts }
import ./helpers { ask, ending_of }

// A report that will be made at this time.
pub data Report { at: Duration, outcome: Outcome, elapsed: Duration }

// Starts a call every `gap`, and reports each one when it ends.
pub data Traffic {
  timeouts: Timeouts,
  gap: Duration,
  lateness: Duration = 2ms,  // In `mean_timeout`, a call's end is noticed up to this late.

  now: Duration = 0s,
  in_flight: List<Report> = [],  // The next to end is last.

  grants: Int = 0,
  trials: Int = 0,
  finished: Int = 0,
  overtakes: Int = 0,  // Calls that end before one that began earlier.
}

pub fn Traffic.wait(edit self, time: Duration) {
  @now += time
  while @in_flight.last() is some(report) and report.at <= @now {
    @timeouts.report("op", report.outcome, report.elapsed)
    _ = @in_flight.pop()
  }
}

// Makes a call that needs this long. Its caller gives up at `patience`, and notices its end `late`.
pub fn Traffic.call(
  edit self,
  needed: Duration,
  late: Duration,
  patience: Duration = forever,
  time_left: Duration? = none,
) {
  timeout = ask(edit @timeouts, time_left).timeout
  @grants += 1
  if timeout > @recommended().timeout { @trials += 1 }
  expect @trials * 1_000_000 <= @grants * @timeouts.policy.trial_share.units

  ending = ending_of(needed, timeout, patience)
  if ending.outcome is :finished { @finished += 1 }

  elapsed = ending.elapsed + late
  report = Report { at: @now + elapsed, outcome: ending.outcome, elapsed }
  place = @in_flight.partition_point(other => other.at > report.at)
  if place > 0 { @overtakes += 1 }
  @in_flight.insert(place, report)
  @wait(@gap)
}

pub fn Traffic.recommended(self) -> Recommendation { @timeouts.recommend("op") }

pub fn up_to(edit rng: Rng, longest: Duration) -> Duration { rng.below(longest.micros()) * 1us }

// Returns the mean timeout over calls that need anything up to `longest`, all equally likely.
pub fn Traffic.mean_timeout(
  edit self,
  edit rng: Rng,
  count: Size,
  longest: Duration,
  cancels: F64 = 0.0,
) -> Duration {
  require count > 0

  var total = 0s
  for _ in 0..count {
    patience = if rng.chance(cancels) { up_to(edit rng, longest) } else { forever }
    needed = up_to(edit rng, longest)
    late = if @lateness > 0s { up_to(edit rng, @lateness) } else { 0s }
    @call(needed, late, patience)
    total += @recommended().timeout
  }

  total / count
}
