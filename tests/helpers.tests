// What the tests in this folder share. Every call is of the kind "op".

import timeouts { Grant, Outcome, Timeouts }

// What a call needs if it will never finish.
pub const hang = 24h

pub data Ending { outcome: Outcome, elapsed: Duration }

// How a call ends if it needs this long, and its caller gives up at `patience`. The timeout wins a
// tie.
pub fn ending_of(needed: Duration, timeout: Duration, patience: Duration = forever) -> Ending {
  if timeout <= min(needed, patience) { return Ending { outcome: :timed_out, elapsed: timeout } }
  if patience < needed { return Ending { outcome: :canceled, elapsed: patience } }
  Ending { outcome: :finished, elapsed: needed }
}

// Asks for a grant, and expects it to be within the bounds.
pub fn ask(edit timeouts: Timeouts, time_left: Duration? = none) -> Grant {
  grant = match time_left {
    some(left) => timeouts.grant_within("op", left)
    none => timeouts.grant("op")
  }

  expect timeouts.policy.min <= grant.timeout <= timeouts.policy.max
  grant
}

// Asks for this many grants, and reports nothing.
pub fn grants_of(edit timeouts: Timeouts, count: Size, time_left: Duration? = none) -> List<Grant> {
  var grants = List<Grant>()
  for _ in 0..count { grants.push(ask(edit timeouts, time_left)) }

  grants
}

// Makes a call that needs this long, and reports it at once. Returns what it was granted.
pub fn call(
  edit timeouts: Timeouts,
  needed: Duration,
  time_left: Duration? = none,
  patience: Duration = forever,
) -> Grant {
  grant = ask(edit timeouts, time_left)
  ending = ending_of(needed, grant.timeout, patience)
  timeouts.report("op", ending.outcome, ending.elapsed)
  grant
}

pub fn calls(
  edit timeouts: Timeouts,
  count: Size,
  needed: Duration,
  time_left: Duration? = none,
) -> List<Grant> {
  var grants = List<Grant>()
  for _ in 0..count { grants.push(call(edit timeouts, needed, time_left)) }

  grants
}

// Asks until it gets a trial, and returns its length. The trial isn't reported, and nor are the
// grants before it, unless `others_time_out`.
pub fn next_trial(
  edit timeouts: Timeouts,
  time_left: Duration? = none,
  others_time_out: Bool = false,
) -> Duration {
  // At the default share, trials are never further apart than this.
  for _ in 0..40 {
    grant = ask(edit timeouts, time_left)
    if grant.is_trial { return grant.timeout }
    if others_time_out { timeouts.report("op", :timed_out, grant.timeout) }
  }

  panic("no trial came")
}

// Returns each trial's place among the grants, counting from 1.
pub fn trial_places(grants: [Grant]) -> List<Int> {
  var places = List<Int>()
  for at, grant in grants {
    if grant.is_trial { places.push(at + 1) }
  }

  places
}

pub fn trial_lengths(grants: [Grant]) -> List<Duration> {
  grants.filter(grant => grant.is_trial).map(grant => grant.timeout)
}

// Whether every grant that isn't a trial got this timeout.
pub fn others_get(grants: [Grant], timeout: Duration) -> Bool {
  grants.all(grant => grant.is_trial or grant.timeout == timeout)
}

pub fn restart(edit timeouts: Timeouts) {
  timeouts = Timeouts.restore(timeouts.policy, timeouts.save())
}
