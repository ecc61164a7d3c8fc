// Laws about how many calls wait longer than the rest.

part of proved

// How many timeouts were granted for one kind, and how many were longer than the recommended one.
pub data Tally {
  grants: Size,
  long: Size,

  // How many were for a call that had no more time left than the recommended timeout.
  hurried: Size,

  // Whether the kind was forgotten, or got a grant while its timeout was `max`.
  was_interrupted: Bool,
}

// Long trials never exceed their share, whatever is granted, reported, forgotten or restarted.
pub fn trials_never_exceed_share(policy: Policy, steps: [Step], kind: Str) -> Tally {
  claim fails == (policy.problem() is not none)
  claim if succeeds {
    result.long * 1_000_000 <= result.grants * policy.trial_share.units
  }

  var timeouts = Timeouts.new(policy)
  trials_stay_near_share(edit timeouts, steps, kind)
}

// Nor do they come in bursts. Any stretch of calls has fewer than two trials beyond its share.
pub fn trials_stay_near_share(edit timeouts: Timeouts, steps: [Step], kind: Str) -> Tally {
  spec share = old timeouts.policy.trial_share.units
  spec saved = (old timeouts).credit(kind)
  claim result.grants == steps.count(step => is_grant_of(step, kind, old timeouts.policy))
  claim result.long * 1_000_000 <= result.grants * share + saved
  claim result.long * 1_000_000 < result.grants * share + 2_000_000

  // And they do come. Unless it was interrupted, a stretch is fewer than two short of its share of
  // the grants that weren't hurried. A call that gives no time left is never hurried.
  claim result.was_interrupted
    or result.long * 1_000_000 > (result.grants - result.hurried) * share - 2_000_000
  claim result.hurried <= steps.count(step => step is :grant(name, some(_)) and name == kind)

  var grants = 0, long = 0, hurried = 0, was_interrupted = false
  for step in steps {
    invariant timeouts.policy == old timeouts.policy
    invariant long * 1_000_000 + timeouts.credit(kind) <= grants * share + saved
    invariant was_interrupted
      or long * 1_000_000 + timeouts.credit(kind) >= (grants - hurried) * share + saved

    recommended = timeouts.recommend(kind).timeout
    if step.forgets(kind) { was_interrupted = true }
    grant = take_step(edit timeouts, step, kind) else continue
    grants += 1
    if grant.timeout > recommended { long += 1 }
    if step.time_left() is some(left) and left <= recommended { hurried += 1 }
    if recommended == timeouts.policy.max { was_interrupted = true }
  }

  Tally { grants, long, hurried, was_interrupted }
}

// How far one kind's timeouts went, beside how long its calls had been seen to need.
pub data Reach {
  // Each is 0s if there was no such thing.
  highest_rise: Duration,
  longest_finish: Duration,

  // A grant is speculative if it's longer than the first timeout, and than any finish had needed.
  grants: Size,
  speculative: Size,
}

// Only trials look beyond the cutoff. The laws above would let every call wait longer, so long as
// the recommended timeout rose too. But it only rises as far as a finish needed, so however many
// calls hang, only the trials' share wait longer than that.
pub fn only_trials_look_further(policy: Policy, steps: [Step], kind: Str) -> Reach {
  claim fails == (policy.problem() is not none)
  claim if succeeds { result.highest_rise <= result.longest_finish + 1us }
  claim if succeeds {
    result.speculative * 1_000_000 <= result.grants * policy.trial_share.units
  }

  var timeouts = Timeouts.new(policy)
  var highest_rise = 0s, longest_finish = 0s, grants = 0, speculative = 0
  first = policy.initial else policy.max
  for at, step in steps {
    invariant timeouts.policy == policy and 0 <= speculative <= grants <= at
    invariant highest_rise <= longest_finish + 1us
    invariant timeouts.recommend(kind).timeout <= max(first, longest_finish + 1us)
    invariant speculative * 1_000_000 + timeouts.credit(kind) <= grants * policy.trial_share.units
    invariant every call in timeouts.history(kind) {
      call.outcome is not :finished or call.elapsed <= longest_finish
    }

    before = timeouts.recommend(kind).timeout
    if take_step(edit timeouts, step, kind) is some(grant) {
      grants += 1
      if grant.timeout > max(first, longest_finish + 1us) { speculative += 1 }
    }

    if step is :report(name, outcome, elapsed) {
      if name == kind and outcome is :finished { longest_finish = max(longest_finish, elapsed) }
      after = timeouts.recommend(kind).timeout
      if after > before { highest_rise = max(highest_rise, after) }
    }
  }

  Reach { highest_rise, longest_finish, grants, speculative }
}
