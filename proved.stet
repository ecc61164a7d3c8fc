// Laws about the whole package. This file is only here for its proofs, and users can't import it.

part restarts, proofs/restarts

import ./calls { Call, is_in_order }
import ./curve { is_first_to_reach }
import ./envelope
import ./learner
import ./textbook
import ./timeouts { Grant, Outcome, Policy, SaveError, Timeouts }
import ./trials { TrialBudget }

// A recommendation is the one that the textbook's curve gives for the calls that were reported.
// It holds for every deadline, `time`, so it says both that a timeout is enough and that no shorter
// one is. The last moment at which a call can finish is 1us before its deadline.
pub proof fn follows_the_textbook(timeouts: Timeouts, kind: Str, time: Duration) {
  spec policy = timeouts.policy
  spec calls = timeouts.history(kind)
  spec answer = timeouts.recommend(kind)
  spec is_met = textbook.meets(calls, time.micros() - 1, policy.target)
  claim (answer.status is :too_few_calls)
    == (calls.count(call => call.outcome is :finished | :timed_out) < policy.min_calls)
  claim if answer.status is :not_reached { not is_met }
  claim if answer.status is :above_max(needed) {
    is_met == (time > needed) and needed >= policy.max and answer.timeout == policy.max
  }

  claim if answer.status is :on_target and time >= policy.min { is_met == (time >= answer.timeout) }

  sorted = timeouts.sorted(kind)
  prove is_permutation(sorted, calls) and is_in_order(sorted)
  prove every needed: Duration? {
    if is_first_to_reach(sorted, policy.target, needed) {
      is_met == (needed is some(first) and first < time)
    }
  } by {
    textbook.agrees(calls, sorted, policy.target, needed, time.micros() - 1)
  }
}

// A deadline cuts off a call that ties with it. So for a timeout to be on target, the target share
// of calls has to finish strictly before it.
pub proof fn on_target_beats_the_deadline(timeouts: Timeouts, kind: Str) {
  spec answer = timeouts.recommend(kind)
  spec just_before = answer.timeout - 1us
  claim if answer.status is :on_target {
    textbook.meets(timeouts.history(kind), just_before.micros(), timeouts.policy.target)
  }

  follows_the_textbook(timeouts, kind, answer.timeout)
}

// A time left only shortens a grant, or keeps a trial for later. This asks two equal sets for a
// grant, one with a time left and one without, and returns them in that order.
pub fn with_and_without_time_left(
  edit fitted: Timeouts,
  edit plain: Timeouts,
  kind: Str,
  time_left: Duration,
) -> (Grant, Grant) {
  proved require identical(fitted, plain)
  spec has_room = time_left > (old plain).recommend(kind).timeout
  spec earned = (old plain).credit(kind) + old plain.policy.trial_share.units
  claim fails == (time_left < plain.policy.min)
  claim if succeeds and result is (grant, usual) {
    grant.timeout == min(usual.timeout, time_left)
      and grant.status == usual.status
      and grant.is_trial == (usual.is_trial and has_room)
      and if usual.is_trial and not has_room {
        fitted.credit(kind) == min(earned, 1_999_999)
      } else {
        fitted.trials(kind) == plain.trials(kind)
      }
  }

  (fitted.grant_within(kind, time_left), plain.grant(kind))
}

// A trial that's due waits for the next call that can use it. This asks for grants that have no
// time for a trial, and then for one that has. It returns whether a plain grant would have been a
// trial at the start, and whether that last one is.
pub fn trial_after_hurry(
  start: Timeouts,
  kind: Str,
  hurried: [Duration],
  time_left: Duration?,
) -> (Bool, Bool) {
  spec recommended = start.recommend(kind).timeout
  proved require every left in hurried { left <= recommended }
  proved require if time_left is some(left) { left > recommended }
  claim succeeds and if result.0 { result.1 }

  var plain = copy start, fitted = copy start
  was_due = plain.grant(kind).is_trial
  for left in hurried {
    invariant fitted.policy == start.policy and fitted.recommend(kind).timeout == recommended
    invariant if was_due { fitted.trials(kind).is_due(start.policy.trial_share) }

    _ = fitted.grant_within(kind, left) catch _ {}
  }

  (was_due, ask(edit fitted, kind, time_left).is_trial)
}

pub type Step = grant(Text, Duration?) | report(Text, Outcome, Duration) | forget(Text) | restart

// Takes a `:grant` step, which may say how much time its call has left.
fn ask(edit timeouts: Timeouts, kind: Str, time_left: Duration?) -> Grant {
  claim fails == is_refused(time_left, old timeouts.policy)
  claim if succeeds and result.is_trial and result.status is :not_reached {
    result.timeout > timeouts.climb(kind).longest_cutoff
      or result.timeout == timeouts.policy.max
      or time_left == result.timeout
  }

  if time_left is some(left) { timeouts.grant_within(kind, left) } else { timeouts.grant(kind) }
}

spec fn is_refused(time_left: Duration?, policy: Policy) -> Bool {
  time_left is some(left) and left < policy.min
}

spec fn is_grant_of(step: Step, kind: Str, policy: Policy) -> Bool {
  step is :grant(name, time_left) and name == kind and not is_refused(time_left, policy)
}

// How many timeouts were granted for one kind, and how many were longer than the recommended one.
pub data Tally {
  grants: Size,
  long: Size,

  // How many were for a call that had no more time left than the recommended timeout.
  hurried: Size,

  // Whether the kind was forgotten, or got a grant while its timeout was `max`.
  was_interrupted: Bool,
}

// Long trials never exceed their share, whatever is granted, reported, forgotten or restarted.
pub fn tally_from_start(policy: Policy, steps: [Step], kind: Str) -> Tally {
  claim fails == (policy.problem() is not none)
  claim if succeeds {
    result.long * 1_000_000 <= result.grants * policy.trial_share.units
  }

  var timeouts = Timeouts.new(policy)
  tally(edit timeouts, steps, kind)
}

// Nor do they come in bursts. Any stretch of calls has fewer than two trials beyond its share.
pub fn tally(edit timeouts: Timeouts, steps: [Step], kind: Str) -> Tally {
  spec share = old timeouts.policy.trial_share.units
  spec saved = (old timeouts).credit(kind)
  claim result.grants == steps.count(step => is_grant_of(step, kind, old timeouts.policy))
  claim result.long * 1_000_000 <= result.grants * share + saved
  claim result.long * 1_000_000 < result.grants * share + 2_000_000

  // And they do come. Unless it was interrupted, a stretch is fewer than two short of its share of
  // the grants that weren't hurried. A call that gives no time left is never hurried.
  claim result.was_interrupted
    or result.long * 1_000_000 > (result.grants - result.hurried) * share - 2_000_000
  claim result.hurried <= steps.count(step => step is :grant(name, some(_)) and name == kind)

  var grants = 0, long = 0, hurried = 0, was_interrupted = false
  for step in steps {
    invariant timeouts.policy == old timeouts.policy
    invariant long * 1_000_000 + timeouts.credit(kind) <= grants * share + saved
    invariant was_interrupted
      or long * 1_000_000 + timeouts.credit(kind) >= (grants - hurried) * share + saved

    match step {
      :grant(name, time_left) => {
        recommended = timeouts.recommend(name).timeout
        grant = ask(edit timeouts, name, time_left) catch _ { continue }
        if name != kind { continue }
        grants += 1
        if grant.timeout > recommended { long += 1 }
        if time_left is some(left) and left <= recommended { hurried += 1 }
        if recommended == timeouts.policy.max { was_interrupted = true }
      }
      :report(name, outcome, elapsed) => timeouts.report(name, outcome, elapsed) catch _ {}
      :forget(name) => {
        timeouts.forget(name)
        if name == kind { was_interrupted = true }
      }
      :restart => restart(edit timeouts)
    }
  }

  Tally { grants, long, hurried, was_interrupted }
}

// How far one kind's timeouts went, beside how long its calls had been seen to need.
pub data Reach {
  // Each is 0s if there was no such thing.
  highest_rise: Duration,
  longest_finish: Duration,

  // A grant is speculative if it's longer than the first timeout, and than any finish had needed.
  grants: Size,
  speculative: Size,
}

// Only trials look beyond the cutoff. The laws above would let every call wait longer, so long as
// the recommended timeout rose too. But it only rises as far as a finish needed, so however many
// calls hang, only the trials' share wait longer than that.
pub fn reach_from_start(policy: Policy, steps: [Step], kind: Str) -> Reach {
  claim fails == (policy.problem() is not none)
  claim if succeeds { result.highest_rise <= result.longest_finish + 1us }
  claim if succeeds {
    result.speculative * 1_000_000 <= result.grants * policy.trial_share.units
  }

  var timeouts = Timeouts.new(policy)
  var highest_rise = 0s, longest_finish = 0s, grants = 0, speculative = 0
  first = policy.initial else policy.max
  for at, step in steps {
    invariant timeouts.policy == policy and 0 <= speculative <= grants <= at
    invariant highest_rise <= longest_finish + 1us
    invariant timeouts.recommend(kind).timeout <= max(first, longest_finish + 1us)
    invariant speculative * 1_000_000 + timeouts.credit(kind) <= grants * policy.trial_share.units
    invariant every call in timeouts.history(kind) {
      call.outcome is not :finished or call.elapsed <= longest_finish
    }

    match step {
      :grant(name, time_left) => {
        grant = ask(edit timeouts, name, time_left) catch _ { continue }
        if name != kind { continue }
        grants += 1
        if grant.timeout > max(first, longest_finish + 1us) { speculative += 1 }
      }
      :report(name, outcome, elapsed) => {
        before = timeouts.recommend(kind).timeout
        timeouts.report(name, outcome, elapsed) catch _ { continue }
        if name == kind and outcome is :finished { longest_finish = max(longest_finish, elapsed) }
        after = timeouts.recommend(kind).timeout
        if after > before { highest_rise = max(highest_rise, after) }
      }
      :forget(name) => timeouts.forget(name)
      :restart => restart(edit timeouts)
    }
  }

  Reach { highest_rise, longest_finish, grants, speculative }
}

// What a trial was granted, and the time left that it was asked for with.
pub data Trial { length: Duration, time_left: Duration? }

// Trials keep climbing, whatever the window. This reports that one of a kind's calls timed out,
// takes the steps, and returns the kind's next trial. It's none if there's no such trial, or the
// kind didn't stay `:not_reached` until then.
pub fn trial_after_timeout(
  edit timeouts: Timeouts,
  elapsed: Duration,
  steps: [Step],
  kind: Str,
) -> Trial? {
  spec counted = min(elapsed, (old timeouts).climb(kind).wait_limit)
  claim fails == (elapsed < 0s)
  claim if succeeds and result is some(next) {
    next.length > counted or next.length == timeouts.policy.max or next.time_left == next.length
  }

  timeouts.report(kind, :timed_out, elapsed)
  for step in steps {
    invariant if timeouts.recommend(kind).status is :not_reached {
      timeouts.climb(kind).longest_cutoff >= counted
    }

    if timeouts.recommend(kind).status is not :not_reached { return none }
    match step {
      :grant(name, time_left) => {
        grant = ask(edit timeouts, name, time_left) catch _ { continue }
        if name == kind and grant.is_trial { return Trial { length: grant.timeout, time_left } }
      }
      :report(name, outcome, ran) => timeouts.report(name, outcome, ran) catch _ {}
      :forget(name) => timeouts.forget(name)
      :restart => restart(edit timeouts)
    }
  }

  none
}

// A shortened trial never sets back the climb. This asks for a trial, takes the steps `during`
// while it runs out, and then goes on as above. It returns that trial's length and the next trial.
// It's also none if there was no trial, or if while it ran the kind was forgotten or had a shorter
// one that wasn't shortened.
pub fn trial_after_overlap(
  edit timeouts: Timeouts,
  first_time_left: Duration?,
  during: [Step],
  later: [Step],
  kind: Str,
) -> (Duration, Trial)? {
  claim fails == is_refused(first_time_left, old timeouts.policy)
  claim if succeeds and result is some((length, next)) {
    next.length > length or next.length == timeouts.policy.max or next.time_left == next.length
  }

  first = ask(edit timeouts, kind, first_time_left)
  if not first.is_trial { return none }
  for step in during {
    invariant timeouts.climb(kind).wait_limit >= first.timeout

    match step {
      :grant(name, time_left) => {
        var plain = copy timeouts
        grant = ask(edit timeouts, name, time_left) catch _ { continue }
        if name != kind or not grant.is_trial { continue }
        if grant == plain.grant(kind) and grant.timeout < first.timeout { return none }
      }
      :report(name, outcome, ran) => timeouts.report(name, outcome, ran) catch _ {}
      :forget(name) => {
        if name == kind { return none }
        timeouts.forget(name)
      }
      :restart => restart(edit timeouts)
    }
  }

  (first.timeout, try trial_after_timeout(edit timeouts, first.timeout, later, kind))
}
