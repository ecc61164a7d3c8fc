// Recommends a timeout for each kind of operation, from how long its past calls ran.
//
//     var timeouts = Timeouts.new(Policy { min: 50ms, max: 10s })
//     grant = timeouts.grant("search")
//     // Make the call with grant.timeout, and then say how it ended:
//     timeouts.report("search", :finished, 120ms)
//
// Report every call, and above all those that were cut off. They show that the operation can take
// longer than it was given, and without them the timeout would keep shrinking.
//
// If a call has a deadline of its own, ask with `timeouts.grant_within("search", time_left)`.
//
// To keep what was learned across a restart, store `timeouts.save()`, and start from
// `Timeouts.restore(policy, save)`.

pub module

must only panic explicitly

import ./answers
import ./calls { Call }
import ./climb { Climb }
import ./curve
import ./envelope
import ./learner { Learner, first_recommendation }
import ./policy as settings
import ./rate
import ./snapshot { SavedKind, SavedPolicy, Snapshot }
import ./trials { TrialBudget }

pub type Grant = answers.Grant
pub type Outcome = calls.Outcome
pub type Point = curve.Point
pub type Policy = settings.Policy
pub type PolicyError = settings.PolicyError
pub type Rate = rate.Rate
pub type Recommendation = answers.Recommendation
pub type SaveError = envelope.SaveError
pub type Status = answers.Status

// The timeouts of any number of kinds of operation, which share a policy and nothing else.
pub type Timeouts { pub readonly policy: Policy, learners: Map<Text, Learner> }
  claim @policy.problem() is none
  claim every _, each_learner in @learners { each_learner.policy == @policy }

// A call was reported to have run for less than no time, as can happen if it's timed by a clock
// that's set back. Time calls with `Clock.monotonic()`.
pub data NegativeElapsed { elapsed: Duration }

pub NegativeElapsed is Shown {
  fn text(self) -> Text { "a call can't have run for {@elapsed}" }
}

// A call has no time left, or less than the policy's `min`, so no timeout within the bounds fits.
pub data TooLittleTime { time_left: Duration, min: Duration }

pub TooLittleTime is Shown {
  fn text(self) -> Text {
    if @time_left <= 0s { return "a call with {@time_left} left has no time to run" }
    "a call with {@time_left} left has no time for the minimum timeout of {@min}"
  }
}

pub fn Timeouts.new(policy: Policy) -> Timeouts fails PolicyError {
  claim fails == (policy.problem() is not none)
  claim if succeeds { result.policy == policy and result.learners.size == 0 }

  if policy.problem() is some(problem) { fail problem }
  Timeouts { policy, learners: Map() }
}

// Returns the timeout for a call that's about to be made, which now and then is a longer trial.
// Ask once for each call, since the trials' share is a share of these grants.
pub fn Timeouts.grant(edit self, kind: Str) -> Grant {
  claim is_right_grant(result, kind, none, old self)
  claim is_counted(result, kind, none, old self, self)

  @learners.get_or_insert_by(kind, () => Learner.new(@policy)).grant()
}

// Like `grant`, for a call that has only this much time left. It gets the same timeout, or its time
// left if that's shorter. If a trial is due, and the time left is no more than the recommended
// timeout, the trial waits for the kind's next call that can use it. Don't make or report a call
// that's refused.
pub fn Timeouts.grant_within(edit self, kind: Str, time_left: Duration) -> Grant
    fails TooLittleTime {
  claim fails == (time_left <= 0s or time_left < @policy.min)
  claim if fails { identical(self, old self) }
  claim if succeeds { result.timeout <= time_left }
  claim if succeeds { is_right_grant(result, kind, time_left, old self) }
  claim if succeeds { is_counted(result, kind, time_left, old self, self) }

  if time_left < @policy.min { fail TooLittleTime { time_left, min: @policy.min } }
  @learners.get_or_insert_by(kind, () => Learner.new(@policy)).grant(time_left)
}

// Records how a call ended and how long it had run, whether or not it was a trial. Calls may be
// reported in any order. This takes time in proportion to the policy's window.
pub fn Timeouts.report(edit self, kind: Str, outcome: Outcome, elapsed: Duration)
    fails NegativeElapsed {
  spec all = (old self).history(kind) + [Call { outcome, elapsed }]
  claim fails == (elapsed < 0s)
  claim if fails { identical(self, old self) } else { @holds(kind) }
  claim if succeeds {
    @history(kind) == if all.size > @policy.window { all[1..] } else { all }
  }

  spec previous = (old self).recommend(kind).timeout
  claim if succeeds {
    learner.follows(@recommend(kind), previous, @history(kind), @policy)
  }

  claim if succeeds {
    @climb(kind) == climb.after_report(
      (old self).climb(kind),
      Call { outcome, elapsed },
      @recommend(kind).status,
    )
  }

  claim @credit(kind) == (old self).credit(kind)
  claim changes_only(kind, old self, self)

  // The timeout only shrinks to one that meets the target, and only rises to let a call finish.
  claim @recommend(kind).timeout >= previous or @recommend(kind).status is :on_target
  claim @recommend(kind).timeout <= previous or any call in @history(kind) {
    call.outcome is :finished and @recommend(kind).timeout <= call.elapsed + 1us
  }

  // Short of the target, only `max` can cut off a call like one that's been seen to finish.
  claim if succeeds and @recommend(kind).status is :not_reached {
    @recommend(kind).timeout == @policy.max or every call in @history(kind) {
      call.outcome is not :finished or call.elapsed < @recommend(kind).timeout
    }
  }

  if elapsed < 0s { fail NegativeElapsed { elapsed } }
  @learners.get_or_insert_by(kind, () => Learner.new(@policy)).report(Call { outcome, elapsed })
}

// Returns the timeout that a call gets if it isn't a trial, and what the curve says about it. This
// is for looking. Calls should use `grant`, or there will be no trials to learn from.
pub fn Timeouts.recommend(self, kind: Str) -> Recommendation {
  claim @policy.min <= result.timeout <= @policy.max
  claim learner.is_honest(result, @sorted(kind), @policy)
  claim if @history(kind).size == 0 { result.timeout == (@policy.initial else @policy.max) }

  @learners.get(kind)?.recommendation else first_recommendation(@policy)
}

// Returns a kind's Kaplan-Meier curve, from its shortest call to its longest. It says nothing about
// the time beyond its last point.
pub fn Timeouts.curve(self, kind: Str) -> List<Point> {
  claim curve.counts_every_call(result, @history(kind))
  claim curve.follows_the_formula(result)
  claim curve.only_rises_at_finishes(result)

  found = @learners.get(kind) else return []
  curve.points(found.window.sorted)
}

// Returns the kinds that are held, in the order of their UTF-8 bytes. A kind is held from its first
// grant or accepted report until it's forgotten.
pub fn Timeouts.kinds(self) -> List<Text> {
  claim every kind: Text { result.has(kind) == @holds(kind) }
  claim every i in 1..result.size { result[i - 1].bytes < result[i].bytes }

  @learners.keys().sorted()
}

// Frees all that's kept for a kind, which then starts again as a new one.
pub fn Timeouts.forget(edit self, kind: Str) {
  claim not @holds(kind)
  claim changes_only(kind, old self, self)

  _ = @learners.swap_remove(kind)
}

// Returns all that's been learned about every kind, as bytes to store and pass to `restore`.
pub fn Timeouts.save(self) -> List<u8> {
  claim envelope.is_intact(result)
  claim any saved: Snapshot { snapshot.spells(result, saved) and describes(saved, self) }

  snapshot.write(@snapshot())
}

fn Timeouts.snapshot(self) -> Snapshot {
  claim describes(result, self)

  var kinds = Map<Text, SavedKind>()
  for kind, each_learner in @learners { kinds[kind] = each_learner.saved() }

  first_timeout = first_recommendation(@policy).timeout
  Snapshot { policy: SavedPolicy { first_timeout, trial_share: @policy.trial_share }, kinds }
}

// Returns timeouts that go on from a save. The policy is checked first, as it is by `new`. It
// needn't be the one that the save was made under, and applies at once.
pub fn Timeouts.restore(policy: Policy, save: [u8]) -> Timeouts fails PolicyError | SaveError {
  claim never panics
  claim terminates
  claim (fails PolicyError) == (policy.problem() is not none)
  claim if succeeds { result.policy == policy and envelope.is_intact(save) }
  claim every saved: Snapshot {
    if policy.problem() is none and snapshot.spells(save, saved) and saved.is_possible() {
      succeeds and goes_on_from(result, saved)
    }
  }

  if policy.problem() is some(problem) { fail problem }
  Timeouts.from_snapshot(policy, snapshot.read(save))
}

fn Timeouts.from_snapshot(policy: Policy, saved: Snapshot) -> Timeouts {
  proved require policy.problem() is none and saved.is_possible()
  claim result.policy == policy and goes_on_from(result, saved)

  var learners = Map<Text, Learner>()
  for kind, saved_kind in saved.kinds {
    learners[kind] = Learner.restore(policy, saved_kind, saved.policy)
  }

  Timeouts { policy, learners }
}

// The claims are written in terms of these definitions, which are never compiled.

internal spec fn Timeouts.holds(self, kind: Str) -> Bool { @learners.has(kind) }

// The calls in a kind's window, oldest first.
internal spec fn Timeouts.history(self, kind: Str) -> [Call] {
  if @learners.get(kind) is some(found) { found.window.arrivals.items() } else { [] }
}

// The same calls, as the curve reads them.
internal spec fn Timeouts.sorted(self, kind: Str) -> [Call] {
  if @learners.get(kind) is some(found) { found.window.sorted } else { [] }
}

// The millionths of a trial that a kind has earned and not spent.
internal spec fn Timeouts.credit(self, kind: Str) -> Int {
  if @learners.get(kind) is some(found) { found.trials.credit } else { 0 }
}

// When a kind's trials fall due.
internal spec fn Timeouts.trials(self, kind: Str) -> TrialBudget {
  if @learners.get(kind) is some(found) { found.trials } else { TrialBudget.new() }
}

// How long a kind's trials are.
internal spec fn Timeouts.climb(self, kind: Str) -> Climb {
  if @learners.get(kind) is some(found) { found.climb } else { Climb.new() }
}

// Whether a grant is within the bounds, and is either a trial of the right length or the
// recommended timeout, shortened to any time left.
internal spec fn is_right_grant(
  grant: Grant,
  kind: Str,
  time_left: Duration?,
  before: Timeouts,
) -> Bool {
  policy = before.policy
  recommended = before.recommend(kind)
  policy.min <= grant.timeout <= policy.max
    and grant.status == recommended.status
    and if grant.is_trial {
      // No trial is spent on a call that can't see beyond the recommended timeout.
      grant.timeout > recommended.timeout
        and climb.is_trial_length(grant.timeout, before.climb(kind), recommended, policy, time_left)
    } else {
      grant.timeout == min(recommended.timeout, time_left else policy.max)
    }
}

// Whether a grant has counted toward its kind's trials and its climb, and changed nothing else.
// It gets a trial that's due, and keeps the share that it earns, unless max or the time left has no
// room for a trial.
internal spec fn is_counted(
  grant: Grant,
  kind: Str,
  time_left: Duration?,
  before: Timeouts,
  after: Timeouts,
) -> Bool {
  policy = before.policy
  recommended = before.recommend(kind)
  has_room = recommended.timeout < min(time_left else policy.max, policy.max)
  spent = if grant.is_trial { 1_000_000 } else { 0 }
  balance = before.credit(kind) + policy.trial_share.units - spent
  grant.is_trial == (has_room and before.trials(kind).is_due(policy.trial_share))
    and (if has_room { after.credit(kind) == balance } else { after.credit(kind) <= balance })
    and after.climb(kind) == climb.after_grant(before.climb(kind), grant, recommended, policy)
    and after.recommend(kind) == recommended
    and after.history(kind) == before.history(kind)
    and after.holds(kind)
    and changes_only(kind, before, after)
}

spec fn describes(saved: Snapshot, timeouts: Timeouts) -> Bool {
  saved.policy.first_timeout == (timeouts.policy.initial else timeouts.policy.max)
    and saved.policy.trial_share == timeouts.policy.trial_share
    and every kind: Text {
      match (timeouts.learners.get(kind), saved.kinds.get(kind)) {
        (some(found), some(saved_kind)) => learner.is_saved_as(found, saved_kind)
        (none, none) => true
        else => false
      }
    }
}

spec fn goes_on_from(timeouts: Timeouts, saved: Snapshot) -> Bool {
  every kind: Text {
    match (timeouts.learners.get(kind), saved.kinds.get(kind)) {
      (some(found), some(saved_kind)) => learner.goes_on_from(found, saved_kind, saved.policy)
      (none, none) => true
      else => false
    }
  }
}

spec fn changes_only(kind: Str, before: Timeouts, after: Timeouts) -> Bool {
  after.policy == before.policy and every other: Text {
    other == kind or identical(after.learners.get(other), before.learners.get(other))
  }
}
