// Learns the timeout for one kind of operation.

import ./calls { Call, is_in_order }
import ./curve { is_first_to_reach, time_to_reach }
import ./policy { Policy }
import ./rate { million }
import ./snapshot { SavedKind, SavedPolicy }
import ./trials { TrialBudget }
import ./window { Window }

// A deadline cuts off a call that ties with it, so a timeout has to be this much longer than the
// calls that it should let finish.
const tick = 1us

// What the curve says about a recommended timeout.
pub type Status =
  // It's the shortest timeout within the bounds before which the curve meets the target.
  | on_target

  // The curve first reaches the target at this time, which is `max` or later, so the timeout is
  // `max`.
  | above_max(Duration)

  // The curve never reaches the target, because too many calls were cut off. The timeout is the
  // previous one, or 1us past the slowest call in the window that finished, whichever is longer, up
  // to `max`. Trials get longer each time that one times out.
  | not_reached

  // The window has fewer than `min_calls` that finished or timed out, so the timeout hasn't moved.
  | too_few_calls

pub data Recommendation { timeout: Duration, status: Status }

// The timeout for one call. A trial's is longer than the recommended one, and any other's equals
// it, unless the call has less time left. The status is always that of the recommended one.
pub data Grant { timeout: Duration, is_trial: Bool, status: Status }

pub type Learner {
  pub readonly policy: Policy,
  pub readonly window: Window,
  pub readonly recommendation: Recommendation,
  pub readonly trials: TrialBudget,

  // The most that a reported wait counts for in the climb, or 0s before the first trial. Each trial
  // sets it to its own length, but one that's shortened never lowers it.
  pub readonly wait_limit: Duration = 0s,

  // The longest wait that was cut off since the kind was last on target, for trials to climb from.
  // It's kept apart from the window, which may turn over between one trial and the next.
  pub readonly longest_cutoff: Duration = 0s,
}
  claim @policy.problem() is none
  claim @policy.min <= @recommendation.timeout <= @policy.max
  claim is_honest(@recommendation, @window.sorted, @policy)
  claim if @window.arrivals.size == 0 { @recommendation == first_recommendation(@policy) }

  // So a restore under the same policy has nothing to drop, raise or clear.
  claim @window.arrivals.size <= @policy.window
  claim follows(@recommendation, @recommendation.timeout, @window.arrivals.items(), @policy)
  claim if @recommendation.status is :on_target { @longest_cutoff == 0s }

pub fn Learner.new(policy: Policy) -> Learner {
  proved require policy.problem() is none
  claim result.policy == policy and result.window.arrivals.size == 0 and result.trials.credit == 0
  claim result.recommendation == first_recommendation(policy) and result.wait_limit == 0s
  claim result.longest_cutoff == 0s

  recommendation = first_recommendation(policy)
  Learner { policy, window: Window.new(), recommendation, trials: TrialBudget.new() }
}

pub fn first_recommendation(policy: Policy) -> Recommendation {
  claim result.status is :too_few_calls
  claim result.timeout == if policy.initial is some(initial) { initial } else { policy.max }

  Recommendation { timeout: policy.initial else policy.max, status: :too_few_calls }
}

pub fn Learner.saved(self) -> SavedKind {
  claim is_saved_as(self, result)

  SavedKind {
    calls: (copy @window.arrivals).into_list(),
    timeout: @recommendation.timeout,
    trials: @trials.saved(),
    wait_limit: @wait_limit,
    longest_cutoff: @longest_cutoff,
  }
}

// Goes on from what was saved under the policy `before`, which may differ from this one.
pub fn Learner.restore(policy: Policy, saved: SavedKind, before: SavedPolicy) -> Learner {
  proved require policy.problem() is none
  proved require saved.calls.size > 0 or saved.timeout == before.first_timeout
  claim result.policy == policy and goes_on_from(result, saved, before)

  window = Window.of(saved.calls.last_items(policy.window))

  // A kind that's still at its first timeout takes the new one, so `initial` can free it from max.
  previous = if saved.timeout == before.first_timeout {
    first_recommendation(policy).timeout
  } else {
    saved.timeout.clamp(policy.min, policy.max)
  }

  recommendation = recommend(window.sorted, policy, previous)
  has_same_share = policy.trial_share == before.trial_share
  Learner {
    policy,
    window,
    recommendation,
    trials: if has_same_share { TrialBudget.restore(saved.trials) } else { TrialBudget.new() },
    wait_limit: saved.wait_limit,
    longest_cutoff: if recommendation.status is :on_target { 0s } else { saved.longest_cutoff },
  }
}

pub fn Learner.grant(edit self, time_left: Duration? = none) -> Grant {
  spec limit = min(time_left else (old @policy.max), old @policy.max)
  claim identical(self, Learner { ..old self, trials: @trials, wait_limit: @wait_limit })
  claim @wait_limit
    == limit_after(result, @recommendation, @longest_cutoff, @policy, old @wait_limit)
  claim min(@recommendation.timeout, limit) <= result.timeout <= limit
  claim result.is_trial == (result.timeout > @recommendation.timeout)
  claim result.status == @recommendation.status
  claim if result.is_trial {
    is_trial_length(result.timeout, @recommendation, @longest_cutoff, @policy, time_left)
  }

  // A trial is paid for out of the share, and the share is only left unused if there's no room for
  // one.
  spec earned = old @trials.credit + old @policy.trial_share.units
  claim @trials.credit + (if result.is_trial { million } else { 0 }) <= earned
  claim if @recommendation.timeout < limit {
    @trials.credit + (if result.is_trial { million } else { 0 }) == earned
  }

  Recommendation { timeout, status } = @recommendation
  longest = min(time_left else @policy.max, @policy.max)

  // A trial that this call has no time for waits for the next.
  if longest <= timeout < @policy.max and @trials.is_due(@policy.trial_share) {
    @trials.keep_waiting(@policy.trial_share)
    return Grant { timeout: longest, is_trial: false, status }
  }

  // A trial that falls due at max is dropped. Saving it would bring a burst of trials later.
  is_trial = @trials.spend_if_due(@policy.trial_share) and timeout < @policy.max
  if not is_trial {
    return Grant { timeout: min(timeout, longest), is_trial, status }
  }

  base = if status is :not_reached { max(timeout, @longest_cutoff) } else { timeout }
  whole = min(base * @policy.trial_factor, @policy.max)
  length = min(whole, longest)

  // A longer trial may still be running, and a short deadline is no reason to count it for less.
  @wait_limit = if length < whole { max(@wait_limit, length) } else { length }
  Grant { timeout: length, is_trial, status }
}

pub fn Learner.report(edit self, call: Call) {
  spec all = old @window.arrivals.items() + [call]
  claim @window.arrivals.items() == if all.size > @policy.window { all[1..] } else { all }
  claim @policy == old @policy and @trials == old @trials and @wait_limit == old @wait_limit
  spec previous = old @recommendation.timeout
  claim follows(@recommendation, previous, @window.arrivals.items(), @policy)
  claim @longest_cutoff
    == cutoff_after(call, @recommendation.status, old @longest_cutoff, @wait_limit)

  // The timeout only shrinks to one that meets the target.
  claim @recommendation.timeout >= previous or @recommendation.status is :on_target

  @window.add(call, @policy.window)
  @recommendation = recommend(@window.sorted, @policy, @recommendation.timeout)
  if @recommendation.status is :on_target {
    @longest_cutoff = 0s
  } else if call.outcome is not :finished {
    // A call that's reported late mustn't make the next trial skip ahead.
    @longest_cutoff = max(@longest_cutoff, min(call.elapsed, @wait_limit))
  }
}

fn recommend(calls: [Call], policy: Policy, previous: Duration) -> Recommendation {
  proved require policy.problem() is none and policy.min <= previous <= policy.max
  proved require is_in_order(calls)
  claim policy.min <= result.timeout <= policy.max
  claim is_honest(result, calls, policy) and follows(result, previous, calls, policy)
  claim result.timeout >= previous or result.status is :on_target

  if calls.count(call => call.outcome is not :canceled) < policy.min_calls {
    return Recommendation { timeout: previous, status: :too_few_calls }
  }

  needed = time_to_reach(calls, policy.target) else {
    // A wait that was cut off doesn't show that a longer one would have finished, so only a finish
    // raises the timeout. Nor is it a reason to come down, since its caller may have left early.
    timeout = time_for_every_finish(calls).clamp(previous, policy.max)
    return Recommendation { timeout, status: :not_reached }
  }

  if needed >= policy.max {
    return Recommendation { timeout: policy.max, status: :above_max(needed) }
  }

  Recommendation { timeout: max(needed + tick, policy.min), status: :on_target }
}

// Returns the shortest timeout that all the finished calls would beat, or 0s if there are none.
fn time_for_every_finish(calls: [Call]) -> Duration {
  proved require is_in_order(calls)
  claim every call in calls {
    call.outcome is not :finished or result >= call.elapsed + 1us
  }

  claim result == 0s
    or any call in calls { call.outcome is :finished and result == call.elapsed + 1us }

  slowest = calls.find_last_where(call => call.outcome is :finished) else return 0s
  calls[slowest].elapsed + tick
}

// Whether a recommendation has the status that these calls give it, and the timeout that goes with
// that status.
pub spec fn is_honest(recommendation: Recommendation, calls: [Call], policy: Policy) -> Bool {
  timeout = recommendation.timeout
  has_enough = calls.count(call => call.outcome is not :canceled) >= policy.min_calls
  match recommendation.status {
    :too_few_calls => not has_enough
    :not_reached => has_enough and is_first_to_reach(calls, policy.target, none)
    :above_max(needed) => has_enough
      and is_first_to_reach(calls, policy.target, needed)
      and needed >= policy.max
      and timeout == policy.max
    :on_target => has_enough and any call in calls {
      call.outcome is :finished
        and is_first_to_reach(calls, policy.target, call.elapsed)
        and call.elapsed < policy.max
        and timeout == max(call.elapsed + 1us, policy.min)
    }
  }
}

// Whether a recommendation has the timeout that follows from the previous one, for the two statuses
// with which the curve gives no time. The calls may be in any order.
pub spec fn follows(
  next: Recommendation,
  previous: Duration,
  calls: [Call],
  policy: Policy,
) -> Bool {
  timeout = next.timeout
  match next.status {
    :too_few_calls => timeout == previous
    :not_reached => timeout >= previous
      and every call in calls {
        call.outcome is not :finished or timeout >= min(call.elapsed + 1us, policy.max)
      }
      and (timeout == previous or any call in calls {
        call.outcome is :finished and timeout == min(call.elapsed + 1us, policy.max)
      })
    :on_target | :above_max(_) => true
  }
}

pub spec fn is_saved_as(learner: Learner, saved: SavedKind) -> Bool {
  saved.calls == learner.window.arrivals.items()
    and saved.timeout == learner.recommendation.timeout
    and trials.is_saved_as(learner.trials, saved.trials)
    and saved.wait_limit == learner.wait_limit
    and saved.longest_cutoff == learner.longest_cutoff
}

// Whether a learner has just what its own policy keeps of a kind that was saved under `before`.
pub spec fn goes_on_from(learner: Learner, saved: SavedKind, before: SavedPolicy) -> Bool {
  policy = learner.policy
  calls = learner.window.arrivals.items()
  previous = if saved.timeout == before.first_timeout {
    policy.initial else policy.max
  } else {
    min(max(saved.timeout, policy.min), policy.max)
  }

  calls == saved.calls[max(saved.calls.size - max(policy.window, 0), 0)..]
    and follows(learner.recommendation, previous, calls, policy)
    and learner.wait_limit == saved.wait_limit
    and learner.longest_cutoff
      == (if learner.recommendation.status is :on_target { 0s } else { saved.longest_cutoff })
    and if policy.trial_share == before.trial_share {
      trials.is_saved_as(learner.trials, saved.trials)
    } else {
      learner.trials == TrialBudget.new()
    }
}

// The wait that trials climb from, once a report of this call has left the kind with this status.
pub spec fn cutoff_after(
  call: Call,
  status: Status,
  before: Duration,
  wait_limit: Duration,
) -> Duration {
  if status is :on_target { return 0s }
  match call.outcome {
    :finished => before
    :timed_out | :canceled => max(before, min(call.elapsed, wait_limit))
  }
}

// The most that a wait counts for, once this has been granted.
pub spec fn limit_after(
  grant: Grant,
  recommended: Recommendation,
  longest_cutoff: Duration,
  policy: Policy,
  before: Duration,
) -> Duration {
  if not grant.is_trial { return before }
  is_whole = is_trial_length(grant.timeout, recommended, longest_cutoff, policy, none)
  if is_whole or grant.timeout > before { grant.timeout } else { before }
}

// Whether a trial is `trial_factor` times the recommended timeout, up to `max` and the time left.
// While the curve doesn't reach the target, a longer cutoff takes the recommended timeout's place.
pub spec fn is_trial_length(
  trial: Duration,
  recommended: Recommendation,
  longest_cutoff: Duration,
  policy: Policy,
  time_left: Duration?,
) -> Bool {
  climbs = recommended.status is :not_reached and longest_cutoff > recommended.timeout
  base = if climbs { longest_cutoff } else { recommended.timeout }
  whole = min(base.micros() * policy.trial_factor, policy.max.micros())
  trial.micros() == if time_left is some(left) { min(whole, left.micros()) } else { whole }
}
