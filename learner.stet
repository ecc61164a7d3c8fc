// Learns the timeout for one kind of operation.

import ./answers { Grant, Recommendation }
import ./calls { Call, is_in_order }
import ./climb { Climb }
import ./curve { is_first_to_reach, time_to_reach }
import ./policy { Policy }
import ./rate { million }
import ./snapshot { SavedKind, SavedPolicy }
import ./trials { TrialBudget }
import ./window { Window }

// A deadline cuts off a call that ties with it, so a timeout has to be this much longer than the
// calls that it should let finish.
const tick = 1us

pub type Learner {
  pub readonly policy: Policy,
  pub readonly window: Window,
  pub readonly recommendation: Recommendation,
  pub readonly trials: TrialBudget,
  pub readonly climb: Climb,
}
  claim @policy.problem() is none
  claim @policy.min <= @recommendation.timeout <= @policy.max
  claim is_honest(@recommendation, @window.sorted, @policy)
  claim if @window.arrivals.size == 0 { @recommendation == first_recommendation(@policy) }

  // So a restore under the same policy has nothing to drop, raise or clear.
  claim @window.arrivals.size <= @policy.window
  claim follows(@recommendation, @recommendation.timeout, @window.arrivals.items(), @policy)
  claim if @recommendation.status is :on_target { @climb.longest_cutoff == 0s }

pub fn Learner.new(policy: Policy) -> Learner {
  proved require policy.problem() is none
  claim result.policy == policy and result.window.arrivals.size == 0 and result.trials.credit == 0
  claim result.recommendation == first_recommendation(policy)
  claim result.climb.wait_limit == 0s and result.climb.longest_cutoff == 0s

  recommendation = first_recommendation(policy)
  Learner {
    policy,
    window: Window.new(),
    recommendation,
    trials: TrialBudget.new(),
    climb: Climb.new(),
  }
}

pub fn first_recommendation(policy: Policy) -> Recommendation {
  claim result.status is :too_few_calls
  claim result.timeout == if policy.initial is some(initial) { initial } else { policy.max }

  Recommendation { timeout: policy.initial else policy.max, status: :too_few_calls }
}

pub fn Learner.saved(self) -> SavedKind {
  claim is_saved_as(self, result)

  SavedKind {
    calls: (copy @window.arrivals).into_list(),
    timeout: @recommendation.timeout,
    trials: @trials.saved(),
    wait_limit: @climb.wait_limit,
    longest_cutoff: @climb.longest_cutoff,
  }
}

// Goes on from what was saved under the policy `before`, which may differ from this one.
pub fn Learner.restore(policy: Policy, saved: SavedKind, before: SavedPolicy) -> Learner {
  proved require policy.problem() is none
  proved require saved.calls.size > 0 or saved.timeout == before.first_timeout
  claim result.policy == policy and goes_on_from(result, saved, before)

  window = Window.of(saved.calls.last_items(policy.window))

  // A kind that's still at its first timeout takes the new one, so `initial` can free it from max.
  previous = if saved.timeout == before.first_timeout {
    first_recommendation(policy).timeout
  } else {
    saved.timeout.clamp(policy.min, policy.max)
  }

  recommendation = recommend(window.sorted, policy, previous)
  has_same_share = policy.trial_share == before.trial_share
  Learner {
    policy,
    window,
    recommendation,
    trials: if has_same_share { TrialBudget.restore(saved.trials) } else { TrialBudget.new() },
    climb: Climb.restore(saved, recommendation.status),
  }
}

pub fn Learner.grant(edit self, time_left: Duration? = none) -> Grant {
  spec limit = min(time_left else (old @policy.max), old @policy.max)
  claim identical(self, Learner { ..old self, trials: @trials, climb: @climb })
  claim @climb == climb.after_grant(old @climb, result, @recommendation, @policy)
  claim min(@recommendation.timeout, limit) <= result.timeout <= limit
  claim result.is_trial == (result.timeout > @recommendation.timeout)
  claim result.status == @recommendation.status
  claim if result.is_trial {
    climb.is_trial_length(result.timeout, old @climb, @recommendation, @policy, time_left)
  }

  // A trial is paid for out of the share, and the share is only left unused if there's no room for
  // one.
  spec earned = old @trials.credit + old @policy.trial_share.units
  claim @trials.credit + (if result.is_trial { million } else { 0 }) <= earned
  claim if @recommendation.timeout < limit {
    @trials.credit + (if result.is_trial { million } else { 0 }) == earned
  }

  status = @recommendation.status
  if not @count_toward_trial(time_left) {
    return Grant { timeout: fit(@recommendation.timeout, time_left), is_trial: false, status }
  }

  full_length = @climb.trial_length(@recommendation, @policy)
  timeout = fit(full_length, time_left)
  @climb.count_trial(timeout, is_shortened: timeout < full_length)
  Grant { timeout, is_trial: true, status }
}

// Shortens a timeout to its call's time left, if there is one.
fn fit(timeout: Duration, time_left: Duration?) -> Duration {
  if time_left is some(left) { min(timeout, left) } else { timeout }
}

// Counts a call toward the trials' share, and returns whether it gets a trial.
fn Learner.count_toward_trial(edit self, time_left: Duration?) -> Bool {
  share = @policy.trial_share
  recommended = @recommendation.timeout

  // A trial that falls due at max is dropped. Saving it would bring a burst of trials later.
  if recommended == @policy.max {
    _ = @trials.spend_if_due(share)
    return false
  }

  // A trial that this call has no time for waits for the next call that has.
  if time_left is some(left) and left <= recommended and @trials.is_due(share) {
    @trials.keep_waiting(share)
    return false
  }

  @trials.spend_if_due(share)
}

pub fn Learner.report(edit self, call: Call) {
  spec all = old @window.arrivals.items() + [call]
  claim @window.arrivals.items() == if all.size > @policy.window { all[1..] } else { all }
  claim @policy == old @policy and @trials == old @trials
  spec previous = old @recommendation.timeout
  claim follows(@recommendation, previous, @window.arrivals.items(), @policy)
  claim @climb == climb.after_report(old @climb, call, @recommendation.status)

  // The timeout only shrinks to one that meets the target.
  claim @recommendation.timeout >= previous or @recommendation.status is :on_target

  @window.add(call, @policy.window)
  @recommendation = recommend(@window.sorted, @policy, @recommendation.timeout)
  @climb.count_report(call, @recommendation.status)
}

fn recommend(calls: [Call], policy: Policy, previous: Duration) -> Recommendation {
  proved require policy.problem() is none and policy.min <= previous <= policy.max
  proved require is_in_order(calls)
  claim policy.min <= result.timeout <= policy.max
  claim is_honest(result, calls, policy) and follows(result, previous, calls, policy)
  claim result.timeout >= previous or result.status is :on_target

  if calls.count(call => call.outcome is not :canceled) < policy.min_calls {
    return Recommendation { timeout: previous, status: :too_few_calls }
  }

  needed = time_to_reach(calls, policy.target) else {
    // A wait that was cut off doesn't show that a longer one would have finished, so only a finish
    // raises the timeout. Nor is it a reason to come down, since its caller may have left early.
    timeout = time_for_every_finish(calls).clamp(previous, policy.max)
    return Recommendation { timeout, status: :not_reached }
  }

  if needed >= policy.max {
    return Recommendation { timeout: policy.max, status: :above_max(needed) }
  }

  Recommendation { timeout: max(needed + tick, policy.min), status: :on_target }
}

// Returns the shortest timeout that all the finished calls would beat, or 0s if there are none.
fn time_for_every_finish(calls: [Call]) -> Duration {
  proved require is_in_order(calls)
  claim every call in calls {
    call.outcome is not :finished or result >= call.elapsed + 1us
  }

  claim result == 0s
    or any call in calls { call.outcome is :finished and result == call.elapsed + 1us }

  slowest = calls.find_last_where(call => call.outcome is :finished) else return 0s
  calls[slowest].elapsed + tick
}

// Whether a recommendation has the status that these calls give it, and the timeout that goes with
// that status.
pub spec fn is_honest(recommendation: Recommendation, calls: [Call], policy: Policy) -> Bool {
  timeout = recommendation.timeout
  has_enough = calls.count(call => call.outcome is not :canceled) >= policy.min_calls
  match recommendation.status {
    :too_few_calls => not has_enough
    :not_reached => has_enough and is_first_to_reach(calls, policy.target, none)
    :above_max(needed) => has_enough
      and is_first_to_reach(calls, policy.target, needed)
      and needed >= policy.max
      and timeout == policy.max
    :on_target => has_enough and any call in calls {
      call.outcome is :finished
        and is_first_to_reach(calls, policy.target, call.elapsed)
        and call.elapsed < policy.max
        and timeout == max(call.elapsed + 1us, policy.min)
    }
  }
}

// Whether a recommendation has the timeout that follows from the previous one, for the two statuses
// with which the curve gives no time. The calls may be in any order.
pub spec fn follows(
  next: Recommendation,
  previous: Duration,
  calls: [Call],
  policy: Policy,
) -> Bool {
  timeout = next.timeout
  match next.status {
    :too_few_calls => timeout == previous
    :not_reached => timeout >= previous
      and every call in calls {
        call.outcome is not :finished or timeout >= min(call.elapsed + 1us, policy.max)
      }
      and (timeout == previous or any call in calls {
        call.outcome is :finished and timeout == min(call.elapsed + 1us, policy.max)
      })
    :on_target | :above_max(_) => true
  }
}

pub spec fn is_saved_as(learner: Learner, saved: SavedKind) -> Bool {
  saved.calls == learner.window.arrivals.items()
    and saved.timeout == learner.recommendation.timeout
    and trials.is_saved_as(learner.trials, saved.trials)
    and saved.wait_limit == learner.climb.wait_limit
    and saved.longest_cutoff == learner.climb.longest_cutoff
}

// Whether a learner has just what its own policy keeps of a kind that was saved under `before`.
pub spec fn goes_on_from(learner: Learner, saved: SavedKind, before: SavedPolicy) -> Bool {
  policy = learner.policy
  calls = learner.window.arrivals.items()
  previous = if saved.timeout == before.first_timeout {
    policy.initial else policy.max
  } else {
    min(max(saved.timeout, policy.min), policy.max)
  }

  calls == saved.calls[max(saved.calls.size - max(policy.window, 0), 0)..]
    and follows(learner.recommendation, previous, calls, policy)
    and learner.climb == climb.after_restore(saved, learner.recommendation.status)
    and if policy.trial_share == before.trial_share {
      trials.is_saved_as(learner.trials, saved.trials)
    } else {
      learner.trials == TrialBudget.new()
    }
}
