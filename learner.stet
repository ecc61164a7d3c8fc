// Learns the timeout for one kind of operation.

import ./calls { Call, is_in_order }
import ./curve { is_first_to_reach, million, time_to_reach }
import ./policy { Policy }
import ./trials { TrialBudget }
import ./window { Window }

// A deadline cuts off a call that ties with it, so a timeout has to be this much longer than the
// calls that it should let finish.
const tick = 1us

// What the curve says about a recommended timeout.
pub type Status =
  // It's the shortest timeout within the bounds before which the curve meets the target.
  | on_target

  // The curve first reaches the target at this time, which is `max` or later, so the timeout is
  // `max`.
  | above_max(Duration)

  // The curve never reaches the target, because too many calls were cut off. The timeout is the
  // previous one or the longest wait in the window, whichever is longer, up to `max`. A wait that
  // was cut off counts for no more than the latest trial, and one that finished for 1us more.
  | not_reached

  // The window has fewer than `min_calls` that finished or timed out, so the timeout hasn't moved.
  | too_few_calls

pub data Recommendation { timeout: Duration, status: Status }

// The timeout for one call. A trial's is longer than the recommended one, and any other's equals
// it. The status is always that of the recommended one.
pub data Grant { timeout: Duration, is_trial: Bool, status: Status }

pub type Learner {
  pub readonly policy: Policy,
  pub readonly window: Window,
  pub readonly recommendation: Recommendation,
  pub readonly trials: TrialBudget,
  pub readonly latest_trial: Duration = 0s,  // Its length, or 0s before the first.
}
  claim @policy.problem() is none
  claim @policy.min <= @recommendation.timeout <= @policy.max
  claim is_honest(@recommendation, @window.sorted, @policy)
  claim if @window.arrivals.size == 0 { @recommendation == first_recommendation(@policy) }

pub fn Learner.new(policy: Policy) -> Learner {
  proved require policy.problem() is none
  claim result.policy == policy and result.window.arrivals.size == 0 and result.trials.credit == 0
  claim result.recommendation == first_recommendation(policy) and result.latest_trial == 0s

  recommendation = first_recommendation(policy)
  Learner { policy, window: Window.new(), recommendation, trials: TrialBudget.new() }
}

pub fn first_recommendation(policy: Policy) -> Recommendation {
  claim result.status is :too_few_calls
  claim result.timeout == if policy.initial is some(initial) { initial } else { policy.max }

  Recommendation { timeout: policy.initial else policy.max, status: :too_few_calls }
}

pub fn Learner.grant(edit self) -> Grant {
  claim identical(self, Learner { ..old self, trials: @trials, latest_trial: @latest_trial })
  claim @latest_trial == if result.is_trial { result.timeout } else { old @latest_trial }
  claim @recommendation.timeout <= result.timeout <= @policy.max
  claim result.is_trial == (result.timeout > @recommendation.timeout)
  claim result.status == @recommendation.status
  claim if result.is_trial {
    is_trial_length(result.timeout, @recommendation.timeout, @policy)
  }

  // A trial is paid for out of the share, and the share is only left unused at max.
  spec earned = old @trials.credit + old @policy.trial_share.units
  claim @trials.credit + (if result.is_trial { million } else { 0 }) <= earned
  claim if @recommendation.timeout < @policy.max {
    @trials.credit + (if result.is_trial { million } else { 0 }) == earned
  }

  Recommendation { timeout, status } = @recommendation

  // A trial that falls due at max is dropped. Saving it would bring a burst of trials later.
  is_trial = @trials.next_is_trial(@policy.trial_share) and timeout < @policy.max
  if not is_trial { return Grant { timeout, is_trial, status } }
  @latest_trial = min(timeout * @policy.trial_factor, @policy.max)
  Grant { timeout: @latest_trial, is_trial, status }
}

pub fn Learner.report(edit self, call: Call) {
  spec all = old @window.arrivals.items() + [call]
  claim @window.arrivals.items() == if all.size > @policy.window { all[1..] } else { all }
  claim @policy == old @policy and @trials == old @trials and @latest_trial == old @latest_trial
  spec previous = old @recommendation.timeout
  claim follows(@recommendation, previous, @latest_trial, @window.arrivals.items(), @policy)

  // The timeout only shrinks to one that meets the target.
  claim @recommendation.timeout >= previous or @recommendation.status is :on_target

  @window.add(call, @policy.window)
  @recommendation = recommend(@window.sorted, @policy, @recommendation.timeout, @latest_trial)
}

fn recommend(
  calls: [Call],
  policy: Policy,
  previous: Duration,
  latest_trial: Duration,
) -> Recommendation {
  proved require policy.problem() is none and policy.min <= previous <= policy.max
  proved require is_in_order(calls)
  claim policy.min <= result.timeout <= policy.max
  claim is_honest(result, calls, policy) and follows(result, previous, latest_trial, calls, policy)
  claim result.timeout >= previous or result.status is :on_target

  if calls.count(call => call.outcome is not :canceled) < policy.min_calls {
    return Recommendation { timeout: previous, status: :too_few_calls }
  }

  needed = time_to_reach(calls, policy.target) else {
    // The target needs at least the longest wait. That's no reason to come down to it, since
    // callers that cancel early say nothing about how long is enough.
    longest = longest_wait(calls, latest_trial)
    return Recommendation { timeout: longest.clamp(previous, policy.max), status: :not_reached }
  }

  if needed >= policy.max {
    return Recommendation { timeout: policy.max, status: :above_max(needed) }
  }

  Recommendation { timeout: max(needed + tick, policy.min), status: :on_target }
}

// A call that's cut off is measured a little over its timeout. If that could raise the timeout,
// every call would wait longer than the last, whatever share of trials was allowed. So such a wait
// counts for no more than the latest trial.
fn longest_wait(calls: [Call], latest_trial: Duration) -> Duration {
  proved require calls.size > 0 and is_in_order(calls)
  claim every call in calls { result >= wait_of(call, latest_trial) }
  claim any call in calls { result == wait_of(call, latest_trial) }

  tried = min(calls[calls.size - 1].elapsed, latest_trial)
  slowest = calls.find_last_where(call => call.outcome is :finished) else return tried
  max(tried, calls[slowest].elapsed + tick)
}

// Whether a recommendation has the status that these calls give it, and the timeout that goes with
// that status.
pub spec fn is_honest(recommendation: Recommendation, calls: [Call], policy: Policy) -> Bool {
  timeout = recommendation.timeout
  has_enough = calls.count(call => call.outcome is not :canceled) >= policy.min_calls
  match recommendation.status {
    :too_few_calls => not has_enough
    :not_reached => has_enough and is_first_to_reach(calls, policy.target, none)
    :above_max(needed) => has_enough
      and is_first_to_reach(calls, policy.target, needed)
      and needed >= policy.max
      and timeout == policy.max
    :on_target => has_enough and any call in calls {
      call.outcome is :finished
        and is_first_to_reach(calls, policy.target, call.elapsed)
        and call.elapsed < policy.max
        and timeout == max(call.elapsed + 1us, policy.min)
    }
  }
}

// Whether a recommendation has the timeout that follows from the previous one, for the two statuses
// with which the curve gives no time. The calls may be in any order.
pub spec fn follows(
  next: Recommendation,
  previous: Duration,
  latest_trial: Duration,
  calls: [Call],
  policy: Policy,
) -> Bool {
  timeout = next.timeout
  match next.status {
    :too_few_calls => timeout == previous
    :not_reached => timeout >= previous
      and every call in calls { timeout >= min(wait_of(call, latest_trial), policy.max) }
      and (timeout == previous
        or any call in calls { timeout == min(wait_of(call, latest_trial), policy.max) })
    :on_target | :above_max(_) => true
  }
}

// The time that a call counts for, when the curve doesn't reach the target.
spec fn wait_of(call: Call, latest_trial: Duration) -> Duration {
  if call.outcome is :finished { call.elapsed + 1us } else { min(call.elapsed, latest_trial) }
}

// Whether a trial is `trial_factor` times the recommended timeout, or `max` if that's shorter.
pub spec fn is_trial_length(trial: Duration, recommended: Duration, policy: Policy) -> Bool {
  trial.micros() == min(recommended.micros() * policy.trial_factor, policy.max.micros())
}
