// What the package answers when it's asked for a timeout.

// What the curve says about a recommended timeout.
pub type Status =
  // It's the shortest timeout within the bounds before which the curve meets the target.
  | on_target

  // The curve first reaches the target at this time, which is `max` or later, so the timeout is
  // `max`.
  | above_max(Duration)

  // The curve never reaches the target, because too many calls were cut off. The timeout is the
  // previous one, or 1us past the slowest call in the window that finished, whichever is longer, up
  // to `max`. Trials get longer each time that one times out.
  | not_reached

  // The window has fewer than `min_calls` that finished or timed out, so the timeout hasn't moved.
  | too_few_calls

pub data Recommendation { timeout: Duration, status: Status }

// The timeout for one call. A trial's is longer than the recommended one, and any other's equals
// it, unless the call has less time left. The status is always that of the recommended one.
pub data Grant { timeout: Duration, is_trial: Bool, status: Status }
