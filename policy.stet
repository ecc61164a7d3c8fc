// The user's settings.

import ./rate { Rate }

pub data Policy {
  // Every timeout is within these bounds, even a trial's.
  min: Duration,
  max: Duration,

  // The share of calls that should finish before their timeout.
  target: Rate = 0.99,

  // The timeout until there's something to learn from. If it's none, that's `max`.
  initial: Duration? = none,

  // The largest share of a kind's calls that may get a long trial.
  trial_share: Rate = 0.05,

  // A trial gets this many times the recommended timeout, up to `max`. While the curve doesn't
  // reach the target, trials also climb by this factor each time that one times out.
  trial_factor: Int = 2,

  // The curve is built from this many of a kind's latest calls.
  window: Int = 1000,

  // The curve isn't used until this many calls in the window finished or timed out. Canceled calls
  // don't count toward it, since they may have ended too soon to show anything.
  min_calls: Int = 100,
}

// Says which setting of a Policy was refused.
pub table PolicyError | reason: Str {
  min                 | "min must be above zero"
  max                 | "max must be at least min"
  target              | "target must be above zero"
  initial             | "initial must be from min to max"
  trial_factor        | "trial_factor must be at least 2"
  min_calls           | "min_calls must be at least 1"
  window              | "window must be at least min_calls"
}

pub PolicyError is Shown {
  fn text(self) -> Text { "invalid timeout policy: {@reason}" }
}

// Returns what's wrong with a policy, or none if it can be used.
pub fn Policy.problem(self) -> PolicyError? {
  // The other modules' claims call this, so a check that's lost or added would change them too.
  claim (result is none) == every setting: PolicyError { @allows(setting) }
  claim if result is some(setting) { not @allows(setting) }

  // No multiple of a timeout of zero is any longer, so trials could never see beyond it.
  if @min <= 0s { return :min }
  if @max < @min { return :max }
  if @target == 0 { return :target }
  if @initial is some(initial) and not (@min <= initial <= @max) { return :initial }
  if @trial_factor < 2 { return :trial_factor }
  if @min_calls < 1 { return :min_calls }
  if @window < @min_calls { return :window }
  none
}

spec fn Policy.allows(self, setting: PolicyError) -> Bool {
  match setting {
    :min => @min > 0s
    :max => @max >= @min
    :target => @target.units > 0
    :initial => if @initial is some(initial) { @min <= initial <= @max } else { true }
    :trial_factor => @trial_factor >= 2
    :min_calls => @min_calls >= 1
    :window => @window >= @min_calls
  }
}
