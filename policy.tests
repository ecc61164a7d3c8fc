const usual = Policy { min: 10ms, max: 5s }

test "the defaults and the narrowest settings can be used" {
  expect usual.problem() is none
  narrowest = Policy { min: 1us, max: 1us, initial: 1us, target: 0.000001, window: 1, min_calls: 1 }
  expect narrowest.problem() is none
}

test "a setting that can't work is named" {
  expect Policy { ..usual, min: 0s }.problem() == :min
  expect Policy { ..usual, max: 9ms }.problem() == :max
  expect Policy { ..usual, target: 0 }.problem() == :target
  expect Policy { ..usual, initial: each(9ms, 5001ms) }.problem() == :initial
  expect Policy { ..usual, trial_factor: 1 }.problem() == :trial_factor
  expect Policy { ..usual, min_calls: 0 }.problem() == :min_calls
  expect Policy { ..usual, window: 99 }.problem() == :window
  expect "{PolicyError.window}" == "invalid timeout policy: window must be at least min_calls"
}
