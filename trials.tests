fn schedule(share: Rate, calls: Size) -> List<Bool> {
  var budget = TrialBudget.new(), is_trial = List<Bool>()
  for _ in 0..calls { is_trial.push(budget.spend_if_due(share)) }
  is_trial
}

test "trials never get ahead of their share, or fall two behind it" (share: Rate) {
  var trials = 0
  for at, is_trial in schedule(share, 500) {
    if is_trial { trials += 1 }
    expect trials * 1_000_000 <= share.units * (at + 1) < (trials + 2) * 1_000_000
  }
}

test "a share of 0 grants no trials" { expect not schedule(0, 1000).has(true) }

test "the first trial comes as soon as it's been earned" {
  expect schedule(0.05, 100).find(true) == 19
}

test "every place in a repeating cycle of calls gets trials" {
  cycle = each(2, 3, 5, 10, 20, 40)
  var places = Set<Int>()
  for at, is_trial in schedule(0.05, 4000) {
    if is_trial { _ = places.add(at % cycle) }
  }

  expect places.size == cycle
}

test "whatever a save says of the trials, it's written back as it was read" (saved: SavedTrials) {
  expect TrialBudget.restore(saved).saved() == saved
}
