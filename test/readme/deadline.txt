// Tests of README.md's deadline example, with a search that needs 700ms.

import system { FakeStdout }

const policy = Policy { min: 10ms, max: 60s, initial: 50ms }

// Makes one call in a task with this deadline, whose caller gives up at `patience`. Returns how the
// call was reported.
fn request(edit timeouts: Timeouts, deadline: Duration, patience: Duration = 1h) -> Outcome? {
  var stdout = FakeStdout.new()
  with Console = edit stdout {
    _ = tasks.cancel_when(
      () => tasks.within(deadline, () => timed_search(edit timeouts)),
      () => { _ = tasks.sleep(patience) },
    )
  }

  printed = stdout.out.utf8_lossy()
  Outcome.from_name(try printed.trim().cut_text(", ").1)
}

test "a kind learns though 19 calls in 20 run into their task's deadline" {
  var timeouts = Timeouts.new(policy), finished = 0
  for turn in 1..=10_000 {
    outcome = request(edit timeouts, if turn % 20 == 0 { 5s } else { 40ms })
    expect outcome is some(:finished | :timed_out)
    if outcome is some(:finished) { finished += 1 }
  }

  expect finished >= 480
  learned = timeouts.recommend("search")
  expect learned.timeout == 700.001ms and learned.status is :on_target
  expect request(edit timeouts, 5s, patience: 10ms) is some(:canceled)
}

// The timeout, the deadline, the caller's giving up and the answer come in every order, with ties.
test "a call is reported by what ended it first, and its timeout wins a tie" {
  times = [100ms, 200ms, 300ms, 700ms, 800ms]
  (initial, deadline, patience) = (each(times), each(times), each(times))
  var timeouts = Timeouts.new(Policy { ..policy, initial, min_calls: 1 })
  outcome = request(edit timeouts, deadline, patience)
  ran = min(min(initial, deadline), min(patience, 700ms))
  expect timeouts.curve("search").map(point => point.time) == [ran]
  expect (outcome is some(:timed_out)) == (ran == initial or ran == deadline)
  if ran < 700ms { expect outcome is not some(:finished) }
  if ran < patience { expect outcome is not some(:canceled) }

  // What's printed is what was reported.
  expect (outcome, timeouts.recommend("search").status)
    is (some(:finished), :on_target) | (some(:timed_out), :not_reached) | (some(:canceled), :too_few_calls)
}
