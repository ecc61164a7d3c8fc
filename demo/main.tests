import system { FakeLog, FakeStdout }

test "a call that fails because it was cut off is still reported" {
  with Learned = Timeouts.new(Policy { ..policy, initial: 5ms, min_calls: 1 }) {
    for _ in 0..100 { _ = timed_search(:slow) }

    expect Learned.recommend("search").timeout > 40ms
  }
}

test "a call that runs out its timeout has timed out, whatever its task's deadline" {
  (deadline, outcome) =
    each<(Duration, Outcome)>((9ms, :canceled), (10ms, :timed_out), (11ms, :timed_out))
  with Learned = Timeouts.new(Policy { ..policy, initial: 10ms }) {
    // These are too few for a trial, and the quickest of them may finish.
    outcomes = tasks.map_index(15, _ => tasks.limit_waits(deadline, () => timed_search(:slow)))
    expect Set.of(outcomes.filter(ending => ending is not :finished)) == Set.of([outcome])
  }
}

// Reads the timeout, in milliseconds, from one of the demo's lines.
fn millis_in(line: Str) -> Int? { (try line.cut_text("timeout ").1).cut('m').0.to_int() }

test "the demo's timeout stays with the slow calls while the service hangs, and comes back" {
  var stdout = FakeStdout.new()
  code = with Console = edit stdout, Log = FakeLog.new() { main() }
  expect code == 0
  printed = stdout.out.utf8_lossy()
  lines = printed.lines()
  expect lines.size == 4
  expect lines[2].ends_with("(the curve doesn't reach the target)")
  expect millis_in(lines[2]) is some(hanging) and 68 <= hanging <= 80
  expect millis_in(lines[3]) is some(recovered) and 15 <= recovered <= 42
}
