import system { FakeLog, FakeStdout }

test "a call that fails because it was cut off is still reported" {
  with Learned = Timeouts.new(Policy { ..policy, initial: 5ms, min_calls: 1 }) {
    for _ in 0..100 { _ = timed_search(:slow) }

    expect Learned.recommend("search").timeout > 40ms
  }
}

test "the demo's timeout goes to max while the service hangs, and comes back" {
  var stdout = FakeStdout.new()
  code = with Console = edit stdout, Log = FakeLog.new() { main() }
  expect code == 0
  printed = stdout.out.utf8_lossy()
  lines = printed.lines()
  expect lines.size == 4
  expect lines[2].ends_with("timeout 200ms (the curve doesn't reach the target)")
  (_, after) = lines[3].cut_text("timeout ")
  expect after is some(rest) and rest.cut('m').0.to_int() is some(millis) and 15 <= millis <= 42
}
