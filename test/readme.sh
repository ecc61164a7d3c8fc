#!/bin/sh
# People copy README.md's examples. The first has to report every call that it's granted, the
# second has to keep what it learned, the third has to meet its deadline and say how each call
# ended, and the fourth has to notice an outage. This takes them from the README itself, and tries
# them in a new project. It runs in the package's folder.
set -eu

package=$PWD
project=$(mktemp -d)
trap 'rm -rf "$project"' EXIT
cd "$project"
cp "$package/package.stet" .
stet add "$package" scope/timeouts

# Writes the example with this number to main.stet, edited by the other arguments to sed.
write_example() {
  number=$1
  shift
  awk -v number="$number" '/^```/ { inside = /stet/ && ++seen == number; next } inside' \
    "$package/README.md" | sed "$@" > main.stet
}

# Runs a file of tests from test/readme/ against main.stet. It isn't named .tests there, since it
# only compiles beside its example.
run_tests() {
  cp "$package/test/readme/$1.txt" main.tests
  stet test main.tests
}

# Expects main.stet to run to its end, and print this. It's run by a test, where time is simulated,
# so that a busy machine can't change which calls finish.
expect_output() {
  printed=$1
  cat > main.tests <<TEST
import system { FakeLog, FakeStdout }

test "README.md's example prints what it should" {
  var stdout = FakeStdout.new()
  code = with Console = edit stdout, Log = FakeLog.new() { main() }
  expect code == 0
  expect stdout.out.utf8_lossy() == "$printed"
}
TEST
  stet test main.tests
}

# Expects the first example to print a recommendation and its curve's counts.
expect_run() {
  policy=$1 printed=$2
  write_example 1 -e "s/Policy { min/Policy { ${policy}min/" -e '/Console.print/a\
  curve = timeouts.curve("search")\
  Console.print("{curve.sum(at => at.finished)} finished, {curve.sum(at => at.cut_off)} cut off")'

  expect_output "$printed"
}

expect_run '' '20.001ms, on_target\n50 finished, 0 cut off\n'

# With this policy, every search fails as it's cut off.
expect_run 'initial: 10ms, trial_share: 0, ' '10ms, not_reached\n0 finished, 50 cut off\n'

# Expects the first example to print this, after one call with a timeout of 10ms and this deadline.
expect_under_deadline() {
  deadline=$1 printed=$2
  write_example 1 -e 's/min_calls: 20/min_calls: 1, initial: 10ms/' -e 's/0\.\.50/0..1/' \
    -e 's/^fn main/fn example/'
  echo "fn main() { tasks.limit_waits($deadline, () => example()) }" >> main.stet
  expect_output "$printed"
}

# Only a call that's stopped before its timeout is canceled, and so doesn't count.
expect_under_deadline 9ms '10ms, too_few_calls\n'
expect_under_deadline 10ms '10ms, not_reached\n'

# The proof covers the other ways that a search can end, such as an error or a cancel.
write_example 1 -e '/^fn main() {$/a\
  claim after Timeouts.grant(_, kind) returned _ { Timeouts.report(kind: kind) called }'
grep -q 'claim after' main.stet
stet prove main.stet

# The second example, as a job that makes 40 calls a run and needs 100 to learn from.
rm main.tests
write_example 2 -e '/Grant and report/,/NoAnswer/c\
    for _ in 0..40 { timeouts.report("search", :finished, 20ms) }\
    Console.print("{timeouts.recommend("search").timeout}")'
stet build main.stet --dev -o job
test "$(./job && ./job && ./job)" = "$(printf '100ms\n100ms\n20.001ms')"

printf x >> timeouts.save
test "$(./job 2> log)" = 100ms
grep 'starting afresh' log
test "$(./job && ./job)" = "$(printf '100ms\n20.001ms')"

# Runs it as a service that's sent SIGTERM while it waits, and then ends its work with this
# statement. Expects that exit code, and that its next run goes on from what it learned.
expect_saved_at_sigterm() {
  ending=$1 code=$2
  rm -f timeouts.save waiting
  write_example 2 -e '/Grant and report/,/NoAnswer/c\
    learned = timeouts.recommend("search")\
    Console.print("{learned.timeout}, {learned.status}")\
    if learned.status is :too_few_calls {\
      for _ in 0..100 { timeouts.report("search", :finished, 20ms) }\
      io.save("waiting", "")\
      if tasks.sleep(60s) is :woke { fail NoAnswer {} }\
      '"$ending"'\
    }'
  stet build main.stet --dev -o service
  ./service &
  service=$!
  while ! test -e waiting && kill -0 "$service"; do sleep 0.1; done
  kill -TERM "$service"
  wait "$service" && exited=0 || exited=$?
  test "$exited" = "$code"
  test "$(./service)" = '20.001ms, on_target'
}

# It takes 6s to finish its work, which is longer than `as_cleanup` would allow.
expect_saved_at_sigterm '_ = tasks.uncanceled(10s, () => tasks.sleep(6s))' 0

# The signal makes its call fail, and it passes that on, so it ends as one that the signal killed.
expect_saved_at_sigterm 'fail NoAnswer {}' 143

# The proof covers the other ways that its work can end, such as an error with no signal.
write_example 2 -e '/^fn main() {$/a\
  claim after Timeouts.report(_, _, _, _) returned _ { io.save called }' -e '/Grant and report/,/NoAnswer/c\
    timeouts.report("search", :finished, 20ms)\
    if tasks.sleep(1s) is not :woke { fail NoAnswer {} }'
grep -q 'claim after' main.stet
cp package.stet without_limits  # The limits that this example needs don't fit the later ones.
stet needs main.stet --fix
stet prove main.stet
mv without_limits package.stet

write_example 3 -e ''
expect_output '40ms, finished\n30ms, finished\n10ms, timed_out\na call with 0s left has no time to run\n'

write_example 3 -e 's/sleep(20ms)/sleep(700ms)/'
run_tests deadline

write_example 4 -e ''
run_tests alarm
