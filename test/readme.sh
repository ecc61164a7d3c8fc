#!/bin/sh
# People copy README.md's example, so it has to report every call that it's granted. This takes the
# example from the README itself, and tries it in a new project. It runs in the package's folder.
set -eu

package=$PWD
project=$(mktemp -d)
trap 'rm -rf "$project"' EXIT
cd "$project"
cp "$package/package.stet" .
stet add "$package" scope/timeouts

# Writes the example to main.stet, edited by these arguments to sed.
write_example() {
  sed -n '/^```stet$/,/^```$/p' "$package/README.md" | sed -e '/^```/d' "$@" > main.stet
}

# Expects the example to run to its end, and print a recommendation and its curve's counts. It's run
# by a test, where time is simulated, so that a busy machine can't change which calls finish.
expect_run() {
  policy=$1 printed=$2
  write_example -e "s/Policy { min/Policy { ${policy}min/" -e '/Console.print/a\
  curve = timeouts.curve("search")\
  Console.print("{curve.sum(at => at.finished)} finished, {curve.sum(at => at.cut_off)} cut off")'

  cat > main.tests <<TEST
import system { FakeLog, FakeStdout }

test "README.md's example reports every call" {
  var stdout = FakeStdout.new()
  code = with Console = edit stdout, Log = FakeLog.new() { main() }
  expect code == 0
  expect stdout.out.utf8_lossy() == "$printed"
}
TEST
  stet test main.tests
}

expect_run '' '20.001ms, on_target\n50 finished, 0 cut off\n'

# With this policy, every search fails as it's cut off.
expect_run 'initial: 10ms, trial_share: 0, ' '10ms, not_reached\n0 finished, 50 cut off\n'

# The proof covers the other ways that a search can end, such as an error or a cancel.
write_example -e '/^fn main() {$/a\
  claim after Timeouts.grant(_, kind) returned _ { Timeouts.report(kind: kind) called }'
grep -q 'claim after' main.stet
stet prove main.stet
