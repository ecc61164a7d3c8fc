#!/bin/sh
# README.md's first example has to report every call that it's granted.
. test/readme/common.sh

start_project first
expect_output '20.001ms, on_target\n'

# Expects it to print a recommendation and its curve's counts, with these settings in its policy.
expect_counts() {
  settings=$1 printed=$2
  start_project first -e "s/Policy { min/Policy { ${settings}min/" -e '/Console.print/a\
  curve = timeouts.curve("search")\
  Console.print("{curve.sum(at => at.finished)} finished, {curve.sum(at => at.cut_off)} cut off")'

  expect_output "$printed"
}

expect_counts '' '20.001ms, on_target\n50 finished, 0 cut off\n'

# With this policy, every search fails as it's cut off.
expect_counts 'initial: 10ms, trial_share: 0, ' '10ms, not_reached\n0 finished, 50 cut off\n'

# Expects it to print this, after one call with a timeout of 10ms and this deadline.
expect_under_deadline() {
  deadline=$1 printed=$2
  start_project first -e 's/min_calls: 20/min_calls: 1, initial: 10ms/' -e 's/0\.\.50/0..1/' \
    -e 's/^fn main/fn example/'
  echo "fn main() { tasks.limit_waits($deadline, () => example()) }" >> main.stet
  expect_output "$printed"
}

# Only a call that's stopped before its timeout is canceled, and so doesn't count.
expect_under_deadline 9ms '10ms, too_few_calls\n'
expect_under_deadline 10ms '10ms, not_reached\n'

# The proof covers the other ways that a search can end, such as an error or a cancel.
start_project first -e '/^fn main() {$/a\
  claim after Timeouts.grant(_, kind) returned _ { Timeouts.report(kind: kind) called }'
grep -q 'claim after' main.stet
stet prove main.stet
