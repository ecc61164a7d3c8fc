#!/bin/sh
# README.md's restart example has to keep what it learned, however its work ends.
. test/readme/common.sh

# As it's shown, in a new tool project, with the one line that README.md says to add.
cd "$(mktemp -d "$scratch/XXXXXX")"
stet new . tool empty
stet add "$package" scope/timeouts
print_example restart > src/main.stet
sed -e '/^limits /a\
  may edit timeouts.save' package.stet > with_line
mv with_line package.stet
test "$(stet run)" = 100ms
test -s timeouts.save

# The lines of the example that stand for a user's own work.
work='/Grant and report/,/NoAnswer/'

# As a job that makes 40 calls a run and needs 100 to learn from.
start_project restart -e "$work"'c\
    for _ in 0..40 { timeouts.report("search", :finished, 20ms) }\
    Console.print("{timeouts.recommend("search").timeout}")'
stet build main.stet --dev -o job
test "$(./job && ./job && ./job)" = "$(printf '100ms\n100ms\n20.001ms')"

printf x >> timeouts.save
test "$(./job 2> log)" = 100ms
grep 'starting afresh' log
test "$(./job && ./job)" = "$(printf '100ms\n20.001ms')"

# Runs it as a service that's sent SIGTERM while it waits, and then ends its work with this
# statement. Expects that exit code, and that its next run goes on from what it learned.
expect_saved_at_sigterm() {
  ending=$1 code=$2
  start_project restart -e "$work"'c\
    learned = timeouts.recommend("search")\
    Console.print("{learned.timeout}, {learned.status}")\
    if learned.status is :too_few_calls {\
      for _ in 0..100 { timeouts.report("search", :finished, 20ms) }\
      io.save("waiting", "")\
      if tasks.sleep(60s) is :woke { fail NoAnswer {} }\
      '"$ending"'\
    }'
  stet build main.stet --dev -o service
  ./service &
  service=$!
  while ! test -e waiting && kill -0 "$service"; do sleep 0.1; done
  kill -TERM "$service"
  wait "$service" && exited=0 || exited=$?
  test "$exited" = "$code"
  test "$(./service)" = '20.001ms, on_target'
}

# It takes 6s to finish its work, which is longer than `as_cleanup` would allow.
expect_saved_at_sigterm '_ = tasks.uncanceled(10s, () => tasks.sleep(6s))' 0

# The signal makes its call fail, and it passes that on, so it ends as one that the signal killed.
expect_saved_at_sigterm 'fail NoAnswer {}' 143

# The proof covers the other ways that its work can end, such as an error with no signal.
start_project restart -e '/^fn main() {$/a\
  claim after Timeouts.report(_, _, _, _) returned _ { io.save called }' -e "$work"'c\
    timeouts.report("search", :finished, 20ms)\
    if tasks.sleep(1s) is not :woke { fail NoAnswer {} }'
grep -q 'claim after' main.stet
stet needs main.stet --fix
stet prove main.stet
