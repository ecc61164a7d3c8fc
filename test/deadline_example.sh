#!/bin/sh
# README.md's deadline example has to meet its deadline, and say how each call ended.
. test/readme/common.sh

start_project deadline
expect_output '40ms, finished\n30ms, finished\n10ms, timed_out\na call with 0s left has no time to run\n'

start_project deadline -e 's/sleep(20ms)/sleep(700ms)/'
run_tests deadline
