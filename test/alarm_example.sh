#!/bin/sh
# README.md's alarm has to notice an outage, and stay quiet for a healthy service.
. test/readme/common.sh

start_project alarm
run_tests alarm
