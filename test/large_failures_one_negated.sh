#!/bin/sh
# Runs the largest failures with one vector negated in an optimized build, since their time is what's being tested.
set -e
stet build timed/large_failures.stet -o tmp/large_failures_one_negated --quiet
tmp/large_failures_one_negated one_negated
