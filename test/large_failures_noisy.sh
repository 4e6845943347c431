#!/bin/sh
# Runs the largest failures with noise in an optimized build, since their time is what's being tested.
set -e
stet build timed/large_failures.stet -o tmp/large_failures_noisy --quiet
tmp/large_failures_noisy noisy
