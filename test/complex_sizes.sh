#!/bin/sh
# Runs large complex answers in an optimized build, since their time is what's being tested.
set -e
stet build timed/complex_sizes.stet -o tmp/complex_sizes --quiet
tmp/complex_sizes
