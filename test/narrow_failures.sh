#!/bin/sh
# Runs narrow failures in an optimized build, since their time is what's being tested.
set -e
stet build timed/narrow_failures.stet -o tmp/narrow_failures --quiet
tmp/narrow_failures
