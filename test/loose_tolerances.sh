#!/bin/sh
# Runs large copies at loose tolerances in an optimized build, since their time is what's being tested.
set -e
stet build timed/loose_tolerances.stet -o tmp/loose_tolerances --quiet
tmp/loose_tolerances
