#!/bin/sh
# Runs moved and rescaled clouds in an optimized build, since their time is what's being tested.
set -e
stet build timed/misplaced_clouds.stet -o tmp/misplaced_clouds --quiet
tmp/misplaced_clouds
