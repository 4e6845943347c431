#!/bin/sh
# Runs large moved shapes in an optimized build, since their time is what's being tested.
set -e
stet build timed/moved_shapes.stet -o tmp/moved_shapes --quiet
tmp/moved_shapes
