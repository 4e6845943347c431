#!/bin/sh
# Runs repeated vectors in an optimized build, since their time and memory are what's being tested.
set -e
stet build timed/repeated_vectors.stet -o tmp/repeated_vectors --quiet
tmp/repeated_vectors
