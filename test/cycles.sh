#!/bin/sh
# Runs cycles of writes and discards that are too long for an unoptimized test.
set -e
stet build tests/cycles.stet -o tmp/cycles
tmp/cycles
