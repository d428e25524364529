#!/bin/sh
# Runs the benchmark's full-size updates, each of which checks its own rollback.
set -e
stet build bench/main.stet -o tmp/bench
tmp/bench
