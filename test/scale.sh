#!/bin/sh
# Runs the benchmark, which checks its answers with a million blocks. It takes about 15 seconds, and
# would take hours if a search went through the free pieces one by one.
set -e
stet build bench/main.stet -o tmp/bench
timeout 300 tmp/bench
