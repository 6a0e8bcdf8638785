#!/bin/sh
# Times single calls on a piece that hundreds of streams hold up.
set -e
stet build tests/time_single_calls.stet -o tmp/time_single_calls
timeout 300 tmp/time_single_calls
