#!/bin/sh
# Times single calls on a piece that hundreds of streams hold up.
set -e
stet build tests/many_streams.stet -o tmp/many_streams
timeout 300 tmp/many_streams
