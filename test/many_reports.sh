#!/bin/sh
# Times whole jobs of waits and completions on hundreds of streams.
set -e
stet build tests/many_reports.stet -o tmp/many_reports
timeout 300 tmp/many_reports
