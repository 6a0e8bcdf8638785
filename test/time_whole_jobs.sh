#!/bin/sh
# Times whole jobs of waits and completions on hundreds of streams.
set -e
stet build tests/time_whole_jobs.stet -o tmp/time_whole_jobs
timeout 300 tmp/time_whole_jobs
