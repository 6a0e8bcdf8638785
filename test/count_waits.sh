#!/bin/sh
# Checks that a wait which releases every piece does no more work for each when there are more of
# them. The work is counted and not timed, so every run gives the same figures.
set -e

work() {
  report=$(stet eval tests/count_waits.stet --cost "run_job($1, $2)") || { echo "$report" >&2; exit 1; }
  echo "$report" | sed -n 's/.*cost: \([0-9]*\) units of work.*/\1/p' | grep .
}

work_per_piece() {
  with_waits=$(work "$1" true)
  without=$(work "$1" false)
  echo $(((with_waits - without) / $1))
}

few=$(work_per_piece 1000)
many=$(work_per_piece 16000)
echo "$few units of work for each of 1,000 pieces, and $many for each of 16,000"

# Climbing the whole tree for each piece would take about a third more.
[ "$many" -le $((few * 11 / 10)) ]
