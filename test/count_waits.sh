#!/bin/sh
# Checks that a wait which releases every piece does no more work for each when there are more of
# them. The work is counted and not timed, so every run gives the same figures.
set -e
status=0

work() {
  report=$(stet eval tests/count_waits.stet --cost "$1") || { echo "$report" >&2; exit 1; }
  echo "$report" | sed -n 's/.*cost: \([0-9]*\) units of work.*/\1/p' | grep .
}

work_per_piece() {
  with_waits=$(work "run_job($1, $2, has_waits: true)")
  without=$(work "run_job($1, $2, has_waits: false)")
  echo $(((with_waits - without) / $2))
}

# Climbing the whole tree for each piece would take about a third more.
check() {
  few=$(work_per_piece "$1" 1000)
  many=$(work_per_piece "$1" 16000)
  echo "$1: $few units of work for each of 1,000 pieces, and $many for each of 16,000"
  [ "$many" -le $((few * 11 / 10)) ] || status=1
}

check 'Shape {}'
check 'Shape { order: :falling, users: 3 }'
check 'Shape { order: :shuffled, users: 2 }'
check 'Shape { most_units: 100 }'
exit $status
