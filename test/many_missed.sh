#!/bin/sh
# A garage whose gate misses records by the thousand has to stay within reach of one that misses
# none. The times are the processor's, and are compared with each other, so any machine will do.
set -eu
. "$(dirname "$0")/timing.sh"
awk -v days=61 -v tenants=40 -v cards=50 -v visitors=1000 -v capacity=1700 -v missed=0 -v hidden=0 \
  -f "$(dirname "$0")/simulate.awk"

# With seconds in the times, the figures change far more often.
awk -F, -v OFS=, 'NR > 1 { $1 = $1 sprintf(":%02d", rand() * 60) } { print }' gate.csv > all.csv

options='--month 2026-02 --capacity 1700 --allotments allotments.csv --permits permits.csv'
limit=$((60 * $(milliseconds_for all.csv $options)))

# The gate misses every record that matches the pattern.
check() {
  grep -v "$1" all.csv > some.csv
  taken=$(milliseconds_for some.csv $options)
  echo "without $1: $taken ms, of at most $limit"
  grep -q 'on record: [0-9]\{5\}' out.txt
  test "$taken" -le "$limit"
}

check ,out,T  # Visitors drive out without showing their tickets.
check ,in,T   # Their tickets aren't recorded when they're issued.
check '^2026-02-[01].*,out,'  # The reader at the exit is broken for weeks.
check '^2026-02-[01].*,in,'
