#!/bin/sh
# However many hand counts, tenants or missed records there are, a report with the counts has to stay
# within reach of one without. The times are the processor's, and are compared with each other, so any
# machine will do.
set -eu
. "$(dirname "$0")/timing.sh"
awk -v days=240 -v tenants=10 -v cards=60 -v visitors=200 -v capacity=600 -v missed=0.03 -v hidden=0 \
  -f "$(dirname "$0")/simulate.awk"

# The arguments are how many times slower the report may get, the hand counts, and the other files.
check() {
  factor=$1 counts=$2
  shift 2
  set -- "$@" --month 2026-04 --capacity 600
  limit=$((factor * $(milliseconds_for "$@")))
  taken=$(milliseconds_for "$@" --counts "$counts")
  echo "$* with $counts: $taken ms, of at most $limit"
  grep -q 'used, from any month: [0-9]\{3\}' out.txt
  test "$taken" -le "$limit"
}

# Counts the garage at the hours that match the pattern, with that margin.
count() {
  awk -F, -v hours="$1" -v margin="$2" 'BEGIN { print "time,cars,margin" }
    $2 == "garage" && $1 ~ hours { print $1 "," $3 "," margin }' truth.csv
}

leases='--allotments allotments.csv --permits permits.csv'

count :00 0 > hourly.csv
count :00 2 > rough.csv
check 100 hourly.csv gate.csv $leases
check 100 rough.csv gate.csv $leases

count ' (0[89]|1[0-7]):00' 0 > daytime.csv
grep -v ,out,T gate.csv > free_exit.csv
grep -v ,in,T gate.csv > free_entry.csv
check 15 daytime.csv free_exit.csv $leases
check 15 daytime.csv free_entry.csv $leases

# Every permit holder rents a space in their own name.
awk -F, '{ print NR == 1 ? "tenant,spaces" : $1 ",1" }' permits.csv > spaces.csv
awk -F, '{ print NR == 1 ? $0 : $1 "," $1 }' permits.csv > own.csv
check 15 counts.csv gate.csv --allotments spaces.csv --permits own.csv
