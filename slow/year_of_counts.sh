#!/bin/sh
# One month's report from a year of records and hand counts has to take seconds. Making the records
# takes about a minute, so the gate doesn't run this. Run it in an empty folder, with $PROGRAM set.
set -eu
simulate=$(dirname "$0")/../test/simulate.awk

# The arguments are the gate's records, the permits and the capacity.
check() {
  start=$(date +%s)
  timeout 30 "$PROGRAM" "$1" --month 2026-06 --capacity "$3" --allotments allotments.csv \
    --permits "$2" --counts counts.csv > report.txt
  echo "$1 and $2, with $3 spaces: $(($(date +%s) - start)) s"
  grep -q 'set aside, from any month: 0$' report.txt
}

# A small garage that's counted ten times a day.
awk -v days=364 -v tenants=40 -v cards=10 -v visitors=200 -v capacity=400 -v missed=0.03 \
  -v hidden=0 -f "$simulate"
awk -F, 'BEGIN { print "time,cars" }
  $2 == "garage" && $1 ~ / (0[89]|1[0-7]):00/ { print $1 "," $3 }' truth.csv > counts.csv
check gate.csv permits.csv 400

# A large one whose visitors leave by a free exit.
awk -v days=364 -v tenants=40 -v cards=50 -v visitors=1000 -v capacity=1700 -v missed=0.03 \
  -v hidden=0 -f "$simulate"
grep -v ',out,T' gate.csv > free_exit.csv
check free_exit.csv permits.csv 1700

# With their exits, and with 500 permit holders who each rent a space in their own name.
awk -F, 'NR > 1 && NR <= 501 { print $1 ",1" }' permits.csv >> allotments.csv
awk -F, 'NR == 1 { print; next } { print $1 "," (NR <= 501 ? $1 : $2) }' permits.csv > own.csv
check gate.csv own.csv 1700
