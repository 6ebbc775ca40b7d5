#!/bin/sh
# Runs the built program on a large made-up garage, and compares its figures with what really happened.
set -eu
here=$(dirname "$0")
capacity=1700

# The first argument is the share of exits that the gate misses. If it's 0, the figures have to be
# exact. The second is 1 if a missed exit may be followed by a missed entry. Any others are options.
check() {
  missed=$1
  awk -v days=61 -v tenants=40 -v cards=50 -v visitors=1000 -v capacity=$capacity -v missed="$missed" \
    -v hidden="$2" -f "$here/simulate.awk"
  shift 2
  set -- gate.csv --month 2026-02 --capacity $capacity \
    --allotments allotments.csv --permits permits.csv --counts counts.csv "$@"
  "$PROGRAM" "$@" > report.txt
  grep -q 'set aside, from any month: 0$' report.txt

  "$PROGRAM" "$@" --hourly > hourly.csv
  awk -F, -v missed="$missed" '
    function expect(holds, what) {
      if (!holds) { print what " is wrong: " $0 ", where the truth is " truth[key]; exit 1 }
    }

    function covers(lower, real, upper) {
      return missed ? lower <= real && real <= upper : lower == real && real == upper
    }

    FILENAME == "truth.csv" { truth[$1, $2] = $3 "," $4 "," $5; next }
    FNR == 1 { next }
    $2 != "garage" { lower += $4; upper += $5 }
    $2 == "unattributed" { expect($4 >= 0 && $5 <= 0, "what is unattributed"); next }

    {
      key = $1 SUBSEP ($2 == "tenant" ? $3 : $2)
      expect(split(truth[key], real, ",") == 3, "the row")
      expect(covers($4, real[1], $5), "the figure")
      expect(covers($6, real[2], $7), "the peak")
    }

    $2 == "tenant" { expect(covers($9, real[3], real[3]), "the time over"); over += $9 }

    $2 == "garage" {
      expect(covers($10, real[3], $11), "the time full")
      expect($4 == lower && $5 == upper, "the sum")
      lower = upper = 0
      full += $10
      hours++
    }

    END { if (hours != 28 * 24 || !over || !full) { print "too little was checked"; exit 1 } }
  ' truth.csv hourly.csv

  awk -v missed="$missed" -f "$here/check_totals.awk" hourly.csv while_full.csv report.txt

  "$PROGRAM" "$@" --statement 'Tenant 1' > statement.txt
  awk -f "$here/check_statement.awk" gate.csv report.txt statement.txt
}

check 0 0
check 0.02 0
check 0.04 1
test -s hidden.txt

# These visitors stay for under 4 hours and come by 17:00, so the limit leaves none at midnight.
check 0.03 0 --visitor-limit 4
test "$(grep -c ' 00:00,visitors,,0,0,0,0,' hourly.csv)" = 28
