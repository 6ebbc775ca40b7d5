#!/bin/sh
# A tenant that goes over every ten seconds for a month still gets its statement about as quickly as
# the report. The times are the processor's, and are compared with each other, so any machine will do.
set -eu
. "$(dirname "$0")/timing.sh"
printf 'tenant,spaces\nAcme,0\n' > allotments.csv
printf 'card,tenant\nA1,Acme\n' > permits.csv
awk 'BEGIN {
  print "time,direction,card"
  for (at = 0; at < 28 * 86400; at += 5) {
    printf "2026-02-%02d %02d:%02d:%02d,%s,A1\n", at / 86400 + 1, at % 86400 / 3600, at % 3600 / 60,
      at % 60, at % 10 ? "out" : "in"
  }
}' > gate.csv

arguments='gate.csv --month 2026-02 --capacity 1 --allotments allotments.csv --permits permits.csv'
limit=$((20 * $(milliseconds_for $arguments)))
taken=$(milliseconds_for $arguments --statement Acme)
echo "the statement: $taken ms, of at most $limit"
grep -qx 'TIME OVER ALLOTMENT: 336h 00m 00s' out.txt
grep -qx 'STAYS IN THAT TIME: 241920' out.txt
test "$taken" -le "$limit"
