#!/bin/sh
# Tests the output and exit codes of the built program, $PROGRAM. It runs in an empty folder.
set -eu

# Runs a command, saves what it prints in the files out and err, and checks its exit code.
expect_exit() {
  expected_code=$1
  shift
  code=0
  "$@" > out 2> err || code=$?
  if [ "$code" != "$expected_code" ]; then
    echo "$*: expected exit code $expected_code, but got $code: $(cat err)"
    exit 1
  fi
}

expect_text() {
  grep -qF -- "$2" "$1" || { echo "expected '$2' in $1, but got: $(cat "$1")"; exit 1; }
}

printf 'tenant,spaces\nAcme,1\n' > allotments.csv
printf 'card,tenant\r\nA1,Acme\r\nA2,Acme\r\n' > permits.csv
cat > gate.csv <<END
time,direction,card
2026-03-02 08:00,in,A1
2026-03-02 09:30,in,A2
2026-03-02 10:00,out,A2
2026-03-03 07:00,out,A1
END

garage() {
  "$PROGRAM" --month 2026-03 --capacity 2 --allotments allotments.csv --permits permits.csv "$@"
}

expect_exit 0 garage gate.csv
expect_text out 'The garage was full for 0h 30m 00s.'

expect_exit 0 garage gate.csv --hourly
expect_text out '2026-03-02 09:00,tenant,Acme,1,1,2,2,1,1800,,'

expect_exit 0 garage gate.csv --statement Acme
expect_text out 'TIME OVER ALLOTMENT: 0h 30m 00s'
expect_text out 'A1    2026-03-02 08:00:00  2026-03-03 07:00:00  23h 00m 00s'

# A warning goes in the report, or beside the hourly table.
printf 'time,cars\n2026-03-02 23:00,0\n' > counts.csv
warning='Warning: a time over may be too high. Hand counts below the lower figure: 1.'
expect_exit 0 garage gate.csv --counts counts.csv
expect_text out "$warning"
test ! -s err
expect_exit 0 garage gate.csv --counts counts.csv --hourly
test "$(cat err)" = "$warning"

# The example in README.md.
example=$(dirname "$0")/../example
expect_exit 0 "$PROGRAM" "$example/gate.csv" --month 2026-01 --capacity 14 \
  --allotments "$example/allotments.csv" --permits "$example/permits.csv" \
  --counts "$example/counts.csv"
expect_text out 'The garage was full for 5h 03m 00s to 5h 26m 00s.'
expect_text out 'Acme Legal            3          4  10h 41m 00s  2h 47m 00s     2         1'
expect_exit 0 "$PROGRAM" "$example/gate.csv" --month 2026-01 --capacity 14 \
  --allotments "$example/allotments.csv" --permits "$example/permits.csv" \
  --counts "$example/counts.csv" --statement 'Acme Legal'
expect_text out 'TIME OVER ALLOTMENT: 10h 41m 00s'
expect_text out 'STAYS IN THAT TIME: 8'

expect_exit 1 garage missing.csv
expect_text err 'no such file or folder'

expect_exit 2 garage

expect_exit 0 "$PROGRAM" --help
expect_text out usage
