# Checks Tenant 1's statement against the gate's records and the report. Its files are gate.csv,
# report.txt and statement.txt.

function fail(problem) { print "the statement " problem; failed = 1; exit 1 }

function seconds(at) { return $at * 3600 + $(at + 1) * 60 + $(at + 2) }

# The record is in the gate's file, on one of this tenant's cards.
function expect_record(date, time, direction) {
  if ($1 !~ /^P1-/ || !((date " " substr(time, 1, 5) "," direction "," $1) in records)) {
    fail("has a record that isn't the tenant's: " $0)
  }
}

FILENAME == "gate.csv" { records[$0] }

FILENAME == "report.txt" && /^Tenant 1 / && !reported {
  reported = seconds(NF - 7)
  reported_full = seconds(NF - 4)
}

FILENAME != "statement.txt" { next }

/^TIME OVER/ { total = seconds(4) }

/^(TIME OVER|STAYS|MISSED)/ { section = $1; getline; next }

section == "TIME" && NF { over += seconds(5); full += seconds(10) }

section == "STAYS" && NF { expect_record($2, $3, "in"); expect_record($4, $5, "out"); stays++ }

section == "MISSED" && NF { expect_record($2, $3, $4 == "exit" ? "in" : "out") }

END {
  if (failed) exit 1
  if (!over || !full || !stays) fail("has too little to check")
  if (over != total || over != reported) fail("has " over " s over, and the report " reported)
  if (full != reported_full) fail("has " full " s while full, and the report " reported_full)
}
