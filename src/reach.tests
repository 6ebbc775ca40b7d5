// These tests run the real main, with hand counts that the gate records don't reach.
import random
import server/scenarios { write_file }
import ./tool { expect_output, garage_at, january, output, with_records }

// January's output with these rows of hand counts.
fn counted(rows: Str, options: Str) -> Text {
  write_file("counts", "time,cars,margin\n{rows}")
  output("{january(capacity: 2)} --counts counts {options}")
}

test "a count before the first record or after the last puts no tenant over" with scenarios {
  rows = """
    2026-01-28 12:00,in,A2
    2026-01-28 15:00,out,A2
    2026-01-28 17:00,out,A3
    2026-01-29 08:00,in,A1
    2026-01-30 09:00,in,A2
    2026-01-30 17:00,out,A2
    2026-02-02 07:00,in,T1
    """
  with_records(rows, () => {
    counts = "2026-01-28 09:00,1,\n2026-02-02 11:00,2,\n"
    expect counted(counts, "--statement Acme") == """
      STATEMENT FOR Acme, January 2026
      2026-01-28 to 2026-01-31

      TIME OVER ALLOTMENT: none

      STAYS IN THAT TIME: none

      MISSED RECORDS: 2
      Card             Recorded  Missing
      A3    2026-01-28 17:00:00    entry
      A1    2026-01-29 08:00:00     exit

      """
    expect counted(counts, "").contains("Hand counts used, from any month: 2\n")
  })
}

test "a count on a day with no records only caps the cars, and is tested as written"
    with scenarios {
  rows = """
    2026-01-30 07:00,in,A3
    2026-01-30 08:00,in,A1
    2026-01-30 09:00,in,A2
    2026-01-30 18:00,out,A2
    2026-02-09 10:00,in,T1
    2026-02-09 11:00,out,T1
    """
  with_records(rows, () => {
    report = counted("2026-01-31 11:00,1,\n2026-02-02 11:00,1,\n2026-02-03 11:00,2,\n", "")
    expect report.contains("""
      2026-01-30   0h 00m 00s    16h 00m 00s     1 to 3
      2026-01-31   0h 00m 00s    11h 00m 00s     0 to 2
      """)
    expect report.contains("Acme            1     1 to 3       none\n")
    expect report.ends_with("""
      Hand counts used, from any month: 2
      Hand counts set aside, from any month: 1
        2026-02-03 11:00: counted 2, but the records and earlier counts allow 0 to 1

      """)
  })
}

test "a count has its full force from the first record's second to the last's" with scenarios {
  (missed, time, cars, over) = each(
    ("08:00,in", "18:00:00", 1, "9h 00m 00s"),
    ("08:00,in", "18:00:01", 1, "none"),
    ("19:00,out", "09:00:00", 2, "9h 00m 00s"),
    ("19:00,out", "08:59:59", 1, "none"),
  )
  with_records("2026-01-05 {missed},A1\n2026-01-05 09:00,in,A2\n2026-01-05 18:00,out,A2\n", () => {
    expect counted("2026-01-05 {time},{cars},\n", "--statement Acme")
      .contains("TIME OVER ALLOTMENT: {over}\n")
  })
}

// Hours are numbered on the garage's clocks, from the start of the first of these days.
const dates: List<Text> = ["2026-01-29", "2026-01-30", "2026-01-31", "2026-02-01", "2026-02-02"]

fn written(hour: Int) -> Text { "{dates[hour / 24]} {(hour % 24).zero_pad(2)}:00" }

fn random_hour(edit rng: random.Rng, days: Int) -> Int {
  24 * rng.below(days) + [0, 8, 12, 23][rng.below(4)]
}

data Row { hour: Int, cars: Int, margin: Int }

fn Row.is_beyond(self, records: [Int]) -> Bool {
  records.all(hour => hour < @hour)
    or records.all(hour => hour > @hour)
    or records.all(hour => hour / 24 != @hour / 24)
}

fn file_of(rows: [Row]) -> Text {
  rows.map(row => "{written(row.hour)},{row.cars},{row.margin}\n").join("")
}

test "a count says all that's written just where the records reach it" (seed: u64) with scenarios {
  var rng = random.new(seed)
  records =
    List.filled_by(1 + rng.below(8), index => random_hour(edit rng, if index == 0 { 3 } else { 5 }))
  rows = records.map(hour => "{written(hour)},{["in", "out"][rng.below(2)]},A{rng.below(6)}\n")
  hours = Set.of(List.filled_by(1 + rng.below(8), _ => random_hour(edit rng, 5)))
  counts = hours.map(hour => Row { hour, cars: rng.below(4), margin: rng.below(3) / 2 })
  in_zone = ["", "--zone America/Chicago", "--zone Asia/Tokyo"][rng.below(3)]
  with_records(rows.join(""), () => {
    report = counted(file_of(counts), in_zone)
    table = counted(file_of(counts), "{in_zone} --hourly")
    used = counts.filter(row => not report.contains("\n  {written(row.hour)}"))
    for row in used.filter(row => not row.is_beyond(records)) {
      if garage_at(written(row.hour), table.lines()) is some((lower, upper)) {
        expect row.cars - row.margin <= lower and upper <= row.cars + row.margin
      }
    }

    // A count of no cars with a margin says only that there were no more than that.
    capped = used.map(row => {
      if row.is_beyond(records) {
        Row { ..row, cars: 0, margin: row.cars + row.margin }
      } else {
        row
      }
    })

    expect table == counted(file_of(capped), "{in_zone} --hourly")
  })
}

test "a weekend count that shows a car had gone settles whose car another saw" with scenarios {
  rows = """
    2026-01-09 10:00,in,T1
    2026-01-12 08:00,in,A1
    2026-01-12 09:00,in,A2
    2026-01-12 17:00,out,A2
    """
  with_records(rows, () => {
    write_file("counts", "time,cars,margin\n2026-01-10 12:00,0,\n2026-01-12 11:00,2,\n")
    expect_output(
      "{january()} --counts counts --statement Acme",
      """
        STATEMENT FOR Acme, January 2026
        2026-01-09 to 2026-01-12

        TIME OVER ALLOTMENT: 2h 00m 01s
        From                               Until      Length  Allotment  By up to  While full  By hand count
        2026-01-12 09:00:00  2026-01-12 11:00:01  2h 00m 01s          1         1  0h 00m 00s     2h 00m 01s

        STAYS IN THAT TIME: 1
        Card                   In                  Out      Length
        A2    2026-01-12 09:00:00  2026-01-12 17:00:00  8h 00m 00s

        MISSED RECORDS: 1
        Card             Recorded  Missing
        A1    2026-01-12 08:00:00     exit
        """,
    )
  })
}

test "a count at local midnight goes by the records of the day that it begins" with scenarios {
  rows = """
    2026-01-05 08:00,in,A1
    2026-01-05 09:00,in,A2
    2026-01-05 19:00,out,A2
    2026-01-07 09:00,in,T1
    2026-01-07 10:00,out,T1
    """
  with_records(rows, () => {
    write_file("counts", "time,cars,margin\n2026-01-06 00:00,1,\n")
    expect_output(
      "{january()} --counts counts --zone America/Chicago --statement Acme",
      """
        STATEMENT FOR Acme, January 2026
        2026-01-05 to 2026-01-07, America/Chicago time
        Warning: an export may be missing. Weekdays with no gate records: 1.

        TIME OVER ALLOTMENT: none

        STAYS IN THAT TIME: none

        MISSED RECORDS: 1
        Card                   Recorded  Missing
        A1    2026-01-05 08:00:00-06:00     exit
        """,
    )
  })
}
