// Tests of the warnings, and of the report's last section.
import random
import server/scenarios { run_command, write_file }
import ./tool { garage_at, has_row, march, report_section, with_records, with_sample }

test "counts that can't be true are listed, and change no figure" with scenarios {
  with_sample(() => {
    write_file("counts", "time,cars\n2026-04-01 12:00,1\n2026-03-02 11:00,4\n")
    write_file("more", "time,direction,card\n2026-03-03 13:00,out,T2\n2026-02-28 09:00,out,T3\n")
    expect run_command("{march()} --hourly --counts counts") == run_command("{march()} --hourly")
    expect report_section("{march()} --counts counts", "THE RECORDS") == """
      Entries with no exit on record: 1
      Exits with no entry on record: 0
      Days with no gate records: 2026-03-01
      Hand counts used, from any month: 0
      Hand counts set aside, from any month: 2
        2026-03-02 11:00: counted 4, but the records and earlier counts allow 2 to 3
        2026-04-01 12:00: counted 1, but the gate records don't cover that day
      """
    expect report_section("{march()} more", "THE RECORDS")
      .contains("Exits with no entry on record: 1\n")
  })
}

test "of two counts at one time that disagree, the lower is used" with scenarios {
  rows =
    each("2026-03-02 11:00,3\n2026-03-02 11:00,2\n", "2026-03-02 11:00,2\n2026-03-02 11:00,3\n")
  with_sample(() => {
    write_file("counts", "time,cars\n{rows}")
    arguments = "{march()} --counts counts"
    expect has_row(report_section(arguments, "TIME OVER"), "Birch 1 1 to 2 none")
    expect report_section(arguments, "THE RECORDS").contains("2026-03-02 11:00: counted 3, but")
  })
}

// The line that warns of this many weekdays with no records, or nothing if there are none.
fn missing_export(weekdays: Int) -> Text {
  if weekdays == 0 { return "" }
  "Warning: an export may be missing. Weekdays with no gate records: {weekdays}.\n"
}

// The same, for hand counts that are too low.
fn low_counts(rows: Int) -> Text {
  if rows == 0 { return "" }
  "Warning: a time over may be too high. Hand counts below the lower figure: {rows}.\n"
}

// The report has just these lines after its heading, and `--hourly` has them on standard error.
fn expect_warnings(arguments: Str, lines: Str) {
  report = run_command(arguments)
  expect report.exit_code == 0 and report.stderr == ""
  expect report.stdout.contains("from the least to the most.\n{lines}\nTIME FULL\n")

  table = run_command("{arguments} --hourly")
  expect table.exit_code == 0 and table.stderr == lines
  expect not table.stdout.contains("Warning")
}

test "weekdays with no gate records give a warning, and a weekend doesn't" with scenarios {
  with_sample(() => {
    expect_warnings(march(), "")
    write_file(
      "gate",
      """
        time,direction,card
        2026-03-06 08:00,in,A1
        2026-03-06 17:00,out,A1
        2026-03-11 08:00,in,A1
        2026-03-11 17:00,out,A1
        """,
    )
    expect_warnings(march(), missing_export(2))
    expect report_section(march(), "THE RECORDS")
      .contains("Days with no gate records: 2026-03-07, 2026-03-08, 2026-03-09, 2026-03-10\n")
  })
}

test "a count below the lower figure gives a warning, and changes no figure" with scenarios {
  with_sample(() => {
    write_file(
      "gate",
      """
        time,direction,card
        2026-03-02 08:00,in,A1
        2026-03-03 08:00,in,A2
        2026-03-03 17:00,out,A2
        2026-03-04 17:00,out,A1
        """,
    )
    write_file("counts", "time,cars,margin\n2026-03-02 23:00,0,0\n")
    arguments = "{march()} --counts counts"
    expect_warnings(arguments, low_counts(1))
    expect has_row(report_section(arguments, "TIME OVER"), "Acme 1 2 9h 00m 00s 0h 00m 00s 1 1")
    expect run_command("{arguments} --hourly").stdout == run_command("{march()} --hourly").stdout

    write_file("gate", "time,direction,card\n2026-03-02 08:00,in,A1\n2026-03-02 17:00,out,A1\n")
    write_file("counts", "time,cars,margin\n2026-03-02 12:00,0,0\n")
    expect_warnings(arguments, low_counts(1))
  })
}

test "the warning of a missing export comes before that of low counts" with scenarios {
  with_sample(() => {
    write_file(
      "gate",
      """
        time,direction,card
        2026-01-30 18:00,in,A1
        2026-01-30 18:00,in,A2
        2026-03-03 07:00,out,A1
        2026-03-03 09:00,out,A2
        """,
    )
    write_file(
      "counts",
      "time,cars,margin\n2026-03-01 12:00,0,1\n2026-03-02 12:00,1,0\n2026-02-15 12:00,0,0\n",
    )
    arguments = "{march()} --counts counts"
    expect_warnings(arguments, missing_export(1) + low_counts(2))
    expect has_row(report_section(arguments, "TIME OVER"), "Acme 1 2 55h 00m 00s 0h 00m 00s 3 1")
  })
}

test "a count in another month, within its margin or too high gives no warning" with scenarios {
  with_sample(() => {
    write_file("gate", "time,direction,card\n2026-02-27 18:00,in,A1\n2026-03-02 07:00,out,A1\n")
    write_file(
      "counts",
      "time,cars,margin\n2026-02-28 12:00,0,0\n2026-03-01 12:00,0,1\n2026-03-02 12:00,3,0\n",
    )
    expect_warnings("{march()} --counts counts", "")
  })
}

test "each low row counts, even if it's only an earlier count that it's below" with scenarios {
  with_sample(() => {
    // A1's entry was missed, and the first count shows that it had come.
    write_file("gate", "time,direction,card\n2026-03-02 07:00,out,T1\n2026-03-02 17:00,out,A1\n")
    write_file("counts", "time,cars\n2026-03-02 12:00,0\n2026-03-02 09:00,1\n2026-03-02 12:00,0\n")
    expect_warnings("{march()} --counts counts", low_counts(2))
  })
}

// The model below draws gate records and hand counts for March and the days around it, and works
// out from the rows themselves what the command has to warn of.

// Day 1 is Sunday 1 March. Day 0 and those before it are in February, and day 32 is 1 April.
fn date_on(day: Int) -> Text {
  if day < 1 { return "2026-02-{28 + day}" }
  if day > 31 { "2026-04-{(day - 31).zero_pad(2)}" } else { "2026-03-{day.zero_pad(2)}" }
}

data Time { day: Int, hour: Int }

fn Time.written(self) -> Text { "{date_on(@day)} {@hour.zero_pad(2)}:00" }

// The records often run past the month's ends, but may begin and end on any day. They leave out few
// days or most.
fn random_times(edit rng: random.Rng) -> List<Time> {
  first = [-3, rng.below(35) - 3][rng.below(2)]
  day_count = [36 - first, 1 + rng.below(36 - first)][rng.below(2)]
  List.filled_by(rng.below([4, 20, 90][rng.below(3)]), _ => Time {
    day: first + rng.below(day_count),
    hour: [0, 8, 12, 23][rng.below(4)],
  })
}

fn random_rows(records: [Time], edit rng: random.Rng) -> Text {
  records.map(time => "{time.written()},{["in", "out"][rng.below(2)]},A{rng.below(3)}\n").join("")
}

data Row { time: Time, cars: Int, margin: Int }

// Some counts are on days that aren't reported, and some share a time with a record or each other.
fn random_counts(records: [Time], edit rng: random.Rng) -> List<Row> {
  times = records + random_times(edit rng) + [Time { day: 0, hour: 23 }, Time { day: 32, hour: 0 }]
  List.filled_by(rng.below(16), _ => Row {
    time: times[rng.below(times.size)],
    cars: rng.below(3),
    margin: rng.below(3) / 2,
  })
}

fn write_counts(rows: [Row]) {
  lines = rows.map(row => "{row.time.written()},{row.cars},{row.margin}\n")
  write_file("counts", "time,cars,margin\n{lines.join("")}")
}

// Goes by the lower figure in the hourly table, which has no hour on a day that isn't reported.
fn Row.is_low(self, table: [Str]) -> Bool {
  (lower, _) = garage_at(@time.written(), table) else return false
  @cars + @margin < lower
}

// The report without its heading and its last section.
fn figures_in(report: Str) -> Text {
  rest = report.cut_text("TIME FULL").1 else panic("every report has that")
  "{rest.cut_text("THE RECORDS").0}"
}

fn is_reported(day: Int, records: [Time]) -> Bool {
  1 <= day <= 31 and records.any(time => time.day <= day) and records.any(time => time.day >= day)
}

fn weekdays_without(records: [Time]) -> Int {
  weekdays = List.filled_by(31, index => index + 1).filter(day => day % 7 >= 2)
  weekdays.count(day => is_reported(day, records) and records.all(time => time.day != day))
}

test "the report and the hourly table warn of just what the rows call for" (seed: u64)
    with scenarios {
  var rng = random.new(seed)
  records = random_times(edit rng)
  counts = random_counts(records, edit rng)
  in_zone = ["", " --zone America/Chicago", " --zone Asia/Tokyo"][rng.below(3)]
  arguments = "{march(capacity: 2)} --counts counts{in_zone}"
  with_records(random_rows(records, edit rng), () => {
    write_counts(counts)
    (report, table) = (run_command(arguments), run_command("{arguments} --hourly"))
    if not records.any(time => 1 <= time.day <= 31) {
      expect report.exit_code == 1 and report.stdout == "" and report.stderr.contains("2026-03")
      expect table == report
      return
    }

    lines = table.stdout.lines()
    missing = missing_export(weekdays_without(records))
    expected = missing + low_counts(counts.count(row => row.is_low(lines)))
    expect report.exit_code == 0 and report.stderr == ""
    expect report.stdout.contains("from the least to the most.\n{expected}\nTIME FULL\n")
    expect table.exit_code == 0 and table.stderr == expected

    // Without the low counts, their warning goes and the figures stay.
    write_counts(counts.filter(row => not row.is_low(lines)))
    without = run_command("{arguments} --hourly")
    expect without.stderr == missing and without.stdout == table.stdout
    expect figures_in(run_command(arguments).stdout) == figures_in(report.stdout)
  })
}
