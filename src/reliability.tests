// Draws gate records and hand counts for March and the days around it, and works out from the rows
// themselves what the command has to warn of.
import random
import server/scenarios { run_command, write_file }
import ./tool { garage_at, march, with_records }

// Day 1 is Sunday 1 March. Day 0 and those before it are in February, and day 32 is 1 April.
fn date_on(day: Int) -> Text {
  if day < 1 { return "2026-02-{28 + day}" }
  if day > 31 { "2026-04-{(day - 31).zero_pad(2)}" } else { "2026-03-{day.zero_pad(2)}" }
}

data Time { day: Int, hour: Int }

fn Time.written(self) -> Text { "{date_on(@day)} {@hour.zero_pad(2)}:00" }

// The records often run past the month's ends, but may begin and end on any day. They leave out few
// days or most.
fn random_times(edit rng: random.Rng) -> List<Time> {
  first = [-3, rng.below(35) - 3][rng.below(2)]
  day_count = [36 - first, 1 + rng.below(36 - first)][rng.below(2)]
  List.filled_by(rng.below([4, 20, 90][rng.below(3)]), _ => Time {
    day: first + rng.below(day_count),
    hour: [0, 8, 12, 23][rng.below(4)],
  })
}

fn random_rows(records: [Time], edit rng: random.Rng) -> Text {
  records.map(time => "{time.written()},{["in", "out"][rng.below(2)]},A{rng.below(3)}\n").join("")
}

data Row { time: Time, cars: Int, margin: Int }

// Some counts are on days that aren't reported, and some share a time with a record or each other.
fn random_counts(records: [Time], edit rng: random.Rng) -> List<Row> {
  times = records + random_times(edit rng) + [Time { day: 0, hour: 23 }, Time { day: 32, hour: 0 }]
  List.filled_by(rng.below(16), _ => Row {
    time: times[rng.below(times.size)],
    cars: rng.below(3),
    margin: rng.below(3) / 2,
  })
}

fn write_counts(rows: [Row]) {
  lines = rows.map(row => "{row.time.written()},{row.cars},{row.margin}\n")
  write_file("counts", "time,cars,margin\n{lines.join("")}")
}

// Goes by the lower figure in the hourly table, which has no hour on a day that isn't reported.
fn Row.is_low(self, table: [Str]) -> Bool {
  (lower, _) = garage_at(@time.written(), table) else return false
  @cars + @margin < lower
}

fn low_counts(rows: Int) -> Text {
  if rows == 0 { return "" }
  "Warning: a time over may be too high. Hand counts below the lower figure: {rows}.\n"
}

// The report without its heading and its last section.
fn figures_in(report: Str) -> Text {
  rest = report.cut_text("TIME FULL").1 else panic("every report has that")
  "{rest.cut_text("THE RECORDS").0}"
}

fn is_reported(day: Int, records: [Time]) -> Bool {
  1 <= day <= 31 and records.any(time => time.day <= day) and records.any(time => time.day >= day)
}

fn missing_export(records: [Time]) -> Text {
  weekdays = List.filled_by(31, index => index + 1).filter(day => day % 7 >= 2)
  silent = weekdays.count(day => is_reported(day, records) and records.all(time => time.day != day))
  if silent == 0 { return "" }
  "Warning: an export may be missing. Weekdays with no gate records: {silent}.\n"
}

test "the report and the hourly table warn of just what the rows call for" (seed: u64)
    with scenarios {
  var rng = random.new(seed)
  records = random_times(edit rng)
  counts = random_counts(records, edit rng)
  in_zone = ["", " --zone America/Chicago", " --zone Asia/Tokyo"][rng.below(3)]
  arguments = "{march(capacity: 2)} --counts counts{in_zone}"
  with_records(random_rows(records, edit rng), () => {
    write_counts(counts)
    (report, table) = (run_command(arguments), run_command("{arguments} --hourly"))
    if not records.any(time => 1 <= time.day <= 31) {
      expect report.exit_code == 1 and report.stdout == "" and report.stderr.contains("2026-03")
      expect table == report
      return
    }

    lines = table.stdout.lines()
    expected = missing_export(records) + low_counts(counts.count(row => row.is_low(lines)))
    expect report.exit_code == 0 and report.stderr == ""
    expect report.stdout.contains("from the least to the most.\n{expected}\nTIME FULL\n")
    expect table.exit_code == 0 and table.stderr == expected

    // Without the low counts, their warning goes and the figures stay.
    write_counts(counts.filter(row => not row.is_low(lines)))
    without = run_command("{arguments} --hourly")
    expect without.stderr == missing_export(records) and without.stdout == table.stdout
    expect figures_in(run_command(arguments).stdout) == figures_in(report.stdout)
  })
}
