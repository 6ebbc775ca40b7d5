import server/scenarios
import ./tool { command_line, expect_output, with_records }

fn chicago() -> Calendar {
  Calendar.in_zone("America/Chicago") else panic("that's a zone")
}

fn date(text: Str) -> Date { Date.parse(text) else panic("that's a date") }

test "a time may have a T, seconds or a fraction" {
  text = each("1970-01-02 00:01", "1970-01-02T00:01:00", "1970-01-02 00:01:00.9")
  expect Calendar.plain().parse(text) == 86_460
}

test "what isn't a whole date and time is refused" {
  text = each("", "2026-03-02", "08:15", "2026-02-30 08:15", "3/2/2026 08:15", "9999-12-31 08:15")
  expect Calendar.plain().parse(text) fails BadTime.malformed
}

test "a time with an offset is converted, which takes a zone" {
  expect chicago().show(chicago().parse("2026-03-02T14:15Z")) == "2026-03-02 08:15-06:00"
  expect Calendar.plain().parse("2026-03-02T14:15Z") fails BadTime.needs_zone
}

test "only a minus sign makes a handwritten offset suspect" {
  text = "2026-03-02T14:15{each("Z", "+00:00", "+10:30", "Z[America/Port-au-Prince]")}"
  expect chicago().parse_handwritten(text) == chicago().parse(text)
}

test "a time that the clocks skip is refused, and one that they repeat is the first" {
  expect chicago().parse("2026-03-08 02:30") fails BadTime.skipped
  expect chicago().show(chicago().parse("2026-11-01 01:30")) == "2026-11-01 01:30-05:00"
}

test "a day has 23 or 25 hours when the clocks change" {
  spring = chicago().hours(date("2026-03-08")).map(clock_hour => clock_hour.number)
  autumn = chicago().hours(date("2026-11-01")).map(clock_hour => clock_hour.number)
  expect spring.size == 23 and spring[..3] == [0, 1, 3]
  expect autumn.size == 25 and autumn[..4] == [0, 1, 1, 2]
  expect Calendar.plain().hours(date("2026-03-08")).size == 24
}

// Pairing requires this of every record. These clocks changed at or across midnight, by half an
// hour, or by a whole day.
test "every second is in an hour of the day that it's given" {
  (name, near) = each(
    ("America/St_Johns", "2010-11-07"),
    ("America/Sao_Paulo", "2018-02-18"),
    ("America/Sao_Paulo", "2018-11-04"),
    ("America/Havana", "2025-11-02"),
    ("Australia/Lord_Howe", "2026-04-05"),
    ("Pacific/Apia", "2011-12-30"),
    ("America/Juneau", "1867-10-19"),
  )
  local = Calendar.in_zone(name) else panic("that's a zone")
  middle = local.start_of(date(near))
  for second in middle - 2 * 86_400..middle + 2 * 86_400 by 600 {
    for moment in [second - 1, second] {
      expect local.hours(local.date_of(moment)).count(clock_hour => clock_hour.period.has(moment))
        == 1
    }
  }
}

test "hours begin on the hour again after the clocks change by half of one" {
  local = Calendar.in_zone("Australia/Lord_Howe") else panic("that's a zone")
  expect local.hours(date("2026-10-04"))[1..5].map(clock_hour => local.show(clock_hour.period.from))
    == [
      "2026-10-04 01:00+10:30",
      "2026-10-04 02:30+11:00",
      "2026-10-04 03:00+11:00",
      "2026-10-04 04:00+11:00",
    ]
}

test "each time that the clocks show a whole hour, an hour begins" {
  name = each(
    "America/Chicago",
    "America/St_Johns",
    "Asia/Kathmandu",
    "Australia/Lord_Howe",
    "Pacific/Chatham",
  )
  local = Calendar.in_zone(name) else panic("that's a zone")
  for clock_hour in local.hours_through(date("2026-01-01"), date("2026-12-31")) {
    for second in clock_hour.period.from + 900..clock_hour.period.until by 900 {
      expect local.clocks.to_local(Moment.from_seconds(second)).time.minute != 0
    }
  }
}

test "a record in the hour that repeats is in the first of the two" with scenarios {
  rows = """
    2026-11-01 00:30,in,A1
    2026-11-01 01:10,in,A2
    2026-11-01 01:40,out,A1
    2026-11-01 01:50,out,A2
    """
  with_records(rows, () => {
    expect_output(
      "{command_line("2026-11", capacity: 2)} --zone America/Chicago --statement Acme",
      """
        STATEMENT FOR Acme, November 2026
        2026-11-01 to 2026-11-01, America/Chicago time

        TIME OVER ALLOTMENT: 0h 30m 00s
        From                                           Until      Length  Allotment  By up to  While full  By hand count
        2026-11-01 01:10:00-05:00  2026-11-01 01:40:00-05:00  0h 30m 00s          1         1  0h 30m 00s     0h 00m 00s

        STAYS IN THAT TIME: 2
        Card                         In                        Out      Length
        A1    2026-11-01 00:30:00-05:00  2026-11-01 01:40:00-05:00  1h 10m 00s
        A2    2026-11-01 01:10:00-05:00  2026-11-01 01:50:00-05:00  0h 40m 00s

        MISSED RECORDS: none
        """,
    )
  })
}
