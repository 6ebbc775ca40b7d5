fn chicago() -> Calendar {
  Calendar.in_zone("America/Chicago") else panic("that's a zone")
}

fn date(text: Str) -> Date { Date.parse(text) else panic("that's a date") }

test "a time may have a T, seconds or a fraction" {
  text = each("1970-01-02 00:01", "1970-01-02T00:01:00", "1970-01-02 00:01:00.9")
  expect Calendar.plain().parse(text) == 86_460
}

test "what isn't a whole date and time is refused" {
  text = each("", "2026-03-02", "08:15", "2026-02-30 08:15", "3/2/2026 08:15", "9999-12-31 08:15")
  expect Calendar.plain().parse(text) fails BadTime.malformed
}

test "a time with an offset is converted, which takes a zone" {
  expect chicago().show(chicago().parse("2026-03-02T14:15Z")) == "2026-03-02 08:15-06:00"
  expect Calendar.plain().parse("2026-03-02T14:15Z") fails BadTime.needs_zone
}

test "a time that the clocks skip is refused, and one that they repeat is the first" {
  expect chicago().parse("2026-03-08 02:30") fails BadTime.skipped
  expect chicago().show(chicago().parse("2026-11-01 01:30")) == "2026-11-01 01:30-05:00"
}

test "a day has 23 or 25 hours when the clocks change" {
  spring = chicago().hours(date("2026-03-08")).map(hour => hour.on_clock)
  autumn = chicago().hours(date("2026-11-01")).map(hour => hour.on_clock)
  expect spring.size == 23 and spring[..3] == [0, 1, 3]
  expect autumn.size == 25 and autumn[..4] == [0, 1, 1, 2]
  expect Calendar.plain().hours(date("2026-03-08")).size == 24
}
