// The garage's local time: how its times are read and shown, and where its days and hours begin.
import time { Date, YearMonth }
import tzdata
import zone { ParsedTime, Zone }
import ./period { Period, Second, tiles }

pub const hour_seconds = 3600

// With no zone, times are taken as they're written, on clocks that never change.
pub type Calendar { clocks: Zone, pub readonly zone_name: Text? }

pub fn Calendar.plain() -> Calendar { Calendar { clocks: Zone.new_utc(), zone_name: none } }

pub fn Calendar.in_zone(name: Str) -> Calendar? {
  Calendar { clocks: try tzdata.load(name), zone_name: name }
}

pub table BadTime | message: Str {
  malformed       | "isn't a date and time like 2026-03-02 08:15"
  needs_zone      | "has a UTC offset, so name the garage's time zone with --zone"
  skipped         | "was skipped when the clocks went forward"
  not_local       | "is a range, or has a UTC offset that isn't the garage's"
}

pub fn Calendar.parse(self, text: Str) -> Second {
  parsed = parts_of(text) else fail BadTime.malformed

  // A date by itself would be read as midnight. In the first and last years that dates can have, a
  // time's day may not have both its ends.
  if not text.has(':') or not (0 < parsed.local_time().date.year < 9999) { fail BadTime.malformed }
  if parsed.offset is not none and @zone_name is none { fail BadTime.needs_zone }

  match parsed.moment_in(@clocks) {
    :unique(moment) | :ambiguous(moment, _) => moment.seconds()
    :skipped(_, _) => fail BadTime.skipped
  }
}

// A person may write a range such as 10:00-10:30, whose end looks like a UTC offset. So an offset
// with a minus sign has to be the garage's own.
pub fn Calendar.parse_handwritten(self, text: Str) -> Second {
  second = @parse(text)
  own_offset = @clocks.offset_at(Moment.from_seconds(second)).seconds
  if has_minus_offset(text) and parts_of(text)?.offset != own_offset { fail BadTime.not_local }

  second
}

// One of these comes between a date and its time of day.
const date_ends = ascii_set(" Tt")

// Reads ISO 8601, except that the hour may lack its zero, as it does in a spreadsheet's 8:00.
fn parts_of(text: Str) -> ParsedTime? {
  if text.find_in(date_ends) is some(end) and text.get(end + 2) == ':' {
    return zone.parse_iso8601("{text[..end + 1]}0{text[end + 1..]}")
  }

  zone.parse_iso8601(text)
}

// This goes by the text, since -00:00 has no sign as a number. A tag in brackets may follow it.
fn has_minus_offset(text: Str) -> Bool {
  end = text.find_in(date_ends) else return false
  text[end..].cut('[').0.has('-')
}

// Shows a time to the minute, with its UTC offset if there's a zone.
pub fn Calendar.show(self, second: Second) -> Text { @format("%Y-%m-%d %H:%M", second) }

// The same, to the second.
pub fn Calendar.show_exactly(self, second: Second) -> Text { @format("%Y-%m-%d %H:%M:%S", second) }

fn Calendar.format(self, pattern: Str, second: Second) -> Text {
  offset = if @zone_name is none { "" } else { "%:z" }
  @clocks.format("{pattern}{offset}", Moment.from_seconds(second))
}

// Returns the date whose `day` has this second. That's the date on the clocks, unless they've just
// gone back across midnight.
pub fn Calendar.date_of(self, second: Second) -> Date {
  date = @clocks.to_local(Moment.from_seconds(second)).date
  if second < @day(date).until { date } else { day_after(date) }
}

pub fn Calendar.is_in_month(self, second: Second, month: YearMonth) -> Bool {
  month.first_day() <= @date_of(second) <= month.last_day()
}

// From Monday to Friday.
pub fn is_weekday(date: Date) -> Bool { date.weekday() <= 5 }

fn day_after(date: Date) -> Date {
  date.plus_days(1) else panic("no time is read on the last day of 9999")
}

pub fn Calendar.start_of(self, date: Date) -> Second { @clocks.start_of_day(date).seconds() }

pub fn Calendar.day(self, date: Date) -> Period { @whole_days(date, date) }

pub fn Calendar.is_on_day_of(self, second: Second, other: Second) -> Bool {
  @day(@date_of(other)).has(second)
}

// The days from the first to the last, both included.
pub fn Calendar.whole_days(self, first: Date, last: Date) -> Period {
  Period { from: @start_of(first), until: @start_of(day_after(last)) }
}

// `number` is from 0 to 23. When the clocks change, a day lacks one of those or has it twice.
pub data ClockHour { date: Date, number: Int, period: Period }

pub spec fn Calendar.is_on_its_day(self, clock_hour: ClockHour) -> Bool {
  clock_hour.date.plus_days(1) is some(next)
    and @start_of(clock_hour.date) <= clock_hour.period.from
    and clock_hour.period.until <= @start_of(next)
}

pub fn Calendar.hours(self, date: Date) -> List<ClockHour> {
  claim tiles(
    result.map(clock_hour => clock_hour.period),
    @start_of(date),
    @start_of(day_after(date)),
  )
  claim every clock_hour in result { clock_hour.date == date and @is_on_its_day(clock_hour) }

  day = @day(date)
  var clock_hours = List<ClockHour>(), from = day.from
  while from < day.until {
    invariant day.from <= from <= day.until
      and tiles(clock_hours.map(clock_hour => clock_hour.period), day.from, from)

    clock = @clocks.to_local(Moment.from_seconds(from)).time
    until = min(from + hour_seconds - (clock.minute * 60 + clock.second), day.until)
    clock_hours.push(ClockHour { date, number: clock.hour, period: Period { from, until } })
    from = until
  }

  clock_hours
}

pub fn Calendar.hours_through(self, first: Date, last: Date) -> List<ClockHour> {
  require first <= last
  claim tiles(
    result.map(clock_hour => clock_hour.period),
    @start_of(first),
    @start_of(day_after(last)),
  )
  claim every clock_hour in result {
    first <= clock_hour.date <= last and @is_on_its_day(clock_hour)
  }

  end = day_after(last)
  var clock_hours = List<ClockHour>(), date = first
  while date < end {
    invariant first <= date <= end
    invariant tiles(
      clock_hours.map(clock_hour => clock_hour.period),
      @start_of(first),
      @start_of(date),
    )

    (added, next) = (@hours(date), day_after(date))
    proof period.tiles_join(
      clock_hours.map(clock_hour => clock_hour.period),
      added.map(clock_hour => clock_hour.period),
      @start_of(first),
      @start_of(date),
      @start_of(next),
    )
    clock_hours.append(added)
    date = next
  }

  clock_hours
}
