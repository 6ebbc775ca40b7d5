// The report's section on how often the garage fills.
import time { Date }
import ./bounds { Bounds }
import ./month { Garage, Month, ReportedHour }
import ./totals
import ./wording { duration, whole_range }

data Day { date: Date, seconds_full: Bounds, peak: Bounds }

fn day_of(hours: [ReportedHour], capacity: Int) -> Day {
  var day = Day {
    date: hours[0].clock.date,
    seconds_full: Bounds.exactly(0),
    peak: Bounds.exactly(0),
  }

  for hour in hours {
    day.seconds_full = day.seconds_full.plus(hour.during.garage.seconds_full(capacity))
    day.peak = day.peak.higher(hour.during.garage.peak())
  }

  day
}

pub fn section(garage: Garage, month: Month) -> Text {
  proved require month.is_made_from(garage)

  days = month.days().map(hours => day_of(hours, garage.capacity))
  peak = whole_range(Bounds.highest(days.map(day => day.peak)))
  maybe_full = days.filter(day => day.seconds_full.upper > 0)
  if maybe_full.is_empty() {
    return "TIME FULL\nThe garage was never full. Most cars at once: {peak}.\n"
  }

  seconds = totals.month_full(garage, month)
  days_full = Bounds {
    lower: days.count(day => day.seconds_full.lower > 0),
    upper: maybe_full.size,
  }

  var rows: List<List<Text>> = [["Day", "Surely full", "Possibly full", "Most cars"]]
  for day in maybe_full {
    rows.push([
      "{day.date}",
      duration(day.seconds_full.lower),
      duration(day.seconds_full.upper),
      whole_range(day.peak),
    ])
  }

  """
    TIME FULL
    The garage was full for {wording.range(seconds, duration)}.
    Days on which it filled: {whole_range(days_full)} of {days.size}. Most cars at once: {peak}.

    {wording.table_of(rows)}
    """
}
