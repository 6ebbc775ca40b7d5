// How far the records can be trusted: the warnings, and the report's last section.
import time { Date }
import ./calendar
import ./crowd { Conflict }
import ./month { Garage, Month }
import ./wording { whole_range }

// The lines that the report and the hourly table both give.
pub fn warnings(garage: Garage, figures: Month) -> List<Text> {
  var lines = List<Text>()
  weekdays = silent_days(garage, figures).count(calendar.is_weekday)
  if weekdays > 0 {
    lines.push("Warning: an export may be missing. Weekdays with no gate records: {weekdays}.")
  }

  low = counts_too_low(figures)
  if low > 0 {
    lines.push("Warning: a time over may be too high. Hand counts below the lower figure: {low}.")
  }

  lines
}

// How many counts on the reported days were set aside for having too few cars.
fn counts_too_low(figures: Month) -> Size {
  figures.occupancy.counts.set_aside.count(conflict => {
    figures.period.has(conflict.count.at) and conflict.count.cars.upper < conflict.allowed.lower
  })
}

pub fn section(garage: Garage, figures: Month) -> Text {
  in_month = figures.stays()
  counts = figures.occupancy.counts
  silent = silent_days(garage, figures).map(date => "{date}")
  var text = """
    THE RECORDS
    Entries with no exit on record: {in_month.count(stay => stay.kind == :missed_exit)}
    Exits with no entry on record: {in_month.count(stay => stay.kind == :missed_entry)}
    Days with no gate records: {if silent.is_empty() { "none" } else { silent.join(", ") }}
    Hand counts used, from any month: {counts.used.size}
    Hand counts set aside, from any month: {counts.set_aside.size}

    """

  for conflict in counts.set_aside {
    count = conflict.count
    text.add(
      "  {garage.local.show(count.at)}: counted {whole_range(count.cars)}, but {reason(conflict, figures)}\n"
    )
  }

  text
}

// These may be days when the garage was shut, or an export that's missing.
fn silent_days(garage: Garage, figures: Month) -> List<Date> {
  times = garage.gate.times()
  figures.days().map(hours => hours[0].hour.date).filter(date => {
    day = garage.local.day(date)
    not times.any(second => day.has(second))
  })
}

fn reason(conflict: Conflict, figures: Month) -> Text {
  if not figures.recorded.has(conflict.count.at) { return "the gate records don't cover that day" }
  "the records and earlier counts allow {whole_range(conflict.allowed)}"
}
