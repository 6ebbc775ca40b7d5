// How far the records can be trusted: the warnings, and the report's last section.
import time { Date }
import ./calendar
import ./crowd { Conflict, recorded_figures }
import ./month { Garage, Month }
import ./reach { has_record_on }
import ./rules
import ./wording { whole_range }

// The lines that the report, the hourly table and the statement all give.
pub fn warnings(garage: Garage, figures: Month) -> List<Text> {
  proved require figures.is_made_from(garage)

  var lines = List<Text>()
  weekdays = silent_weekdays(garage, figures)
  if weekdays > 0 {
    lines.push("Warning: an export may be missing. Weekdays with no gate records: {weekdays}.")
  }

  low = counts_too_low(garage, figures)
  if low > 0 {
    lines.push("Warning: a time over may be too high. Hand counts below the lower figure: {low}.")
  }

  lines
}

// The same as one text, for a heading. Each line ends with a newline.
pub fn warning_lines(garage: Garage, figures: Month) -> Text {
  proved require figures.is_made_from(garage)

  warnings(garage, figures).map(warning => "{warning}\n").join("")
}

fn silent_weekdays(garage: Garage, figures: Month) -> Size {
  proved require figures.is_made_from(garage)
  claim (result > 0) == any hour in figures.hours {
    calendar.is_weekday(hour.hour.date)
      and not has_record_on(hour.hour.date, garage.gate.cards(), garage.local)
  }

  silent_days(garage, figures).count(calendar.is_weekday)
}

// How many counts on the reported days were set aside for having too few cars.
fn counts_too_low(garage: Garage, figures: Month) -> Size {
  proved require figures.is_made_from(garage)

  // A count that denies a complete stay never passes unnoticed.
  claim every count in garage.counts {
    if figures.period.has(count.at)
        and count.cars.upper < recorded_figures(figures.occupancy.garage.stays, count.at).lower {
      result > 0
    }
  }

  // True counts and faithful records give no false alarm.
  claim if rules.has_faithful_cards(garage)
      and every count in garage.counts { rules.is_true_as_written(count, garage) } {
    result == 0
  } by {
    rules.true_counts_are_used(garage, figures)
  }

  figures.occupancy.counts.set_aside.count(conflict => {
    count = conflict.count.written
    figures.period.has(count.at) and count.cars.upper < conflict.allowed.lower
  })
}

pub fn section(garage: Garage, figures: Month) -> Text {
  proved require figures.is_made_from(garage)

  in_month = figures.stays()
  counts = figures.occupancy.counts
  silent = silent_days(garage, figures).map(date => "{date}")
  limit = wording.limit_line(garage.visitor_limit)
  var text = """
    THE RECORDS
    Entries with no exit on record: {in_month.count(stay => stay.kind == :missed_exit)}
    Exits with no entry on record: {in_month.count(stay => stay.kind == :missed_entry)}
    {limit}Days with no gate records: {if silent.is_empty() { "none" } else { silent.join(", ") }}
    Hand counts used, from any month: {counts.used.size}
    Hand counts set aside, from any month: {counts.set_aside.size}

    """

  for conflict in counts.set_aside {
    count = conflict.count.written
    text.add(
      "  {garage.local.show(count.at)}: counted {whole_range(count.cars)}, but {reason(conflict, figures)}\n"
    )
  }

  text
}

// The reported days that have no gate record.
fn silent_days(garage: Garage, figures: Month) -> List<Date> {
  proved require figures.is_made_from(garage)
  claim every hour in figures.hours {
    result.has(hour.hour.date)
      == not has_record_on(hour.hour.date, garage.gate.cards(), garage.local)
  }

  claim every date in result {
    any hour in figures.hours { hour.hour.date == date }
  }

  dates = Set.of(figures.hours.map(hour => hour.hour.date)).keys()
  prove every hour in figures.hours { dates.has(hour.hour.date) }
  dates.filter(date => figures.reach.is_silent(date, garage.local))
}

fn reason(conflict: Conflict, figures: Month) -> Text {
  if not figures.recorded.has(conflict.count.written.at) {
    return "the gate records don't cover that day"
  }

  "the records and earlier counts allow {whole_range(conflict.allowed)}"
}
