// How far the records can be trusted: the warnings, and the report's last section.
import time { Date }
import ./calendar
import ./crowd { Conflict, recorded_figures }
import ./month { Garage, Month }
import ./reach { has_record_on }
import ./rules
import ./wording { whole_range }

// The lines that the report, the hourly table and the statement all give.
pub fn warnings(garage: Garage, month: Month) -> List<Text> {
  proved require month.is_made_from(garage)

  var lines = List<Text>()
  weekdays = silent_weekdays(garage, month)
  if weekdays > 0 {
    lines.push("Warning: an export may be missing. Weekdays with no gate records: {weekdays}.")
  }

  low = counts_too_low(garage, month)
  if low > 0 {
    lines.push("Warning: a time over may be too high. Hand counts below the lower figure: {low}.")
  }

  lines
}

// The same as one text, for a heading. Each line ends with a newline.
pub fn warning_lines(garage: Garage, month: Month) -> Text {
  proved require month.is_made_from(garage)

  warnings(garage, month).map(warning => "{warning}\n").join("")
}

fn silent_weekdays(garage: Garage, month: Month) -> Size {
  proved require month.is_made_from(garage)
  claim (result > 0) == any hour in month.hours {
    calendar.is_weekday(hour.clock.date)
      and not has_record_on(hour.clock.date, garage.gate.cards(), garage.local)
  }

  silent_days(garage, month).count(calendar.is_weekday)
}

// How many counts on the reported days were set aside for having too few cars.
fn counts_too_low(garage: Garage, month: Month) -> Size {
  proved require month.is_made_from(garage)

  // A count that denies a complete stay never passes unnoticed.
  claim every count in garage.counts {
    if month.period.has(count.at)
        and count.cars.upper < recorded_figures(month.occupancy.garage.stays, count.at).lower {
      result > 0
    }
  } by {
    rules.each_count_has_a_verdict(garage, month)
  }

  // True counts and faithful records give no false alarm.
  claim if rules.has_faithful_cards(garage)
      and every count in garage.counts { rules.is_true_as_written(count, garage) } {
    result == 0
  } by {
    rules.true_counts_are_used(garage, month)
  }

  month.occupancy.counts.set_aside.count(conflict => {
    count = conflict.count.written
    month.period.has(count.at) and count.cars.upper < conflict.allowed.lower
  })
}

pub fn section(garage: Garage, month: Month) -> Text {
  proved require month.is_made_from(garage)

  in_month = month.stays()
  counts = month.occupancy.counts
  silent = silent_days(garage, month).map(date => "{date}")
  limit = wording.limit_line(garage.visitor_limit)
  var text = """
    THE RECORDS
    Entries with no exit on record: {in_month.count(stay => stay.kind == :missed_exit)}
    Exits with no entry on record: {in_month.count(stay => stay.kind == :missed_entry)}
    {limit}Days with no gate records: {if silent.is_empty() { "none" } else { silent.join(", ") }}
    Hand counts used, from any month: {counts.used.size}
    Hand counts set aside, from any month: {counts.set_aside.size}

    """

  for conflict in counts.set_aside {
    count = conflict.count.written
    text.add(
      "  {garage.local.show(count.at)}: counted {whole_range(count.cars)}, but {reason(conflict, month)}\n"
    )
  }

  text
}

// The reported days that have no gate record.
fn silent_days(garage: Garage, month: Month) -> List<Date> {
  proved require month.is_made_from(garage)
  claim every hour in month.hours {
    result.has(hour.clock.date)
      == not has_record_on(hour.clock.date, garage.gate.cards(), garage.local)
  }

  claim every date in result {
    any hour in month.hours { hour.clock.date == date }
  }

  dates = Set.of(month.hours.map(hour => hour.clock.date)).keys()
  prove every hour in month.hours { dates.has(hour.clock.date) }
  dates.filter(date => month.reach.is_silent(date, garage.local))
}

fn reason(conflict: Conflict, month: Month) -> Text {
  if not month.recorded.has(conflict.count.written.at) {
    return "the gate records don't cover that day"
  }

  "the records and earlier counts allow {whole_range(conflict.allowed)}"
}
