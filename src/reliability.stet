// The report's section on how far the records can be trusted.
import ./crowd { Conflict }
import ./month { Garage, Month }
import ./wording { whole_range }

pub fn section(garage: Garage, figures: Month) -> Text {
  in_month = figures.stays()
  counts = figures.occupancy.counts
  var text = """
    THE RECORDS
    Entries with no exit on record: {in_month.count(stay => stay.kind == :missed_exit)}
    Exits with no entry on record: {in_month.count(stay => stay.kind == :missed_entry)}
    Days with no gate records: {silent_days(garage, figures)}
    Hand counts used, from any month: {counts.used.size}
    Hand counts set aside, from any month: {counts.set_aside.size}

    """

  for conflict in counts.set_aside {
    count = conflict.count
    text.add(
      "  {garage.local.show(count.at)}: counted {whole_range(count.cars)}, but {reason(conflict, figures)}\n"
    )
  }

  text
}

// These may be days when the garage was shut, or an export that's missing.
fn silent_days(garage: Garage, figures: Month) -> Text {
  heard = Set.of(garage.gate.times().map(second => garage.local.date_of(second)))
  silent = figures.days().map(hours => hours[0].hour.date).filter(date => not heard.has(date))
  if silent.is_empty() { "none" } else { silent.map(date => "{date}").join(", ") }
}

fn reason(conflict: Conflict, figures: Month) -> Text {
  if not figures.recorded.has(conflict.count.at) { return "the gate records don't cover that day" }
  "the records and earlier counts allow {whole_range(conflict.allowed)}"
}
