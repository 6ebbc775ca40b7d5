// The report's section on how long cars stay.
import ./month { Month }
import ./stays { Stay }
import ./wording

table Band    | label: Str {
  minutes     | "Under 30 minutes"
  an_hour     | "30 minutes to 1 hour"
  two_hours   | "1 to 2 hours"
  half_day    | "2 to 4 hours"
  working_day | "4 to 8 hours"
  long_day    | "8 to 12 hours"
  whole_day   | "12 to 24 hours"
  days        | "24 hours or more"
}

// A length that's on the line between two bands is in the longer one.
table band_of(minutes: Int) -> Band {
  0..=29     => :minutes
  30..=59    => :an_hour
  60..=119   => :two_hours
  120..=239  => :half_day
  240..=479  => :working_day
  480..=719  => :long_day
  720..=1439 => :whole_day
  else       => :days
}

pub fn section(month: Month) -> Text {
  in_month = month.stays()
  columns = [
    in_month.filter(stay => stay.party is :tenant(_)),
    in_month.filter(stay => stay.party is :visitors),
  ]
  lengths = columns.map(column => known_lengths(column))

  var rows: List<List<Text>> = [["Length", "Tenants", "Visitors"]]
  for band in Band.all {
    rows.push(
      row(
        band.label,
        lengths.map(known => "{known.count(seconds => band_of(seconds / 60) == band)}"),
      )
    )
  }

  rows.push(row("Unknown", columns.map(column => "{column.count(stay => stay.kind != :complete)}")))
  rows.push(row("Median of the known", lengths.map(known => median(known))))
  """
    LENGTHS OF STAY
    Stays that began in the month. A length is unknown if the entry or the exit isn't on record.

    {wording.table_of(rows)}
    """
}

fn row(label: Str, take cells: List<Text>) -> List<Text> {
  cells.insert(0, label)
  cells
}

// In seconds, shortest first.
fn known_lengths(all_stays: [Stay]) -> List<Int> {
  all_stays.filter(stay => stay.kind == :complete).map(stay => stay.window.seconds()).sorted()
}

fn median(lengths: [Int]) -> Text {
  if lengths.is_empty() { return "none" }
  wording.duration((lengths[(lengths.size - 1) / 2] + lengths[lengths.size / 2]) / 2)
}

expect median([1, 2, 60]) == "0h 00m 02s" and median([10, 20]) == "0h 00m 15s"
expect band_of(29) == :minutes and band_of(30) == :an_hour and band_of(24 * 60) == :days
