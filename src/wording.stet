// How the report and the statement write figures, dates and tables.
import time { YearMonth }
import unicode { Align }
import ./bounds { Bounds }
import ./calendar { Calendar }
import ./lapse { Hours }
import ./period { Period }

// Writes bounds as a range, or as one figure if both ends read the same.
pub fn range(bounds: Bounds, write: fn(Int) -> Text) -> Text {
  lower = write(bounds.lower)
  upper = write(bounds.upper)
  if lower == upper { lower } else { "{lower} to {upper}" }
}

pub fn whole_range(bounds: Bounds) -> Text { range(bounds, number => "{number}") }

pub fn duration(seconds: Int) -> Text {
  "{seconds / 3600}h {(seconds / 60 % 60).zero_pad(2)}m {(seconds % 60).zero_pad(2)}s"
}

expect duration(100 * 3600 + 65) == "100h 01m 05s"

pub fn month_name(month: YearMonth) -> Text { "{time.month_names[month.month - 1]} {month.year}" }

// The period's first and last days, and the zone if there is one.
pub fn days(local: Calendar, period: Period) -> Text {
  in_zone = if local.zone_name is some(name) { ", {name} time" } else { "" }
  "{local.date_of(period.from)} to {local.date_of(period.until - 1)}{in_zone}"
}

// A whole line, or nothing if there's no limit.
pub fn limit_line(limit: Hours?) -> Text {
  limit.map(hours => "Visitors' limit in hours: {hours}\n") else ""
}

// The first column is a label, and the others are figures.
pub fn table_of(rows: [List<Text>]) -> Text {
  alignments =
    List.filled_by(rows[0].size, column => if column == 0 { Align.left } else { Align.right })
  unicode.format_table(rows, alignments)
}
