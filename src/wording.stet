// How the report writes figures and tables.
import unicode { Align }
import ./bounds { Bounds }

// Writes bounds as a range, or as one figure if both ends read the same.
pub fn range(bounds: Bounds, write: fn(Int) -> Text) -> Text {
  lower = write(bounds.lower)
  upper = write(bounds.upper)
  if lower == upper { lower } else { "{lower} to {upper}" }
}

pub fn whole_range(bounds: Bounds) -> Text { range(bounds, number => "{number}") }

pub fn duration(seconds: Int) -> Text {
  "{seconds / 3600}h {(seconds / 60 % 60).zero_pad(2)}m {(seconds % 60).zero_pad(2)}s"
}

expect duration(100 * 3600 + 65) == "100h 01m 05s"

// The first column is a label, and the others are figures.
pub fn table_of(rows: [List<Text>]) -> Text {
  alignments =
    List.filled_by(rows[0].size, column => if column == 0 { Align.left } else { Align.right })
  unicode.format_table(rows, alignments)
}
