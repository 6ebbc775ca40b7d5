// The cells that are read from a file, with the line of each row.
fn rows_in(text: Str) -> List<(Int, Text, Size)> {
  var rows = Sheet.open(text, ["card", "cars"]), found = List<(Int, Text, Size)>()
  while rows.next() {
    found.push((rows.bad_row("").line, rows.text("card"), rows.number("cars")))
  }

  found
}

type Few = Int where 0 <= it <= 3
data BlankRow { commas: Few, spaces: Few }

fn blank_lines(rows: [BlankRow]) -> Text {
  rows.map(row => "{" ".repeat(row.spaces)}{",".repeat(row.commas)}\n").join("")
}

test "blank rows and other columns change nothing that's read, wherever they are" (
  above: List<BlankRow>,
  between: List<BlankRow>,
  below: List<BlankRow>,
  other_columns: List<Few>,
) {
  names = other_columns.map(column => ["note,", "Note,", "gate,", ","][column]).join("")
  cells = "x,".repeat(other_columns.size)
  text = "{blank_lines(above)}{names}card,cars\n{cells}A,1\n{blank_lines(between)}{cells}B,2\n"
  expect rows_in(text + blank_lines(below))
    == [(above.size + 2, "A", 1), (above.size + between.size + 3, "B", 2)]
}

test "a row with too few or too many cells is refused, and so is a column that's read twice" {
  wrong_width = "a row has a different number of cells than the header"
  (text, line, problem) = each(
    ("card,cars,note\nA,1\n", 2, wrong_width),
    ("card,cars\nA,1\nB,1,200\n", 3, wrong_width),
    ("card,cars\nA,1,\n", 2, wrong_width),
    ("\ncard,cars, Cars\nA,1,2\n", 2, "two columns have the same name"),
  )
  expect rows_in(text) fails BadRow { line, problem }
}
