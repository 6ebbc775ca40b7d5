// The cells that are read from a file, with the line of each row.
fn rows_in(text: Str) -> List<(Int, Text, Size)> {
  file = text_of(text)
  var rows = Sheet.open(file, ["card", "cars"]), found = List<(Int, Text, Size)>()
  while rows.next() {
    found.push((rows.bad_row("").line, rows.text("card"), rows.number("cars")))
  }

  found
}

type Few = Int where 0 <= it <= 3
data BlankRow { commas: Few, spaces: Few }

fn blank_lines(rows: [BlankRow]) -> Text {
  rows.map(row => "{" ".repeat(row.spaces)}{",".repeat(row.commas)}\n").join("")
}

test "blank rows and other columns change nothing that's read, wherever they are" (
  above: List<BlankRow>,
  between: List<BlankRow>,
  below: List<BlankRow>,
  other_columns: List<Few>,
) {
  names = other_columns.map(column => ["note,", "Note,", "gate,", ","][column]).join("")
  cells = "x,".repeat(other_columns.size)
  text = "{blank_lines(above)}{names}card,cars\n{cells}A,1\n{blank_lines(between)}{cells}B,2\n"
  expect rows_in(text + blank_lines(below))
    == [(above.size + 2, "A", 1), (above.size + between.size + 3, "B", 2)]
}

test "a row with too few or too many cells is refused, and so is a column that's read twice" {
  wrong_width = "a row has a different number of cells than the header"
  (text, line, problem) = each(
    ("card,cars,note\nA,1\n", 2, wrong_width),
    ("card,cars\nA,1\nB,1,200\n", 3, wrong_width),
    ("card,cars\nA,1,\n", 2, wrong_width),
    ("\ncard,cars, Cars\nA,1,2\n", 2, "two columns have the same name"),
  )
  expect rows_in(text) fails BadRow { line, problem }
}

data Padding { before: Few, after: Few, is_quoted: Bool }

fn Padding.around(self, cell: Str) -> Text {
  blanks = ["", " ", "\t", " \t  "]
  is_plain = not @is_quoted and cell.bytes.all(byte => byte is not ',' | '"' | '\n')
  written = if is_plain { "{cell}" } else { "\"{cell.replace(`"`, `""`)}\"" }
  "{blanks[@before]}{written}{blanks[@after]}"
}

test "a cell is read the same with any spaces and tabs around it, quoted or not" (
  header: (Padding, Padding),
  rows: List<(Few, Padding, Padding)>,
  is_from_windows: Bool,
) {
  (start, end) = if is_from_windows { ("\u{feff}", "\r\n") } else { ("", "\n") }
  var text = "{start}{header.0.around("card")},{header.1.around("cars")}"
  var expected = List<(Int, Text, Size)>()
  for (choice, first, last) in rows {
    card = ["A 1", "Smith, Jones", `A, "B" , C`, "A\n \"B\""][choice]
    text.add(end)
    expected.push((1 + text.count("\n"), card, choice))
    text.add("{first.around(card)},{last.around("{choice}")}")
  }

  expect rows_in(text) == expected
}

test "any other stray quote is refused with its line" {
  // A quoted cell may have a line break, so one that's left open only goes wrong at the next quote.
  (cell, line) = each((`A "B"`, 3), (`A"B`, 3), (`"A" B`, 3), (`"A" "B"`, 3), (`A"`, 3), (`"A`, 4))
  blank = each("", " ", "\t")
  expect rows_in("card,cars\n \"A\" ,1\n{blank}{cell}{blank},2\n \"C\" ,3\n") fails BadRow {
    line,
    ..,
  }
}
