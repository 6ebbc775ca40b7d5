import server/scenarios { run_command, write_file }
import ./tool { expect_output, march, refusal, with_records, with_sample }

// The cells that are read from a file, with the line of each row.
fn rows_in(text: Str) -> List<(Int, Text, Size)> {
  file = text_of(text)
  var rows = Sheet.open(file, ["card", "cars"]), found = List<(Int, Text, Size)>()
  while rows.next() {
    found.push((rows.bad_row("").line, rows.text("card"), rows.number("cars")))
  }

  found
}

type Few = Int where 0 <= it <= 3
data BlankRow { commas: Few, spaces: Few }

fn blank_lines(rows: [BlankRow]) -> Text {
  rows.map(row => "{" ".repeat(row.spaces)}{",".repeat(row.commas)}\n").join("")
}

test "blank rows and other columns change nothing that's read, wherever they are" (
  above: List<BlankRow>,
  between: List<BlankRow>,
  below: List<BlankRow>,
  other_columns: List<Few>,
) {
  names = other_columns.map(column => ["note,", "Note,", "gate,", ","][column]).join("")
  cells = "x,".repeat(other_columns.size)
  text = "{blank_lines(above)}{names}card,cars\n{cells}A,1\n{blank_lines(between)}{cells}B,2\n"
  expect rows_in(text + blank_lines(below))
    == [(above.size + 2, "A", 1), (above.size + between.size + 3, "B", 2)]
}

test "a row with too few or too many cells is refused, and so is a column that's read twice" {
  wrong_width = "a row has a different number of cells than the header"
  (text, line, problem) = each(
    ("card,cars,note\nA,1\n", 2, wrong_width),
    ("card,cars\nA,1\nB,1,200\n", 3, wrong_width),
    ("card,cars\nA,1,\n", 2, wrong_width),
    ("\ncard,cars, Cars\nA,1,2\n", 2, "two columns have the same name"),
  )
  expect rows_in(text) fails BadRow { line, problem }
}

data Padding { before: Few, after: Few, is_quoted: Bool }

fn Padding.around(self, cell: Str) -> Text {
  blanks = ["", " ", "\t", " \t  "]
  is_plain = not @is_quoted and cell.bytes.all(byte => byte is not ',' | '"' | '\n')
  written = if is_plain { "{cell}" } else { "\"{cell.replace(`"`, `""`)}\"" }
  "{blanks[@before]}{written}{blanks[@after]}"
}

test "a cell is read the same with any spaces and tabs around it, quoted or not" (
  header: (Padding, Padding),
  rows: List<(Few, Padding, Padding)>,
  is_from_windows: Bool,
) {
  (start, end) = if is_from_windows { ("\u{feff}", "\r\n") } else { ("", "\n") }
  var text = "{start}{header.0.around("card")},{header.1.around("cars")}"
  var expected = List<(Int, Text, Size)>()
  for (choice, first, last) in rows {
    card = ["A 1", "Smith, Jones", `A, "B" , C`, "A\n \"B\""][choice]
    text.add(end)
    expected.push((1 + text.count("\n"), card, choice))
    text.add("{first.around(card)},{last.around("{choice}")}")
  }

  expect rows_in(text) == expected
}

test "any other stray quote is refused with its line" {
  // A quoted cell may have a line break, so one that's left open only goes wrong at the next quote.
  (cell, line) = each((`A "B"`, 3), (`A"B`, 3), (`"A" B`, 3), (`"A" "B"`, 3), (`A"`, 3), (`"A`, 4))
  blank = each("", " ", "\t")
  expect rows_in("card,cars\n \"A\" ,1\n{blank}{cell}{blank},2\n \"C\" ,3\n") fails BadRow {
    line,
    ..,
  }
}

test "a row that can't be read is refused with its file and line, in any file" with scenarios {
  (name, good_lines, row) = each(
    ("gate", "time,direction,card,note\n2026-03-02 08:00,in,A1,", "2026-03-02 09:00,out,A1,"),
    ("allotments", "tenant,spaces,note\nAcme,1,", "Birch,1,"),
    ("permits", "card,tenant,note\nA1,Acme,", "B1,Birch,"),
    ("counts", "time,cars,note\n2026-03-02 11:00,3,", "2026-03-02 22:00,1,"),
  )
  not_utf8 = "it isn't UTF-8 text"
  (ending, problem) = each(
    (concat(["Caf", [0xe9], "\n"]), not_utf8),  // This is how Windows-1252 spells it.
    (concat(["Caf", [0xc3]]), not_utf8),        // The file was cut off inside a character.
    (concat(["\"Café\n"]), "a quote isn't closed"),
  )

  // The second line's note runs on to the third, and the fourth is blank.
  contents = concat([good_lines, "\"Café\nNoël\"\r\n\n", row, ending])
  with_sample(() => {
    write_file(name, contents)
    expect run_command("{march()} --counts counts") == refusal("{name}: line 5: {problem}")
  })
}

// Cells that are pasted from a web page or an e-mail often end with one of these.
test "spaces of any kind around a cell or a column's name make no difference" with scenarios {
  space = each(" ", "\u{a0}", "\u{3000}")
  with_sample(() => {
    write_file("permits", "card,tenant,to\nA1,Acme,\nA2,Acme,\nB1,Acme,2026-03-01\n")
    plain = run_command(march())
    write_file("permits", "card,tenant,to\nA1{space},Acme,\n{space}A2,Acme,\nB1,Acme,2026-03-01\n")
    expect run_command(march()) == plain
    write_file("permits", "card,tenant,to{space}\nA1,Acme,\nA2,Acme,\nB1,Acme,2026-03-01\n")
    expect run_command(march()) == plain
    write_file("permits", "card,tenant,to\nA1,Acme{space},\nA2,Acme,{space}\n{space},,\n")
    expect run_command(march()) == plain
  })
}

test "blank rows and columns that aren't read don't stop the run" with scenarios {
  text = each(
    "tenant,spaces\nAcme,1\nBirch,1\n \n",
    ",,\ntenant,spaces\nAcme,1\n,,,,\nBirch,1\n",
    "tenant,spaces,Note,note\nAcme,1,a,b\nBirch,1,,\n",
  )
  with_sample(() => {
    plain = run_command(march())
    write_file("allotments", text)
    expect run_command(march()) == plain
  })
}

test "a header that lacks a column is refused with its own line" with scenarios {
  with_sample(() => {
    write_file("gate", "\n\ntime,direction\n")
    expect run_command(march()) == refusal("gate: line 3: there's no column named card")
  })
}

test "spaces beside a quoted name and hours of one digit are read" with scenarios {
  with_records("2026-03-02 8:00,in,A1\n2026-03-02 9:00:30,in,A2\n2026-03-02 18:00,out,A2\n", () => {
    write_file("allotments", "tenant, spaces\n\"Smith, Jones\" , 1\n")
    write_file("permits", "card, tenant\nA1, \"Smith, Jones\"\nA2, \"Smith, Jones\" \n")
    write_file("counts", "time,cars\n2026-03-02 9:45,2\n")
    expect_output(
      "{march(capacity: 5)} --counts counts --statement 'Smith, Jones'",
      """
        STATEMENT FOR Smith, Jones, March 2026
        2026-03-02 to 2026-03-02

        TIME OVER ALLOTMENT: 0h 44m 31s
        From                               Until      Length  Allotment  By up to  While full  By hand count
        2026-03-02 09:00:30  2026-03-02 09:45:01  0h 44m 31s          1         1  0h 00m 00s     0h 44m 31s

        STAYS IN THAT TIME: 1
        Card                   In                  Out      Length
        A2    2026-03-02 09:00:30  2026-03-02 18:00:00  8h 59m 30s

        MISSED RECORDS: 1
        Card             Recorded  Missing
        A1    2026-03-02 08:00:00     exit
        """,
    )
  })
}
