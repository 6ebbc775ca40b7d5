// Reads CSV files by the names of their columns, and says which line is wrong.
import csv
import time { Date }
import unicode
import ./calendar { Calendar }
import ./period { Second }

pub data BadRow { line: Int, problem: Text }

// Returns the text for `Sheet.open`, with no spaces or tabs around a quoted cell.
pub fn text_of(contents: [u8]) -> Text {
  if contents.utf8() is some(text) {
    return csv.repair(text, ',', csv.Leniency { trim_around_quotes: true })
  }

  bad_byte = contents.find_invalid_utf8() else panic("what isn't UTF-8 has a byte at fault")
  line = 1 + contents[..bad_byte].count(byte => byte == '\n')
  fail BadRow { line, problem: "it isn't UTF-8 text" }
}

// A file that's being read. Its methods give the cells of the current row.
pub type Sheet { reader: csv.Reader, names: List<Text> }

// Other columns are allowed, whatever their names, since exports have many.
pub fn Sheet.open(text: Str, required: [Str], optional: [Str] = []) -> Sheet {
  var reader = csv.reader(text, ',')
  header = if next_row(edit reader) { copy reader.row } else { [] }
  rows = Sheet { reader, names: header.map(name => unicode.trim(name).lower_ascii()) }
  for column in required + optional {
    if rows.names.count(name => name == column) > 1 {
      fail rows.bad_row("two columns have the same name")
    }
  }

  for column in required {
    if not rows.names.any(name => name == column) {
      fail rows.bad_row("there's no column named {column}")
    }
  }

  rows
}

// Moves to the next row that has anything in it. Spreadsheets often end with rows of commas.
fn next_row(edit reader: csv.Reader) -> Bool {
  while reader.next() catch e { fail BadRow { line: e.line, problem: "{e.kind.message()}" } } {
    if not reader.row.all(cell => unicode.trim(cell).is_empty()) { return true }
  }

  false
}

pub fn Sheet.next(edit self) -> Bool {
  if not next_row(edit @reader) { return false }
  if @reader.row.size != @names.size {
    fail @bad_row("a row has a different number of cells than the header")
  }

  true
}

pub fn Sheet.bad_row(self, problem: Str) -> BadRow { BadRow { line: @reader.line, problem } }

// The complaint follows the cell, as in: spaces "ten" isn't a number.
pub fn Sheet.bad_cell(self, column: Str, complaint: Str) -> BadRow {
  @bad_row("{column} \"{@cell(column)}\" {complaint}")
}

// A column that the file doesn't have is blank.
fn Sheet.cell(self, column: Str) -> Str {
  position = @names.find_where(name => name == column) else return ""
  unicode.trim(@reader.row[position])
}

pub fn Sheet.is_blank(self, column: Str) -> Bool { @cell(column).is_empty() }

pub fn Sheet.text(self, column: Str) -> Str {
  if @is_blank(column) { fail @bad_row("{column} is blank") }
  @cell(column)
}

pub fn Sheet.number(self, column: Str) -> Size {
  number = @text(column).to_int() else fail @bad_cell(column, "isn't a whole number")
  Size.of(number) else fail @bad_cell(column, "can't be a number of cars")
}

pub fn Sheet.optional_date(self, column: Str) -> Date? {
  if @is_blank(column) { return none }
  Date.parse(@cell(column)) else fail @bad_cell(column, "isn't a date like 2026-03-02")
}

pub fn Sheet.time(self, column: Str, local: Calendar) -> Second {
  text = @text(column)
  local.parse(text) catch e { fail @bad_cell(column, e.message) }
}

pub fn Sheet.handwritten_time(self, column: Str, local: Calendar) -> Second {
  text = @text(column)
  local.parse_handwritten(text) catch e { fail @bad_cell(column, e.message) }
}
