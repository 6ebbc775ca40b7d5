// Reads CSV files by the names of their columns, and says which line is wrong.
import csv
import time { Date }
import unicode
import ./calendar { Calendar }
import ./period { Second }

pub data BadRow { line: Int, problem: Text }

pub fn text_of(contents: [u8]) -> Str {
  if contents.utf8() is some(text) { return text }

  bad_byte = contents.find_invalid_utf8() else panic("what isn't UTF-8 has a byte at fault")
  line = 1 + contents[..bad_byte].count(byte => byte == '\n')
  fail BadRow { line, problem: "it isn't UTF-8 text" }
}

// A file that's being read. Its methods give the cells of the current row.
pub type Sheet { reader: csv.Reader }

// Other columns are allowed, since exports have many.
pub fn Sheet.open(text: Str, required_columns: [Str]) -> Sheet {
  var reader = csv.named_reader(text, ',') catch e { fail malformed(e) }
  reader.rename_columns(name => unicode.trim(name).lower_ascii()) catch e { fail malformed(e) }
  for column in required_columns {
    if not reader.names.any(name => name == column) {
      fail BadRow { line: reader.line, problem: "there's no column named {column}" }
    }
  }

  Sheet { reader }
}

fn malformed(error: csv.ParseError) -> BadRow {
  BadRow { line: error.line, problem: "{error.kind.message()}" }
}

// Moves to the next row that has anything in it. Spreadsheets often end with rows of commas.
pub fn Sheet.next(edit self) -> Bool {
  while @reader.next() catch e { fail malformed(e) } {
    if not @reader.row.all(cell => unicode.trim(cell).is_empty()) { return true }
  }

  false
}

pub fn Sheet.bad_row(self, problem: Str) -> BadRow { BadRow { line: @reader.line, problem } }

// The complaint follows the cell, as in: spaces "ten" isn't a number.
pub fn Sheet.bad_cell(self, column: Str, complaint: Str) -> BadRow {
  @bad_row("{column} \"{@cell(column)}\" {complaint}")
}

// A column that the file doesn't have is blank.
fn Sheet.cell(self, column: Str) -> Str { unicode.trim(@reader.get(column) else "") }

pub fn Sheet.is_blank(self, column: Str) -> Bool { @cell(column).is_empty() }

pub fn Sheet.text(self, column: Str) -> Str {
  if @is_blank(column) { fail @bad_row("{column} is blank") }
  @cell(column)
}

pub fn Sheet.number(self, column: Str) -> Size {
  number = @text(column).to_int() else fail @bad_cell(column, "isn't a whole number")
  Size.of(number) else fail @bad_cell(column, "can't be a number of cars")
}

pub fn Sheet.optional_date(self, column: Str) -> Date? {
  if @is_blank(column) { return none }
  Date.parse(@cell(column)) else fail @bad_cell(column, "isn't a date like 2026-03-02")
}

pub fn Sheet.time(self, column: Str, local: Calendar) -> Second {
  text = @text(column)
  local.parse(text) catch e { fail @bad_cell(column, e.message) }
}
