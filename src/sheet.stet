// Reads the rows of a CSV file as records.
part sheet_header, sheet_ditto_marks

import csv

// Why a row can't be accepted. `each_row` adds where it is.
pub data Refusal { reason: Text }

// What's wrong with a file, in words for the person who has to mend it.
pub data Mistake { message: Text }

fn at_line(line: Int, reason: Str) -> Mistake { Mistake { message: "line {line}: {reason}" } }

// Calls `handle` with each row and its line number, and stops at the first that's refused.
pub fn each_row<T: csv.Csv + Owned>(contents: [u8], handle: fn(T, Int) fails Refusal) {
  text = contents.utf8() else fail Mistake { message: "it isn't UTF-8. Save it as CSV UTF-8" }
  read_rows<T>(text, handle) catch csv.ParseError(error) { fail syntax_mistake(error, text) }
}

fn read_rows<T: csv.Csv + Owned>(text: Str, handle: fn(T, Int) fails Refusal) {
  numbered = with_other_columns_numbered<T>(text)
  var reader = open<T>(numbered else text)
  while next_row(edit reader) {
    if is_empty_row(reader.row) { continue }
    row = decode<T>(reader)
    handle(row, reader.line) catch refusal { fail at_line(reader.line, refusal.reason) }
  }
}

// Moves to the next row, which may be the header, and returns false if there's none.
fn next_row(edit reader: csv.Reader) -> Bool {
  if not reader.next() { return false }
  if has_ditto_marks(reader.row) { fail ditto_marks_at(reader.line) }
  true
}

// A spreadsheet writes an empty row as a line of commas.
fn is_empty_row(cells: [Text]) -> Bool { cells.all(cell => cell.is_blank()) }

fn decode<T: csv.Csv + Owned>(reader: csv.Reader) -> T {
  reader.decode<T>(csv.RecordOptions { trim_cells: true }) catch error {
    fail at_line(error.line, "{error.column} {error.message}")
  }
}

// Ditto marks can give a row the wrong length, or leave a quote open. They're what has to be mended
// then, so they're reported in place of the error.
fn syntax_mistake(error: csv.ParseError, text: Str) -> Mistake {
  match find_ditto_marks(text, last_line: error.line) {
    some(line) => ditto_marks_at(line)
    none => at_line(error.line, "{error.kind.message()}")
  }
}
