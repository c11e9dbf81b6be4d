// Reads the rows of a CSV file as records.
import csv

// Why a row can't be accepted. `each_row` adds where it is.
pub data Refusal { reason: Text }

// What's wrong with a file, in words for the person who has to mend it.
pub data Mistake { message: Text }

fn at_line(line: Int, reason: Str) -> Mistake { Mistake { message: "line {line}: {reason}" } }

const line_breaks = ascii_set("\r\n")
const cell_ends = ascii_set(",\r\n")

// Two cells that are each a bare " are read as one quoted cell, with all that's between them.
fn looks_like_ditto_marks(cell: Str) -> Bool {
  not cell.is_empty()
    and cell_ends.has(cell[0])
    and cell_ends.has(cell[cell.size - 1])
    and cell.find_in(line_breaks) is not none
}

fn refuse_ditto_marks(reader: csv.Reader) {
  if reader.row.any(cell => looks_like_ditto_marks(cell)) {
    fail at_line(
      reader.line,
      "a cell looks like ditto marks (\"), which join rows together. Write out what they stand for",
    )
  }
}

// Ditto marks can also give a row the wrong length, or leave a quote open. They're what has to be
// mended then, so the text is read again as far as that error, including the cells just before it.
fn refuse_ditto_marks_before(error: csv.ParseError, text: Str) {
  var reader = csv.reader(text, ',')
  loop {
    has_row = reader.next() catch _ { false }
    if reader.line > error.line { return }
    refuse_ditto_marks(reader)
    if not has_row { return }
  }
}

fn column_name(heading: Str) -> Text { heading.trim().lower_ascii() }

// The reader refuses any repeated heading, though only the columns of T have to be told apart. If
// one is repeated, this returns the text with each of the other columns numbered.
fn with_other_columns_numbered<T: csv.Csv>(text: Str, header: csv.Reader) -> Text? {
  names = header.row.map(heading => column_name(heading))
  if Set.of(names).size == names.size { return none }

  columns = csv.column_names<T>()
  var changes = List<csv.Change>()
  for at, heading in header.row {
    if not columns.has(names[at]) { changes.push(:set(header.row_number, at, "{heading} {at}")) }
  }

  csv.with_changes(text, csv.Writer.for_programs(','), changes) catch csv.MissingRow(_) {
    panic("the header was just read")
  }
}

fn open<T: csv.Csv>(text: Str) -> csv.Reader {
  var reader = csv.named_reader(text, ',')
  reader.rename_columns(heading => column_name(heading))

  // This is checked here so that a wrong file is refused even if it has no rows.
  columns = csv.column_names<T>()
  if columns.first_where(column => not reader.names.has(column)) is some(missing) {
    fail Mistake { message: "there's no column {missing}. The header needs {columns.join(",")}" }
  }

  reader
}

// Calls `handle` with each row and its line number, and stops at the first that's refused.
pub fn each_row<T: csv.Csv + Owned>(contents: [u8], handle: fn(T, Int) fails Refusal) {
  text = contents.utf8() else fail Mistake { message: "it isn't UTF-8. Save it as CSV UTF-8" }
  {
    var header = csv.reader(text, ',')
    if header.next() { refuse_ditto_marks(header) }
    numbered = with_other_columns_numbered<T>(text, header)
    var reader = open<T>(numbered else text)
    while reader.next() {
      refuse_ditto_marks(reader)

      // A spreadsheet writes an empty row as a line of commas.
      if reader.row.all(cell => cell.is_blank()) { continue }

      row = reader.decode<T>(csv.RecordOptions { trim_cells: true })
      handle(row, reader.line) catch refusal { fail at_line(reader.line, refusal.reason) }
    }
  } catch e {
    match e {
      Mistake(mistake) => fail mistake
      csv.ParseError(error) => {
        refuse_ditto_marks_before(error, text)
        fail at_line(error.line, "{error.kind.message()}")
      }
      csv.RecordError(error) => fail at_line(error.line, "{error.column} {error.message}")
    }
  }
}
