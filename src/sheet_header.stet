// Finds a record's columns in the header, in any order and case, and among any others.
part of sheet

fn column_name(heading: Str) -> Text { heading.trim().lower_ascii() }

// The reader refuses any repeated heading, though only the columns of T have to be told apart. If
// one is repeated, this returns the text with each of the other columns numbered.
fn with_other_columns_numbered<T: csv.Csv>(text: Str) -> Text? {
  var header = csv.reader(text, ',')
  if not next_row(edit header) { return none }
  names = header.row.map(heading => column_name(heading))
  if Set.of(names).size == names.size { return none }

  columns = csv.column_names<T>()
  var changes = List<csv.Change>()
  for at, heading in header.row {
    if not columns.has(names[at]) { changes.push(:set(header.row_number, at, "{heading} {at}")) }
  }

  csv.with_changes(text, csv.Writer.for_programs(','), changes) catch csv.MissingRow(_) {
    panic("the header was just read")
  }
}

fn open<T: csv.Csv>(text: Str) -> csv.Reader {
  var reader = csv.named_reader(text, ',')
  reader.rename_columns(heading => column_name(heading))

  // This is checked here so that a wrong file is refused even if it has no rows.
  columns = csv.column_names<T>()
  if columns.first_where(column => not reader.names.has(column)) is some(missing) {
    fail Mistake { message: "there's no column {missing}. The header needs {columns.join(",")}" }
  }

  reader
}
