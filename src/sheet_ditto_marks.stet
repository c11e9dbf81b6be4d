// Two cells that are each a bare " are read as one quoted cell, with all that's between them. That
// would join their rows, so such a cell is refused.
part of sheet

const line_breaks = ascii_set("\r\n")
const cell_ends = ascii_set(",\r\n")

fn looks_like_ditto_marks(cell: Str) -> Bool {
  not cell.is_empty()
    and cell_ends.has(cell[0])
    and cell_ends.has(cell[cell.size - 1])
    and cell.find_in(line_breaks) is not none
}

fn has_ditto_marks(cells: [Text]) -> Bool { cells.any(cell => looks_like_ditto_marks(cell)) }

fn ditto_marks_at(line: Int) -> Mistake {
  at_line(
    line,
    "a cell looks like ditto marks (\"), which join rows together. Write out what they stand for",
  )
}

// Returns the line of the first row with ditto marks, in text that isn't valid CSV. This takes a
// reader of its own, which allows rows of any length, and has the cells just before its failure.
fn find_ditto_marks(text: Str, last_line: Int) -> Int? {
  var reader = csv.reader(text, ',')
  loop {
    has_row = reader.next() catch _ { false }
    if reader.line > last_line { return none }
    if has_ditto_marks(reader.row) { return reader.line }
    if not has_row { return none }
  }
}
