// Bare quotes that would join two rows are refused, and other quoted cells are not.
import server/scenarios { CommandResult, run_command, write_file }
import ../main {
  Input, file_text, good_cells, refused, run_with, with_tool, write_budget, write_sales,
}

fn refused_for_ditto_marks(file: Str, line: Int) -> CommandResult {
  refused(
    1,
    "{file}: line {line}: a cell looks like ditto marks (\"), which join rows together. "
      + "Write out what they stand for",
  )
}

test "ditto marks in the last column are refused, and don't lose a sale" with scenarios {
  with_tool(() => {
    write_budget("2026-Q1,Bells,3,300.00,USD\n")
    write_file(
      "sales",
      """
        date,product,units,revenue,currency,customer
        2026-01-05,Bells,1,100.00,USD,Corner shop
        2026-01-06,Bells,1,100.00,USD,"
        2026-01-07,Bells,1,100.00,USD,"

        """,
    )
    expect run_command("budget sales") == refused_for_ditto_marks("sales", 3)
  })
}

test "ditto marks in a middle column are refused, even rows apart" with scenarios {
  planned = """
    quarter,team,product,units,revenue,currency
    2026-Q1,North,Bells,3,300.00,USD
    2026-Q1,",Pumps,2,80.00,USD
    2026-Q1,South,Locks,1,30.00,USD
    2026-Q1,",Lamps,4,60.00,USD

    """
  with_tool(() => {
    write_file("budget", planned.replace("\n", "\r\n"))
    write_sales("2026-01-05,Bells,3,300.00,USD\n")
    expect run_command("budget sales") == refused_for_ditto_marks("budget", 3)
  })
}

test "addresses and other quoted cells aren't taken for ditto marks" with scenarios {
  customers = ["Corner shop,\n1 High Street,\n", "\nPaid in cash", "\"\"", ","]
  sold = customers.map(customer => "2026-01-05,Bells,1,100.00,USD,\"{customer}\"\n").join("")
  with_tool(() => {
    write_budget("2026-Q1,Bells,3,300.00,USD\n")
    write_sales("2026-01-05,Bells,1,100.00,USD\n".repeat(4))
    plain = run_command("budget sales")
    expect plain.stdout.starts_with("Revenue beat plan by 100.00 USD (33.3%).\n")
    write_file("sales", "{Input.sales.header},customer\n{sold}")
    expect run_command("budget sales") == plain
  })
}

type RowPair = Int where 0 <= it <= 2

test "ditto marks never join two rows, in any file, row or column" (
  input: Input,
  extra_columns: List<u8>,
  pair: RowPair,
  columns: (u8, u8),
  has_third_mark: Bool,
  is_crlf: Bool,
) with scenarios {
  var rows = good_cells(input, extra_columns.first_items(3))
  width = rows[0].size
  (first, second) = [(0, 1), (0, 2), (1, 2)][pair]
  rows[first][Int(columns.0) % width] = "\""
  rows[second][Int(columns.1) % width] = "\""
  if has_third_mark { rows[2][width - 1] = "\"" }
  with_tool(() => {
    expect run_with(input, file_text(rows, if is_crlf { "\r\n" } else { "\n" }))
      == refused_for_ditto_marks(input.name, first + 1)
  })
}

table Piece | text: Str | is_break: Bool {
  comma     | ","       | false
  word      | "x"       | false
  space     | " "       | false
  quote     | "\"\""    | false
  lf        | "\n"      | true
  crlf      | "\r\n"    | true
  cr        | "\r"      | true
}

test "a quoted cell is only refused if it has a line break, and one or a comma at each end" (
  input: Input,
  position: u8,
  pieces: List<Piece>,
) with scenarios {
  var rows = good_cells(input, [position])
  at = each(0..3)
  column = rows[0].find("note") else panic("it was just added")
  is_ditto = pieces.any(piece => piece.is_break)
    and [pieces[0], pieces[pieces.size - 1]].all(end => end.is_break or end == :comma)
  with_tool(() => {
    plain = run_with(input, file_text(rows))
    expect plain.exit_code == 0
    rows[at][column] = "\"{pieces.map(piece => piece.text).join("")}\""
    expect run_with(input, file_text(rows))
      == if is_ditto { refused_for_ditto_marks(input.name, at + 1) } else { plain }
  })
}
