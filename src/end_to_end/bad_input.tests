// A file or a row that can't be understood stops the report.
import server/scenarios { run_command, write_file }
import ../main {
  Input, good_cells, good_lines, refused, run_with, usual_sales, with_tool, write_budget,
  write_prices, write_rates, write_sales,
}
import ../model

test "a bad file stops the report, and is named" with scenarios {
  with_tool(() => {
    expect run_command("budget nothing") == refused(2, "nothing: no such file or folder")
    write_sales("{usual_sales}\n2026-02-30,Socks,1,5,USD")
    expect run_command("budget sales")
      == refused(1, "sales: line 5: date must be a date, such as 2026-01-02")
  })
}

test "a figure that's too large is refused" with scenarios {
  with_tool(() => {
    write_sales("{usual_sales}\n2026-01-05,Bikes,9000000000000000,1,USD")
    expect run_command("budget sales") == refused(1, "a figure is too large to report")
  })
}

test "a second table is refused, and doesn't silently replace the first" with scenarios {
  option = each("--renames", "--rates", "--prices")
  with_tool(() => {
    for file in ["first", "second"] { write_file(file, "old,new,period,currency,plan,actual\n") }
    expect run_command("budget sales {option} first {option} second")
      == refused(2, "{option} was given twice (see --help)")
  })
}

test "a damaged file gives a report or a message, and never both" (
  input: Input,
  position: u16,
  new_byte: u8?,
) with scenarios {
  with_tool(() => {
    write_file("renames", model.renames_csv(model.usual_renames))
    write_rates("""
      2026-Q1,EUR,1.085,1.101
      2026-03,EUR,,1.005
      2026-Q2,EUR,1.093,1.2
      2026-04-01,EUR,,1.093
      """)
    write_prices("2026-Q1,Bikes/Kids,99.5,USD\n")
    write_sales("{usual_sales}\n2026-03-31,\"Older/x\",-1.5,-20.25,EUR\n")
    var contents = scenarios.read_file_bytes(input.name) else panic("it was just written")
    at = Int(position) % contents.size
    if new_byte is some(byte) { contents[at] = byte } else { contents.truncate(at) }
    write_file(input.name, contents)

    outcome = run_command("budget sales --prices prices --renames renames --rates rates")
    expect (outcome.exit_code, outcome.stdout.is_empty(), outcome.stderr.is_empty()) is (
      0,
      false,
      true,
    ) | (1, true, false)
  })
}

// Each way to make one cell of a row unreadable.
fn spoiled_rows(cells: [Text], input: Input) -> List<List<Text>> {
  var rows = List<List<Text>>()
  for at, cell in cells {
    var replacements: List<List<Text>> = [["/"], ["{cell}\""], [], [cell, cell]]
    may_be_empty = input == :rates and at >= 2
    if not may_be_empty { replacements.push([""]) }
    for replacement in replacements { rows.push(cells[..at] + replacement + cells[at + 1..]) }
  }

  rows
}

test "an unreadable cell in any row stops the report, even outside --quarter" with scenarios {
  input = each(Input.all)
  at = each(1, 2)
  var lines = good_lines(input).map(line => Text(line))
  with_tool(() => {
    expect run_with(input, lines.join("\n")).exit_code == 0
    for cells in spoiled_rows(good_cells(input)[at], input) {
      lines[at] = cells.join(",")
      outcome = run_with(input, lines.join("\n"))
      expect (outcome.exit_code, outcome.stdout) == (1, "")
      expect outcome.stderr.starts_with("revenue-gap: {input.name}: line {at + 1}: ")
    }
  })
}

test "a missing table of rates stops the report, though no sale needs it" with scenarios {
  with_tool(() => {
    write_budget("2026-Q1,Bikes,10,1000.00,USD")
    write_sales("2026-01-05,Bikes/Kids,10,1000.00,USD")
    expect run_command("budget sales --rates rates") == refused(2, "rates: no such file or folder")
  })
}
