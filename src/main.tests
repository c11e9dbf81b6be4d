// These tests run the real main on a simulated machine.
import csv
import server/scenarios { CommandResult, run_command, write_file }
import ./model { Books, Day, Leaf, Row }
import ./text_model

// Each file is named after its case.
pub table Input | header: Str {
  budget        | "quarter,product,units,revenue,currency"
  sales         | "date,product,units,revenue,currency"
  prices        | "quarter,product,price,currency"
  renames       | "old,new"
  rates         | "period,currency,plan,actual"
}

fn Input.with_header(self, rows: Str) -> Text { "{@header}\n{rows}" }

pub fn write_budget(rows: Str) { write_file("budget", Input.budget.with_header(rows)) }
pub fn write_sales(rows: Str) { write_file("sales", Input.sales.with_header(rows)) }
pub fn write_prices(rows: Str) { write_file("prices", Input.prices.with_header(rows)) }
pub fn write_renames(rows: Str) { write_file("renames", Input.renames.with_header(rows)) }
pub fn write_rates(rows: Str) { write_file("rates", Input.rates.with_header(rows)) }

pub const usual_budget = """
  2026-Q1,Bikes,10,1000,USD
  2026-Q1,Bikes/Road,10,3000,USD
  """

pub const usual_sales = """
  2026-01-05,Bikes/Road/Aero,6,1700,USD
  2026-02-05,Bikes/Kids,12,1230,USD
  2026-03-05,Socks,5,25,USD
  """

// The machine starts with the usual budget and sales.
pub fn with_tool(scene: fn()) {
  files = [
    ("budget", Input.budget.with_header(usual_budget)),
    ("sales", Input.sales.with_header(usual_sales)),
  ]
  scenarios.run(main, autostart: false, files: files.map(x => (x.0, x.1.bytes)), scene)
}

pub fn refused(exit_code: u8, message: Str) -> CommandResult {
  CommandResult { exit_code, stderr: "revenue-gap: {message}\n" }
}

// The lines that a command prints, with one space between their words.
pub fn squeezed_lines(command: Str) -> List<Text> {
  run_command(command).stdout.lines().map(line => line.words().list().join(" "))
}

test "the whole report" with scenarios {
  with_tool(() => {
    expect run_command("budget sales") == CommandResult {
      stdout: """
        Revenue missed plan by 1,045.00 USD (26.1%).

        Planned revenue       4,000.00
          Price                 -70.00
          Volume               -400.00
          Product mix          -600.00
          Exchange rate           0.00
          Unplanned products    +25.00
        Actual revenue        2,955.00

        Largest causes
          -1,200.00  Volume and mix     2026-Q1 Bikes/Road  sold 6, planned 10 (volume -800.00, mix -400.00)
            +200.00  Volume and mix     2026-Q1 Bikes       sold 12, planned 10 (volume +400.00, mix -200.00)
            -100.00  Price              2026-Q1 Bikes/Road  5.6% below the planned price
             +30.00  Price              2026-Q1 Bikes       2.5% above the planned price
             +25.00  Unplanned product  2026-Q1 Socks       sold 5, with no budget

                                   Plan    Price   Volume      Mix  Exchange  Unplanned    Actual        Gap
        Total                  4,000.00   -70.00  -400.00  -600.00      0.00      25.00  2,955.00  -1,045.00
          2026-Q1              4,000.00   -70.00  -400.00  -600.00      0.00      25.00  2,955.00  -1,045.00
            Bikes              4,000.00   -70.00  -400.00  -600.00      0.00       0.00  2,930.00  -1,070.00
              Other Bikes      1,000.00    30.00   400.00  -200.00      0.00       0.00  1,230.00     230.00
              Road             3,000.00  -100.00  -800.00  -400.00      0.00       0.00  1,700.00  -1,300.00
            Socks (unplanned)      0.00     0.00     0.00     0.00      0.00      25.00     25.00      25.00

        """,
    }
  })
}

test "old names in either file give the same report" with scenarios {
  with_tool(() => {
    write_file("old-budget", Input.budget.with_header(usual_budget.replace("Bikes", "Cycles")))
    write_file(
      "old-sales",
      Input.sales.with_header(usual_sales.replace("Bikes/Road/Aero", "SKU-1")),
    )
    write_renames("Cycles,Bikes\nSKU-1,Cycles/Road/Aero\n")
    expect run_command("old-budget old-sales --renames renames") == run_command("budget sales")
  })
}

test "an accent matches whether it's saved as one character or two" with scenarios {
  spellings = ["Caf\u{e9}", "Cafe\u{301}"]
  with_tool(() => {
    write_budget(usual_budget.replace("Bikes", each(spellings)))
    write_sales(usual_sales.replace("Bikes", each(spellings)))
    expect row_names("budget sales --depth 1")[2..] == ["Caf\u{e9}", "Socks (unplanned)"]
  })
}

test "the causes that --top leaves out share a line" with scenarios {
  with_tool(() => {
    expect run_command("budget sales --top 1").stdout.contains("\n    +155.00  4 other causes\n")
    expect not run_command("budget sales --top 0").stdout.contains("causes")
  })
}

test "the headline says when revenue beat the plan, or met it" with scenarios {
  with_tool(() => {
    write_budget("")
    expect run_command("budget sales").stdout.starts_with("Revenue beat plan by 2,955.00 USD.\n")
    write_sales("")
    expect run_command("budget sales").stdout
      .starts_with("Revenue met plan exactly, at 0.00 USD.\n")
  })
}

test "--quarter leaves out other quarters, which then need no rates" with scenarios {
  with_tool(() => {
    expected = run_command("budget sales")
    write_budget("{usual_budget}\n2026-Q2,Bikes,1,100,EUR")
    write_sales("{usual_sales}\n2025-12-31,Bikes,1,100,EUR")
    expect run_command("budget sales --quarter 2026-Q1") == expected
    expect run_command("budget sales --quarter 2026-Q1 --quarter 2027-Q1")
      == refused(1, "2027-Q1 has no budget and no sales")
    expect run_command("budget sales --quarter Q1").exit_code == 2
  })
}

fn row_names(command: Str) -> List<Text> {
  (_, rows) = run_command(command).stdout.cut_text("Gap\n")
  (rows else panic("there's a table")).lines().map(line => Text(line.trim().cut_text("  ").0))
}

test "--depth hides the deeper rows" with scenarios {
  with_tool(() => {
    expect row_names("budget sales --depth 0") == ["Total", "2026-Q1"]
    expect row_names("budget sales --depth 1") == ["Total", "2026-Q1", "Bikes", "Socks (unplanned)"]
  })
}

// The rows of a command's CSV, without the quotes that the writer adds to keep a spreadsheet safe.
pub fn csv_rows(command: Str) -> List<Text> {
  rows = csv.rows(run_command(command).stdout, ',') catch e { panic("the output isn't CSV: {e}") }
  rows.map(cells => cells.join(","))
}

pub fn command_for(books: Books) -> Text {
  prices = if books.prices is none { "" } else { " --prices prices" }
  "budget sales --renames renames --rates rates --currency {books.home.code}{prices}"
}

pub fn write_books(books: Books) {
  for (name, contents) in books.files() { write_file(name, contents) }
}

fn without_first_unpriced(output: Str) -> List<Text> {
  output.lines().map(line => Text(line.cut_text(" The first is on line ").0))
}

test "matches a plain model, in whatever order the rows come" (generated: Books) with scenarios {
  renames = if each(true, false) {
    model.usual_renames + generated.renames
  } else {
    generated.renames
  }

  books = Books { ..generated, renames }.allowed()
  command = command_for(books)
  rows = books.rows([])
  with_tool(() => {
    write_books(books)
    expect csv_rows("{command} --csv")[1..] == rows.map(row => row.csv_text())

    in_order = run_command(command)
    expect in_order == CommandResult { stdout: text_model.report(rows, books, 5, none) }

    // Only which sale is the first with no item price can depend on the order.
    backward = books.reversed()
    write_books(backward)
    reordered = run_command(command)
    expect reordered
      == CommandResult { stdout: text_model.report(backward.rows([]), backward, 5, none) }
    expect without_first_unpriced(reordered.stdout) == without_first_unpriced(in_order.stdout)
  })
}

test "matches a plain model when many sales have item prices" (generated: Books) with scenarios {
  books = generated.crowded().allowed()
  with_tool(() => {
    write_books(books)
    expect run_command("{command_for(books)} --top 99")
      == CommandResult { stdout: text_model.report(books.rows([]), books, 99, none) }
  })
}

pub type Depth = Int where 0 <= it <= 4

test "matches a plain model with any options" (
  generated: Books,
  top: u8,
  depth: Depth?,
  days: List<Day>,
) with scenarios {
  books = generated.allowed()
  quarters = days.first_items(2).map(day => Text(day.quarter))
  var command = "{command_for(books)} --top {top}"
  if depth is some(levels) { command.add(" --depth {levels}") }
  for quarter in quarters { command.add(" --quarter {quarter}") }

  rows = books.rows(quarters)
  with_tool(() => {
    write_books(books)
    if quarters.first_where(quarter => not rows.any(row => row.quarter == quarter)) is some(empty) {
      expect run_command(command) == refused(1, "{empty} has no budget and no sales")
      return
    }

    expect run_command(command)
      == CommandResult { stdout: text_model.report(rows, books, top, depth) }
    expect csv_rows("{command} --csv")[1..]
      == rows.filter(row => row.is_shown(depth)).map(row => row.csv_text())
  })
}

// Two good rows for each file.
table good_rows(input: Input) -> [Str; 2] {
  :budget  => ["2026-Q1,A,1,5,USD", "2026-Q2,A,1,5,USD"]
  :sales   => ["2026-01-05,A,1,5,USD", "2026-04-05,A,1,5,USD"]
  :prices  => ["2026-Q1,A/x,5,USD", "2026-Q2,A/x,5,USD"]
  :renames => ["B,A", "C,A"]
  :rates   => ["2026-Q1,EUR,1,2", "2026-Q2,EUR,1,2"]
}

pub fn good_lines(input: Input) -> [Str; 3] {
  [input.header, good_rows(input)[0], good_rows(input)[1]]
}

// The file's cells, with a column that isn't read before each of the given positions.
pub fn good_cells(input: Input, extra_columns: [u8] = []) -> List<List<Text>> {
  var rows: List<List<Text>> =
    good_lines(input)[..].map(line => line.split(',').map(cell => Text(cell)))
  for position in extra_columns {
    for edit row in rows { row.insert(Int(position) % (row.size + 1), "note") }
  }

  rows
}

pub fn file_text(rows: [List<Text>], line_break: Str = "\n") -> Text {
  rows.map(row => "{row.join(",")}{line_break}").join("")
}

// Runs the report on good files, apart from this one.
pub fn run_with(input: Input, contents: Str) -> CommandResult {
  for file in Input.all { write_file(file.name, good_lines(file).join("\n")) }
  write_file(input.name, contents)
  run_command("budget sales --prices prices --renames renames --rates rates --quarter 2026-Q1")
}

test "a cause has no explanation unless its percentage has a base above zero" with scenarios {
  with_tool(() => {
    write_prices("2026-Q1,Bikes/Demo,0,USD\n")
    sales = "2026-01-05,Bikes/Demo,1,7,USD\n2026-01-05,Bikes/Demo,-2,0,USD\n"
    write_sales(sales)
    lines = squeezed_lines("budget sales --prices prices")
    expect lines.has("+100.00 Item mix 2026-Q1 Bikes") and lines.has("+7.00 Price 2026-Q1 Bikes")
  })
}

pub fn whole_number(text: Str) -> Int { text.replace(",", "").to_int() else panic("it's a number") }

// There's more than one right way to round. So the model takes each line's figures from the
// program, and works out the rest of the report from those.
fn rows_in_thousands(rows: [Row], command: Str) -> List<Row> {
  printed = csv_rows("{command} --csv")
  causes = squeezed_lines("{command} --top 999")
  var shown = List<Row>()
  for row in reverse rows {
    leaves = if row.kind == "total" {
      shown.filter(one => one.level == 1).flat_map(one => one.leaves)
    } else {
      row.leaves.map(leaf => {
        place = "{leaf.kind},{row.quarter},{leaf.path},"
        cells =
          printed.first_where(line => line.starts_with(place)) else panic("each leaf has a row")
        item_mix =
          causes.first_where(line => "{line} ".contains(" Item mix {row.quarter} {leaf.path} "))
        Leaf {
          ..leaf,
          figures: cells.split(',').list()[3..10].map(cell => whole_number(cell)),
          item_mix: item_mix.map(line => whole_number(line.cut(' ').0)) else 0,
        }
      })
    }

    shown.insert(0, Row { ..row, leaves })
  }

  shown
}

fn adds_up(figures: [Int]) -> Bool {
  figures[..6].sum() == figures[6] and figures[1..6].sum() == figures[7]
}

fn to_nearest(figures: [Int]) -> List<Int> { figures.map(cents => model.nearest(cents, 100_000)) }

fn adds_up_to_nearest(row: Row) -> Bool {
  leaves = row.leaves.map(leaf => Leaf { ..leaf, figures: to_nearest(leaf.figures) })
  nearest = to_nearest(row.figures())
  adds_up(nearest) and Row { ..row, leaves }.figures() == nearest
}

test "in thousands, matches a plain model and keeps the report's rules" (
  generated: Books,
  top: u8,
  depth: Depth?,
  is_crowded: Bool,
) with scenarios {
  books = (if is_crowded { generated.enlarged().crowded() } else { generated.enlarged() }).allowed()
  rows = books.rows([])
  command = "{command_for(books)} --thousands"
  options = "--top {top}{depth.map(levels => " --depth {levels}") else ""}"
  with_tool(() => {
    write_books(books)
    shown = rows_in_thousands(rows, command)
    expect run_command("{command} {options}")
      == CommandResult { stdout: text_model.report(rows, books, top, depth, shown) }

    // The order of the files' rows doesn't change how a figure is rounded.
    write_books(books.reversed())
    expect csv_rows("{command} {options} --csv")[1..]
      == shown
        .filter(row => row.is_shown(depth))
        .map(
          row => "{row.kind},{row.quarter},{row.path},{row.figures().map(count => "{count}").join(",")}"
        )

    for column in [0, 6] {
      expect shown[0].figures()[column] == to_nearest(rows[0].figures())[column]
    }

    can_be_nearest = rows.all(row => adds_up_to_nearest(row))
    for at, row in rows {
      exact = row.figures()
      figures = shown[at].figures()
      expect adds_up(figures)
      if can_be_nearest { expect figures == to_nearest(exact) }
      for column in 0..7 {
        expect (figures[column] * 100_000 - exact[column]).abs() <= 100_000
        if row.leaves.all(leaf => leaf.figures[column] == 0 and leaf.item_mix == 0) {
          expect figures[column] == 0
        }
      }
    }
  })
}
