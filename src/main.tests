// Helpers for running the real main on a simulated machine. The tests that use them are in
// end_to_end/, which has a file for each subject.
import csv
import server/scenarios { CommandResult, run_command, write_file }
import ./model { Books }

// The input files. On the machine, each has the name of its case.
pub table Input | header: Str {
  budget        | "quarter,product,units,revenue,currency"
  sales         | "date,product,units,revenue,currency"
  prices        | "quarter,product,price,currency"
  renames       | "old,new"
  rates         | "period,currency,plan,actual"
}

pub fn Input.with_header(self, rows: Str) -> Text { "{@header}\n{rows}" }

pub fn write_budget(rows: Str) { write_file("budget", Input.budget.with_header(rows)) }
pub fn write_sales(rows: Str) { write_file("sales", Input.sales.with_header(rows)) }
pub fn write_prices(rows: Str) { write_file("prices", Input.prices.with_header(rows)) }
pub fn write_renames(rows: Str) { write_file("renames", Input.renames.with_header(rows)) }
pub fn write_rates(rows: Str) { write_file("rates", Input.rates.with_header(rows)) }

pub const usual_budget = """
  2026-Q1,Bikes,10,1000,USD
  2026-Q1,Bikes/Road,10,3000,USD
  """

pub const usual_sales = """
  2026-01-05,Bikes/Road/Aero,6,1700,USD
  2026-02-05,Bikes/Kids,12,1230,USD
  2026-03-05,Socks,5,25,USD
  """

// The machine starts with the usual budget and sales.
pub fn with_tool(scene: fn()) {
  files = [
    ("budget", Input.budget.with_header(usual_budget)),
    ("sales", Input.sales.with_header(usual_sales)),
  ]
  scenarios.run(main, autostart: false, files: files.map(x => (x.0, x.1.bytes)), scene)
}

pub fn refused(exit_code: u8, message: Str) -> CommandResult {
  CommandResult { exit_code, stderr: "revenue-gap: {message}\n" }
}

// The lines that a command prints, with one space between their words.
pub fn squeezed_lines(command: Str) -> List<Text> {
  run_command(command).stdout.lines().map(line => line.words().list().join(" "))
}

// The first cell of each row in the text report's table.
pub fn row_names(command: Str) -> List<Text> {
  (_, rows) = run_command(command).stdout.cut_text("Gap\n")
  (rows else panic("there's a table")).lines().map(line => Text(line.trim().cut_text("  ").0))
}

// The rows of a command's CSV, without the quotes that the writer adds to keep a spreadsheet safe.
pub fn csv_rows(command: Str) -> List<Text> {
  rows = csv.rows(run_command(command).stdout, ',') catch e { panic("the output isn't CSV: {e}") }
  rows.map(cells => cells.join(","))
}

pub fn whole_number(text: Str) -> Int { text.replace(",", "").to_int() else panic("it's a number") }

pub fn command_for(books: Books) -> Text {
  prices = if books.prices is none { "" } else { " --prices prices" }
  "budget sales --renames renames --rates rates --currency {books.home.code}{prices}"
}

pub fn write_books(books: Books) {
  for (name, contents) in books.files() { write_file(name, contents) }
}

// A value to draw for --depth.
pub type Depth = Int where 0 <= it <= 4

// Two good rows for each file.
table good_rows(input: Input) -> [Str; 2] {
  :budget  => ["2026-Q1,A,1,5,USD", "2026-Q2,A,1,5,USD"]
  :sales   => ["2026-01-05,A,1,5,USD", "2026-04-05,A,1,5,USD"]
  :prices  => ["2026-Q1,A/x,5,USD", "2026-Q2,A/x,5,USD"]
  :renames => ["B,A", "C,A"]
  :rates   => ["2026-Q1,EUR,1,2", "2026-Q2,EUR,1,2"]
}

pub fn good_lines(input: Input) -> [Str; 3] {
  [input.header, good_rows(input)[0], good_rows(input)[1]]
}

// The file's cells, with a column that isn't read before each of the given positions.
pub fn good_cells(input: Input, extra_columns: [u8] = []) -> List<List<Text>> {
  var rows: List<List<Text>> =
    good_lines(input)[..].map(line => line.split(',').map(cell => Text(cell)))
  for position in extra_columns {
    for edit row in rows { row.insert(Int(position) % (row.size + 1), "note") }
  }

  rows
}

pub fn file_text(rows: [List<Text>], line_break: Str = "\n") -> Text {
  rows.map(row => "{row.join(",")}{line_break}").join("")
}

// Runs the report on good files, apart from this one.
pub fn run_with(input: Input, contents: Str) -> CommandResult {
  for file in Input.all { write_file(file.name, good_lines(file).join("\n")) }
  write_file(input.name, contents)
  run_command("budget sales --prices prices --renames renames --rates rates --quarter 2026-Q1")
}
