// Reads the files that the command line names, and prints the report.
import cli
import io
import system
import ./csv_report
import ./inputs
import ./ledger { Entry, Ledger }
import ./money { Scale }
import ./period { Quarter }
import ./rates { Currency, Rates }
import ./renames { Renames }
import ./report
import ./sheet
import ./shown_entry { ShownEntry }
import ./text_report
import ./thousands
import ./warnings { MissingPrices }

// Explains the gap between planned and actual revenue.
data Options {
  budget: cli.File,                         // CSV with quarter, product, units, revenue, currency
  sales: cli.File,                          // CSV with date, product, units, revenue, currency
  prices: cli.File?,                        // CSV with quarter, product, price, currency
  renames: cli.File?,                       // CSV with old, new
  rates: cli.File?,                         // CSV with period, currency, plan, actual
  currency: Currency = Currency.dollars(),  // the currency of the report
  quarters: List<Quarter>,                  // report only on this quarter, such as 2026-Q1
  depth: Size?,                             // show only N levels of products under each quarter
  top: Size = 5,                            // how many causes to name
  csv: Bool,                                // print only the nested table, as CSV
  thousands: Bool,                          // show amounts in whole thousands
}

Options is cli.Cli {
  budget as "BUDGET"
  sales as "SALES"
  currency as "--currency CODE"
  quarters as "--quarter QUARTER"
}

fn Options.scale(self) -> Scale {
  if @thousands { :thousands } else { :cents }
}

data Failure { exit_code: u8, message: Text }

const bad_data: u8 = 1
const unreadable: u8 = 2
const output_lost: u8 = 3

fn read_file<T: Owned>(file: cli.File, parse: fn([u8]) -> T fails sheet.Mistake) -> T {
  contents = io.read(file.path()) catch e {
    fail Failure { exit_code: unreadable, message: "{e.unquoted()}" }
  }

  parse(contents) catch mistake {
    fail Failure { exit_code: bad_data, message: "{file.text()}: {mistake.message}" }
  }
}

fn read_lookups(options: Options) -> inputs.Lookups {
  inputs.Lookups {
    renames: match options.renames {
      some(file) => read_file(file, contents => inputs.read_renames(contents))
      none => Renames.new()
    },
    rates: match options.rates {
      some(file) => read_file(file, contents => inputs.read_rates(contents, options.currency))
      none => Rates.new(options.currency)
    },
    quarters: options.quarters,
  }
}

fn read_ledger(options: Options) -> (Ledger, MissingPrices) {
  lookups = read_lookups(options)
  budget = read_file(options.budget, contents => inputs.read_budget(contents, lookups))
  prices =
    options.prices.map(file => read_file(file, contents => inputs.read_prices(contents, lookups)))
  var ledger = Ledger.new(budget)
  missing =
    read_file(options.sales, contents => inputs.post_sales(edit ledger, contents, lookups, prices))
  (ledger, missing)
}

fn read_entries(options: Options) -> (List<Entry>, MissingPrices) {
  (ledger, missing) = read_ledger(options)
  entries = ledger.entries() catch money.TooLarge(_) {
    fail Failure { exit_code: bad_data, message: "a figure is too large to report" }
  }

  for quarter in options.quarters {
    if not entries.any(entry => entry.scope.quarter == quarter) {
      fail Failure { exit_code: bad_data, message: "{quarter} has no budget and no sales" }
    }
  }

  (entries, missing)
}

fn render(entries: [ShownEntry], notes: [Text], options: Options) -> Text {
  proved require entries.all_distinct(entry => entry.exact.scope)

  if options.csv {
    return csv_report.render(report.build(entries), options.depth, options.scale())
  }

  layout = text_report.Layout {
    currency: options.currency,
    cause_count: options.top,
    product_levels: options.depth,
    scale: options.scale(),
  }

  text_report.render(entries, notes, layout)
}

fn run(options: Options) {
  (exact, missing) = read_entries(options)
  entries = match options.scale() {
    :cents => shown_entry.in_cents(exact)
    :thousands => thousands.round(exact)
  }

  notes = warnings.about(exact, missing)
  output = render(entries, notes, options)
  if options.csv {
    for note in notes { io.print_error(note) }
  }

  io.with_stdout(print => print(output)) catch e {
    fail Failure { exit_code: output_lost, message: "the report is incomplete: {e}" }
  }
}

fn main() -> u8 {
  options = cli.read<Options>("revenue-gap", reject_repeats: true) catch e { return cli.report(e) }
  run(options) catch failure {
    return io.report(failure.exit_code, "revenue-gap: {system.unquoted_line(failure.message)}")
  }

  0
}
