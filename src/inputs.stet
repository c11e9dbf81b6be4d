// Reads the input files. It has their columns and what makes a row acceptable, and hands each row
// that's wanted to the module that keeps it.
import csv
import time
import ./bridge { Plan }
import ./budget { Budget, Scope }
import ./ledger { Ledger }
import ./money { Amount, Price, Rate, Units }
import ./period { Period, Quarter }
import ./prices { Prices }
import ./product { Product }
import ./rates { Currency, Rates, convert }
import ./renames { Renames }
import ./sale { Sale }
import ./sheet { Refusal }
import ./warnings { MissingPrices }

data BudgetRow {
  quarter: Quarter,
  product: Product,
  units: Units,
  revenue: Amount,
  currency: Currency,
}

data SaleRow {
  date: time.Date,
  product: Product,
  units: Units,
  revenue: Amount,
  currency: Currency,
}

data PriceRow { quarter: Quarter, product: Product, price: Price, currency: Currency }
data RenameRow { old_name: Product, new_name: Product }
data RateRow { period: Period, currency: Currency, plan: Rate?, actual: Rate? }

BudgetRow is csv.Csv
SaleRow is csv.Csv
PriceRow is csv.Csv
RenameRow is csv.Csv { old_name as "old", new_name as "new" }
RateRow is csv.Csv

// What the budget, the prices and the sales are read with. If `quarters` is empty, every quarter is
// wanted.
pub data Lookups { renames: Renames, rates: Rates, quarters: List<Quarter> = [] }

fn Lookups.wants(self, quarter: Quarter) -> Bool { @quarters.is_empty() or @quarters.has(quarter) }

// A row's quarter and its product's current name, or none if the quarter isn't wanted. Such rows
// are left out before they're converted, so they need no rates.
fn Lookups.wanted_scope(self, quarter: Quarter, product: Product) -> Scope? {
  if not @wants(quarter) { return none }
  Scope { quarter, product: @renames.current_name(product) }
}

pub fn read_rates(contents: [u8], home: Currency) -> Rates {
  var rates = Rates.new(home)
  sheet.each_row<RateRow>(contents, (row, _) => {
    if row.plan is some(rate) { rates.add_plan(row.currency, row.period, rate) }
    if row.actual is some(rate) { rates.add_actual(row.currency, row.period, rate) }
  })

  rates
}

pub fn read_renames(contents: [u8]) -> Renames {
  var renames = Renames.new()
  sheet.each_row<RenameRow>(contents, (row, _) => renames.add(row.old_name, row.new_name))

  // Loops are looked for once the table is whole, so that the order of its rows doesn't matter.
  sheet.each_row<RenameRow>(contents, (row, _) => { _ = renames.current_name(row.old_name) })
  renames
}

fn BudgetRow.check(self) {
  if @units < 0 or @revenue < 0 {
    fail Refusal { reason: "a budget's units and revenue can't be negative" }
  }

  if @units == 0 and @revenue > 0 {
    fail Refusal { reason: "revenue is planned for no units, so it has no price" }
  }
}

// A line may have a row for each currency that it's planned in.
pub fn read_budget(contents: [u8], lookups: Lookups) -> Budget {
  var budget = Budget.new(), first_lines = Map<(Scope, Currency), Int>()
  sheet.each_row<BudgetRow>(contents, (row, line) => {
    // A mistake in the figures is reported before one in following the name.
    if lookups.wants(row.quarter) { row.check() }
    scope = lookups.wanted_scope(row.quarter, row.product) else return
    if first_lines.get((scope, row.currency)) is some(earlier) {
      fail Refusal { reason: "line {earlier} already budgets {scope.product} in {scope.quarter}" }
    }

    first_lines[(scope, row.currency)] = line
    revenue = convert(row.revenue, lookups.rates.plan_rate(row.currency, row.quarter))
    budget.add(scope, Plan { units: row.units.units, revenue })
  })

  budget
}

// A price stays in its own currency, so one that no sale uses needs no rate.
pub fn read_prices(contents: [u8], lookups: Lookups) -> Prices {
  var prices = Prices.new()
  sheet.each_row<PriceRow>(contents, (row, _) => {
    scope = lookups.wanted_scope(row.quarter, row.product) else return
    prices.add(scope, row.currency, row.price)
  })

  prices
}

// Returns the sales that `prices` should have had a price for.
pub fn post_sales(
  edit ledger: Ledger,
  contents: [u8],
  lookups: Lookups,
  prices: Prices? = none,
) -> MissingPrices {
  var missing = MissingPrices.new()
  sheet.each_row<SaleRow>(contents, (row, line) => {
    scope = lookups.wanted_scope(Quarter.containing(row.date), row.product) else return
    sale = Sale { date: row.date, units: row.units, revenue: row.revenue, currency: row.currency }
    found = sale.find_price(scope, prices, ledger)
    sale.post(edit ledger, scope, found, lookups.rates)
    if found is :missing { missing.add(line, scope.product, row.currency) }
  })

  missing
}
