// What a reader should know before trusting the report. The text report has these under its
// headline, and with a CSV they go to standard error.
import printf
import ./ledger { Entry }
import ./period { Quarter }
import ./product { Product }
import ./rates { Currency }

// `line` is where the sale is in its file.
data UnpricedSale { line: Int, product: Product, currency: Currency }

// How many sales were missing an item price, and the first of them.
pub type MissingPrices { count: Int = 0, first: UnpricedSale? = none }

pub fn MissingPrices.new() -> MissingPrices { MissingPrices {} }

pub fn MissingPrices.add(edit self, line: Int, product: Product, currency: Currency) {
  @count += 1
  if @first is none { @first = UnpricedSale { line, product, currency } }
}

// A year's budget is often run against only the sales so far.
fn about_idle_quarters(entries: [Entry]) -> Text? {
  var budgeted = Set<Quarter>(), busy = Set<Quarter>()
  for entry in entries {
    if entry.has_budget() { budgeted.add(entry.scope.quarter) }
    if entry.has_sales { busy.add(entry.scope.quarter) }
  }

  idle = budgeted.difference(busy).keys().sorted()
  if idle.is_empty() { return none }
  names = idle.map(quarter => "{quarter}").join(", ")
  "Nothing was sold in {names}. --quarter chooses the quarters to report on."
}

// A sale with no item price is valued at its line's, which turns mix back into price.
fn about_missing_prices(missing: MissingPrices) -> Text? {
  UnpricedSale { line, product, currency } = try missing.first
  name = printf.replace_control_chars("{product}")
  "Sales with no item price: {missing.count.with_commas()}. "
    + "The first is on line {line}: {name} in {currency}."
}

// Each warning is one line, without its line break.
pub fn about(entries: [Entry], missing: MissingPrices) -> List<Text> {
  var warnings = List<Text>()
  if about_idle_quarters(entries) is some(warning) { warnings.push(warning) }
  if about_missing_prices(missing) is some(warning) { warnings.push(warning) }
  warnings
}
