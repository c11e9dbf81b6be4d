// Exchange rates, each of which is what one unit of a currency is worth in the report's currency.
import time
import ./money { Amount, Exact, Rate }
import ./period { Period, Quarter }
import ./sheet { Refusal }

pub type Currency { code: Text }

pub fn Currency.dollars() -> Currency { Currency { code: "USD" } }

pub Currency is Shown, FromText {
  misfit = "must be a code of three letters, such as USD"

  fn text(self) -> Text { @code }

  fn read(text: Str) -> Currency? {
    if text.size != 3 or not text.bytes.all(byte => byte.is_letter()) { return none }
    Currency { code: text.upper_ascii() }
  }
}

pub type Rates {
  pub readonly home: Currency,
  plan: Map<(Currency, Period), Rate> = Map(),
  actual: Map<(Currency, Period), Rate> = Map(),
}
  // No conversion wipes out an amount, or changes its sign.
  claim every _, rate in @plan { rate > 0 }
  claim every _, rate in @actual { rate > 0 }
  // A table that converts to some other currency isn't accepted.
  claim every key, rate in @plan { key.0 != @home or rate == 1 }
  claim every key, rate in @actual { key.0 != @home or rate == 1 }

// `home` is the report's currency.
pub fn Rates.new(home: Currency) -> Rates {
  claim result.home == home and result.plan.is_empty() and result.actual.is_empty()

  Rates { home }
}

fn Rates.check(self, currency: Currency, rate: Rate) {
  if rate <= 0 { fail Refusal { reason: "a rate must be above zero" } }

  // Any other rate means that the table converts to some other currency.
  if currency == @home and rate != 1 {
    fail Refusal { reason: "the report is in {@home}, so its rate must be 1. See --currency" }
  }
}

pub fn Rates.add_plan(edit self, currency: Currency, period: Period, rate: Rate) {
  claim if succeeds { @plan.get((currency, period)) == rate }

  // A rate that was given earlier is never replaced.
  claim every key, earlier in old @plan { @plan.get(key) == earlier }

  // No rate is made up.
  claim every key, _ in @plan { key == (currency, period) or (old @plan).has(key) }
  claim @actual == old @actual and @home == old @home

  @check(currency, rate)
  if period is not :quarter(_) { fail Refusal { reason: "a plan rate must be for a quarter" } }
  if @plan.has((currency, period)) {
    fail Refusal { reason: "{currency} already has a plan rate for {period}" }
  }

  @plan[(currency, period)] = rate
}

pub fn Rates.add_actual(edit self, currency: Currency, period: Period, rate: Rate) {
  claim if succeeds { @actual.get((currency, period)) == rate }

  // A rate that was given earlier is never replaced.
  claim every key, earlier in old @actual { @actual.get(key) == earlier }

  // No rate is made up.
  claim every key, _ in @actual { key == (currency, period) or (old @actual).has(key) }
  claim @plan == old @plan and @home == old @home

  @check(currency, rate)
  if @actual.has((currency, period)) {
    fail Refusal { reason: "{currency} already has an actual rate for {period}" }
  }

  @actual[(currency, period)] = rate
}

pub fn Rates.plan_rate(self, currency: Currency, quarter: Quarter) -> Rate {
  claim if currency == @home {
    succeeds and result == 1
  } else if @plan.get((currency, :quarter(quarter))) is some(rate) {
    succeeds and result == rate
  } else {
    fails
  }

  if currency == @home { return 1 }
  @plan.get((currency, :quarter(quarter))) else fail Refusal {
    reason: "--rates has no plan rate from {currency} to {@home} for {quarter}",
  }
}

// Returns the rate for the day, or else for its month, or else for its quarter.
pub fn Rates.actual_rate(self, currency: Currency, date: time.Date) -> Rate {
  spec for_day = @actual.get((currency, :day(date)))
  spec for_month = @actual.get((currency, :month(date.year_month())))
  spec for_quarter = @actual.get((currency, :quarter(Quarter.containing(date))))
  claim if currency == @home {
    succeeds and result == 1
  } else if (for_day else for_month else for_quarter) is some(rate) {
    succeeds and result == rate
  } else {
    fails
  }

  if currency == @home { return 1 }
  periods: [Period; 3] = [:day(date), :month(date.year_month()), :quarter(Quarter.containing(date))]
  for period in periods {
    if @actual.get((currency, period)) is some(rate) { return rate }
  }

  fail Refusal { reason: "--rates has no actual rate from {currency} to {@home} for {date}" }
}

// Converts the revenue of a row in the budget or the sales.
pub fn convert(amount: Amount, rate: Rate) -> Exact {
  money.convert(amount, rate) catch money.TooLarge(_) {
    fail Refusal { reason: "revenue is too large to convert" }
  }
}
