// The numbers that the program works with, and the one place where they're rounded.
part proofs/money

import big

// Numbers as the input files write them.
pub type Amount = Decimal(2)
pub type Units = Decimal(3)
pub type Price = Decimal(4)
pub type Rate = Decimal(10)

// Totals are held in 128 bits. Each of their terms fits in an Amount, so no file that fits in
// memory can overflow one.
pub type Cents = i128
pub type MilliUnits = i128

// Converted money that hasn't been rounded, with `exact_per_cent` to the cent.
pub type Exact = i128
pub const exact_per_cent = 10_000_000_000

// Units × price × rate, which has more places than an Exact, and can outgrow 128 bits.
pub type Fine = big.Integer
pub const fine_per_exact = 100_000

// The failure for a result that doesn't fit in an Amount.
pub data TooLarge {}

// A Rate has as many places as an Exact has below the cent, so nothing is rounded here.
pub fn convert(amount: Amount, rate: Rate) -> Exact {
  claim if succeeds { result == amount.units * rate.units }

  exact = i128(amount.units) * rate.units
  if exact.abs() > i128(Int.max_value()) * exact_per_cent { fail TooLarge {} }
  exact
}

// What the units are worth at this price, in the report's currency.
pub fn value_at(units: Units, price: Price, rate: Rate) -> Fine {
  claim result.value() == units.units * price.units * rate.units

  big.Integer.from_i128(i128(units.units) * price.units).mul_int(rate.units)
}

pub fn to_fine(exact: Exact) -> Fine {
  claim result.value() == exact * fine_per_exact

  big.Integer.from_i128(exact).mul_int(fine_per_exact)
}

// Whether `cents` is the whole number nearest to `top / divisor`, with a tie going away from zero.
spec fn is_rounded(cents: Int, top: Int, divisor: Int) -> Bool {
  excess = 2 * (cents * divisor - top)
  if top >= 0 { -divisor < excess <= divisor } else { -divisor <= excess < divisor }
}

// `exact * numerator / denominator`, in whole cents.
pub spec fn nearest(exact: Int, numerator: Int, denominator: Int) -> Int {
  opaque

  claim denominator < 1 or is_rounded(result, exact * numerator, denominator * exact_per_cent)

  if denominator < 1 { return 0 }
  top = exact * numerator
  divisor = denominator * exact_per_cent
  if top >= 0 {
    (2 * top + divisor) / (2 * divisor)
  } else {
    -((divisor - 2 * top) / (2 * divisor))
  }
}

// Returns `exact * numerator / denominator` to the nearest cent. A tie goes away from zero, so that
// a refund undoes its sale.
pub fn share(exact: Exact, numerator: i128, denominator: i128) -> Cents {
  require denominator >= 1
  claim if succeeds { result == nearest(exact, numerator, denominator) }

  cents = exact.mul_div(numerator, denominator * exact_per_cent, :half_up) else fail TooLarge {}
  Int.of(cents) else fail TooLarge {}
}

// This rounds a total, so unlike a share it may be more than an Amount holds.
pub fn round(exact: Exact) -> Cents {
  claim result == nearest(exact, 1, 1)

  exact.div_round(exact_per_cent, :half_up) else never
}

// Returns `fine / denominator` to the nearest cent, as `share` does for an Exact.
pub fn round_fine(fine: Fine, denominator: i128 = 1) -> Cents {
  require denominator >= 1
  claim if succeeds {
    result == nearest(fine.value(), 1, denominator * fine_per_exact)
  }

  divisor = big.Integer.from_i128(denominator).mul_int(fine_per_exact * exact_per_cent)
  cents = fine.div_rounded(divisor, :half_up) else panic("the divisor is positive")
  cents.to_int() else fail TooLarge {}
}

pub const cents_per_thousand = 100_000

// Whether `rounded` is the whole thousand nearest to `cents`, with a tie going away from zero.
pub spec fn is_nearest_thousand(rounded: Int, cents: Int) -> Bool {
  rounded % 100_000 == 0 and is_rounded(rounded / 100_000, cents, 100_000)
}

// The result is still in cents.
pub fn nearest_thousand(cents: Cents) -> Cents {
  claim is_nearest_thousand(result, cents)

  (cents.div_round(cents_per_thousand, :half_up) else never) * cents_per_thousand
}

// Writes a count of tenths, hundredths or thousandths as a decimal number.
fn decimal_text(count: i128, places: Size) -> Text {
  digits = "{count.abs()}".pad_start(places + 1, '0')
  point = digits.size - places
  "{if count < 0 { "-" } else { "" }}{digits[..point]}.{digits[point..]}"
}

// What a report's amounts are written in.
pub type Scale = cents | thousands

// Writes money for a spreadsheet, as in -1234.50.
pub fn plain_text(cents: Cents, scale: Scale = :cents) -> Text {
  match scale {
    :cents => decimal_text(cents, 2)
    :thousands => "{nearest_thousand(cents) / cents_per_thousand}"
  }
}

// Writes money for a person, as in -1,234.50.
pub fn text(cents: Cents, scale: Scale = :cents) -> Text { plain_text(cents, scale).with_commas() }

// Writes a change, with a + if it shows as a gain.
pub fn signed_text(cents: Cents, scale: Scale = :cents) -> Text {
  amount = text(cents, scale)
  if cents > 0 and amount != "0" { "+{amount}" } else { amount }
}

pub fn units_text(units: MilliUnits) -> Text {
  decimal_text(units, 3).without_trailing_zeros().with_commas()
}

// Writes the size of `part` as a percentage of `whole`, or returns none unless `whole` is positive.
pub fn percent_text(part: Cents, whole: Cents) -> Text? {
  if whole <= 0 { return none }
  tenths = (part.abs() * 1000).div_round(whole, :half_up) else never
  "{decimal_text(tenths, 1).with_commas()}%"
}

expect [1_000_000, 2500, 0].map(units => units_text(units)) == ["1,000", "2.5", "0"]
expect percent_text(-2, 3) == "66.7%"
expect percent_text(1, 0) is none

expect convert(9.99, 1.085) == 10_839_150_000_000
expect convert(90_000_000_000_000_000, 2) fails TooLarge {}

expect value_at(2.5, 4, 1.085) == to_fine(convert(10, 1.085))
expect round_fine(value_at(-1, 0.0049, 1)) == 0
expect round_fine(value_at(-1, 0.005, 1)) == -1
expect round_fine(value_at(1000, 900_000_000_000_000, 1)) fails TooLarge {}

expect text(0) == "0.00"
expect text(-5) == "-0.05"
expect text(-123_456_789) == "-1,234,567.89"

expect text(125_804_000, :thousands) == "1,258"
expect plain_text(125_804_000, :thousands) == "1258"

expect [-396_000, -50_000, -49_999, 0, 49_999, 50_000].map(cents => signed_text(cents, :thousands))
  == ["-4", "-1", "0", "0", "0", "+1"]

test "half a cent rounds away from zero" {
  expect round(4_999_999_999) == 0
  expect round(5_000_000_000) == 1
  expect round(-5_000_000_000) == -1
  expect share(100 * exact_per_cent, 2, 3) == 67
}

expect share(exact_per_cent, Int.max_value(), 1) == Int.max_value()
expect share(2 * exact_per_cent, Int.max_value(), 1) fails TooLarge {}
