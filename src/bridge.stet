// A bridge walks from planned revenue to actual revenue, by way of five effects.
import big
import ./money { Cents, Exact, Fine, MilliUnits, exact_per_cent, fine_per_exact }

// What was planned for one budget line, or for all of a quarter's, at the plan's exchange rates.
pub data Plan { units: MilliUnits = 0, revenue: Exact = 0 }

// What was sold. `actual` is at the actual exchange rates. No value is rounded, or the
// roundings of many small sales would add up to a price or an exchange effect.
pub data Sold {
  has_sales: Bool = false,  // Returns may bring all the figures back to zero.
  units: MilliUnits = 0,
  at_plan_rate: Exact = 0,
  foreign_at_plan_rate: Exact = 0,  // The part that wasn't sold in the report's currency.
  actual: Exact = 0,
  // The units that have an item price, and what they're worth at it, at the plan's rates.
  listed_units: MilliUnits = 0,
  at_item_prices: Fine = big.Integer.from_int(0),
}

// What the actual rates added to the sales, before any rounding.
pub spec fn Sold.currency_gain(self) -> Int { @actual - @at_plan_rate }

// Whether all the units have an item price, and the sales came to just what those prices ask.
pub spec fn Sold.is_at_item_prices(self) -> Bool {
  @listed_units == @units and @at_item_prices.value() == @at_plan_rate * fine_per_exact
}

// A plan either has a price that isn't negative, or is zero.
pub spec fn Plan.is_allowed(self) -> Bool {
  (@units > 0 and @revenue >= 0) or (@units == 0 and @revenue == 0)
}

pub fn Plan.plus(self, other: Plan) -> Plan {
  Plan { units: @units + other.units, revenue: @revenue + other.revenue }
}

pub fn Sold.plus(self, other: Sold) -> Sold {
  // `Ledger.post` makes its claim in terms of this function, and so wouldn't notice a slip here.
  claim result.units == @units + other.units and result.actual == @actual + other.actual
  claim result.at_plan_rate == @at_plan_rate + other.at_plan_rate
  claim result.foreign_at_plan_rate == @foreign_at_plan_rate + other.foreign_at_plan_rate
  claim result.has_sales == (@has_sales or other.has_sales)
  claim result.listed_units == @listed_units + other.listed_units
  claim result.at_item_prices.value() == @at_item_prices.value() + other.at_item_prices.value()
  claim if @is_at_item_prices() and other.is_at_item_prices() { result.is_at_item_prices() }

  Sold {
    has_sales: @has_sales or other.has_sales,
    units: @units + other.units,
    at_plan_rate: @at_plan_rate + other.at_plan_rate,
    foreign_at_plan_rate: @foreign_at_plan_rate + other.foreign_at_plan_rate,
    actual: @actual + other.actual,
    listed_units: @listed_units + other.listed_units,
    at_item_prices: @at_item_prices.add(other.at_item_prices),
  }
}

// What `units` are worth at this plan's average price.
fn Plan.value_of(self, units: MilliUnits) -> Cents {
  require @units >= 1

  money.share(@revenue, units, @units)
}

// The exact item value, as a Fine times the line's units. The units that have no item price are
// worth the line's planned price.
pub spec fn Sold.scaled_item_value(self, line: Plan) -> Int {
  @at_item_prices.value() * line.units + line.revenue * fine_per_exact * (@units - @listed_units)
}

pub spec fn Sold.item_value(self, line: Plan) -> Int {
  money.nearest(@scaled_item_value(line), 1, line.units * fine_per_exact)
}

// The planned price is a fraction, so both parts are put over its denominator and rounded together.
fn Plan.value_of_items(self, sold: Sold) -> Cents {
  require @units >= 1
  claim if succeeds { result == sold.item_value(self) }

  listed = sold.at_item_prices.mul(big.Integer.from_i128(@units))
  unlisted = money.to_fine(@revenue).mul(big.Integer.from_i128(sold.units - sold.listed_units))
  money.round_fine(listed.add(unlisted), @units)
}

pub type Bridge {
  pub readonly plan: Cents = 0,
  pub readonly price: Cents = 0,
  pub readonly volume: Cents = 0,
  pub readonly mix: Cents = 0,
  pub readonly item_mix: Cents = 0,  // This is part of `mix`, and not a sixth effect.
  pub readonly exchange: Cents = 0,
  pub readonly unplanned: Cents = 0,
  pub readonly actual: Cents = 0,
}
  // The effects add up to the gap.
  claim @price + @volume + @mix + @exchange + @unplanned == @actual - @plan

// The figures of a bridge, in the order of the walk.
pub table Column | heading: Str | title: Str {
  plan           | "Plan"       | "Planned revenue"
  price          | "Price"      | "Price"
  volume         | "Volume"     | "Volume"
  mix            | "Mix"        | "Product mix"
  exchange       | "Exchange"   | "Exchange rate"
  unplanned      | "Unplanned"  | "Unplanned products"
  actual         | "Actual"     | "Actual revenue"
}

pub fn Bridge.get(self, column: Column) -> Cents {
  match column {
    :plan => @plan
    :price => @price
    :volume => @volume
    :mix => @mix
    :exchange => @exchange
    :unplanned => @unplanned
    :actual => @actual
  }
}

// The table's claims read its figures through `get`, and so wouldn't notice two swapped columns.
pub proof fn columns_are_not_swapped(bridge: Bridge) {
  claim bridge.get(:plan) == bridge.plan and bridge.get(:actual) == bridge.actual
  claim bridge.get(:price) == bridge.price and bridge.get(:exchange) == bridge.exchange
  claim bridge.get(:volume) == bridge.volume and bridge.get(:mix) == bridge.mix
  claim bridge.get(:unplanned) == bridge.unplanned
}

pub fn Bridge.gap(self) -> Cents {
  // The report is printed through `get`, so the columns have to add up as it returns them.
  claim result == @get(:actual) - @get(:plan)
  claim result == @get(:price) + @get(:volume) + @get(:mix) + @get(:exchange) + @get(:unplanned)

  @actual - @plan
}

// The part of the mix that comes from the line's units, and not from its items.
pub fn Bridge.line_mix(self) -> Cents { @mix - @item_mix }

// All that a change in a line's units did, which is the cause "Volume and mix".
pub fn Bridge.volume_and_mix(self) -> Cents { @volume + @line_mix() }

// What a line's sales were worth at their planned prices. Volume and mix take the plan to this
// value, and price and the exchange rate take it from there to actual revenue.
pub fn Bridge.item_value(self) -> Cents { @plan + @volume + @mix }

// What the units that a line sold were worth at the line's own planned price.
pub fn Bridge.at_line_price(self) -> Cents { @item_value() - @item_mix }

pub fn Bridge.zero() -> Bridge { Bridge {} }

// A bridge with other figures for the plan and the effects. Actual revenue is their sum.
pub fn Bridge.restated(figure: fn(Column) -> Cents, item_mix: Cents) -> Bridge {
  plan = figure(:plan)
  price = figure(:price)
  volume = figure(:volume)
  mix = figure(:mix)
  exchange = figure(:exchange)
  unplanned = figure(:unplanned)
  actual = plan + price + volume + mix + exchange + unplanned
  Bridge { plan, price, volume, mix, item_mix, exchange, unplanned, actual }
}

pub fn Bridge.plus(self, other: Bridge) -> Bridge {
  claim every column: Column { result.get(column) == @get(column) + other.get(column) }

  Bridge {
    plan: @plan + other.plan,
    price: @price + other.price,
    volume: @volume + other.volume,
    mix: @mix + other.mix,
    item_mix: @item_mix + other.item_mix,
    exchange: @exchange + other.exchange,
    unplanned: @unplanned + other.unplanned,
    actual: @actual + other.actual,
  }
}

pub spec fn Bridge.is_all_unplanned(self, sold: Sold) -> Bool {
  @actual == money.nearest(sold.actual, 1, 1)
    and @unplanned == @actual
    and @plan == 0
    and @price == 0
    and @volume == 0
    and @mix == 0
    and @item_mix == 0
    and @exchange == 0
}

// The bridge for a product with no budget.
pub fn Bridge.of_unplanned(sold: Sold) -> Bridge {
  claim result.is_all_unplanned(sold)

  actual = money.round(sold.actual)
  Bridge { unplanned: actual, actual }
}

// README.md's formulas for a budget line, with each value rounded to the cent before it's used.
pub spec fn Bridge.follows_formulas(self, line: Plan, quarter: Plan, sold: Sold) -> Bool {
  plan = money.nearest(line.revenue, 1, 1)
  at_plan_rate = money.nearest(sold.at_plan_rate, 1, 1)
  actual = money.nearest(sold.actual, 1, 1)
  at_plan_price = money.nearest(line.revenue, sold.units, line.units)
  sold_at_average = money.nearest(quarter.revenue, sold.units, quarter.units)
  planned_at_average = money.nearest(quarter.revenue, line.units, quarter.units)
  @plan == plan
    and @price == at_plan_rate - sold.item_value(line)
    and @volume == sold_at_average - planned_at_average
    and @item_mix == sold.item_value(line) - at_plan_price
    and @mix == (at_plan_price - plan) - (sold_at_average - planned_at_average) + @item_mix
    and @exchange == actual - at_plan_rate
    and @unplanned == 0
    and @actual == actual
}

// The values that a line's effects were worked out from can be had back from its bridge.
pub proof fn bridge_keeps_its_values(bridge: Bridge, line: Plan, quarter: Plan, sold: Sold) {
  require bridge.follows_formulas(line, quarter, sold)
  claim bridge.item_value() == sold.item_value(line)
  claim bridge.at_line_price() == money.nearest(line.revenue, sold.units, line.units)
}

// How much dearer the items were than the line's planned price, on the scale of
// `scaled_item_value`.
pub spec fn Sold.item_shift(self, line: Plan) -> Int {
  @at_item_prices.value() * line.units - line.revenue * fine_per_exact * @listed_units
}

// What was charged above the planned prices, whether an item's or the line's, on the same scale.
pub spec fn Sold.overcharge(self, line: Plan) -> Int {
  @at_plan_rate * fine_per_exact * line.units - @scaled_item_value(line)
}

// Nothing is blamed that didn't change.
pub spec fn Bridge.blames_only_changes(self, line: Plan, sold: Sold) -> Bool {
  (sold.units != line.units or (@volume == 0 and @mix == @item_mix))
    and (sold.overcharge(line) != 0 or @price == 0)
    and (sold.item_shift(line) != 0 or @item_mix == 0)
    and (sold.currency_gain() != 0 or @exchange == 0)
}

// The bridge for one budget line. `quarter` is the total of all the lines in its quarter.
//
// Each effect is the difference between two values that are already rounded, so no cent is left
// over.
pub fn Bridge.of_line(line: Plan, quarter: Plan, sold: Sold) -> Bridge {
  require line.units >= 1, quarter.units >= 1
  claim if succeeds { result.follows_formulas(line, quarter, sold) }
  claim if succeeds { result.blames_only_changes(line, sold) }

  // A shift between items is never blamed on price.
  claim if succeeds and sold.is_at_item_prices() { result.price == 0 }

  // With no item prices, a line is measured against its own planned price alone.
  claim if succeeds and sold.listed_units == 0 and sold.at_item_prices.value() == 0 {
    result.item_mix == 0
  }

  // Rounding never shows a gain as a loss, or a loss as a gain.
  claim if succeeds and sold.overcharge(line) > 0 { result.price >= 0 }
  claim if succeeds and sold.overcharge(line) < 0 { result.price <= 0 }
  claim if succeeds and sold.item_shift(line) > 0 { result.item_mix >= 0 }
  claim if succeeds and sold.item_shift(line) < 0 { result.item_mix <= 0 }
  claim if succeeds and quarter.revenue >= 0 and sold.units > line.units { result.volume >= 0 }
  claim if succeeds and quarter.revenue >= 0 and sold.units < line.units { result.volume <= 0 }
  claim if succeeds and sold.currency_gain() > 0 { result.exchange >= 0 }
  claim if succeeds and sold.currency_gain() < 0 { result.exchange <= 0 }

  // However many sales there were, rounding moves the exchange effect by a cent at most.
  claim if succeeds {
    -exact_per_cent <= result.exchange * exact_per_cent - sold.currency_gain() <= exact_per_cent
  }

  // A line at the quarter's average price has no mix but item mix.
  claim if succeeds and line.revenue * quarter.units == quarter.revenue * line.units {
    result.mix == result.item_mix
  }

  // Each pair of values is compared both ways, which shows that equal ones round alike.
  spec value = sold.scaled_item_value(line)
  spec scale = line.units * fine_per_exact
  proof money.rounding_keeps_order(sold.at_plan_rate, 1, 1, value, 1, scale)
  proof money.rounding_keeps_order(value, 1, scale, sold.at_plan_rate, 1, 1)
  proof money.rounding_keeps_order(line.revenue, sold.units, line.units, value, 1, scale)
  proof money.rounding_keeps_order(value, 1, scale, line.revenue, sold.units, line.units)
  proof money.rounding_keeps_order(
    line.revenue, sold.units, line.units, quarter.revenue, sold.units, quarter.units,
  )
  proof money.rounding_keeps_order(
    quarter.revenue, sold.units, quarter.units, line.revenue, sold.units, line.units,
  )
  proof money.rounding_keeps_order(
    line.revenue, line.units, line.units, quarter.revenue, line.units, quarter.units,
  )
  proof money.rounding_keeps_order(
    quarter.revenue, line.units, quarter.units, line.revenue, line.units, line.units,
  )
  plan = line.value_of(line.units)
  at_plan_price = line.value_of(sold.units)

  // A line with no item prices is quicker to value without big numbers.
  is_unlisted = sold.listed_units == 0 and sold.at_item_prices.is_zero()
  item_value = if is_unlisted { at_plan_price } else { line.value_of_items(sold) }
  at_plan_rate = money.round(sold.at_plan_rate)
  actual = money.round(sold.actual)
  volume = quarter.value_of(sold.units) - quarter.value_of(line.units)
  Bridge {
    plan,
    price: at_plan_rate - item_value,
    volume,
    mix: item_value - plan - volume,
    item_mix: item_value - at_plan_price,
    exchange: actual - at_plan_rate,
    actual,
  }
}

// The same sales, with any two sets of item prices, only differ in how price and item mix share
// their sum.
pub proof fn item_prices_only_move_money(line: Plan, quarter: Plan, a: Sold, b: Sold) {
  require line.units >= 1, quarter.units >= 1
  require a.units == b.units, a.at_plan_rate == b.at_plan_rate, a.actual == b.actual
  claim if Bridge.of_line(line, quarter, a) returns by_a
      and Bridge.of_line(line, quarter, b) returns by_b {
    by_a.price + by_a.item_mix == by_b.price + by_b.item_mix
      and by_a.mix - by_a.item_mix == by_b.mix - by_b.item_mix
      and every column: Column {
        column is :price | :mix or by_a.get(column) == by_b.get(column)
      }
  }
}
