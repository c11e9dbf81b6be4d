// Values one sale at its rates and its item price, and posts it to the ledger.
import time
import ./bridge { Sold }
import ./budget { Scope }
import ./ledger { Ledger }
import ./money { Amount, Price, Units }
import ./period { Quarter }
import ./prices { Match, Prices }
import ./rates { Currency, Rates, convert }

// A sale's figures, in its own currency. What was sold is given beside it, as a Scope.
pub data Sale { date: time.Date, units: Units, revenue: Amount, currency: read Currency }

fn Sale.sold(self, rates: Rates) -> Sold {
  claim if succeeds {
    result.has_sales
      and result.units == @units.units
      and rates.plan_rate(@currency, Quarter.containing(@date)) returns plan_rate
      and result.at_plan_rate == @revenue.units * plan_rate.units
      and rates.actual_rate(@currency, @date) returns actual_rate
      and result.actual == @revenue.units * actual_rate.units
  }

  claim if succeeds {
    result.listed_units == 0 and result.at_item_prices.value() == 0
  }

  // Only the move in its rate is put down to the currency.
  claim if succeeds {
    rates.plan_rate(@currency, Quarter.containing(@date)) returns plan_rate
      and rates.actual_rate(@currency, @date) returns actual_rate
      and result.currency_gain() == @revenue.units * (actual_rate.units - plan_rate.units)
  }

  // The base of the percentage for Exchange rate has every sale that a rate can move, and no other.
  claim if succeeds and @currency == rates.home {
    result.foreign_at_plan_rate == 0 and result.currency_gain() == 0
  }

  claim if succeeds and @currency != rates.home {
    result.foreign_at_plan_rate == result.at_plan_rate
  }

  at_plan_rate = convert(@revenue, rates.plan_rate(@currency, Quarter.containing(@date)))
  actual = convert(@revenue, rates.actual_rate(@currency, @date))
  foreign_at_plan_rate = if @currency == rates.home { 0 } else { at_plan_rate }
  Sold { has_sales: true, units: @units.units, at_plan_rate, foreign_at_plan_rate, actual }
}

fn Sale.sold_with_price(self, price: Price, rates: Rates) -> Sold {
  claim if succeeds {
    result.listed_units == @units.units
      and rates.plan_rate(@currency, Quarter.containing(@date)) returns plan_rate
      and result.at_item_prices.value() == @units.units * price.units * plan_rate.units
  }

  // The price changes none of the sale's own figures.
  claim if succeeds {
    @sold(rates) returns plain
      and result.has_sales
      and result.units == plain.units
      and result.at_plan_rate == plain.at_plan_rate
      and result.foreign_at_plan_rate == plain.foreign_at_plan_rate
      and result.actual == plain.actual
  }

  // Thousandths of a unit at hundredths of a cent come to 100,000 to the cent, whatever the rate.
  claim if succeeds and @units.units * price.units == @revenue.units * 100_000 {
    result.is_at_item_prices()
  }

  plan_rate = rates.plan_rate(@currency, Quarter.containing(@date))
  Sold {
    ..@sold(rates),
    listed_units: @units.units,
    at_item_prices: money.value_at(@units, price, plan_rate),
  }
}

// If there's no list of prices, no sale is missing one.
pub fn Sale.find_price(self, scope: Scope, prices: Prices?, ledger: Ledger) -> Match {
  list = prices else return :not_needed
  list.find(scope, @currency, ledger.line_for(scope))
}

pub fn Sale.post(self, edit ledger: Ledger, scope: Scope, found: Match, rates: Rates) {
  match found {
    :listed(item) => ledger.post(scope, @sold_with_price(item.price, rates), item.product)
    :missing | :not_needed => ledger.post(scope, @sold(rates))
  }
}
