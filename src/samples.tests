// Short ways to write the values that tests need.
import ./bridge { Bridge, Plan, Sold }
import ./budget { Scope }
import ./ledger { Entry }
import ./money { exact_per_cent }
import ./period { Quarter }
import ./product { Product }

pub fn named(path: Str) -> Product { Product.read(path) else panic("a test names a product") }

pub fn scope(quarter: Int, path: Str) -> Scope {
  Scope { quarter: Quarter { year: 2026, number: quarter }, product: named(path) }
}

pub fn plan(units: Int, cents: Int) -> Plan {
  Plan { units: units * 1000, revenue: i128(cents) * exact_per_cent }
}

pub fn sold(units: Int, cents_at_plan_rate: Int, actual_cents: Int) -> Sold {
  Sold {
    has_sales: true,
    units: units * 1000,
    at_plan_rate: i128(cents_at_plan_rate) * exact_per_cent,
    actual: i128(actual_cents) * exact_per_cent,
  }
}

// Sales in the report's currency, all of which have an item price.
pub fn listed(units: Int, cents: Int, cents_at_item_prices: Int) -> Sold {
  Sold {
    ..sold(units, cents, cents),
    listed_units: units * 1000,
    at_item_prices: money.to_fine(i128(cents_at_item_prices) * exact_per_cent),
  }
}

// The entry for a product with no budget, which sold one unit.
pub fn unplanned(path: Str, cents: Int, quarter: Int = 1) -> Entry {
  bridge = Bridge.of_unplanned(sold(1, cents, cents))
  Entry { scope: scope(quarter, path), planned_units: 0, sold_units: 1000, has_sales: true, bridge }
}
