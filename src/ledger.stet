// Rolls sales up to budget lines, and gives each line and each unplanned product its bridge.
import ./bridge { Bridge, Sold }
import ./budget { Budget, Scope }
import ./items { ItemEffect, Items }
import ./money { Cents, MilliUnits, exact_per_cent }
import ./product { Product }

// `accounts` has one entry for each budget line that isn't zero, and one for each product that was
// sold with no budget. `items` breaks down the part of an account that has item prices.
pub type Ledger {
  pub readonly budget: Budget,
  pub readonly accounts: Map<Scope, Sold>,
  items: Map<Scope, Items> = Map(),
}
  // A line that sells nothing is still reported.
  claim every line, plan in @budget.lines { plan.units < 1 or @accounts.has(line) }
  // Between them, the accounts have the whole budget.
  claim @accounts.entry_list().sum(account => planned_for(@budget, account.key))
    == planned_in_all(@budget)

spec fn planned_for(budget: Budget, scope: Scope) -> Int {
  if budget.lines.get(scope) is some(line) and line.units > 0 {
    money.nearest(line.revenue, 1, 1)
  } else {
    0
  }
}

// The revenue of all the budget's lines, each of which is rounded to the cent.
pub spec fn planned_in_all(budget: Budget) -> Int {
  budget.lines.entry_list().sum(line => money.nearest(line.value.revenue, 1, 1))
}

// One budget line, or one product that was sold with no budget, in one quarter.
pub data Entry {
  scope: Scope,
  planned_units: MilliUnits,
  sold_units: MilliUnits,
  has_sales: Bool,
  bridge: Bridge,
  foreign_sales: Cents = 0,          // Its sales in foreign currencies, at the plan's rates.
  largest_item: ItemEffect? = none,  // The listed product that adds most to the price effect.
}

// A budget line always has units, and a product with no budget has none.
pub fn Entry.has_budget(self) -> Bool { @planned_units > 0 }

// A line of zero has no price to compare with, so it's the same as no budget.
fn is_planned(budget: Budget, scope: Scope) -> Bool {
  claim result == (budget.lines.has(scope) and budget.lines[scope].units > 0)

  budget.lines.get(scope) is some(plan) and plan.units >= 1
}

pub fn Ledger.new(take budget: Budget) -> Ledger {
  claim result.takings() == 0 and result.items.is_empty()
  claim identical(result.budget, budget)
  claim every scope, sold in result.accounts { is_planned(budget, scope) and sold == Sold {} }

  var accounts = Map<Scope, Sold>()
  spec all = budget.lines.entry_list()
  spec var done = 0
  for line, plan in budget.lines {
    invariant done == all.size - _rest.size()
    invariant accounts.entry_list().sum(account => planned_for(budget, account.key))
      == all[..done].sum(each => money.nearest(each.value.revenue, 1, 1))
    invariant every scope, _ in accounts { not _rest.has(scope) }

    spec done += 1
    if plan.units >= 1 { accounts[line] = Sold {} }
  }

  Ledger { budget, accounts }
}

// The actual revenue of all the sales that were posted, before any rounding.
pub spec fn Ledger.takings(self) -> Int { @accounts.values().sum(sold => sold.actual) }

// The account that a sale goes to: its budget line, or else an unplanned one for its own product.
fn account_for(budget: Budget, sale: Scope) -> Scope {
  claim if budget.covering_line(sale) is some(line) and is_planned(budget, line) {
    result == line
  } else {
    result == sale and not is_planned(budget, result)
  }

  if budget.covering_line(sale) is some(line) and is_planned(budget, line) { line } else { sale }
}

// The budget line that a sale counts against, or none if it's unplanned.
pub fn Ledger.line_for(self, sale: Scope) -> Scope? {
  spec account = account_for(@budget, sale)
  claim if is_planned(@budget, account) { result == account } else { result is none }

  line = try @budget.covering_line(sale)
  if is_planned(@budget, line) { line } else { none }
}

// What an account has sold at the price that's listed for `product`.
spec fn Ledger.sold_as(self, account: Scope, product: Product) -> Sold? {
  (try @items.get(account)).get(product)
}

// `item` is the listed product whose price the sale took, if any.
pub fn Ledger.post(edit self, sale: Scope, sold: Sold, item: Product? = none) {
  // The whole sale goes to one account, and no other account changes.
  spec chosen = account_for(old @budget, sale)
  claim @accounts.get(chosen) == ((old @accounts).get(chosen) else Sold {}).plus(sold)
  claim every other: Scope {
    other == chosen or @accounts.get(other) == (old @accounts).get(other)
  }

  claim @takings() == (old self).takings() + sold.actual
  claim identical(@budget, old @budget)

  // It's also added to its listed product in that account, and to no other.
  claim if item is some(product) {
    @sold_as(chosen, product) == ((old self).sold_as(chosen, product) else Sold {}).plus(sold)
  }

  claim every other: Scope {
    every product: Product {
      (other == chosen and item == product)
        or @sold_as(other, product) == (old self).sold_as(other, product)
    }
  }

  scope = account_for(@budget, sale)
  if item is some(product) {
    edit total = @items.get_or_insert(scope, Map()).get_or_insert(product, Sold {})
    total = total.plus(sold)
  }

  edit account = @accounts.get_or_insert(scope, Sold {})
  account = account.plus(sold)
}

// Whether the entry's figures come from `sold`, its own budget line and its own quarter's total.
spec fn Entry.is_worked_from(self, budget: Budget, sold: Sold) -> Bool {
  @has_sales == sold.has_sales
    and if budget.lines.get(@scope) is some(line) and line.units > 0 {
      @planned_units == line.units
        and @sold_units == sold.units
        and @foreign_sales == money.nearest(sold.foreign_at_plan_rate, 1, 1)
        and budget.total(@scope.quarter) is some(quarter)
        and @bridge.follows_formulas(line, quarter, sold)
        and @bridge.blames_only_changes(line, sold)
    } else {
      @planned_units == 0 and @sold_units == sold.units and @bridge.is_all_unplanned(sold)
    }
}

fn entry_for(budget: Budget, scope: Scope, sold: Sold, listed: Items) -> Entry {
  claim if succeeds {
    result.scope == scope and result.is_worked_from(budget, sold)
  }

  claim if succeeds {
    items.is_largest(result.largest_item, listed, result.bridge.price)
  }

  (planned_units, bridge) = if is_planned(budget, scope) {
    line = budget.lines[scope]
    quarter = budget.total(scope.quarter) else panic("a quarter with a line has a total")
    (line.units, Bridge.of_line(line, quarter, sold))
  } else {
    (0, Bridge.of_unplanned(sold))
  }

  Entry {
    scope,
    planned_units,
    sold_units: sold.units,
    has_sales: sold.has_sales,
    bridge,
    foreign_sales: money.round(sold.foreign_at_plan_rate),
    largest_item: items.largest_effect(listed, bridge.price),
  }
}

pub fn Ledger.entries(self) -> List<Entry> {
  // Actual revenue is that of all the sales, to within half a cent for each entry.
  claim if succeeds {
    -result.size * exact_per_cent
      <= 2 * (result.sum(entry => entry.bridge.actual) * exact_per_cent - @takings())
      <= result.size * exact_per_cent
  }

  // A budget line's effects follow the formulas. All the revenue of a product with no budget is
  // unplanned, so it has no price effect.
  claim if succeeds {
    every entry in result {
      @accounts.get(entry.scope) is some(sold) and entry.is_worked_from(@budget, sold)
    }
  }

  // The product that's named for a price effect is the one that added most to it.
  claim if succeeds {
    every entry in result {
      items.is_largest(entry.largest_item, @items.get(entry.scope) else Map(), entry.bridge.price)
    }
  }

  // Each account is reported just once, and so is each budget line that isn't zero.
  claim if succeeds { result.map(entry => entry.scope) == @accounts.keys() }
  claim if succeeds {
    every line, plan in @budget.lines {
      plan.units == 0 or result.count(entry => entry.scope == line) == 1
    }
  }

  // Planned revenue is the whole budget's.
  claim if succeeds {
    result.sum(entry => entry.bridge.plan) == planned_in_all(@budget)
  }

  var entries = List<Entry>()
  for scope, sold in @accounts {
    entries.push(entry_for(@budget, scope, sold, @items.get(scope) else Map()))
  }

  entries
}
