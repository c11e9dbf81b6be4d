// The input files: their columns, and what makes a row acceptable.
import csv
import time
import ./bridge { Plan, Sold }
import ./budget { Budget, Scope }
import ./ledger { Ledger }
import ./money { Amount, Units, exact_per_cent }
import ./period { Quarter }
import ./product { Product }
import ./renames { Renames }
import ./sheet { Refusal }

data BudgetRow { quarter: Quarter, product: Product, units: Units, revenue: Amount }
data SaleRow { date: time.Date, product: Product, units: Units, revenue: Amount }
data RenameRow { old_name: Product, new_name: Product }

BudgetRow is csv.Csv
SaleRow is csv.Csv
RenameRow is csv.Csv { old_name as "old", new_name as "new" }

pub fn read_renames(contents: [u8]) -> Renames {
  var renames = Renames.new()
  sheet.each_row<RenameRow>(contents, (row, _) => renames.add(row.old_name, row.new_name))

  // Loops are looked for once the table is whole, so that the order of its rows doesn't matter.
  sheet.each_row<RenameRow>(contents, (row, _) => { _ = renames.current_name(row.old_name) })
  renames
}

fn BudgetRow.check(self) {
  if @units < 0 or @revenue < 0 {
    fail Refusal { reason: "a budget's units and revenue can't be negative" }
  }

  if @units == 0 and @revenue > 0 {
    fail Refusal { reason: "revenue is planned for no units, so it has no price" }
  }
}

pub fn read_budget(contents: [u8], renames: Renames) -> Budget {
  var budget = Budget.new(), first_lines = Map<Scope, Int>()
  sheet.each_row<BudgetRow>(contents, (row, line) => {
    row.check()
    scope = Scope { quarter: row.quarter, product: renames.current_name(row.product) }
    if first_lines.get(scope) is some(earlier) {
      fail Refusal { reason: "line {earlier} already budgets {scope.product} in {scope.quarter}" }
    }

    first_lines[scope] = line
    revenue = i128(row.revenue.units) * exact_per_cent
    budget.add(scope, Plan { units: row.units.units, revenue })
  })

  budget
}

pub fn post_sales(edit ledger: Ledger, contents: [u8], renames: Renames) {
  sheet.each_row<SaleRow>(contents, (row, _) => {
    scope = Scope {
      quarter: Quarter.containing(row.date),
      product: renames.current_name(row.product),
    }

    at_plan_rate = i128(row.revenue.units) * exact_per_cent
    ledger.post(scope, Sold { units: row.units.units, at_plan_rate, actual: row.revenue.units })
  })
}
