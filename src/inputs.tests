import ./samples { plan, scope, sold }
import ./sheet { Mistake }

fn budget_mistake(text: Str) -> Text {
  _ = read_budget(text, Renames.new()) catch mistake { return mistake.message }
  "accepted"
}

fn row_mistake(rows: Str) -> Text { budget_mistake("quarter,product,units,revenue\n{rows}") }

test "a budget is read as a spreadsheet saves it" {
  text = "\u{feff}Product, Owner, Revenue ,UNITS,Quarter\r\n"
    + "\"Bikes, used / Road\",Ann, 10.5 ,2,2026-Q1\r\n,,,,\r\n\r\n"
  expect read_budget(text, Renames.new()).lines
    == Map.of_pairs([(scope(1, "Bikes, used/Road"), plan(2, 1050))])
}

test "a file that isn't a budget is refused" {
  expect budget_mistake(each("", "date,product,units,revenue\n"))
    == "there's no column quarter. The header needs quarter,product,units,revenue"
  expect read_budget([0xff], Renames.new()) fails Mistake {
    message: "it isn't UTF-8. Save it as CSV UTF-8",
  }
}

test "a cell that can't be read is refused with its line" {
  expect row_mistake("2026-Q5,A,1,1") == "line 2: quarter must be a quarter, such as 2026-Q1"
  expect row_mistake("2026-Q1,A/,1,1")
    == "line 2: product must be a product, such as Bikes or Bikes/Road, with no empty part"
  expect row_mistake("2026-Q1,A,,1")
    == "line 2: units is empty, but must be a number with at most 3 decimal places"
  expect row_mistake("2026-Q1,A,1,1,000")
    == "line 2: a row has a different number of cells than the header"
  expect row_mistake("2026-Q1,A,1,{each("1.005", `"1,000"`, "1.23457E+11", "$5")}")
    == "line 2: revenue must be a number with at most 2 decimal places"
}

test "a budget line needs a price, and is only given once" {
  expect row_mistake(each("2026-Q1,A,-1,1", "2026-Q1,A,1,-1"))
    == "line 2: a budget's units and revenue can't be negative"
  expect row_mistake("2026-Q1,A,0,1")
    == "line 2: revenue is planned for no units, so it has no price"
  expect row_mistake("2026-Q1,A,1,1\n2026-Q1, A,2,2")
    == "line 3: line 2 already budgets A in 2026-Q1"
  expect row_mistake("2026-Q1,A,0,0\n2026-Q2,A,1,0") == "accepted"
}

test "sales and returns are posted to the quarter of their day" {
  var ledger = Ledger.new(Budget.new())
  text = "date,product,units,revenue\n2026-03-31,A,3,30\n2026-04-01,A,1,9\n2026-01-01,A,-1,-10\n"
  post_sales(edit ledger, text, Renames.new())
  expect ledger.accounts
    == Map.of_pairs([(scope(1, "A"), sold(2, 2000, 2000)), (scope(2, "A"), sold(1, 900, 900))])
}

test "a loop in the renames is refused even if nothing is sold under those names" {
  expect read_renames("old,new\nX,Y\nA,B\nB,A\n") fails Mistake {
    message: "line 3: the renames of A loop back to A",
  }
}

test "a product can't be budgeted under both of its names" {
  text = "quarter,product,units,revenue\n2026-Q1,B,1,1\n2026-Q1,A,1,1\n"
  expect read_budget(text, read_renames("old,new\nA,B\n")) fails Mistake {
    message: "line 3: line 2 already budgets B in 2026-Q1",
  }
}
