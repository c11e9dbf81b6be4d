import ./model { Name, Rename }
import ./samples { named, plan, scope, sold }
import ./sheet { Mistake }

fn lookups() -> Lookups {
  text = "period,currency,plan,actual\n2026-Q1,EUR,1.085,\n2026-01,eur,,1.2\n"
  rates = read_rates(text, Currency.dollars()) catch mistake { panic("{mistake.message}") }
  Lookups { renames: Renames.new(), rates }
}

fn budget_mistake(text: Str) -> Text {
  _ = read_budget(text, lookups()) catch mistake { return mistake.message }
  "accepted"
}

// The rows are all in dollars.
fn row_mistake(rows: Str) -> Text {
  budget_mistake("quarter,product,units,revenue,currency\n{rows.replace("\n", ",USD\n")},USD")
}

test "a budget is read as a spreadsheet saves it" {
  text = "\u{feff}Product, Owner, Revenue ,UNITS,Quarter,Currency\r\n"
    + "\"Bikes, used / Road\",Ann, 10.5 ,2,2026-Q1,USD\r\n,,,,,\r\n\r\n"
  expect read_budget(text, lookups()).lines
    == Map.of_pairs([(scope(1, "Bikes, used/Road"), plan(2, 1050))])
}

test "columns that aren't read may share a name" {
  expect budget_mistake("Name,quarter,product,units,revenue,currency,Name\nx,2026-Q1,A,1,1,USD,y\n")
    == "accepted"
}

table Extra | cell: Str {
  blank     | ""
  note      | "note"
  shouted   | " NOTE"
  numbered  | "note 1"
  two_lines | "\"note,\nif any\""
}

test "other columns change nothing, whatever they're called and wherever they are" (
  extras: List<(u8, Extra)>,
) {
  var header: List<Text> = ["quarter", "product", "units", "revenue", "currency"]
  var cells: List<Text> = ["2026-Q1", "A", "2", "10.5", "USD"]
  for (position, extra) in extras {
    at = Int(position) % (header.size + 1)
    header.insert(at, extra.cell)
    cells.insert(at, "7")
  }

  row = "{cells.join(",")}\n"
  text = "{each("", "\u{feff}", "\n")}{header.join(",")}\n{row}"
  expect read_budget(text, lookups()).lines == Map.of_pairs([(scope(1, "A"), plan(2, 1050))])

  // A mistake is still put on the right line.
  line = text.count("\n")
  expect budget_mistake("{text}{row}")
    == "line {line + 1}: line {line} already budgets A in 2026-Q1"
}

test "a file that isn't a budget is refused" {
  expect budget_mistake(each("", "date,product,units,revenue\n"))
    == "there's no column quarter. The header needs quarter,product,units,revenue,currency"
  expect read_budget([0xff], lookups()) fails Mistake {
    message: "it isn't UTF-8. Save it as CSV UTF-8",
  }
}

test "a cell that can't be read is refused with its line" {
  expect row_mistake("2026-Q5,A,1,1") == "line 2: quarter must be a quarter, such as 2026-Q1"
  expect row_mistake("2026-Q1,A/,1,1")
    == "line 2: product must be a product, such as Bikes or Bikes/Road, with no empty part and at most 32 levels"
  expect row_mistake("2026-Q1,A,,1")
    == "line 2: units is empty, but must be a number with at most 3 decimal places"
  expect row_mistake("2026-Q1,A,1,1,000")
    == "line 2: a row has a different number of cells than the header"
  expect row_mistake("2026-Q1,A,1,{each("1.005", `"1,000"`, "1.23457E+11", "$5")}")
    == "line 2: revenue must be a number with at most 2 decimal places"
}

test "a file that could hide rows or figures is refused" {
  header = "quarter,product,units,revenue,currency"
  row = "2026-Q1,A,1,1,USD"
  expect budget_mistake("{header},Revenue\n{row},2\n") == "line 1: two columns have the same name"
  expect budget_mistake("{header},note\r{row},x\r") == "line 1: a CR isn't followed by an LF"
  expect budget_mistake("{header},note\n{row},\"x\n{row},y\n") == "line 2: a quote isn't closed"
}

test "ditto marks are refused in a row that's otherwise empty, but an earlier mistake comes first" {
  header = "quarter,product,units,revenue,currency"
  marks = ",,,,\"\n\"\n"
  expect budget_mistake("{header}\n{marks}").starts_with("line 2: a cell looks like ditto marks")
  expect budget_mistake("{header}\n2026-Q1,A\n{marks}")
    == "line 2: a row has a different number of cells than the header"
  expect budget_mistake("{header}\n2026-Q1,A,1,1,\"\n") == "line 2: a quote isn't closed"
}

test "the rows after an empty one are still read" {
  expect budget_mistake("quarter,product,units,revenue,currency\n,,,,\n\n2026-Q5,A,1,1,USD\n")
    == "line 4: quarter must be a quarter, such as 2026-Q1"
}

test "a budget line needs a price, and is only given once" {
  expect row_mistake(each("2026-Q1,A,-1,1", "2026-Q1,A,1,-1"))
    == "line 2: a budget's units and revenue can't be negative"
  expect row_mistake("2026-Q1,A,0,1")
    == "line 2: revenue is planned for no units, so it has no price"
  expect row_mistake("2026-Q1,A,1,1\n2026-Q1, A,2,2")
    == "line 3: line 2 already budgets A in 2026-Q1"
  expect row_mistake("2026-Q1,A,0,0\n2026-Q2,A,1,0") == "accepted"
}

test "sales and returns are posted to the quarter of their day" {
  var ledger = Ledger.new(Budget.new())
  text = "date,product,units,revenue,currency\n"
    + "2026-03-31,A,3,30,USD\n2026-04-01,A,1,9,USD\n2026-01-01,A,-1,-10,USD\n"
  _ = post_sales(edit ledger, text, lookups())
  expect ledger.accounts
    == Map.of_pairs([(scope(1, "A"), sold(2, 2000, 2000)), (scope(2, "A"), sold(1, 900, 900))])
}

test "a loop in the renames is refused even if nothing is sold under those names" {
  expect read_renames("old,new\nX,Y\nA,B\nB,A\n") fails Mistake {
    message: "line 3: the renames of A loop back to A",
  }
}

test "any table of renames is followed or refused as the model says" (rows: List<Rename>) {
  is_refused =
    model.has_two_new_names(rows) or rows.any(row => model.current(row.from, rows) is none)
  renames = read_renames(model.renames_csv(rows)) catch _ {
    expect is_refused
    return
  }

  expect not is_refused
  for name in Name.all {
    found: Text? = ("{renames.current_name(named(name.path))}") catch _ { none }
    expect found == model.current(name, rows)
  }
}

test "a loop that only one product's name runs into stops the report at its sale" {
  looping = Lookups { ..lookups(), renames: read_renames("old,new\nA,B\nB/x,A/y\n") }
  var ledger = Ledger.new(Budget.new())
  sales = "date,product,units,revenue,currency\n2026-01-05,A/x,1,1,USD\n"
  expect post_sales(edit ledger, sales, looping) fails Mistake {
    message: "line 2: the renames of A/x loop back to A",
  }
}

test "a product can have 32 levels, and no more" {
  deepest = "A" + "/x".repeat(31)
  expect row_mistake("2026-Q1,{deepest},1,1") == "accepted"
  expect row_mistake("2026-Q1,{deepest}/x,1,1").starts_with("line 2: product must be a product")

  renames = read_renames("old,new\nB,{deepest}\n")
  expect renames.current_name(named("B")) == named(deepest)
  expect renames.current_name(named("B/x")) fails Refusal {
    reason: "the renames of B/x give it more than 32 levels",
  }
}

test "a product can't be budgeted under both of its names" {
  text = "quarter,product,units,revenue,currency\n2026-Q1,B,1,1,USD\n2026-Q1,A,1,1,USD\n"
  expect read_budget(text, Lookups {
    ..lookups(),
    renames: read_renames("old,new\nA,B\n"),
  }) fails Mistake { message: "line 3: line 2 already budgets B in 2026-Q1" }
}

test "a line's rows in different currencies are added at the plan's rates" {
  text = "quarter,product,units,revenue,currency\n2026-Q1,A,1,100,USD\n2026-Q1,A,2,200,EUR\n"
  expect read_budget(text, lookups()).lines == Map.of_pairs([(scope(1, "A"), plan(3, 31700))])
}

test "many small foreign sales at the planned price have no price effect" {
  text = "quarter,product,units,revenue,currency\n2026-Q1,A,100,999,EUR\n"
  var ledger = Ledger.new(read_budget(text, lookups()))
  sales = "date,product,units,revenue,currency\n" + "2026-01-05,A,1,9.99,EUR\n".repeat(1000)
  _ = post_sales(edit ledger, sales, lookups())
  bridge = ledger.entries()[0].bridge
  expect (bridge.price, bridge.exchange, bridge.actual) == (0, 1_198_800 - 1_083_915, 1_198_800)
}

test "many small foreign sales at the planned rate have no exchange effect" {
  rates = read_rates("period,currency,plan,actual\n2026-Q1,JPY,0.0067,0.0067\n", Currency.dollars())
  steady = Lookups { ..lookups(), rates }
  text = "quarter,product,units,revenue,currency\n2026-Q1,A,1000,120000,JPY\n"
  var ledger = Ledger.new(read_budget(text, steady))
  sales = "date,product,units,revenue,currency\n" + "2026-01-05,A,1,120,JPY\n".repeat(1000)
  _ = post_sales(edit ledger, sales, steady)
  bridge = ledger.entries()[0].bridge
  expect (bridge.exchange, bridge.gap()) == (0, 0)
}

test "revenue that's too large to convert is refused" {
  text = "quarter,product,units,revenue,currency\n2026-Q1,A,1,90000000000000000,EUR\n"
  expect budget_mistake(text) == "line 2: revenue is too large to convert"
}

test "the largest and smallest numbers are reported or refused, and never overflow" {
  most = "92233720368547758.07"
  rate = each("0.0000000001", "1", "922337203.6854775807")
  rates = read_rates("period,currency,plan,actual\n2026-Q1,EUR,{rate},1\n", Currency.dollars())
  extreme = Lookups { renames: Renames.new(), rates }
  planned = "{each("0.001", "9223372036854775.807")},{each("0.01", most)}"
  sale = "2026-01-01,A,{each("0.001", "-9223372036854775.808")},{each(most, "-{most}")},EUR\n"
  {
    budget = "quarter,product,units,revenue,currency\n"
      + "2026-Q1,A,{planned},EUR\n2026-Q1,B,{planned},USD\n"
    var ledger = Ledger.new(read_budget(budget, extreme))
    _ = post_sales(edit ledger, "date,product,units,revenue,currency\n{sale}{sale}", extreme)
    entries = ledger.entries()
    expect entries.sum(entry => entry.bridge.actual).abs() == 2 * i128(Int.max_value())
  } catch e {
    match e {
      Mistake(mistake) => expect mistake.message == "line 2: revenue is too large to convert"
      money.TooLarge(_) => {}
    }
  }
}

// Only the first quarter is wanted, and Old has been renamed to A.
fn price_mistake(rows: Str) -> Text {
  renames = read_renames("old,new\nOld,A\n") catch mistake { panic("{mistake.message}") }
  chosen = Lookups { ..lookups(), renames, quarters: [scope(1, "A").quarter] }
  _ = read_prices("quarter,product,price,currency\n{rows}", chosen) catch mistake {
    return mistake.message
  }

  "accepted"
}

test "a price is zero or more, with up to 4 decimal places, and needs no rate" {
  expect price_mistake("2026-Q1,A/x,{each("0", "0.0001", "922337203685477.5807")},JPY")
    == "accepted"
  expect price_mistake("2026-Q1,A/x,-0.0001,USD") == "line 2: a price can't be negative"
  expect price_mistake("2026-Q1,A/x,0.00001,USD")
    == "line 2: price must be a number with at most 4 decimal places"
}

test "a price may be repeated but not changed, under either of a product's names" {
  first = "2026-Q1,A/x,100,USD\n2026-Q1,{each("A/x", "Old/x")}"
  expect price_mistake("{first},{each("100.00,USD", "99,EUR")}") == "accepted"
  expect price_mistake("{first},99,usd") == "line 3: A/x is already priced at 100 USD in 2026-Q1"
}

test "prices outside --quarter only have to be readable" {
  expect price_mistake("2026-Q2,A/x,1,USD\n2026-Q2,A/x,-2,USD") == "accepted"
  expect price_mistake("2026-Q2,A/x,one,USD").starts_with("line 2: price must be a number")
}
