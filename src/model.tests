// A slow, plain version of the report, which works on text and shares no code with the program.
// Its world is small, so that generated rows often meet.

pub table Name | path: Str {
  a            | "A"
  a_x          | "A/x"
  a_x_1        | "A/x/1"
  a_xy         | "A/xy"
  b            | "B"
  b_z          | "B/z"
  older        | "Older"
  old_x        | "Old/x"
  moved        | "Old/moved"
}

pub const renames_csv = "old,new\nOld,A\nOlder,Old\nOld/moved,B/z\n"

table current(name: Name) -> Str {
  :older => "A"
  :old_x => "A/x"
  :moved => "B/z"
  else   => name.path
}

// The rates are the euro's, in thousandths of a dollar.
pub table Day  | date: Str    | quarter: Str | plan_rate: Int | actual_rate: Int {
  new_year     | "2026-01-01" | "2026-Q1"    | 1085           | 1101
  end_of_march | "2026-03-31" | "2026-Q1"    | 1085           | 1005
  april        | "2026-04-01" | "2026-Q2"    | 1093           | 1093
}

pub const rates_csv = """
  period,currency,plan,actual
  2026-Q1,EUR,1.085,1.101
  2026-03,EUR,,1.005
  2026-Q2,EUR,1.093,1.2
  2026-04-01,EUR,,1.093
  """

// A row of either file. Its units are in thousandths.
pub data Fact { day: Day, name: Name, units: i16, cents: i32, in_euros: Bool }

// Turns generated rows into a budget that's allowed: nothing is negative or given twice, and
// revenue has units.
pub fn as_budget(facts: [Fact]) -> List<Fact> {
  var budget = List<Fact>(), seen = Set<Text>()
  for fact in facts {
    if not seen.add("{fact.day.quarter} {current(fact.name)} {fact.in_euros}") { continue }
    is_priced = fact.units > 0 and fact.cents >= 0
    budget.push(if is_priced { fact } else { Fact { ..fact, units: 0, cents: 0 } })
  }

  budget
}

fn dollars(cents: Int) -> Text {
  "{if cents < 0 { "-" } else { "" }}{cents.abs() / 100}.{(cents.abs() % 100).zero_pad(2)}"
}

fn Fact.cells(self) -> Text {
  currency = if @in_euros { "EUR" } else { "USD" }
  "{@name.path},{(F64(@units) / 1000.0).to_fixed(3)},{dollars(@cents)},{currency}\n"
}

pub fn budget_csv(budget: [Fact]) -> Text {
  lines = budget.map(row => "{row.day.quarter},{row.cells()}")
  "quarter,product,units,revenue,currency\n{lines.join("")}"
}

pub fn sales_csv(sales: [Fact]) -> Text {
  lines = sales.map(row => "{row.day.date},{row.cells()}")
  "date,product,units,revenue,currency\n{lines.join("")}"
}

// Divides, and rounds a half away from zero.
fn nearest(top: i128, bottom: i128) -> Int {
  Int(top.sign() * ((2 * top.abs() + bottom) / (2 * bottom)))
}

fn units_of(facts: [Fact]) -> Int { facts.sum(fact => Int(fact.units)) }

// In thousandths of a cent.
fn Fact.at_rate(self, rate: Int) -> Int {
  Int(@cents) * if @in_euros { rate } else { 1000 }
}

fn at_plan_rates(facts: [Fact]) -> i128 { facts.sum(fact => fact.at_rate(fact.day.plan_rate)) }

fn worth(units: Int, plan: [Fact]) -> Int {
  nearest(at_plan_rates(plan) * units, units_of(plan) * 1000)
}

fn is_within(path: Str, family: Str) -> Bool { "{path}/".starts_with("{family}/") }

fn rows_of(path: Str, budget: [Fact]) -> List<Fact> {
  budget.filter(row => current(row.name) == path)
}

// The path that a sale is reported under, given its quarter's budget.
fn home_of(sale: Fact, budget: [Fact]) -> Text {
  own = current(sale.name)
  paths = budget.map(row => Text(current(row.name))).filter(path => is_within(own, path))
  longest = paths.max_by(path => path.size) else return own
  if units_of(rows_of(longest, budget)) > 0 { longest } else { own }
}

// `figures` are the plan, price, volume, mix, exchange, unplanned and actual.
data Leaf { kind: Text, path: Text, figures: List<Int> }

fn leaf(path: Str, budget: [Fact], all_sales: [Fact]) -> Leaf? {
  line = rows_of(path, budget)
  sales = all_sales.filter(sale => home_of(sale, budget) == path)
  actual = sales.sum(sale => nearest(sale.at_rate(sale.day.actual_rate), 1000))
  if units_of(line) == 0 {
    if sales.is_empty() { return none }
    return Leaf { kind: "unplanned", path, figures: [0, 0, 0, 0, 0, actual, actual] }
  }

  plan = nearest(at_plan_rates(line), 1000)
  steady = nearest(at_plan_rates(sales), 1000)
  price = steady - worth(units_of(sales), line)
  volume = worth(units_of(sales), budget) - worth(units_of(line), budget)
  mix = steady - price - volume - plan
  Leaf { kind: "line", path, figures: [plan, price, volume, mix, actual - steady, 0, actual] }
}

fn row_text(subject: Str, leaves: [Leaf]) -> Text {
  sums = List.filled_by(7, at => leaves.sum(one => one.figures[at]))
  "{subject},{sums.map(cents => dollars(cents)).join(",")},{dollars(sums[6] - sums[0])}"
}

// The rows that --csv should print after its header.
pub fn rows(budget: [Fact], sales: [Fact]) -> List<Text> {
  var lines = List<Text>(), everything = List<Leaf>()
  paths = Set.of(Name.all.map(name => Text(current(name)))).keys().sorted()
  for quarter in ["2026-Q1", "2026-Q2"] {
    planned = budget.filter(row => row.day.quarter == quarter)
    sold = sales.filter(row => row.day.quarter == quarter)
    leaves = paths.filter_map(path => leaf(path, planned, sold))
    if not leaves.is_empty() { lines.push(row_text("quarter,{quarter},", leaves)) }
    for path in paths {
      inside = leaves.filter(one => is_within(one.path, path))
      if inside.any(one => one.path != path) {
        lines.push(row_text("family,{quarter},{path}", inside))
      }

      for one in inside {
        if one.path == path { lines.push(row_text("{one.kind},{quarter},{path}", [one])) }
      }
    }

    everything.extend(leaves)
  }

  lines.insert(0, row_text("total,,", everything))
  lines
}
