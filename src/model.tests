// A slow, plain version of the report, which works on text and shares no code with the program.
// Its world is small, so that generated rows often meet.

pub table Name | path: Str {
  a            | "A"
  a_x          | "A/x"
  a_x_1        | "A/x/1"
  a_xy         | "A/xy"
  a_dash       | "A-"
  b            | "B"
  b_z          | "B/z"
  older        | "Older"
  old_family   | "Old"
  old_x        | "Old/x"
  moved        | "Old/moved"
}

pub data Rename { from: Name, to: Name }

// A chain, a renamed family and a product that left that family.
pub const usual_renames: List<Rename> = [
  Rename { from: :old_family, to: :a },
  Rename { from: :older, to: :old_family },
  Rename { from: :moved, to: :b_z },
]

pub fn renames_csv(renames: [Rename]) -> Text {
  "old,new\n" + renames.map(rename => "{rename.from.path},{rename.to.path}\n").join("")
}

fn is_within(path: Str, family: Str) -> Bool { "{path}/".starts_with("{family}/") }

// Returns none for a loop.
pub fn current(name: Name, renames: [Rename]) -> Text? {
  var path = Text(name.path), used = List<Name>()
  loop {
    fitting = renames.filter(one => one.from != one.to and is_within(path, one.from.path))
    rename = fitting.max_by(one => one.from.path.size) else return path
    if used.has(rename.from) { return none }
    used.push(rename.from)
    path = "{rename.to.path}{path[rename.from.path.size..]}"
  }
}

pub fn has_two_new_names(renames: [Rename]) -> Bool {
  changes = renames.filter(one => one.from != one.to)
  changes.any(a => changes.any(b => a.from == b.from and a.to != b.to))
}

// Leaves out each rename that would get the table, or one of the names, refused.
fn allowed_renames(wanted: [Rename]) -> List<Rename> {
  var renames = List<Rename>()
  for rename in wanted {
    tried = renames + [rename]
    if not has_two_new_names(tried) and Name.all.all(name => current(name, tried) is not none) {
      renames = tried
    }
  }

  renames
}

pub table Currency | code: Str {
  dollar           | "USD"
  euro             | "EUR"
  yen              | "JPY"
}

pub table Day  | date: Str    | quarter: Str {
  new_year     | "2026-01-01" | "2026-Q1"
  mid_march    | "2026-03-15" | "2026-Q1"
  end_of_march | "2026-03-31" | "2026-Q1"
  april        | "2026-04-01" | "2026-Q2"
  next_year    | "2027-01-01" | "2027-Q1"
}

// What a rate is for: the plan, or else the quarter, month or date of some day.
pub type Span = plan | quarter | month | date

fn Day.period(self, span: Span) -> Str {
  match span {
    :plan | :quarter => @quarter
    :month => @date[..7]
    :date => @date
  }
}

// The rate is 0.5, plus a number of thousandths, plus a little in its last places.
pub data Quote { currency: Currency, day: Day, span: Span, thousandths: u16, last_places: u8 }

const rate_of_one = 10_000_000_000

fn Quote.rate(self) -> Int { (500 + Int(@thousandths)) * 10_000_000 + @last_places }

fn Quote.is_for(self, currency: Currency, day: Day, span: Span) -> Bool {
  @currency == currency and @span == span and @day.period(span) == day.period(span)
}

// Leaves out repeats, and adds a different rate for each quarter that still lacks one.
fn allowed_quotes(wanted: [Quote], home: Currency) -> List<Quote> {
  var offered = copy wanted, quotes = List<Quote>()
  for currency in Currency.all {
    for day in Day.all {
      for span in [Span.plan, :quarter] {
        thousandths = u16(311 * Int(currency) + 47 * Int(day) + 16 * Int(span) + 274)
        offered.push(Quote { currency, day, span, thousandths, last_places: 0 })
      }
    }
  }

  for quote in offered {
    is_repeat = quotes.any(earlier => earlier.is_for(quote.currency, quote.day, quote.span))
    if quote.currency != home and not is_repeat { quotes.push(quote) }
  }

  quotes
}

// A row of the budget or the sales. Its units are in thousandths.
pub data Fact { day: Day, name: Name, units: i16, cents: i32, currency: Currency }

// A row of the prices. Its price is in hundredths of a cent.
pub data Listing { day: Day, name: Name, price: u32, currency: Currency }

// The five files, and the report's currency.
pub data Books {
  home: Currency,
  renames: List<Rename>,
  quotes: List<Quote>,
  budget: List<Fact>,
  sales: List<Fact>,
  prices: List<Listing>?,
}

// Turns generated books into ones that are allowed. In the budget, nothing is negative or given
// twice, and revenue has units. A price that's given twice is the same both times.
pub fn Books.allowed(self) -> Books {
  var books = Books {
    ..self,
    renames: allowed_renames(@renames),
    quotes: allowed_quotes(@quotes, @home),
    budget: [],
  }

  var seen = Set<Text>()
  for fact in @budget {
    if not seen.add("{fact.day.quarter} {books.path_of(fact.name)} {fact.currency.code}") {
      continue
    }

    is_priced = fact.units > 0 and fact.cents >= 0
    books.budget.push(if is_priced { fact } else { Fact { ..fact, units: 0, cents: 0 } })
  }

  books.prices = @prices.map(all => all.map(listing => {
    first = all.first_where(other => books.key_of(other) == books.key_of(listing)) else never
    Listing { ..listing, price: first.price }
  }))

  books
}

fn Books.key_of(self, listing: Listing) -> Text {
  "{listing.day.quarter} {@path_of(listing.name)} {listing.currency.code}"
}

// Moves every row into one quarter and budgets both families, so that most sales have a line. It
// adds sales and prices for A's items, so that prices nest and several products share a line.
pub fn Books.crowded(self) -> Books {
  family = Fact { day: :new_year, name: :a, units: 3000, cents: 100_000, currency: :dollar }
  families: List<Fact> = [family, Fact { ..family, name: :b, currency: :euro }]
  var prices = (@prices else []).map(listing => Listing { ..listing, day: :new_year })
  var sales = List<Fact>()
  for row in @sales {
    sale = Fact { ..row, day: :mid_march }
    sales.push(sale)
    for at, name in [Name.a_x, :a_x_1, :a_xy] {
      sales.push(Fact { ..sale, name, cents: sale.cents / i32(at + 2) })
      price = u32(Int(sale.cents).abs() / (at + 1) + 4567 * at)
      if sale.currency != :yen {
        prices.push(Listing { day: :new_year, name, price, currency: sale.currency })
      }
    }
  }

  budget = families + @budget.first_items(2).map(row => Fact { ..row, day: :new_year })
  Books { ..self, renames: usual_renames, budget, sales, prices }
}

// Scales revenue, so that small generated numbers come to a few thousand, and often to a half.
pub fn Books.enlarged(self) -> Books {
  Books {
    ..self,
    budget: @budget.map(row => Fact { ..row, cents: row.cents % 401 * 27_500 }),
    sales: @sales.map(row => Fact { ..row, cents: row.cents % 401 * 35_000 }),
  }
}

pub fn Books.reversed(self) -> Books {
  Books {
    home: @home,
    renames: @renames.reversed(),
    quotes: @quotes.reversed(),
    budget: @budget.reversed(),
    sales: @sales.reversed(),
    prices: @prices.map(all => all.reversed()),
  }
}

pub fn dollars(cents: Int) -> Text {
  "{if cents < 0 { "-" } else { "" }}{cents.abs() / 100}.{(cents.abs() % 100).zero_pad(2)}"
}

fn Fact.cells(self) -> Text {
  "{@name.path},{(F64(@units) / 1000.0).to_fixed(3)},{dollars(@cents)},{@currency.code}\n"
}

fn Listing.cells(self) -> Text {
  price = "{@price / 10_000}.{Int(@price % 10_000).zero_pad(4)}"
  "{@day.quarter},{@name.path},{price},{@currency.code}\n"
}

fn Quote.cells(self) -> Text {
  rate = "{@rate() / rate_of_one}.{(@rate() % rate_of_one).zero_pad(10)}"
  "{@day.period(@span)},{@currency.code},{if @span == :plan { "{rate}," } else { ",{rate}" }}\n"
}

// Each file's name and contents.
pub fn Books.files(self) -> List<(Text, Text)> {
  planned = @budget.map(row => "{row.day.quarter},{row.cells()}").join("")
  sold = @sales.map(row => "{row.day.date},{row.cells()}").join("")
  listed = (@prices else []).map(row => row.cells()).join("")
  [
    ("budget", "quarter,product,units,revenue,currency\n{planned}"),
    ("sales", "date,product,units,revenue,currency\n{sold}"),
    ("prices", "quarter,product,price,currency\n{listed}"),
    ("renames", renames_csv(@renames)),
    ("rates", "period,currency,plan,actual\n{@quotes.map(quote => quote.cells()).join("")}"),
  ]
}

// Divides, and rounds a half away from zero.
pub fn nearest(top: i128, bottom: i128) -> Int {
  Int(top.sign() * ((2 * top.abs() + bottom) / (2 * bottom)))
}

fn Books.path_of(self, name: Name) -> Text {
  current(name, @renames) else panic("allowed books have no loop")
}

// The revenue at the first of these kinds of rate that's given, with `rate_of_one` to the cent.
fn Books.converted(self, fact: Fact, spans: [Span]) -> i128 {
  if fact.currency == @home { return i128(fact.cents) * rate_of_one }
  for span in spans {
    if @quotes.first_where(one => one.is_for(fact.currency, fact.day, span)) is some(quote) {
      return i128(fact.cents) * quote.rate()
    }
  }

  panic("allowed books have every rate")
}

// What a row's units are worth at one listed price, with `fine` times `rate_of_one` to the cent.
data Valued { path: Text, value: i128 }

const fine = 100_000

// Every price that covers the row, in its own quarter and currency.
fn Books.prices_for(self, fact: Fact) -> List<Valued> {
  plan_rate = @converted(Fact { ..fact, cents: 1 }, [:plan])
  (@prices else [])
    .filter(one => one.day.quarter == fact.day.quarter and one.currency == fact.currency)
    .map(one => Valued { path: @path_of(one.name), value: plan_rate * fact.units * one.price })
    .filter(one => is_within(@path_of(fact.name), one.path))
}

// A row under its current name, in the report's currency.
data Converted {
  line_number: Int,
  path: Text,
  currency: Currency,
  is_foreign: Bool,
  units: Int,
  at_plan_rate: i128,
  actual: i128,
  prices: List<Valued>,
}

fn item_price(sale: Converted, line: Str) -> Valued? {
  narrower = sale.prices.filter(one => one.path != line and is_within(one.path, line))
  narrower.max_by(one => one.path.size)
}

fn Books.in_quarter(self, facts: [Fact], quarter: Str) -> List<Converted> {
  var rows = List<Converted>()
  for at, fact in facts {
    if fact.day.quarter != quarter { continue }
    rows.push(Converted {
      line_number: at + 2,
      path: @path_of(fact.name),
      currency: fact.currency,
      is_foreign: fact.currency != @home,
      units: fact.units,
      at_plan_rate: @converted(fact, [:plan]),
      actual: @converted(fact, [:date, :month, :quarter]),
      prices: @prices_for(fact),
    })
  }

  rows
}

fn units_of(facts: [Converted]) -> Int { facts.sum(fact => fact.units) }

fn at_plan_rates(facts: [Converted]) -> i128 { facts.sum(fact => fact.at_plan_rate) }

fn worth(units: Int, plan: [Converted]) -> Int {
  nearest(at_plan_rates(plan) * units, i128(units_of(plan)) * rate_of_one)
}

fn item_value_of(sales: [Converted], path: Str, line: [Converted]) -> Int {
  times_planned_units = sales.sum(sale => match item_price(sale, path) {
    some(listed) => listed.value * units_of(line)
    none => at_plan_rates(line) * fine * sale.units
  })

  nearest(times_planned_units, i128(units_of(line)) * fine * rate_of_one)
}

// For each product or family that was sold, in order, the price effect of the sales at its price.
fn item_effects_of(sales: [Converted], line: Str) -> List<(Text, Int)> {
  paths_of(sales).map(path => {
    exact = sales.sum(sale => match item_price(sale, line) {
      some(listed) if listed.path == path => sale.at_plan_rate * fine - listed.value
      else => 0
    })

    (path, nearest(exact, fine * rate_of_one))
  })
}

fn rows_of(path: Str, budget: [Converted]) -> List<Converted> {
  budget.filter(row => row.path == path)
}

// The path that a sale is reported under, given its quarter's budget.
fn home_of(sale: Converted, budget: [Converted]) -> Text {
  covering = budget.filter(row => is_within(sale.path, row.path))
  longest = covering.max_by(row => row.path.size) else return sale.path
  if units_of(rows_of(longest.path, budget)) > 0 { longest.path } else { sale.path }
}

// A sale that's narrower than its budget line, and has no item price.
pub data Unpriced { line_number: Int, path: Text, currency: Currency }

// A budget line, or a product with no budget. `figures` are the plan, price, volume, mix, exchange,
// unplanned and actual.
pub data Leaf {
  kind: Text,
  path: Text,
  figures: List<Int>,
  planned_units: Int = 0,
  sold_units: Int,
  sale_count: Int,
  at_plan_price: Int = 0,
  item_value: Int = 0,
  item_effects: List<(Text, Int)> = [],
  at_plan_rate: Int = 0,
  foreign_sales: Int = 0,
  unpriced: List<Unpriced> = [],
  item_mix: Int = 0,
}

fn leaf(path: Str, budget: [Converted], all_sales: [Converted]) -> Leaf? {
  line = rows_of(path, budget)
  sales = all_sales.filter(sale => home_of(sale, budget) == path)
  actual = nearest(sales.sum(sale => sale.actual), rate_of_one)
  sold_units = units_of(sales)
  sale_count = sales.size
  planned_units = units_of(line)
  if planned_units == 0 {
    if sales.is_empty() { return none }
    return Leaf {
      kind: "unplanned",
      path,
      figures: [0, 0, 0, 0, 0, actual, actual],
      sold_units,
      sale_count,
    }
  }

  plan = nearest(at_plan_rates(line), rate_of_one)
  at_plan_rate = nearest(at_plan_rates(sales), rate_of_one)
  at_plan_price = worth(sold_units, line)
  item_value = item_value_of(sales, path, line)
  price = at_plan_rate - item_value
  volume = worth(sold_units, budget) - worth(planned_units, budget)
  mix = (at_plan_price - volume - plan) + (item_value - at_plan_price)
  figures: List<Int> = [plan, price, volume, mix, actual - at_plan_rate, 0, actual]
  Leaf {
    kind: "line",
    path,
    figures,
    planned_units,
    sold_units,
    sale_count,
    at_plan_price,
    item_value,
    item_mix: item_value - at_plan_price,
    item_effects: item_effects_of(sales, path),
    at_plan_rate,
    foreign_sales: nearest(at_plan_rates(sales.filter(sale => sale.is_foreign)), rate_of_one),
    unpriced: sales
      .filter(sale => sale.path != path and item_price(sale, path) is none)
      .map(sale => Unpriced {
        line_number: sale.line_number,
        path: sale.path,
        currency: sale.currency,
      }),
  }
}

// The paths of these rows and of all their families, in the report's order.
fn paths_of(facts: [Converted]) -> List<Text> {
  var paths = Set<List<Text>>()
  for fact in facts {
    parts = fact.path.split('/').map(part => Text(part))
    for count in 1..=parts.size { paths.add(copy parts[..count]) }
  }

  paths.keys().sorted().map(parts => parts.join("/"))
}

// A row of the table. The total is at level 0, and the quarters are at level 1.
pub data Row { kind: Text, quarter: Text = "", path: Text = "", level: Int, leaves: List<Leaf> }

// The sums of the leaves' figures, and then the gap.
pub fn Row.figures(self) -> List<Int> {
  sums = List.filled_by(7, at => @leaves.sum(one => one.figures[at]))
  sums + [sums[6] - sums[0]]
}

pub fn Row.csv_text(self) -> Text {
  "{@kind},{@quarter},{@path},{@figures().map(cents => dollars(cents)).join(",")}"
}

pub fn Row.is_shown(self, depth: Int?) -> Bool { @level <= (depth else @level) + 1 }

// The whole table for these quarters, or for all of them if none is given.
pub fn Books.rows(self, chosen: [Text]) -> List<Row> {
  var rows = List<Row>(), everything = List<Leaf>()
  for quarter in ["2026-Q1", "2026-Q2", "2027-Q1"] {
    if not chosen.is_empty() and not chosen.has(quarter) { continue }
    planned = @in_quarter(@budget, quarter)
    sold = @in_quarter(@sales, quarter)
    paths = paths_of(planned + sold)
    leaves = paths.filter_map(path => leaf(path, planned, sold))
    if not leaves.is_empty() {
      rows.push(Row { kind: "quarter", quarter, level: 1, leaves })
    }

    for path in paths {
      var level = path.count("/") + 2
      inside = leaves.filter(one => is_within(one.path, path))
      if inside.any(one => one.path != path) {
        rows.push(Row { kind: "family", quarter, path, level, leaves: inside })
        level += 1
      }

      if inside.first_where(one => one.path == path) is some(own) {
        rows.push(Row { kind: own.kind, quarter, path, level, leaves: [own] })
      }
    }

    everything.extend(leaves)
  }

  rows.insert(0, Row { kind: "total", level: 0, leaves: everything })
  rows
}
