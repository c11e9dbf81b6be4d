// Writes the model's table as the report that a person reads. It shares no code with the program.
import ./model { Books, Leaf, Row }

// Writes a count of tenths, hundredths or thousandths, without its sign.
fn number(count: Int, scale: Int) -> Text {
  "{(count.abs() / scale).with_commas()}.{"{scale + count.abs() % scale}"[1..]}"
}

// What the figures that are shown count.
type Unit = cent | thousand

fn Unit.amount(self, count: Int) -> Text {
  if self == :thousand { return count.with_commas() }
  "{if count < 0 { "-" } else { "" }}{number(count, 100)}"
}

fn Unit.change(self, count: Int) -> Text { "{if count > 0 { "+" } else { "" }}{@amount(count)}" }

fn units(thousandths: Int) -> Text {
  var text = number(thousandths, 1000)
  while text.ends_with("0") { _ = text.pop() }
  "{if thousandths < 0 { "-" } else { "" }}{text.trim_suffix(".")}"
}

fn percent(part: Int, whole: Int) -> Text {
  "{number(model.nearest(i128(part) * 1000, whole), 10)}%"
}

// `sides` has < for each column that's aligned left, and > for each that's aligned right.
fn aligned(rows: [List<Text>], sides: Str) -> Text {
  var text = ""
  for row in rows {
    var cells = List<Text>()
    for at, cell in row {
      width = rows.filter_map(other => other.get(at)?.size).max() else never
      cells.push(if sides[at] == '<' { cell.pad_end(width) } else { cell.pad_start(width) })
    }

    text.add("{cells.join("  ").trim_end()}\n")
  }

  text
}

fn headline(total: Row, currency: Str) -> Text {
  [plan, _, _, _, _, _, actual, gap] = total.figures() else panic("a row has eight figures")
  if gap == 0 {
    return "Revenue met plan exactly, at {Unit.cent.amount(actual)} {currency}.\n"
  }

  verb = if actual > plan { "beat" } else { "missed" }
  share = if plan > 0 { " ({percent(gap, plan)})" } else { "" }
  "Revenue {verb} plan by {Unit.cent.amount(gap.abs())} {currency}{share}.\n"
}

fn idle_note(rows: [Row]) -> Text {
  idle = rows.filter(
    row => row.kind == "quarter"
      and row.leaves.any(leaf => leaf.kind == "line")
      and row.leaves.all(leaf => leaf.sale_count == 0)
  )
  if idle.is_empty() { return "" }
  names = idle.map(row => row.quarter).join(", ")
  "Nothing was sold in {names}. --quarter chooses the quarters to report on.\n"
}

fn unpriced_note(total: Row) -> Text {
  sales = total.leaves.flat_map(leaf => leaf.unpriced)
  first = sales.min_by(sale => sale.line_number) else return ""
  "Sales with no item price: {sales.size.with_commas()}. The first is on line {first.line_number}: "
    + "{first.path} in {first.currency.code}.\n"
}

fn walk(total: Row, unit: Unit) -> Text {
  figures = total.figures()
  rows: List<List<Text>> = [
    ["Planned revenue", unit.amount(figures[0])],
    ["  Price", unit.change(figures[1])],
    ["  Volume", unit.change(figures[2])],
    ["  Product mix", unit.change(figures[3])],
    ["  Exchange rate", unit.change(figures[4])],
    ["  Unplanned products", unit.change(figures[5])],
    ["Actual revenue", unit.amount(figures[6])],
  ]

  aligned(rows, "<>")
}

fn compared(value: Int, base: Int, what: Str) -> Text {
  if base <= 0 { return "" }
  "{percent(value - base, base)} {if value > base { "above" } else { "below" }} {what}"
}

fn shift_between_items(leaf: Leaf) -> Text {
  if leaf.at_plan_price <= 0 { return "" }
  direction = if leaf.item_value > leaf.at_plan_price { "dearer" } else { "cheaper" }
  size = percent(leaf.item_value - leaf.at_plan_price, leaf.at_plan_price)
  "items {size} {direction} than planned"
}

data Cause { title: Text, cents: Int, shown: Int, place: Text, reason: Text }

// A product's effect is rounded by itself, but never past its line's figure.
fn item_effect(cents: Int, leaf: Leaf, shown: Leaf, unit: Unit) -> Int {
  if unit == :cent { return cents }
  rounded = model.nearest(cents, 100_000)
  side = (cents - leaf.figures[1]).sign()
  if (rounded - shown.figures[1]).sign() == side { rounded } else { shown.figures[1] }
}

fn causes_of(leaf: Leaf, shown: Leaf, place: Str, unit: Unit) -> List<Cause> {
  [_, price, volume, all_mix, exchange, unplanned, _] =
    leaf.figures else panic("a leaf has seven figures")
  item_mix = leaf.item_value - leaf.at_plan_price
  mix = all_mix - item_mix
  sold = "sold {units(leaf.sold_units)}"
  var charged = compared(leaf.at_plan_rate, leaf.item_value, "the planned price")
  alike = leaf.item_effects.filter(item => item.1.sign() == price.sign())
  if leaf.item_value > 0 and alike.max_by(item => item.1.abs()) is some(item) {
    charged.add(", including {unit.change(item_effect(item.1, leaf, shown, unit))} on {item.0}")
  }

  shown_mix = shown.figures[3] - shown.item_mix
  counted = "{sold}, planned {units(leaf.planned_units)} "
    + "(volume {unit.change(shown.figures[2])}, mix {unit.change(shown_mix)})"
  converted = compared(leaf.foreign_sales + exchange, leaf.foreign_sales, "the plan's rates")
  [
    Cause { title: "Price", cents: price, shown: shown.figures[1], place, reason: charged },
    Cause {
      title: "Volume and mix",
      cents: volume + mix,
      shown: shown.figures[2] + shown_mix,
      place,
      reason: counted,
    },
    Cause {
      title: "Item mix",
      cents: item_mix,
      shown: shown.item_mix,
      place,
      reason: shift_between_items(leaf),
    },
    Cause {
      title: "Exchange rate",
      cents: exchange,
      shown: shown.figures[4],
      place,
      reason: converted,
    },
    Cause {
      title: "Unplanned product",
      cents: unplanned,
      shown: shown.figures[5],
      place,
      reason: "{sold}, with no budget",
    },
  ]
}

// Causes of the same size stay in the table's order.
fn largest_causes(rows: [Row], shown: [Row], top: Int, unit: Unit) -> Text {
  var left = List<Cause>()
  for at, row in rows {
    if row.kind != "line" and row.kind != "unplanned" { continue }
    causes = causes_of(row.leaves[0], shown[at].leaves[0], "{row.quarter} {row.path}", unit)
    left.extend(causes.filter(cause => cause.cents != 0))
  }

  if top == 0 or left.is_empty() { return "" }

  var lines = List<List<Text>>(), unlisted = shown[0].figures()[7]
  while lines.size < top and left.find_min_by(cause => -cause.cents.abs()) is some(at) {
    cause = left.remove(at)
    unlisted -= cause.shown
    lines.push(["  {unit.change(cause.shown)}", cause.title, cause.place, cause.reason])
  }

  if not left.is_empty() {
    noun = if left.size == 1 { "cause" } else { "causes" }
    exact = left.sum(cause => cause.cents)
    is_far = unit == :thousand and (unlisted * 100_000 - exact).abs() >= 100_000
    others = if is_far { model.nearest(exact, 100_000) } else { unlisted }
    lines.push(["  {unit.change(others)}", "{left.size} other {noun}"])
    if is_far {
      lines.push(["  {unit.change(unlisted - others)}", "Rounding"])
    }
  }

  "Largest causes\n{aligned(lines, "><<<")}\n"
}

fn label(row: Row, rows: [Row]) -> Text {
  if row.kind == "total" { return "Total" }
  if row.kind == "quarter" { return row.quarter }
  name = row.path.split('/').last() else never
  if row.kind == "family" { return name }
  has_family =
    rows.any(other => (other.kind, other.quarter, other.path) == ("family", row.quarter, row.path))
  suffix = if row.kind == "unplanned" { " (unplanned)" } else { "" }
  "{if has_family { "Other " } else { "" }}{name}{suffix}"
}

fn nested_table(rows: [Row], depth: Int?, unit: Unit) -> Text {
  var lines: List<List<Text>> = [
    ["", "Plan", "Price", "Volume", "Mix", "Exchange", "Unplanned", "Actual", "Gap"],
  ]
  for row in rows.filter(row => row.is_shown(depth)) {
    lines.push(
      ["  ".repeat(row.level) + label(row, rows)] + row.figures().map(count => unit.amount(count))
    )
  }

  aligned(lines, "<>>>>>>>>")
}

// `thousands` has the same rows with their figures in thousands, for a report with `--thousands`.
pub fn report(rows: [Row], books: Books, top: Int, depth: Int?, thousands: [Row]? = none) -> Text {
  var notes = idle_note(rows) + (if books.prices is none { "" } else { unpriced_note(rows[0]) })
  if thousands is not none {
    notes.add("Amounts below are in thousands of {books.home.code}.\n")
  }

  unit: Unit = if thousands is none { :cent } else { :thousand }
  shown = thousands else rows
  "{headline(rows[0], books.home.code)}{notes}\n{walk(shown[0], unit)}\n"
    + "{largest_causes(rows, shown, top, unit)}{nested_table(shown, depth, unit)}"
}
