// Writes the report for a person to read.
import unicode
import ./bridge { Bridge, Column }
import ./causes { Cause, CauseRow }
import ./money { Cents, Scale }
import ./rates { Currency }
import ./report { Row, Subject }
import ./shown_entry { ShownEntry }

pub data Layout { currency: Currency, cause_count: Size, product_levels: Size?, scale: Scale }

fn headline(entries: [ShownEntry], currency: Currency) -> Text {
  var total = Bridge.zero()
  for entry in entries { total = total.plus(entry.exact.bridge) }
  gap = total.gap()
  if gap == 0 {
    return "Revenue met plan exactly, at {money.text(total.actual)} {currency}.\n"
  }

  verb = if gap < 0 { "missed" } else { "beat" }
  percent = money.percent_text(gap, total.plan).map(text => " ({text})") else ""
  "Revenue {verb} plan by {money.text(gap.abs())} {currency}{percent}.\n"
}

fn scale_note(layout: Layout) -> Text {
  match layout.scale {
    :cents => ""
    :thousands => "Amounts below are in thousands of {layout.currency}.\n"
  }
}

fn walk(total: Bridge, scale: Scale) -> Text {
  rows: List<List<Text>> = Column.all.map(column => match column {
    :plan | :actual => [column.title, money.text(total.get(column), scale)]
    else => ["  {column.title}", money.signed_text(total.get(column), scale)]
  })

  unicode.format_table(rows, [:left, :right])
}

// Says how far `change` took revenue from `base`, or nothing if that can't be put as a percentage.
fn comparison(change: Cents, base: Cents, what: Str) -> Text {
  percent = money.percent_text(change, base) else return ""
  "{percent} {if change < 0 { "below" } else { "above" }} {what}"
}

fn price_explanation(entry: ShownEntry, scale: Scale) -> Text {
  exact = entry.exact
  overall = comparison(exact.bridge.price, exact.bridge.item_value(), "the planned price")
  if overall.is_empty() { return "" }
  item = exact.largest_item else return overall
  "{overall}, including {money.signed_text(entry.shown_item_effect, scale)} on {item.product}"
}

fn item_mix_explanation(item_mix: Cents, at_line_price: Cents) -> Text {
  percent = money.percent_text(item_mix, at_line_price) else return ""
  "items {percent} {if item_mix < 0 { "cheaper" } else { "dearer" }} than planned"
}

fn explanation(cause: Cause, scale: Scale) -> Text {
  exact = cause.entry.exact
  shown = cause.entry.shown
  sold = "sold {money.units_text(exact.sold_units)}"
  match cause.kind {
    :price => price_explanation(cause.entry, scale)
    :units => "{sold}, planned {money.units_text(exact.planned_units)} "
      + "(volume {money.signed_text(shown.volume, scale)}, "
      + "mix {money.signed_text(shown.line_mix(), scale)})"
    :item_mix => item_mix_explanation(exact.bridge.item_mix, exact.bridge.at_line_price())
    :exchange => comparison(exact.bridge.exchange, exact.foreign_sales, "the plan's rates")
    :unplanned => "{sold}, with no budget"
  }
}

fn description(row: CauseRow, scale: Scale) -> List<Text> {
  match row {
    :named(cause) => [
      cause.kind.title,
      "{cause.entry.exact.scope.quarter} {cause.entry.exact.scope.product}",
      explanation(cause, scale),
    ]
    :others(count, _) => [count.with_noun("other cause", "other causes")]
    :rounding(_) => ["Rounding"]
  }
}

fn largest_causes(rows: [CauseRow], scale: Scale) -> Text {
  cells =
    rows.map(row => ["  {money.signed_text(row.shown_cents(), scale)}"] + description(row, scale))
  "Largest causes\n" + unicode.format_table(cells, [:right])
}

// A family's own entry is nested under the family's row, where it stands for whatever the narrower
// rows beside it don't cover.
fn label(subject: Subject, depth: Size) -> Text {
  match subject {
    :total => "Total"
    :quarter(quarter) => "{quarter}"
    :family(scope) => scope.product.name()
    :line(scope) | :unplanned(scope) => {
      is_remainder = depth > scope.product.path.size + 1
      prefix = if is_remainder { "Other " } else { "" }
      suffix = if subject is :unplanned(_) { " (unplanned)" } else { "" }
      "{prefix}{scope.product.name()}{suffix}"
    }
  }
}

fn nested_table(top: Row, product_levels: Size?, scale: Scale) -> Text {
  header: List<Text> = [""]
  var rows: List<List<Text>> = [header + Column.all.map(column => Text(column.heading)) + ["Gap"]]
  width = rows[0].size
  top.each(product_levels, (row, depth) => {
    var cells = List<Text>()
    cells.reserve(width)
    cells.push("  ".repeat(depth) + label(row.subject, depth))
    for column in Column.all { cells.push(money.text(row.bridge.get(column), scale)) }
    cells.push(money.text(row.bridge.gap(), scale))
    rows.push(cells)
  })

  alignments = List.filled_by(width, at => if at == 0 { unicode.Align.left } else { :right })
  unicode.format_table(rows, alignments)
}

pub fn render(entries: [ShownEntry], warnings: [Text], layout: Layout) -> Text {
  proved require entries.all_distinct(entry => entry.exact.scope)

  top = report.build(entries)
  notes = warnings.map(warning => "{warning}\n").join("") + scale_note(layout)
  opening = headline(entries, layout.currency) + notes
  var sections: List<Text> = [opening, walk(top.bridge, layout.scale)]
  cause_rows = causes.largest(entries, layout.cause_count)
  if layout.cause_count > 0 and not cause_rows.is_empty() {
    sections.push(largest_causes(cause_rows, layout.scale))
  }

  sections.push(nested_table(top, layout.product_levels, layout.scale))
  sections.join("\n")
}
