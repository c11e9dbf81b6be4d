// Rounds the report to whole thousands, so that it still adds up across, down and over its causes.
//
// Only the entries are returned. The rows above them are added up from those as usual, but they
// take part in the rounding, or the errors of many entries would pile up in the totals.
import ./balance { Figure, Freedom }
import ./bridge { Bridge, Column }
import ./budget { Scope }
import ./ledger { Entry }
import ./money { Cents, cents_per_thousand, nearest_thousand }
import ./report { Row }
import ./shown_entry { ShownEntry }

// An entry has four sums of its own, which join its columns to each other:
//   row      plan + gap = actual
//   effects  price + units + item mix + exchange + unplanned = gap
//   units    volume + line mix = units, which is the cause "Volume and mix"
//   mix      mix = line mix + item mix
// Any other row has one for each column, which joins it to the rows under it.
type Sum = row | effects | units | mix

table sum_of(column: Column) -> Sum {
  :plan or :actual                  => :row
  :price or :exchange or :unplanned => :effects
  :volume                           => :units
  :mix                              => :mix
}

// An entry's figures that aren't columns.
table Inner | from: Sum | to: Sum {
  gap       | :effects  | :row
  units     | :units    | :effects
  line_mix  | :mix      | :units
  item_mix  | :mix      | :effects
}

fn Inner.of_bridge(self, bridge: Bridge) -> Cents {
  match self {
    :gap => bridge.gap()
    :units => bridge.volume_and_mix()
    :line_mix => bridge.line_mix()
    :item_mix => bridge.item_mix
  }
}

// `entries` has the position of each entry's first figure. Its columns come first, and then the
// inner figures.
type Sheet {
  figures: List<Figure> = [],
  sum_count: Size = 1,  // The first sum is the walk.
  entries: Map<Scope, Size> = Map(),
}

// A figure of zero stays zero, so that nothing is blamed that didn't change.
fn entry_freedom(exact: Cents) -> Freedom {
  if exact == 0 { :fixed } else { :usual }
}

// `above` is the first of the sums that the row's parent has, and is none for the total.
fn Sheet.add(edit self, row: Row, above: Size?) {
  exact = row.bridge
  first = @sum_count
  scope: Scope? = match row.subject {
    :line(own) | :unplanned(own) => own
    :total | :quarter(_) | :family(_) => none
  }

  if scope is some(own) { @entries[own] = @figures.size }
  @sum_count += if scope is none { Column.all.size } else { Sum.all.size }
  for column in Column.all {
    cents = exact.get(column)
    outer = above.map(sum => sum + Int(column)) else 0
    inner = first + if scope is none { Int(column) } else { Int(sum_of(column)) }
    (from, to) = if column == :actual { (inner, outer) } else { (outer, inner) }
    freedom: Freedom = if above is none {
      if column is :plan | :actual { :fixed } else { :last }
    } else if scope is none {
      :usual
    } else {
      entry_freedom(cents)
    }

    error = Int(nearest_thousand(cents) - cents)
    @figures.push(Figure { from, to, error, freedom })
  }

  if scope is not none { @add_inner_figures(exact, first) }
  for child in row.children { @add(child, first) }
}

// These start as what the rounded columns make them, so a table that adds up is left as it is.
fn Sheet.add_inner_figures(edit self, exact: Bridge, first_sum: Size) {
  line_mix = nearest_thousand(exact.line_mix())
  for inner in Inner.all {
    cents = inner.of_bridge(exact)
    start = match inner {
      :gap => nearest_thousand(exact.actual) - nearest_thousand(exact.plan)
      :units => nearest_thousand(exact.volume) + line_mix
      :line_mix => line_mix
      :item_mix => nearest_thousand(exact.mix) - line_mix
    }

    @figures.push(Figure {
      from: first_sum + Int(inner.from),
      to: first_sum + Int(inner.to),
      error: Int(start - cents),
      freedom: entry_freedom(cents),
    })
  }
}

fn settled_sheet(top: Row) -> Sheet {
  var sheet = Sheet {}
  sheet.add(top, none)
  sheet.figures = balance.settle(replace(edit sheet.figures, []), sheet.sum_count)
  sheet
}

// Whether `shown` is a whole thousand within a thousand of `exact`, which makes up no gain or loss.
spec fn stands_for(shown: Int, exact: Int) -> Bool {
  shown % 100_000 == 0
    and -100_000 <= shown - exact <= 100_000
    and (shown <= 0 or exact > 0)
    and (shown >= 0 or exact < 0)
}

spec fn is_rounding(shown: Bridge, exact: Bridge) -> Bool {
  stands_for(shown.plan, exact.plan)
    and stands_for(shown.price, exact.price)
    and stands_for(shown.volume, exact.volume)
    and stands_for(shown.mix, exact.mix)
    and stands_for(shown.item_mix, exact.item_mix)
    and stands_for(shown.mix - shown.item_mix, exact.mix - exact.item_mix)
    and stands_for(
      shown.volume + shown.mix - shown.item_mix,
      exact.volume + exact.mix - exact.item_mix,
    )
    and stands_for(shown.exchange, exact.exchange)
    and stands_for(shown.unplanned, exact.unplanned)
    and stands_for(shown.actual, exact.actual)
}

fn check_figure(shown: Cents, exact: Cents) {
  claim stands_for(shown, exact)

  is_near = shown % cents_per_thousand == 0 and (shown - exact).abs() <= cents_per_thousand
  if not is_near or (shown != 0 and shown.sign() != exact.sign()) {
    panic("an entry's figures stay within a thousand, and its zeros are fixed")
  }
}

// Settling isn't proved, so what it gives is checked.
fn Sheet.rounded(self, entry: Entry) -> Bridge {
  claim is_rounding(result, entry.bridge)

  exact = entry.bridge
  first = @entries.get(entry.scope) else panic("every entry has a row")
  item_mix = exact.item_mix + @figures[first + Column.all.size + Int(Inner.item_mix)].error
  shown =
    Bridge.restated(column => exact.get(column) + @figures[first + Int(column)].error, item_mix)

  for column in Column.all { check_figure(shown.get(column), exact.get(column)) }
  for inner in Inner.all { check_figure(inner.of_bridge(shown), inner.of_bridge(exact)) }
  shown
}

// Rounds the price effect of one of a line's products. The line's own may have been rounded the
// other way. The product's stays on its side of that, so that -3 isn't said to include -4 when
// they're the same amount.
fn round_item_effect(item: Cents, exact_line: Cents, shown_line: Cents) -> Cents {
  if item == exact_line { return shown_line }
  nearest = nearest_thousand(item)
  if item < exact_line { min(nearest, shown_line) } else { max(nearest, shown_line) }
}

fn show(entry: Entry, shown: Bridge) -> ShownEntry {
  from entry
  proved require is_rounding(shown, entry.bridge)

  item = entry.largest_item else return ShownEntry(entry, shown)
  ShownEntry(entry, shown, round_item_effect(item.cents, entry.bridge.price, shown.price))
}

// Returns the entries in the same order, with every figure shown as a whole thousand.
pub fn round(entries: [Entry]) -> List<ShownEntry> {
  proved require entries.all_distinct(entry => entry.scope)
  claim result.size == entries.size
  claim every at, entry in result {
    entry.exact == entries[at] and is_rounding(entry.shown, entries[at].bridge)
  }

  // People check these two against the books.
  claim money.is_nearest_thousand(
    result.sum(entry => entry.shown.plan),
    entries.sum(entry => entry.bridge.plan),
  )
  claim money.is_nearest_thousand(
    result.sum(entry => entry.shown.actual),
    entries.sum(entry => entry.bridge.actual),
  )

  // No figure in the walk misleads, however many lines went into it.
  claim every column: Column {
    -100_000
      <= result.sum(entry => entry.shown.get(column))
        - entries.sum(entry => entry.bridge.get(column))
      <= 100_000
  }

  sheet = settled_sheet(report.build(entries))
  shown = entries.map(entry => show(entry, sheet.rounded(entry)))
  plan = nearest_thousand(entries.sum(entry => entry.bridge.plan))
  actual = nearest_thousand(entries.sum(entry => entry.bridge.actual))
  if shown.sum(entry => entry.shown.plan) != plan
      or shown.sum(entry => entry.shown.actual) != actual {
    panic("the ends of the walk are fixed")
  }

  for column in Column.all {
    error =
      shown.sum(entry => entry.shown.get(column)) - entries.sum(entry => entry.bridge.get(column))
    if error.abs() > cents_per_thousand { panic("the walk's figures stay within a thousand") }
  }

  shown
}
