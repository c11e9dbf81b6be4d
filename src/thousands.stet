// Rounds the report to whole thousands, so that it still adds up across, down and over its causes.
//
// Only the entries are returned. The rows above them are added up from those as usual, but they
// take part in the rounding, or the errors of many entries would pile up in the totals.
part thousands_checks

import ./balance { Figure, Freedom }
import ./bridge { Bridge, Column }
import ./budget { Scope }
import ./ledger { Entry }
import ./money { Cents, cents_per_thousand, nearest_thousand }
import ./report { Row, Subject }
import ./shown_entry { ShownEntry }

// The report's figures, in the form that balance.stet settles: each is a flow between two of the
// sums that have to add up. A sum is known by its number, and a figure by its position.
type Flows {
  figures: List<Figure> = [],
  sum_count: Size = 0,
  positions: Map<Scope, EntryPositions> = Map(),
}

// A number for each Column, in that order.
type ByColumn = [Size; 7]

// Where the figures are that an entry's bridge is rebuilt from.
data EntryPositions { columns: ByColumn, item_mix: Size }

// The sums that join an entry's columns to each other.
data EntrySums {
  row: Size,      // plan + gap = actual
  effects: Size,  // price + volume and mix + item mix + exchange + unplanned = gap
  units: Size,    // volume + line mix = volume and mix
  mix: Size,      // mix = line mix + item mix
}

fn EntrySums.holding(self, column: Column) -> Size {
  match column {
    :plan | :actual => @row
    :price | :exchange | :unplanned => @effects
    :volume => @units
    :mix => @mix
  }
}

// The total's figures are the walk. Its ends are the nearest thousands, and its effects go last.
table group_freedom(subject: Subject, column: Column) -> Freedom {
  :total | :plan or :actual => :fixed
  :total | _                => :last
  _      | _                => :usual
}

// A figure of zero stays zero, so that nothing is blamed that didn't change.
fn entry_freedom(exact: Cents) -> Freedom {
  if exact == 0 { :fixed } else { :usual }
}

fn Flows.new_sum(edit self) -> Size {
  @sum_count += 1
  @sum_count - 1
}

// Returns the figure's position.
fn Flows.add(edit self, figure: Figure) -> Size {
  @figures.push(figure)
  @figures.size - 1
}

// A column's figure starts at its nearest thousand. It flows from a sum of the row above into one
// of its own row's, apart from actual revenue, which carries all the others back up.
fn column_figure(column: Column, exact: Cents, above: Size, own: Size, freedom: Freedom) -> Figure {
  (from, to) = if column == :actual { (own, above) } else { (above, own) }
  Figure { from, to, error: Int(nearest_thousand(exact) - exact), freedom }
}

// A figure that joins two of an entry's own sums, and starts at the amount `start`.
fn inner_figure(exact: Cents, start: Cents, from: Size, to: Size) -> Figure {
  Figure { from, to, error: Int(start - exact), freedom: entry_freedom(exact) }
}

// The total, a quarter or a family has a sum for each column, which joins it to the rows under it.
fn Flows.add_group(edit self, row: Row, above: ByColumn) {
  var sums: ByColumn = [0; 7]
  for at, column in Column.all {
    sums[at] = @new_sum()
    freedom = group_freedom(row.subject, column)
    _ = @add(column_figure(column, row.bridge.get(column), above[at], sums[at], freedom))
  }

  for child in row.children {
    match child.subject {
      :line(scope) | :unplanned(scope) => @add_entry(scope, child.bridge, sums)
      :total | :quarter(_) | :family(_) => @add_group(child, sums)
    }
  }
}

fn Flows.add_entry(edit self, scope: Scope, exact: Bridge, above: ByColumn) {
  sums = EntrySums { row: @new_sum(), effects: @new_sum(), units: @new_sum(), mix: @new_sum() }
  var columns: ByColumn = [0; 7]
  for at, column in Column.all {
    cents = exact.get(column)
    columns[at] =
      @add(column_figure(column, cents, above[at], sums.holding(column), entry_freedom(cents)))
  }

  // The rest start as what the rounded columns make them, so a table that adds up is left as it is.
  gap = nearest_thousand(exact.actual) - nearest_thousand(exact.plan)
  line_mix = nearest_thousand(exact.line_mix())
  volume_and_mix = nearest_thousand(exact.volume) + line_mix
  item_mix = nearest_thousand(exact.mix) - line_mix
  _ = @add(inner_figure(exact.gap(), gap, from: sums.effects, to: sums.row))
  _ = @add(inner_figure(exact.volume_and_mix(), volume_and_mix, from: sums.units, to: sums.effects))
  _ = @add(inner_figure(exact.line_mix(), line_mix, from: sums.mix, to: sums.units))
  item_mix_at = @add(inner_figure(exact.item_mix, item_mix, from: sums.mix, to: sums.effects))
  @positions[scope] = EntryPositions { columns, item_mix: item_mix_at }
}

// The figures of a whole report, moved so that every sum adds up.
fn Flows.settled(top: Row) -> Flows {
  var flows = Flows {}

  // Above the total is just one sum, in which the plan and the effects come to actual revenue.
  walk = flows.new_sum()
  flows.add_group(top, [walk; 7])
  flows.figures = balance.settle(replace(edit flows.figures, []), flows.sum_count)
  flows
}

fn Flows.rounded(self, entry: Entry) -> Bridge {
  claim is_rounding(result, entry.bridge)

  exact = entry.bridge
  positions = @positions.get(entry.scope) else panic("every entry has a row")
  shown = Bridge.restated(
    column => exact.get(column) + @figures[positions.columns[Int(column)]].error,
    item_mix: exact.item_mix + @figures[positions.item_mix].error,
  )

  check_entry(shown, exact)
  shown
}

// Rounds the price effect of one of a line's products. The line's own may have been rounded the
// other way. The product's stays on its side of that, so that -3 isn't said to include -4 when
// they're the same amount.
fn round_item_effect(item: Cents, exact_line: Cents, shown_line: Cents) -> Cents {
  if item == exact_line { return shown_line }
  nearest = nearest_thousand(item)
  if item < exact_line { min(nearest, shown_line) } else { max(nearest, shown_line) }
}

fn show(entry: Entry, shown: Bridge) -> ShownEntry {
  from entry
  proved require is_rounding(shown, entry.bridge)

  item = entry.largest_item else return ShownEntry(entry, shown)
  ShownEntry(entry, shown, round_item_effect(item.cents, entry.bridge.price, shown.price))
}

// Returns the entries in the same order, with every figure shown as a whole thousand.
pub fn round(entries: [Entry]) -> List<ShownEntry> {
  proved require entries.all_distinct(entry => entry.scope)
  claim result.size == entries.size
  claim every at, entry in result {
    entry.exact == entries[at] and is_rounding(entry.shown, entries[at].bridge)
  }

  // People check planned and actual revenue against the books.
  claim walk_ends_are_nearest(result, entries)

  // No figure in the walk misleads, however many lines went into it.
  claim walk_is_within_a_thousand(result, entries)

  flows = Flows.settled(report.build(shown_entry.in_cents(entries)))
  shown = entries.map(entry => show(entry, flows.rounded(entry)))
  check_walk(shown, entries)
  shown
}
