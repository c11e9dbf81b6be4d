// Nests the ledger's entries: the total, then each quarter, and then families to any depth.
import ./bridge { Bridge, Column }
import ./budget { Scope }
import ./ledger { Entry }
import ./period { Quarter }

pub type Subject = total | quarter(Quarter) | family(Scope) | line(Scope) | unplanned(Scope)

pub type Row {
  pub readonly subject: Subject,
  pub readonly bridge: Bridge,
  pub readonly children: List<Row>,
}
  // A row is the sum of the rows under it.
  claim @children.is_empty()
    or every column: Column { @bridge.get(column) == total_of_rows(@children, column) }

spec fn total_of_rows(rows: [Row], column: Column) -> Int {
  rows.sum(row => row.bridge.get(column))
}

spec fn total_of(entries: [Entry], column: Column) -> Int {
  entries.sum(entry => entry.bridge.get(column))
}

fn Row.of_entry(entry: Entry) -> Row {
  subject: Subject = if entry.planned_units > 0 {
    :line(entry.scope)
  } else {
    :unplanned(entry.scope)
  }

  Row { subject, bridge: entry.bridge, children: [] }
}

fn Row.of_group(take subject: Subject, take children: List<Row>) -> Row {
  claim every column: Column { result.bridge.get(column) == total_of_rows(children, column) }

  var bridge = Bridge.zero()
  for child in children { bridge = bridge.plus(child.bridge) }

  Row { subject, bridge, children }
}

// The row at `depth` that an entry is nested under, where quarters are at depth 0. It's none if the
// entry's own row is less deep than that.
fn heading(entry: Entry, depth: Size) -> Subject? {
  Scope { quarter, product } = entry.scope
  if depth == 0 { return :quarter(quarter) }
  if depth > product.path.size { return none }
  :family(Scope { quarter, product: product.family(depth) })
}

// Returns the rows at `depth` for sorted entries that are all under one row.
fn nest(entries: [Entry], depth: Size) -> List<Row> {
  claim every column: Column { total_of_rows(result, column) == total_of(entries, column) }

  var rows = List<Row>(), start = 0
  while start < entries.size {
    invariant 0 <= start <= entries.size
    invariant every column: Column {
      total_of_rows(rows, column) == total_of(entries[..start], column)
    }

    first = entries[start]
    subject = heading(first, depth)
    var end = start + 1
    while end < entries.size and heading(entries[end], depth) == subject { end += 1 }

    is_alone = end == start + 1 and first.scope.product.path.size == depth
    if subject is some(group) and not is_alone {
      rows.push(Row.of_group(group, nest(entries[start..end], depth + 1)))
      start = end
    } else {
      rows.push(Row.of_entry(first))
      start += 1
    }
  }

  rows
}

// Returns the report's top row.
pub fn build(entries: [Entry]) -> Row {
  // Every entry is counted once.
  claim every column: Column { result.bridge.get(column) == total_of(entries, column) }

  Row.of_group(:total, nest(entries.sorted_by(entry => entry.scope), 0))
}

// Calls `visit` with each row from the top of the report down, along with how deeply it's nested.
// It stops `product_levels` below the quarters, if that's given.
pub fn Row.each(self, product_levels: Size?, visit: fn(Row, Size), depth: Size = 0) {
  visit(self, depth)
  if product_levels is some(levels) and depth > levels { return }
  for child in @children { child.each(product_levels, visit, depth + 1) }
}
