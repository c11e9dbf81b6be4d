// Nests the ledger's entries: the total, then each quarter, and then families to any depth.
part proofs/report

import ./bridge { Bridge, Column }
import ./budget { Scope }
import ./period { Quarter }
import ./shown_entry { ShownEntry }

pub type Subject = total | quarter(Quarter) | family(Scope) | line(Scope) | unplanned(Scope)

pub type Row {
  pub readonly subject: Subject,
  pub readonly bridge: Bridge,
  pub readonly children: List<Row>,
}
  // A row is the sum of the rows under it.
  claim @children.is_empty()
    or every column: Column { @bridge.get(column) == total_of_rows(@children, column) }

spec fn total_of_rows(rows: [Row], column: Column) -> Int {
  rows.sum(row => row.bridge.get(column))
}

spec fn total_of(entries: [ShownEntry], column: Column) -> Int {
  entries.sum(entry => entry.shown.get(column))
}

// Whether a row with this subject has to count the entry for `scope`.
spec fn Subject.includes(self, scope: Scope) -> Bool {
  match self {
    :total => true
    :quarter(quarter) => scope.quarter == quarter
    :family(family) => budget.covers(family, scope)
    :line(own) | :unplanned(own) => scope == own
  }
}

spec fn entries_in(subject: Subject, entries: [ShownEntry]) -> [ShownEntry] {
  entries.filter(entry => subject.includes(entry.exact.scope))
}

// How far below the total a row may be. An entry is one level deeper inside its own family's row.
spec fn Subject.can_be_at(self, level: Int) -> Bool {
  match self {
    :total => level == 0
    :quarter(_) => level == 1
    :family(scope) => level == scope.product.path.size + 1
    :line(scope) | :unplanned(scope) => 1 <= level - scope.product.path.size <= 2
  }
}

// Whether this row, and every row below it, has the right label and figures for these entries.
spec fn Row.shows(self, entries: [ShownEntry], level: Int) -> Bool {
  @subject.can_be_at(level) and match @subject {
    :line(scope) | :unplanned(scope) => entries.size == 1
      and entries[0].exact.scope == scope
      and entries[0].shown == @bridge
      and (entries[0].exact.planned_units > 0) == (@subject is :line(_))
      and @children.is_empty()
    else => (every column: Column { @bridge.get(column) == total_of(entries, column) })
      and share_out(@children, entries)
      and every child in @children { child.shows(entries_in(child.subject, entries), level + 1) }
  }
}

// Whether each entry is in just one of the rows, in order.
spec fn share_out(rows: [Row], entries: [ShownEntry]) -> Bool {
  rows.flat_map(row => entries_in(row.subject, entries)) == entries
}

fn Row.of_entry(entry: ShownEntry) -> Row {
  subject: Subject = if entry.exact.has_budget() {
    :line(entry.exact.scope)
  } else {
    :unplanned(entry.exact.scope)
  }

  Row { subject, bridge: entry.shown, children: [] }
}

fn Row.of_group(take subject: Subject, take children: List<Row>) -> Row {
  claim every column: Column { result.bridge.get(column) == total_of_rows(children, column) }
  claim result.subject == subject and identical(result.children, children)

  var bridge = Bridge.zero()
  for child in children { bridge = bridge.plus(child.bridge) }

  Row { subject, bridge, children }
}

// The row at `depth` that an entry is nested under, where quarters are at depth 0. It's none if the
// entry's own row is less deep than that.
fn heading(entry: ShownEntry, depth: Size) -> Subject? {
  claim (result is none) == (depth > entry.exact.scope.product.path.size)
  claim if result is some(subject) { is_heading(subject, entry.exact.scope, depth) }

  Scope { quarter, product } = entry.exact.scope
  if depth == 0 { return :quarter(quarter) }
  if depth > product.path.size { return none }
  :family(Scope { quarter, product: product.family(depth) })
}

// Whether both are nested under one row at `depth`. It's quicker than making their headings.
fn share_heading(a: Scope, b: Scope, depth: Size) -> Bool {
  a.quarter == b.quarter
    and depth <= min(a.product.path.size, b.product.path.size)
    and a.product.path[..depth] == b.product.path[..depth]
}

// Returns the rows at `depth` for sorted entries that are all under one row.
fn nest(entries: [ShownEntry], depth: Size) -> List<Row> {
  proved require can_be_nested(entries, depth)
  claim every column: Column { total_of_rows(result, column) == total_of(entries, column) }
  claim share_out(result, entries)
  claim every row in result { row.shows(entries_in(row.subject, entries), depth + 1) }

  var rows = List<Row>(), start = 0
  while start < entries.size {
    invariant 0 <= start <= entries.size
    invariant every column: Column {
      total_of_rows(rows, column) == total_of(entries[..start], column)
    }

    invariant rows.flat_map(row => entries_in(row.subject, entries)) == entries[..start]
    invariant every row in rows { row.shows(entries_in(row.subject, entries), depth + 1) }
    invariant is_boundary(entries, start, depth)

    first = entries[start]
    subject = heading(first, depth)
    var end = start + 1
    while end < entries.size and share_heading(first.exact.scope, entries[end].exact.scope, depth) {
      invariant start < end <= entries.size
      invariant end == start + 1
        or are_together(first.exact.scope, entries[end - 1].exact.scope, depth)

      proof later_entry_is_deeper(entries, start, end, depth)
      end += 1
    }

    prove is_boundary(entries, end, depth) by {
      if end < entries.size { later_entry_is_deeper(entries, start, end, depth) }
    }

    is_alone = end == start + 1 and first.exact.scope.product.path.size == depth
    if subject is some(group) and not is_alone {
      proof run_is_a_group(entries, start, end, depth, group)
      rows.push(Row.of_group(group, nest(entries[start..end], depth + 1)))
      start = end
    } else {
      proof entry_is_alone(entries, start)
      rows.push(Row.of_entry(first))
      start += 1
    }
  }

  rows
}

fn in_order(entries: [ShownEntry]) -> List<ShownEntry> {
  claim is_permutation(result, entries)
  claim if entries.all_distinct(entry => entry.exact.scope) { is_ascending(result) }

  entries.sorted_by(entry => entry.exact.scope)
}

// Returns the report's top row. Its figures, and those below it, are the ones that are shown.
pub fn build(entries: [ShownEntry]) -> Row {
  proved require entries.all_distinct(entry => entry.exact.scope)
  claim result.shows(in_order(entries), 0)

  // Every entry is counted once.
  claim every column: Column { result.bridge.get(column) == total_of(entries, column) }

  Row.of_group(:total, nest(in_order(entries), 0))
}

// Calls `visit` with each row from the top of the report down, along with how deeply it's nested.
// It stops `product_levels` below the quarters, if that's given.
pub fn Row.each(self, product_levels: Size?, visit: fn(Row, Size), depth: Size = 0) {
  visit(self, depth)
  if product_levels is some(levels) and depth > levels { return }
  for child in @children { child.each(product_levels, visit, depth + 1) }
}
