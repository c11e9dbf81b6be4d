import ./samples { scope, sold }

fn entry(quarter: Int, path: Str, cents: Int) -> Entry {
  bridge = Bridge.of_unplanned(sold(1, cents, cents))
  Entry { scope: scope(quarter, path), planned_units: 0, sold_units: 1000, has_sales: true, bridge }
}

fn outline(row: Row) -> Text {
  name = match row.subject {
    :total => "total"
    :quarter(quarter) => "{quarter}"
    :family(at) | :line(at) | :unplanned(at) => "{at.product}"
  }

  nested = if row.children.is_empty() { "" } else { " ({row.children.map(outline).join(", ")})" }
  "{name} {row.bridge.actual}{nested}"
}

test "entries are nested by quarter and family, in order" {
  entries = [entry(2, "A", 1), entry(1, "B/y", 2), entry(1, "A", 4), entry(1, "B/x", 8)]
  expect outline(build(entries))
    == "total 15 (2026-Q1 14 (A 4, B 10 (B/x 8, B/y 2)), 2026-Q2 1 (A 1))"
}

test "a family's own entry is nested beside the narrower ones" {
  entries = [entry(1, "A/x/1", 1), entry(1, "A-", 4), entry(1, "A", 2)]
  expect outline(build(entries)) == "total 7 (2026-Q1 7 (A 3 (A 2, A/x 1 (A/x/1 1)), A- 4))"
}

expect outline(build([])) == "total 0"
