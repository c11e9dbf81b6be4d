import ./samples { unplanned }
import ./shown_entry { in_cents }

fn outline(row: Row) -> Text {
  name = match row.subject {
    :total => "total"
    :quarter(quarter) => "{quarter}"
    :family(at) | :line(at) | :unplanned(at) => "{at.product}"
  }

  nested = if row.children.is_empty() { "" } else { " ({row.children.map(outline).join(", ")})" }
  "{name} {row.bridge.actual}{nested}"
}

test "entries are nested by quarter and family, in order" {
  entries = [
    unplanned("A", 1, quarter: 2),
    unplanned("B/y", 2),
    unplanned("A", 4),
    unplanned("B/x", 8),
  ]
  expect outline(build(in_cents(entries)))
    == "total 15 (2026-Q1 14 (A 4, B 10 (B/x 8, B/y 2)), 2026-Q2 1 (A 1))"
}

test "a family's own entry is nested beside the narrower ones" {
  entries = [unplanned("A/x/1", 1), unplanned("A-", 4), unplanned("A", 2)]
  expect outline(build(in_cents(entries)))
    == "total 7 (2026-Q1 7 (A 3 (A 2, A/x 1 (A/x/1 1)), A- 4))"
}

expect outline(build([])) == "total 0"
