import ./bridge { Bridge, Sold }
import ./ledger { Entry }
import ./samples { plan, scope, sold, unplanned }
import ./shown_entry { in_cents }

test "causes are ranked by size whatever their sign, and ties by name" {
  bridge = Bridge.of_line(plan(10, 3000), plan(20, 4000), sold(8, 2320, 2300))
  line = Entry {
    scope: scope(1, "B"),
    planned_units: 10_000,
    sold_units: 8000,
    has_sales: true,
    bridge,
  }

  entries = [unplanned("C", 80), line, unplanned("A", 80), unplanned("D", 0), unplanned("E", 700)]
  expect rank(in_cents(entries))
      .map(cause => "{cause.entry.exact.scope.product} {cause.kind.name} {cause.exact_cents}")
    == [
      "E unplanned 700", "B units -600", "A unplanned 80", "B price -80", "C unplanned 80",
      "B exchange -20",
    ]
}

test "item mix is a cause of its own, which comes between units and the exchange rate in a tie" {
  sales = Sold { ..samples.listed(2, 400, 300), actual: sold(2, 400, 500).actual }
  line = Entry { ..unplanned("A", 0), bridge: Bridge.of_line(plan(1, 100), plan(1, 100), sales) }
  expect rank(in_cents([line])).map(cause => "{cause.kind.name} {cause.exact_cents}")
    == ["price 100", "units 100", "item_mix 100", "exchange 100"]
}

fn listed(count: Size) -> List<Text> {
  entries = [unplanned("A", 5), unplanned("B", -5), unplanned("C", 70)]
  largest(in_cents(entries), count).map(row => match row {
    :named(cause) => "{cause.entry.exact.scope.product} {row.shown_cents()}"
    :others(others, _) => "{others} others {row.shown_cents()}"
    :rounding(cents) => "rounding {cents}"
  })
}

test "the causes that aren't named share a row, even if they cancel out" {
  expect listed(1) == ["C 70", "2 others 0"]
  expect listed(2) == ["C 70", "A 5", "1 others -5"]
  expect listed(each(3, 4)) == ["C 70", "A 5", "B -5"]
}

// Shows each of the unplanned entries with another amount.
fn shown_as(entries: [Entry], amounts: [Int]) -> List<ShownEntry> {
  from entries

  List.filled_by(entries.size, at => ShownEntry(entries[at], unplanned("A", amounts[at]).bridge))
}

test "causes are chosen by their exact amounts, and have the amounts that are shown" {
  entries = [unplanned("A", 40), unplanned("B", 45), unplanned("C", 30), unplanned("D", 20)]
  shown = shown_as(entries, [100, 0, 0, 100])
  rows = largest(shown, 2)
  expect rows[0] is :named(cause) and "{cause.entry.exact.scope.product}" == "B"
  expect rows.map(row => row.shown_cents()) == [0, 100, 100]
}

// The rows after the one that's named, when another cause is shown as `shown`. All are in cents.
fn after_named(exact: Int, shown: Int) -> List<Cents> {
  entries = [unplanned("A", 900_000), unplanned("B", exact)]
  largest(shown_as(entries, [900_000, shown]), 1)[1..].map(row => row.shown_cents())
}

test "rounding gets a row once the other causes are a whole thousand out" {
  expect after_named(99_999, 0) == [0]
  expect after_named(100_000, 0) == [100_000, -100_000]
  expect after_named(-100_000, 0) == [-100_000, 100_000]
  expect after_named(250_000, 100_000) == [300_000, -200_000]
  expect after_named(-250_000, 100_000) == [-300_000, 400_000]
}
