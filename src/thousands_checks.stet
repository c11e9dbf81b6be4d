// Settling isn't proved, so what it gives is checked on every run. The claims of `round` rest on
// these checks.
part of thousands

// Whether `shown` is a whole thousand within a thousand of `exact`, which makes up no gain or loss.
spec fn stands_for(shown: Int, exact: Int) -> Bool {
  shown % 100_000 == 0
    and -100_000 <= shown - exact <= 100_000
    and (shown <= 0 or exact > 0)
    and (shown >= 0 or exact < 0)
}

spec fn is_rounding(shown: Bridge, exact: Bridge) -> Bool {
  stands_for(shown.plan, exact.plan)
    and stands_for(shown.price, exact.price)
    and stands_for(shown.volume, exact.volume)
    and stands_for(shown.mix, exact.mix)
    and stands_for(shown.item_mix, exact.item_mix)
    and stands_for(shown.mix - shown.item_mix, exact.mix - exact.item_mix)
    and stands_for(
      shown.volume + shown.mix - shown.item_mix,
      exact.volume + exact.mix - exact.item_mix,
    )
    and stands_for(shown.exchange, exact.exchange)
    and stands_for(shown.unplanned, exact.unplanned)
    and stands_for(shown.actual, exact.actual)
}

spec fn walk_ends_are_nearest(shown: [ShownEntry], entries: [Entry]) -> Bool {
  money.is_nearest_thousand(
    shown.sum(entry => entry.shown.plan),
    entries.sum(entry => entry.bridge.plan),
  )
    and money.is_nearest_thousand(
      shown.sum(entry => entry.shown.actual),
      entries.sum(entry => entry.bridge.actual),
    )
}

spec fn walk_is_within_a_thousand(shown: [ShownEntry], entries: [Entry]) -> Bool {
  every column: Column {
    -100_000
      <= shown.sum(entry => entry.shown.get(column))
        - entries.sum(entry => entry.bridge.get(column))
      <= 100_000
  }
}

fn check_figure(shown: Cents, exact: Cents) {
  claim stands_for(shown, exact)

  is_near = shown % cents_per_thousand == 0 and (shown - exact).abs() <= cents_per_thousand
  if not is_near or (shown != 0 and shown.sign() != exact.sign()) {
    panic("an entry's figures stay within a thousand, and its zeros are fixed")
  }
}

fn check_entry(shown: Bridge, exact: Bridge) {
  claim is_rounding(shown, exact)

  for column in Column.all { check_figure(shown.get(column), exact.get(column)) }
  check_figure(shown.gap(), exact.gap())
  check_figure(shown.volume_and_mix(), exact.volume_and_mix())
  check_figure(shown.line_mix(), exact.line_mix())
  check_figure(shown.item_mix, exact.item_mix)
}

fn check_walk(shown: [ShownEntry], entries: [Entry]) {
  claim walk_ends_are_nearest(shown, entries) and walk_is_within_a_thousand(shown, entries)

  plan = nearest_thousand(entries.sum(entry => entry.bridge.plan))
  actual = nearest_thousand(entries.sum(entry => entry.bridge.actual))
  if shown.sum(entry => entry.shown.plan) != plan
      or shown.sum(entry => entry.shown.actual) != actual {
    panic("the ends of the walk are fixed")
  }

  for column in Column.all {
    error =
      shown.sum(entry => entry.shown.get(column)) - entries.sum(entry => entry.bridge.get(column))
    if error.abs() > cents_per_thousand { panic("the walk's figures stay within a thousand") }
  }
}
