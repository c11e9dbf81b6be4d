// Ranks what caused the gap.
import ./bridge { Bridge }
import ./budget { Scope }
import ./money { Cents, cents_per_thousand }
import ./shown_entry { ShownEntry }

// A line's volume and mix are ranked together, since one change in its units causes both. Apart,
// they can be large and opposite, and would crowd out causes that moved more money. Item mix has
// nothing to do with that change, so it's ranked by itself.
pub table Kind | title: Str {
  price        | "Price"
  units        | "Volume and mix"
  item_mix     | "Item mix"
  exchange     | "Exchange rate"
  unplanned    | "Unplanned product"
}

pub data Cause { kind: Kind, exact_cents: Cents, entry: read ShownEntry }
  where exact_cents > i128.min_value()  // Causes are ranked by `abs`.

// A row in the list of the largest causes. Its amounts are the ones that are shown.
pub type CauseRow = named(Cause) | others(count: Size, cents: Cents) | rounding(Cents)

spec fn shown_amount_of(row: CauseRow) -> Int {
  match row {
    :named(cause) => effect_of(cause.entry.shown, cause.kind)
    :others(_, cents) | :rounding(cents) => cents
  }
}

pub fn CauseRow.shown_cents(self) -> Cents {
  claim result == shown_amount_of(self)

  match self {
    :named(cause) => cause.shown_cents()
    :others(_, cents) | :rounding(cents) => cents
  }
}

fn Cause.shown_cents(self) -> Cents { @kind.effect_in(@entry.shown) }

fn Kind.effect_in(self, bridge: Bridge) -> Cents {
  claim result == effect_of(bridge, self)

  match self {
    :price => bridge.price
    :units => bridge.volume_and_mix()
    :item_mix => bridge.item_mix
    :exchange => bridge.exchange
    :unplanned => bridge.unplanned
  }
}

spec fn exact_gap(entries: [ShownEntry]) -> Int {
  entries.sum(entry => entry.exact.bridge.actual - entry.exact.bridge.plan)
}

spec fn shown_gap(entries: [ShownEntry]) -> Int {
  entries.sum(entry => entry.shown.actual - entry.shown.plan)
}

pub spec fn effect_of(bridge: Bridge, kind: Kind) -> Int {
  match kind {
    :price => bridge.price
    :units => bridge.volume + bridge.mix - bridge.item_mix
    :item_mix => bridge.item_mix
    :exchange => bridge.exchange
    :unplanned => bridge.unplanned
  }
}

spec fn shown_total(causes: [Cause]) -> Int {
  causes.sum(cause => effect_of(cause.entry.shown, cause.kind))
}

spec fn size_of(cause: Cause) -> Int {
  if cause.exact_cents < 0 { -cause.exact_cents } else { cause.exact_cents }
}

spec fn is_largest_first(causes: [Cause]) -> Bool {
  every later in 0..causes.size {
    every earlier in 0..later { size_of(causes[earlier]) >= size_of(causes[later]) }
  }
}

fn add_cause(edit causes: List<Cause>, kind: Kind, entry: ShownEntry) {
  from entry
  claim causes.sum(cause => cause.exact_cents)
    == (old causes).sum(cause => cause.exact_cents) + effect_of(entry.exact.bridge, kind)
  claim shown_total(causes) == shown_total(old causes) + effect_of(entry.shown, kind)
  claim every scope: Scope {
    every counted: Kind {
      causes.count(cause => cause.entry.exact.scope == scope and cause.kind == counted)
        == (old causes).count(cause => cause.entry.exact.scope == scope and cause.kind == counted)
          + if entry.exact.scope == scope
              and kind == counted
              and effect_of(entry.exact.bridge, kind) != 0 {
                1
              } else {
                0
              }
    }
  }

  cents = kind.effect_in(entry.exact.bridge)
  if cents != 0 { causes.push(Cause { kind, exact_cents: cents, entry }) }
}

// Returns every cause that isn't zero. The largest comes first, whether it helped or hurt.
fn rank(entries: [ShownEntry]) -> List<Cause> {
  claim result.sum(cause => cause.exact_cents) == exact_gap(entries)
  claim shown_total(result) == shown_gap(entries)
  claim is_largest_first(result)
  claim every cause in result {
    cause.exact_cents != 0
      and entries.has(cause.entry)
      and cause.exact_cents == effect_of(cause.entry.exact.bridge, cause.kind)
  }

  // No effect is left out, or listed twice.
  claim every scope: Scope {
    every kind: Kind {
      result.count(cause => cause.entry.exact.scope == scope and cause.kind == kind)
        == entries.count(
          entry => entry.exact.scope == scope and effect_of(entry.exact.bridge, kind) != 0
        )
    }
  }

  var causes = List<Cause>()
  for at, entry in entries {
    invariant causes.sum(cause => cause.exact_cents) == exact_gap(entries[..at])
    invariant shown_total(causes) == shown_gap(entries[..at])
    invariant every cause in causes {
      cause.exact_cents != 0
        and entries.has(cause.entry)
        and cause.exact_cents == effect_of(cause.entry.exact.bridge, cause.kind)
    }

    invariant every scope: Scope {
      every kind: Kind {
        causes.count(cause => cause.entry.exact.scope == scope and cause.kind == kind)
          == entries[..at].count(
            done => done.exact.scope == scope and effect_of(done.exact.bridge, kind) != 0
          )
      }
    }

    add_cause(edit causes, :price, entry)
    add_cause(edit causes, :units, entry)
    add_cause(edit causes, :item_mix, entry)
    add_cause(edit causes, :exchange, entry)
    add_cause(edit causes, :unplanned, entry)
  }

  sort_largest_first(edit causes)
  causes
}

fn sort_largest_first(edit causes: List<Cause>) {
  claim is_permutation(causes, old causes) and is_largest_first(causes)

  prove is_strict_weak_order(causes, (a, b) => a.comes_before(b))

  causes.sort_with((a, b) => a.comes_before(b))
}

// Names the `count` largest causes. The rest share one row, so that the list adds up to the gap.
// They're chosen by their exact amounts. If rounding would put that row a thousand out, the
// difference gets a row of its own.
pub fn largest(entries: [ShownEntry], count: Size) -> List<CauseRow> {
  claim result.sum(row => shown_amount_of(row)) == shown_gap(entries)

  spec all = rank(entries)
  spec unnamed = all[min(all.size, count)..]
  spec unnamed_cents = unnamed.sum(cause => cause.exact_cents)
  spec is_near = -100_000 < shown_total(unnamed) - unnamed_cents < 100_000
  claim result.size == if is_near { min(all.size, count + 1) } else { count + 2 }
  claim every at, row in result {
    match row {
      :named(cause) => at < count and cause == all[at]
      :others(others, cents) => at == count
        and others == all.size - count
        and (is_near or money.is_nearest_thousand(cents, unnamed_cents))
      :rounding(cents) => at == count + 1 and cents != 0
    }
  }

  // However the named causes were rounded, the others are under a thousand from their exact sum.
  claim every row in result {
    if row is :others(_, cents) { -100_000 < cents - unnamed_cents < 100_000 }
  }

  ranked = rank(entries)
  var rows = ranked.first_items(count).map(cause => CauseRow.named(cause))
  rest = ranked[rows.size..]
  prove rows.sum(row => shown_amount_of(row)) == shown_total(ranked[..rows.size])
  if rest.is_empty() { return rows }

  var left: Cents = 0
  for at, cause in rest {
    invariant left == shown_total(rest[..at])

    left += cause.shown_cents()
  }

  exact = rest.sum(cause => cause.exact_cents)
  if (left - exact).abs() < cents_per_thousand {
    rows.push(:others(rest.size, left))
  } else {
    nearest = money.nearest_thousand(exact)
    rows.push(:others(rest.size, nearest))
    rows.push(:rounding(left - nearest))
  }

  rows
}

// Ties go by quarter and name, so that the order of the input's rows doesn't matter.
fn Cause.comes_before(self, other: Cause) -> Bool {
  size = @exact_cents.abs()
  other_size = other.exact_cents.abs()
  if size != other_size { size > other_size } else { @entry.exact.scope < other.entry.exact.scope }
}
