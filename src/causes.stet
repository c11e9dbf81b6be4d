// Ranks what caused the gap.
import ./budget { Scope }
import ./ledger { Entry }
import ./money { Cents }

// A line's volume and mix are ranked together, since one change in its units causes both. Apart,
// they can be large and opposite, and would crowd out causes that moved more money. Item mix has
// nothing to do with that change, so it's ranked by itself.
pub table Kind | title: Str {
  price        | "Price"
  units        | "Volume and mix"
  item_mix     | "Item mix"
  exchange     | "Exchange rate"
  unplanned    | "Unplanned product"
}

pub data Cause { kind: Kind, cents: Cents, entry: read Entry }
  where cents > i128.min_value()  // Causes are ranked by `abs`.

// A line in the list of the largest causes.
pub type Item = named(Cause) | others(count: Size, cents: Cents)

pub fn Item.cents(self) -> Cents {
  match self {
    :named(cause) => cause.cents
    :others(_, cents) => cents
  }
}

spec fn gap_of(entries: [Entry]) -> Int {
  entries.sum(entry => entry.bridge.actual - entry.bridge.plan)
}

spec fn effect_of(entry: Entry, kind: Kind) -> Int {
  match kind {
    :price => entry.bridge.price
    :units => entry.bridge.volume + entry.bridge.mix - entry.bridge.item_mix
    :item_mix => entry.bridge.item_mix
    :exchange => entry.bridge.exchange
    :unplanned => entry.bridge.unplanned
  }
}

spec fn size_of(cause: Cause) -> Int {
  if cause.cents < 0 { -cause.cents } else { cause.cents }
}

spec fn is_largest_first(causes: [Cause]) -> Bool {
  every later in 0..causes.size {
    every earlier in 0..later { size_of(causes[earlier]) >= size_of(causes[later]) }
  }
}

// Returns every cause that isn't zero. The largest comes first, whether it helped or hurt.
fn rank(entries: [Entry]) -> List<Cause> {
  claim result.sum(cause => cause.cents) == gap_of(entries)
  claim is_largest_first(result)
  claim every cause in result {
    cause.cents != 0
      and entries.has(cause.entry)
      and cause.cents == effect_of(cause.entry, cause.kind)
  }

  // No effect is left out, or listed twice.
  claim every scope: Scope {
    every kind: Kind {
      result.count(cause => cause.entry.scope == scope and cause.kind == kind)
        == entries.count(entry => entry.scope == scope and effect_of(entry, kind) != 0)
    }
  }

  var causes = List<Cause>()
  for at, entry in entries {
    invariant every cause in causes {
      entries.has(cause.entry) and cause.cents == effect_of(cause.entry, cause.kind)
    }

    invariant every scope: Scope {
      every kind: Kind {
        causes.count(
          cause => cause.cents != 0 and cause.entry.scope == scope and cause.kind == kind
        ) == entries[..at].count(done => done.scope == scope and effect_of(done, kind) != 0)
      }
    }

    bridge = entry.bridge
    causes.push(Cause { kind: :price, cents: bridge.price, entry })
    causes.push(Cause { kind: :units, cents: bridge.volume + bridge.mix - bridge.item_mix, entry })
    causes.push(Cause { kind: :item_mix, cents: bridge.item_mix, entry })
    causes.push(Cause { kind: :exchange, cents: bridge.exchange, entry })
    causes.push(Cause { kind: :unplanned, cents: bridge.unplanned, entry })
  }

  causes.retain(cause => cause.cents != 0)
  sort_largest_first(edit causes)
  causes
}

fn sort_largest_first(edit causes: List<Cause>) {
  claim is_permutation(causes, old causes) and is_largest_first(causes)

  prove is_strict_weak_order(causes, (a, b) => a.comes_before(b))

  causes.sort_with((a, b) => a.comes_before(b))
}

// Names the `count` largest causes. The rest share one item, so that the list adds up to the gap.
pub fn largest(entries: [Entry], count: Size) -> List<Item> {
  claim result.sum(item => item.cents()) == gap_of(entries)

  spec all = rank(entries)
  claim result.size == min(all.size, count + 1)
  claim every at, item in result {
    match item {
      :named(cause) => at < count and cause == all[at]
      :others(others, _) => at == count and others == all.size - count
    }
  }

  ranked = rank(entries)
  var items = ranked.first_items(count).map(cause => Item.named(cause))
  rest = ranked[items.size..]
  if not rest.is_empty() {
    items.push(:others(rest.size, rest.sum(cause => cause.cents)))
  }

  items
}

// Ties go by quarter and name, so that the order of the input's rows doesn't matter.
fn Cause.comes_before(self, other: Cause) -> Bool {
  size = @cents.abs()
  other_size = other.cents.abs()
  if size != other_size { size > other_size } else { @entry.scope < other.entry.scope }
}
