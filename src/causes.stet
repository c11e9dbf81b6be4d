// Ranks what caused the gap.
import ./ledger { Entry }
import ./money { Cents }

// A line's volume and mix are ranked together, since one change in its units causes both. Apart,
// they can be large and opposite, and would crowd out causes that moved more money.
pub table Kind | title: Str {
  price        | "Price"
  units        | "Volume and mix"
  exchange     | "Exchange rate"
  unplanned    | "Unplanned product"
}

pub data Cause { kind: Kind, cents: Cents, entry: read Entry }

// Returns every cause that isn't zero. The largest comes first, whether it helped or hurt.
pub fn rank(entries: [Entry]) -> List<Cause> {
  claim result.sum(cause => cause.cents)
    == entries.sum(entry => entry.bridge.actual - entry.bridge.plan)

  var causes = List<Cause>()
  for entry in entries {
    bridge = entry.bridge
    causes.push(Cause { kind: :price, cents: bridge.price, entry })
    causes.push(Cause { kind: :units, cents: bridge.volume + bridge.mix, entry })
    causes.push(Cause { kind: :exchange, cents: bridge.exchange, entry })
    causes.push(Cause { kind: :unplanned, cents: bridge.unplanned, entry })
  }

  causes.retain(cause => cause.cents != 0)
  causes.sort_with((a, b) => a.comes_before(b))
  causes
}

// Ties go by quarter and name, so that the order of the input's rows doesn't matter.
fn Cause.comes_before(self, other: Cause) -> Bool {
  size = @cents.abs()
  other_size = other.cents.abs()
  if size != other_size { size > other_size } else { @entry.scope < other.entry.scope }
}
