// Pairs an entry with the amounts that the report shows for it. They only differ in thousands.
import ./bridge { Bridge }
import ./causes { Kind, effect_of }
import ./ledger { Entry }
import ./money { Cents }

// The headline, the percentages and the choice of causes go by `exact`. The walk, the table and
// the causes' amounts come from `shown`, which is in cents too.
pub type ShownEntry {
  pub readonly exact: read Entry,
  pub readonly shown: Bridge,
  pub readonly shown_item_effect: Cents,  // That of `exact.largest_item`, or zero if it's none.
}
  // A cause that's exactly zero isn't listed. If it showed as more, the causes wouldn't add up.
  claim keeps_zeros(@shown, @exact.bridge)

pub spec fn keeps_zeros(shown: Bridge, exact: Bridge) -> Bool {
  every kind: Kind { effect_of(exact, kind) != 0 or effect_of(shown, kind) == 0 }
}

pub fn ShownEntry.new(exact: Entry, shown: Bridge, shown_item_effect: Cents = 0) -> ShownEntry {
  from exact
  proved require keeps_zeros(shown, exact.bridge)
  claim result.exact == exact and result.shown == shown

  ShownEntry { exact, shown, shown_item_effect }
}

// Shows each entry as it is.
pub fn in_cents(entries: [Entry]) -> List<ShownEntry> {
  claim result.size == entries.size
  claim every at, entry in result {
    entry.exact == entries[at] and entry.shown == entries[at].bridge
  }

  entries.map(entry => ShownEntry(entry, entry.bridge, entry.largest_item?.cents else 0))
}
