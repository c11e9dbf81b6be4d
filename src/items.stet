// Finds the listed product that did most to cause a line's price effect.
import ./bridge { Sold }
import ./money { Cents, fine_per_exact }
import ./product { Product }

// One line's sales, by the listed product whose price they took.
pub type Items = Map<Product, Sold>

pub data ItemEffect { product: Product, cents: Cents }

// The price effect of sales that all have an item price. The difference is what's rounded.
spec fn effect_of(sold: Sold) -> Int {
  money.nearest(sold.at_plan_rate * fine_per_exact - sold.at_item_prices.value(), 1, fine_per_exact)
}

// How far `cents` goes in the same direction as `line_effect`.
spec fn pull(cents: Int, line_effect: Int) -> Int {
  if line_effect > 0 { cents } else if line_effect < 0 { -cents } else { 0 }
}

// Whether this is a listed product's own effect, and has the sign of `line_effect`.
spec fn is_candidate(effect: ItemEffect, items: Items, line_effect: Int) -> Bool {
  pull(effect.cents, line_effect) > 0
    and items.get(effect.product) is some(sold)
    and effect.cents == effect_of(sold)
}

// Whether it's right to name `found` and not this product. Ties go by name.
spec fn is_outranked(product: Product, cents: Int, found: ItemEffect?, line_effect: Int) -> Bool {
  best = found else return pull(cents, line_effect) <= 0
  pull(cents, line_effect) < pull(best.cents, line_effect)
    or (cents == best.cents and best.product <= product)
}

// Whether `found` is the largest effect with the sign of `line_effect`, if any has that sign.
pub spec fn is_largest(found: ItemEffect?, items: Items, line_effect: Int) -> Bool {
  (if found is some(best) { is_candidate(best, items, line_effect) })
    and every product, sold in items { is_outranked(product, effect_of(sold), found, line_effect) }
}

pub fn largest_effect(items: Items, line_effect: Cents) -> ItemEffect? {
  claim if succeeds { is_largest(result, items, line_effect) }

  if line_effect == 0 { return none }
  var largest: ItemEffect? = none
  for product, sold in items {
    invariant if largest is some(best) { is_candidate(best, items, line_effect) }
    invariant every done, own in items {
      _rest.has(done) or is_outranked(done, effect_of(own), largest, line_effect)
    }

    cents = money.round_fine(money.to_fine(sold.at_plan_rate).sub(sold.at_item_prices))
    if cents.sign() != line_effect.sign() { continue }
    effect = ItemEffect { product, cents }
    if largest is some(best) and best.comes_before(effect) { continue }
    largest = effect
  }

  largest
}

fn ItemEffect.comes_before(self, other: ItemEffect) -> Bool {
  if @cents != other.cents { @cents.abs() > other.cents.abs() } else { @product < other.product }
}
