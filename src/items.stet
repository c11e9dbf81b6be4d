// Finds the listed product that did most to cause a line's price effect.
import ./bridge { Sold }
import ./money { Cents, fine_per_exact }
import ./product { Product }

// One line's sales, by the listed product whose price they took.
pub type Items = Map<Product, Sold>

pub data ItemEffect { product: Product, cents: Cents }

// The price effect of sales that all have an item price. The difference is what's rounded.
spec fn effect_of(sold: Sold) -> Int {
  money.nearest(sold.at_plan_rate * fine_per_exact - sold.at_item_prices.value(), 1, fine_per_exact)
}

// How far `cents` goes in the same direction as `line_effect`.
spec fn pull(cents: Int, line_effect: Int) -> Int {
  if line_effect > 0 { cents } else if line_effect < 0 { -cents } else { 0 }
}

// Whether `found` is the largest effect with the sign of `line_effect`, if any has that sign. Ties
// go by name.
pub spec fn is_largest(found: ItemEffect?, items: Items, line_effect: Int) -> Bool {
  if found is some(best) {
    most = pull(best.cents, line_effect)
    most > 0
      and items.get(best.product) is some(own)
      and best.cents == effect_of(own)
      and every product, sold in items {
        other = pull(effect_of(sold), line_effect)
        other < most or (other == most and best.product <= product)
      }
  } else {
    every _, sold in items { pull(effect_of(sold), line_effect) <= 0 }
  }
}

pub fn largest_effect(items: Items, line_effect: Cents) -> ItemEffect? {
  claim if succeeds { is_largest(result, items, line_effect) }

  if line_effect == 0 { return none }
  var largest: ItemEffect? = none
  for product, sold in items {
    cents = money.round_fine(money.to_fine(sold.at_plan_rate).sub(sold.at_item_prices))
    if cents.sign() != line_effect.sign() { continue }
    effect = ItemEffect { product, cents }
    if largest is some(best) and best.comes_before(effect) { continue }
    largest = effect
  }

  largest
}

fn ItemEffect.comes_before(self, other: ItemEffect) -> Bool {
  if @cents != other.cents { @cents.abs() > other.cents.abs() } else { @product < other.product }
}
