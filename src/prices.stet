// The items' planned prices, and which of them a sale takes.
import ./budget { Scope }
import ./money { Price }
import ./product { Product }
import ./rates { Currency }
import ./sheet { Refusal }

pub type Prices { listed: Map<(Scope, Currency), Price> = Map() }
  claim every _, price in @listed { price >= 0 }

// The price that a sale takes, and the product or family that it's listed for.
pub data ItemPrice { product: Product, price: Price }

// `not_needed` is for a sale that's unplanned, or whose own product is its budget line. It's also
// for every sale when no prices are given.
pub type Match = listed(ItemPrice) | missing | not_needed

pub fn Prices.new() -> Prices {
  claim result.listed.is_empty()

  Prices {}
}

pub fn Prices.add(edit self, scope: Scope, currency: Currency, price: Price) {
  claim if succeeds { @listed.get((scope, currency)) == price }
  claim fails
    == (price < 0 or ((old @listed).get((scope, currency)) is some(earlier) and earlier != price))

  // No other price is replaced or made up.
  claim every other: (Scope, Currency) {
    other == (scope, currency) or @listed.get(other) == (old @listed).get(other)
  }

  if price < 0 { fail Refusal { reason: "a price can't be negative" } }
  if @listed.get((scope, currency)) is some(earlier) and earlier != price {
    amount = "{earlier.text().without_trailing_zeros()} {currency}"
    fail Refusal { reason: "{scope.product} is already priced at {amount} in {scope.quarter}" }
  }

  @listed[(scope, currency)] = price
}

// Whether a price that's listed for `item` may be used for a sale on this budget line.
spec fn can_price(item: Scope, sale: Scope, line: Scope) -> Bool {
  budget.covers(item, sale) and item.product.path.size > line.product.path.size
}

// Finds the longest listed path that covers the sale, and is narrower than its budget line. `line`
// is none if the sale is unplanned.
pub fn Prices.find(self, sale: Scope, currency: Currency, line: Scope?) -> Match {
  claim (result is not :not_needed)
    == (line is some(own) and sale.product.path.size > own.product.path.size)
  claim if result is :listed(found) {
    item = Scope { quarter: sale.quarter, product: found.product }
    @listed.get((item, currency)) == found.price
      and line is some(own)
      and can_price(item, sale, own)
  }

  claim every key, _ in @listed {
    if key.1 == currency and line is some(own) and can_price(key.0, sale, own) {
      result is :listed(found) and key.0.product.path.size <= found.product.path.size
    }
  }

  line_depth = line?.product.path.size else return :not_needed
  if sale.product.path.size <= line_depth { return :not_needed }
  for depth in reverse line_depth + 1..sale.product.path.size + 1 {
    item = Scope { quarter: sale.quarter, product: sale.product.family(depth) }
    if @listed.get((item, currency)) is some(price) {
      return :listed(ItemPrice { product: item.product, price })
    }
  }

  :missing
}
