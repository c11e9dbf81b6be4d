import ./samples { listed, named }

fn largest(sales: [(Str, Sold)], line_effect: Cents) -> Text {
  items = Map.of(sales, sale => (named(sale.0), sale.1))
  effect = largest_effect(items, line_effect) catch _ { panic("the amounts are small") }
  effect.map(found => "{found.product} {found.cents}") else "none"
}

test "only an effect with the line's own sign is named" {
  sales = [("A", listed(1, 90, 100)), ("B", listed(1, 70, 100)), ("C", listed(1, 900, 100))]
  expect largest(sales, -1) == "B -30"
  expect largest(sales, 1) == "C 800"
  expect largest(sales[..2], 1) == "none"
}

fn sold_for_a_dollar(price: money.Price) -> Sold {
  Sold { ..listed(1, 100, 0), at_item_prices: money.value_at(1, price, 1) }
}

test "a product's effect is worked out exactly, and then rounded" {
  expect largest([("A", sold_for_a_dollar(0.995))], 1) == "A 1"
  expect largest([("A", sold_for_a_dollar(0.9951))], 1) == "none"
}

test "effects that round to the same cents go by name" {
  sales = [("A-", sold_for_a_dollar(0.986)), ("A/x", sold_for_a_dollar(0.994))]
  expect largest(each(sales.map(sale => sale), sales.reversed()), 1) == "A/x 1"
}
