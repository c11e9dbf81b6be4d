import ./samples { named, scope }

// Finds the price of a sale in the first quarter.
fn found(sale: Str, line: Str?, currency: Str = "USD") -> Match {
  var prices = Prices.new()
  prices.add(scope(1, "A"), Currency.dollars(), 1)
  prices.add(scope(1, "A/Big"), Currency.dollars(), 2)
  prices.add(scope(1, "A/Big/Red"), Currency.dollars(), 3)
  prices.add(scope(2, "A/Small"), Currency.dollars(), 4)
  code = Currency.read(currency) else panic("a test names a currency")
  prices.find(scope(1, sale), code, line.map(path => scope(1, path)))
}

fn listed(path: Str, price: Price) -> Match { :listed(ItemPrice { product: named(path), price }) }

test "a sale takes the price of the longest listed path that covers it" {
  expect found(each("A/Big/Red", "A/Big/Red/1"), "A") == listed("A/Big/Red", 3)
  expect found(each("A/Big", "A/Big/Blue", "A/Big/Reddish"), "A") == listed("A/Big", 2)
}

test "a price for another quarter or currency isn't used" {
  expect found("A/Small", "A") == :missing
  expect found("A/Big", "A", "EUR") == :missing
}

test "the budget outranks a price for its own product or a wider one" {
  expect found("A/Big/Blue", "A/Big") == :missing
  expect found("A/Big", "A/Big") == :not_needed
}

test "an unplanned sale takes no price" { expect found("A/Big/Red", none) == :not_needed }
