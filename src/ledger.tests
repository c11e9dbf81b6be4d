import ./samples { plan, scope, sold }

fn bikes() -> Ledger {
  var budget = Budget.new()
  budget.add(scope(1, "Bikes"), plan(2, 200))
  budget.add(scope(1, "Bikes/Road"), plan(1, 300))
  budget.add(scope(1, "Bikes/Cargo"), plan(0, 0))
  Ledger.new(budget)
}

// Each entry's product, plan, unplanned revenue and actual revenue.
fn summary(ledger: Ledger) -> List<Text> {
  ledger.entries().map(entry => {
    "{entry.scope.product} {entry.bridge.plan} {entry.bridge.unplanned} {entry.bridge.actual}"
  })
}

test "a line with no sales is still reported" {
  expect summary(bikes()) == ["Bikes 200 0 0", "Bikes/Road 300 0 0"]
}

test "a sale counts against its most specific line, and not a wider one too" {
  var ledger = bikes()
  ledger.post(scope(1, "Bikes/Road/Aero"), sold(1, 280, 280))
  ledger.post(scope(1, "Bikes/Road/Climb"), sold(1, 10, 10))
  ledger.post(scope(1, "Bikes/Kids"), sold(1, 90, 90))
  expect summary(ledger) == ["Bikes 200 0 90", "Bikes/Road 300 0 290"]
}

test "a sale with no line, or a line of zero, is unplanned" {
  var ledger = bikes()
  ledger.post(scope(1, "Socks"), sold(1, 5, 6))
  ledger.post(scope(1, "Bikes/Cargo/Long"), sold(1, 700, 700))
  expect summary(ledger)[2..] == ["Socks 0 6 6", "Bikes/Cargo/Long 0 700 700"]
}
