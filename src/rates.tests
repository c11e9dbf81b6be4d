const euros = Currency { code: "EUR" }

fn when(text: Str) -> Period { Period.read(text) else panic("a test names a period") }
fn day(text: Str) -> time.Date { time.Date.read(text) else panic("a test names a day") }

test "a sale takes the rate of the shortest period that it's in" {
  var rates = Rates.new(Currency.dollars())
  rates.add_actual(euros, when("2026-02-10"), 1.3)
  rates.add_actual(euros, when("2026-Q1"), 1.1)
  rates.add_actual(euros, when("2026-02"), 1.2)
  expect rates.actual_rate(euros, day("2026-02-10")) == 1.3
  expect rates.actual_rate(euros, day("2026-02-11")) == 1.2
  expect rates.actual_rate(euros, day("2026-03-10")) == 1.1
  expect rates.actual_rate(euros, day("2026-04-01")) fails Refusal {
    reason: "--rates has no actual rate from EUR to USD for 2026-04-01",
  }
}

test "a rate that can't be right is refused" {
  var rates = Rates.new(Currency.dollars())
  expect rates.add_actual(euros, when("2026-Q1"), each(0, -1)) fails Refusal {
    reason: "a rate must be above zero",
  }

  expect rates.add_plan(euros, when("2026-01"), 1.1) fails Refusal {
    reason: "a plan rate must be for a quarter",
  }

  expect rates.add_plan(Currency.dollars(), when("2026-Q1"), 0.9) fails Refusal {
    reason: "the report is in USD, so its rate must be 1. See --currency",
  }
}

test "the report's own currency may be listed, but only at 1" {
  var rates = Rates.new(euros)
  expect rates.add_actual(euros, when("2026-Q1"), each(0.9, 1.1)) fails Refusal {
    reason: "the report is in EUR, so its rate must be 1. See --currency",
  }

  expect rates.add_plan(euros, when("2026-Q1"), 1) succeeds
  expect rates.add_actual(euros, when("2026-Q1"), 1) succeeds
}

test "a period has one rate of each kind" {
  var rates = Rates.new(Currency.dollars())
  rates.add_plan(euros, when("2026-Q1"), 1.1)
  rates.add_actual(euros, when("2026-Q1"), 1.2)
  expect rates.add_plan(euros, when("2026-Q1"), 1.3) fails Refusal {
    reason: "EUR already has a plan rate for 2026-Q1",
  }

  expect rates.add_actual(euros, when("2026-Q1"), 1.3) fails Refusal {
    reason: "EUR already has an actual rate for 2026-Q1",
  }
}

expect Currency.read("eur") == euros
expect Currency.read(each("", "€", "EURO", "E1R")) is none
