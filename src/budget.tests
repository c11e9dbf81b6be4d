import ./samples { plan, scope }

fn bikes() -> Budget {
  var budget = Budget.new()
  budget.add(scope(1, "Bikes/Road"), plan(1, 300))
  budget.add(scope(1, "Bikes"), plan(2, 200))
  budget.add(scope(2, "Bikes"), plan(4, 400))
  budget
}

test "a sale is covered by the most specific line in its own quarter" {
  expect bikes().covering_line(scope(1, "Bikes/Road/Aero")) == scope(1, "Bikes/Road")
  expect bikes().covering_line(scope(1, "Bikes/Road")) == scope(1, "Bikes/Road")
  expect bikes().covering_line(scope(1, "Bikes/Kids")) == scope(1, "Bikes")
  expect bikes().covering_line(scope(2, "Bikes/Road/Aero")) == scope(2, "Bikes")
  expect bikes().covering_line(scope(3, "Bikes/Road/Aero")) is none
}

test "a name that only begins like a family's isn't in it" {
  expect bikes().covering_line(scope(1, "Bikes/Roadster")) == scope(1, "Bikes")
  expect bikes().covering_line(scope(1, "Bikeshed")) is none
}

expect bikes().total(scope(1, "Bikes").quarter) == plan(3, 500)
