// Settles a total and its parts, and returns all their errors with the total's first. The errors
// here are in dollars.
fn settled(total: (Int, Freedom), parts: [(Int, Freedom)]) -> List<Int> {
  var figures: List<Figure> = [Figure { from: 0, to: 1, error: total.0 * 100, freedom: total.1 }]
  for (error, freedom) in parts {
    figures.push(Figure { from: 1, to: 0, error: error * 100, freedom })
  }

  settle(figures, 2).map(figure => figure.error / 100)
}

expect error_limits()
  == [54_999, 59_999, 64_999, 69_999, 74_999, 79_999, 84_999, 89_999, 94_999, 99_999]

test "figures that add up are left alone" {
  expect settled((-10, :usual), [(490, :usual), (-500, :usual)]) == [-10, 490, -500]
}

test "the figure that's nearest a half moves" {
  expect settled((200, :usual), [(-340, :usual), (-460, :usual)]) == [200, -340, 540]
  expect settled((480, :usual), [(-300, :usual), (-220, :usual)]) == [-520, -300, -220]
}

test "a figure that moves last waits for the others, and a fixed one never moves" {
  expect settled((480, each(Freedom.last, :fixed)), [(-300, :usual), (-220, :usual)])
    == [480, 700, -220]
  expect settled((480, :last), [(-300, :fixed), (-220, :fixed)]) == [-520, -300, -220]
}

test "a figure goes a whole thousand from its amount only if nothing else will do" {
  expect settled((0, :usual), [(500, :fixed), (500, :fixed)]) == [1000, 500, 500]
  expect settled((0, :usual), [(900, :fixed), (100, :usual)]) == [0, 900, -900]
}

type Sum = Size where it < 6
data Loop { sums: List<Sum>, cents: i32 }

test "any flow is rounded up or down so that it adds up" (loops: List<Loop>) {
  var exact = Map<(Size, Size), Int>()
  for one in loops {
    for at, from in one.sums {
      to = one.sums[(at + 1) % one.sums.size]
      if from != to { exact.get_or_insert((from, to), 0) += Int(one.cents) * 1237 }
    }
  }

  figures = exact.map(((from, to), cents) => Figure {
    from,
    to,
    error: Int(money.nearest_thousand(cents)) - cents,
    freedom: if from == 0 { :last } else { :usual },
  })

  var excess = [0; 6]
  for figure in settle(figures, 6) {
    rounded = exact[(figure.from, figure.to)] + figure.error
    expect rounded % 100_000 == 0 and figure.error.abs() < 100_000
    excess[figure.from] -= rounded
    excess[figure.to] += rounded
  }

  expect excess == [0; 6]
}
