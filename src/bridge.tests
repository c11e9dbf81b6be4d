import ./samples { listed, plan, sold }

test "a line's gap is divided into four effects" {
  // The plan was 10 at 300, in a quarter whose average is 200. It sold 8 at 290.
  expect Bridge.of_line(plan(10, 3000), plan(20, 4000), sold(8, 2320, 2300))
    == Bridge { plan: 3000, price: -80, volume: -400, mix: -200, exchange: -20, actual: 2300 }
}

test "swapping dear goods for cheap ones is all mix" {
  dear = plan(10, 3000)
  cheap = plan(10, 1000)
  quarter = dear.plus(cheap)
  both = Bridge.of_line(dear, quarter, sold(5, 1500, 1500))
    .plus(Bridge.of_line(cheap, quarter, sold(15, 1500, 1500)))
  expect both == Bridge { plan: 4000, mix: -1000, actual: 3000 }
}

test "a rebate with no units is a price effect" {
  expect Bridge.of_line(plan(3, 100), plan(3, 100), sold(0, -7, -7))
    == Bridge { plan: 100, price: -7, volume: -100, actual: -7 }
}

test "a quarter's only line has no mix, however its price rounds" (
  planned: u8,
  cents: u16,
  units: i16,
) {
  line = plan(Int(planned) + 1, cents)
  expect Bridge.of_line(line, line, sold(units, 0, 0)).mix == 0
}

test "a shift to cheaper items is mix, and only a discount on them is price" {
  expect Bridge.of_line(plan(10, 3000), plan(10, 3000), listed(10, 2350, 2400))
    == Bridge { plan: 3000, price: -50, mix: -600, item_mix: -600, actual: 2350 }
}

test "the sales with and without an item price are valued together, and rounded once" {
  // A third of a cent at the line's price, and 0.4 at an item's, would each round to nothing.
  item = Sold { ..listed(1, 1, 0), at_item_prices: money.value_at(1, 0.004, 1) }
  expect Bridge.of_line(plan(3, 1), plan(3, 1), item.plus(sold(1, 0, 0))).price == 0
}

expect Bridge.of_unplanned(sold(2, 90, 100)) == Bridge { unplanned: 100, actual: 100 }
