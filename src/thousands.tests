import ./model
import ./samples { scope }

// `dollars` has the plan, price, volume, mix, exchange and unplanned revenue.
fn entry(quarter: Int, path: Str, dollars: [Int], item_mix: Int = 0) -> Entry {
  bridge = Bridge.restated(column => (dollars.get(Int(column)) else 0) * 100, item_mix * 100)
  Entry { scope: scope(quarter, path), planned_units: 1, sold_units: 1, has_sales: true, bridge }
}

// Each line's columns in thousands, when all are in one quarter.
fn rounded(lines: [List<Int>]) -> List<Text> {
  entries = List.filled_by(lines.size, at => entry(1, "P{at}", lines[at]))
  round(entries).map(one => {
    Column.all.map(column => money.text(one.shown.get(column), :thousands)).join(" ")
  })
}

test "the nearest thousands are kept if they add up" {
  expect rounded([[2500, -490, 0, 0, 1490], [1010, 20]]) == ["3 0 0 0 1 0 4", "1 0 0 0 0 0 1"]
}

test "an effect gives way, so that a row adds up" {
  expect rounded([[10_000, 340, 0, 0, 460]]) == ["10 0 0 0 1 0 11"]
}

test "a line gives way, so that the lines add up to their total" {
  expect rounded([[1340], [1460]]) == ["1 0 0 0 0 0 1", "2 0 0 0 0 0 2"]
}

test "the walk keeps its nearest thousands if a line can give way instead" {
  expect rounded([[0, 220, 0, 0, -220], [0, 300, 0, 0, -300]])
    == ["0 0 0 0 0 0 0", "0 1 0 0 -1 0 0"]
}

test "the walk's price and mix go last with item prices too" {
  entries = [entry(1, "A", [0, 220, 0, -220], -220), entry(1, "B", [0, 300, 0, -300], -300)]
  total = report.build(round(entries)).bridge
  expect (total.price / 100_000, total.mix / 100_000) == (1, -1)
}

test "a gap that rounding alone makes visible goes to an effect that isn't zero" {
  expect rounded([[1499, 0, 0, 0, 1]]) == ["1 0 0 0 1 0 2"]
}

test "volume and mix that cancel out still do, since they aren't listed as a cause" {
  expect rounded([[10_400, 100, 450, -450]]) == ["10 1 0 0 0 0 11"]
}

test "halves that round apart move an effect by a whole thousand" {
  expect rounded([[500, 0, -1000]]) == ["1 0 -2 0 0 0 -1"]
}

test "the errors of many small lines don't pile up" {
  entries = List.filled_by(500, at => entry(at % 4 + 1, "F{at % 7}/P{at}", [1400, 400, -300, 0, 7]))
  total = report.build(round(entries)).bridge
  expect Column.all.map(column => total.get(column) / 100_000) == [700, 200, -150, 0, 4, 0, 754]
}

test "a product's effect is rounded by itself, but never past its line's figure" {
  expect round_item_effect(-160_000, -360_000, -300_000) == -200_000
  expect round_item_effect(each(-360_000, -355_000), -360_000, -300_000) == -300_000
  expect round_item_effect(-370_000, -360_000, -300_000) == -400_000
  expect round_item_effect(-345_000, -340_000, -400_000) == -400_000
}

// Quarters of a thousand make zeros, ties and whole thousands common.
type Quarters = Int where -6 <= it <= 6
data Amount { quarters: Quarters, dollars: i8? }

// Lines that are alike all round the same way, so their errors would pile up in the totals.
type Copies = Int where 0 <= it <= 8

data Line {
  is_later: Bool,
  name: model.Name,
  amounts: [Amount; 6],
  item_mix: Amount,
  is_at_item_prices: Bool,
  copies: Copies,
}

fn Amount.value(self) -> Int { @quarters * 250 + (@dollars else 0) }

fn entries_of(lines: [Line], has_item_prices: Bool) -> List<Entry> {
  var entries = Map<Scope, Entry>()
  for line in lines {
    var dollars = line.amounts.map(amount => amount.value())
    dollars[0] = dollars[0].abs()
    shift = if line.is_at_item_prices { dollars[1] } else { line.item_mix.value() }
    item_mix = if has_item_prices { shift } else { 0 }
    dollars[1] -= item_mix
    dollars[3] += item_mix
    for at in 0..=line.copies {
      path = if at == 0 { Text(line.name.path) } else { "{line.name.path}/{at}" }
      one = entry(if line.is_later { 2 } else { 1 }, path, dollars, item_mix)
      entries[one.scope] = one
    }
  }

  entries.values()
}

fn bridges_of(entries: [ShownEntry]) -> List<Bridge> {
  var bridges = List<Bridge>()
  report.build(entries).each(none, (row, _) => bridges.push(row.bridge))
  bridges
}

test "every row is rounded up or down, and the walk's ends to the nearest" (lines: List<Line>) {
  entries = entries_of(lines, has_item_prices: each(true, false))
  exact = bridges_of(shown_entry.in_cents(entries))
  shown = bridges_of(round(entries))
  expect shown[0].plan == nearest_thousand(exact[0].plan)
  expect shown[0].actual == nearest_thousand(exact[0].actual)

  halves_round_apart = exact[0].plan % 100_000 == 50_000 and exact[0].actual % 100_000 == -50_000
  most = if halves_round_apart { 100_000 } else { 99_999 }
  for at, bridge in shown {
    for column in Column.all {
      expect bridge.get(column) % 100_000 == 0
      expect (bridge.get(column) - exact[at].get(column)).abs() <= most
    }

    expect (bridge.gap() - exact[at].gap()).abs() < 200_000
  }
}

fn causes_of(bridge: Bridge) -> List<Cents> {
  line_mix = bridge.mix - bridge.item_mix
  [bridge.price, bridge.volume + line_mix, bridge.volume, line_mix, bridge.item_mix]
    + [bridge.mix, bridge.exchange, bridge.unplanned]
}

test "a line's effects stay within a thousand, and keep their signs" (lines: List<Line>) {
  entries = entries_of(lines, each(true, false))
  for at, one in round(entries) {
    exact = causes_of(entries[at].bridge)
    for kind, cents in causes_of(one.shown) {
      expect (cents - exact[kind]).abs() <= 100_000
      expect cents == 0 or cents.sign() == exact[kind].sign()
    }
  }
}

// Price and mix are 5,000 each. Without item prices the lines are alike, and the last ten round up.
test "price and mix stay near their amounts, even where another column must round the other way" {
  entries = List.filled_by(20, at => {
    item_mix = if at < 10 { 0 } else { 500 }
    entry(1, "P{at.zero_pad(2)}", [1000, 500 - item_mix, 0, item_mix], item_mix)
  })

  total = report.build(round(entries)).bridge
  expect (total.price / 100_000, total.mix / 100_000) == (5, 5)
}

test "price and mix don't drift apart over 600 lines, half of which sold at their item prices" {
  entries = List.filled_by(600, at => {
    change = if at < 100 { 520 } else if at < 300 { -480 } else if at < 400 { -520 } else { 480 }
    item_mix = if at < 300 { 0 } else { change }
    entry(1, "L{at}", [10_000, change - item_mix, -2000, item_mix], item_mix)
  })

  total = report.build(round(entries)).bridge
  expect (total.price / 100_000, total.mix / 100_000) == (-44, 44)
}
