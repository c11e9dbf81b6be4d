// The list of causes with --thousands: their order, the other causes and the line for rounding.
import server/scenarios { CommandResult, run_command }
import ../main { whole_number, with_tool, write_budget, write_sales }
import ../model

test "causes that show as 0 are still listed, in their exact order" with scenarios {
  with_tool(() => {
    write_budget("""
      2026-Q1,Bells,1000,10000.00,USD
      2026-Q1,Pumps,500,20000.00,USD
      """)
    write_sales("""
      2026-01-12,Bells,1000,9970.00,USD
      2026-02-20,Pumps,500,20080.00,USD
      2026-03-23,Stickers,12.5,50.00,USD
      """)
    expect run_command("budget sales --thousands") == CommandResult {
      stdout: """
        Revenue beat plan by 100.00 USD (0.3%).
        Amounts below are in thousands of USD.

        Planned revenue       30
          Price                0
          Volume               0
          Product mix          0
          Exchange rate        0
          Unplanned products   0
        Actual revenue        30

        Largest causes
          0  Price              2026-Q1 Pumps     0.4% above the planned price
          0  Unplanned product  2026-Q1 Stickers  sold 12.5, with no budget
          0  Price              2026-Q1 Bells     0.3% below the planned price

                                  Plan  Price  Volume  Mix  Exchange  Unplanned  Actual  Gap
        Total                       30      0       0    0         0          0      30    0
          2026-Q1                   30      0       0    0         0          0      30    0
            Bells                   10      0       0    0         0          0      10    0
            Pumps                   20      0       0    0         0          0      20    0
            Stickers (unplanned)     0      0       0    0         0          0       0    0

        """,
    }
  })
}

// Four lines are 1,520.00 over their plan, and four are 490.00 over.
fn write_eight_lines() {
  var planned = "", sold = ""
  for at, name in ["Bags", "Bells", "Lamps", "Locks", "Pumps", "Racks", "Seats", "Tires"] {
    planned.add("2026-Q1,{name},10,10000.00,USD\n")
    sold.add("2026-01-05,{name},10,{if at < 4 { "11520.00" } else { "10490.00" }},USD\n")
  }

  write_budget(planned)
  write_sales(sold)
}

test "in thousands, what the other causes can't take goes on a line for rounding" with scenarios {
  with_tool(() => {
    write_eight_lines()
    expect run_command("budget sales --thousands --top 4 --depth 0") == CommandResult {
      stdout: """
        Revenue beat plan by 8,040.00 USD (10.1%).
        Amounts below are in thousands of USD.

        Planned revenue       80
          Price               +8
          Volume               0
          Product mix          0
          Exchange rate        0
          Unplanned products   0
        Actual revenue        88

        Largest causes
          +2  Price           2026-Q1 Bags   15.2% above the planned price
          +2  Price           2026-Q1 Bells  15.2% above the planned price
          +2  Price           2026-Q1 Lamps  15.2% above the planned price
          +2  Price           2026-Q1 Locks  15.2% above the planned price
          +2  4 other causes
          -2  Rounding

                   Plan  Price  Volume  Mix  Exchange  Unplanned  Actual  Gap
        Total        80      8       0    0         0          0      88    8
          2026-Q1    80      8       0    0         0          0      88    8

        """,
    }
  })
}

test "in thousands, the other causes take what's left if it's under a thousand out" with scenarios {
  with_tool(() => {
    write_eight_lines()
    expect run_command("budget sales --thousands --top 1 --depth 0").stdout.split_text("\n\n")[2]
      == """
        Largest causes
          +2  Price           2026-Q1 Bags  15.2% above the planned price
          +6  7 other causes
        """
  })
}

// The amount and the title of each line in the list of causes.
fn listed_causes(command: Str) -> List<(Text, Text)> {
  section = run_command(command).stdout.split_text("\n\n")[2]
  section.lines()[1..].map(line => {
    cells = line.trim().split_text("  ")
    (Text(cells[0]), Text(cells[1]))
  })
}

// A run of lines that are all the same number of twenties off their plan, and so round alike.
type RunLength = Int where 1 <= it <= 12
data Run { twenties: i8, length: RunLength }

test "in thousands, each listed cause is near its amount in cents, and they add up to the gap" (
  runs: List<Run>,
  named: u8,
) with scenarios {
  changes = List.filled(4, 1520)
    + runs.first_items(5).flat_map(run => List.filled(run.length, Int(run.twenties) * 20))
  var planned = "", sold = ""
  for at, change in changes {
    planned.add("2026-Q1,L{at},1,10000,USD\n")
    sold.add("2026-01-05,L{at},1,{10_000 + change},USD\n")
  }

  command = "budget sales --top {Int(named) % changes.size + 1}"
  with_tool(() => {
    write_budget(planned)
    write_sales(sold)
    exact = listed_causes(command)
    shown = listed_causes("{command} --thousands")
    for at, (amount, title) in exact {
      expect shown[at].1 == title
      cents = whole_number(amount.replace(".", ""))
      expect (whole_number(shown[at].0) * 100_000 - cents).abs() < 100_000
    }

    expect shown[exact.size..].map(line => line.1) is [] | ["Rounding"]
    expect shown.sum(line => whole_number(line.0))
      == model.nearest(changes.size * 10_000 + changes.sum(), 1000) - changes.size * 10
  })
}
