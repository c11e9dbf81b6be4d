// The report with --thousands, and that it still adds up. Its causes are in thousands_causes.tests.
import server/scenarios { CommandResult, run_command }
import ../main {
  csv_rows, refused, usual_sales, with_tool, write_budget, write_prices, write_rates, write_sales,
}

test "--thousands rounds the walk, the causes and the table, but not the headline" with scenarios {
  with_tool(() => {
    write_budget("""
      2026-Q1,Bikes,1000,1200000.00,USD
      2026-Q1,Scooters,1000,400000.00,USD
      """)
    write_sales("""
      2026-01-12,Bikes/Road,900,1076040.00,USD
      2026-02-20,Scooters/Zip,1050,427030.00,USD
      2026-03-23,Helmets,150,8980.00,USD
      """)
    expect run_command("budget sales --thousands") == CommandResult {
      stdout: """
        Revenue missed plan by 87,950.00 USD (5.5%).
        Amounts below are in thousands of USD.

        Planned revenue       1,600
          Price                  +3
          Volume                -40
          Product mix           -60
          Exchange rate           0
          Unplanned products     +9
        Actual revenue        1,512

        Largest causes
          -120  Volume and mix     2026-Q1 Bikes     sold 900, planned 1,000 (volume -80, mix -40)
           +20  Volume and mix     2026-Q1 Scooters  sold 1,050, planned 1,000 (volume +40, mix -20)
            +9  Unplanned product  2026-Q1 Helmets   sold 150, with no budget
            +7  Price              2026-Q1 Scooters  1.7% above the planned price
            -4  Price              2026-Q1 Bikes     0.4% below the planned price

                                  Plan  Price  Volume  Mix  Exchange  Unplanned  Actual   Gap
        Total                    1,600      3     -40  -60         0          9   1,512   -88
          2026-Q1                1,600      3     -40  -60         0          9   1,512   -88
            Bikes                1,200     -4     -80  -40         0          0   1,076  -124
            Helmets (unplanned)      0      0       0    0         0          9       9     9
            Scooters               400      7      40  -20         0          0     427    27

        """,
    }
  })
}

test "the note on thousands comes last, and names the report's currency" with scenarios {
  with_tool(() => {
    write_budget("""
      2026-Q1,Bikes/Road,100,200000.00,EUR
      2026-Q1,Bikes/City,100,125000.00,USD
      2026-Q2,Bikes/Road,10,20010.00,EUR
      """)
    write_sales("""
      2026-01-12,Bikes/Road/Aero,20,53020.00,EUR
      2026-02-20,Bikes/Road/Climb,70,105000.00,EUR
      2026-03-09,Bikes/City/Folding,100,125000.00,USD
      """)
    write_prices("""
      2026-Q1,Bikes/Road/Aero,3000,EUR
      2026-Q1,Bikes/Road/Climb,1500,EUR
      """)
    write_rates("2026-Q1,USD,0.8,0.7761")
    expect run_command("budget sales --thousands --prices prices --rates rates --currency EUR")
      == CommandResult {
        stdout: """
          Revenue missed plan by 64,977.50 EUR (20.3%).
          Nothing was sold in 2026-Q2. --quarter chooses the quarters to report on.
          Sales with no item price: 1. The first is on line 4: Bikes/City/Folding in USD.
          Amounts below are in thousands of EUR.

          Planned revenue       320
            Price                -7
            Volume              -35
            Product mix         -20
            Exchange rate        -3
            Unplanned products    0
          Actual revenue        255

          Largest causes
            -20  Volume and mix  2026-Q2 Bikes/Road  sold 0, planned 10 (volume -20, mix 0)
            -20  Volume and mix  2026-Q1 Bikes/Road  sold 90, planned 100 (volume -15, mix -5)
            -15  Item mix        2026-Q1 Bikes/Road  items 8.3% cheaper than planned
             -7  Price           2026-Q1 Bikes/Road  4.2% below the planned price, including -7 on Bikes/Road/Aero
             -3  Exchange rate   2026-Q1 Bikes/City  3.0% below the plan's rates

                      Plan  Price  Volume  Mix  Exchange  Unplanned  Actual  Gap
          Total        320     -7     -35  -20        -3          0     255  -65
            2026-Q1    300     -7     -15  -20        -3          0     255  -45
              Bikes    300     -7     -15  -20        -3          0     255  -45
                City   100      0       0    0        -3          0      97   -3
                Road   200     -7     -15  -20         0          0     158  -42
            2026-Q2     20      0     -20    0         0          0       0  -20
              Bikes     20      0     -20    0         0          0       0  -20
                Road    20      0     -20    0         0          0       0  -20

          """,
      }
  })
}

test "half a thousand rounds away from zero" with scenarios {
  with_tool(() => {
    write_budget("2026-Q1,Bikes,5,2500.00,USD")
    write_sales("2026-01-12,Bikes/Kids,5,2500.00,USD")
    expect run_command("budget sales --thousands") == CommandResult {
      stdout: """
        Revenue met plan exactly, at 2,500.00 USD.
        Amounts below are in thousands of USD.

        Planned revenue       3
          Price               0
          Volume              0
          Product mix         0
          Exchange rate       0
          Unplanned products  0
        Actual revenue        3

                   Plan  Price  Volume  Mix  Exchange  Unplanned  Actual  Gap
        Total         3      0       0    0         0          0       3    0
          2026-Q1     3      0       0    0         0          0       3    0
            Bikes     3      0       0    0         0          0       3    0

        """,
    }
  })
}

test "--thousands works with --quarter, --depth and --top" with scenarios {
  with_tool(() => {
    write_budget("""
      2026-Q1,Bikes/Road,100,150400.00,USD
      2026-Q2,Bikes/Road,2000,3000000.00,USD
      2026-Q2,Bikes/City,2000,1000000.00,USD
      """)
    write_sales("""
      2026-01-12,Bikes/Road/Aero,90,131700.00,USD
      2026-04-14,Bikes/Road/Aero,1200,1775025.00,USD
      2026-05-20,Bikes/City/Folding,2100,1060990.00,USD
      """)
    expect run_command("budget sales --thousands --quarter 2026-Q2 --depth 1 --top 1")
      == CommandResult {
        stdout: """
          Revenue missed plan by 1,163,985.00 USD (29.1%).
          Amounts below are in thousands of USD.

          Planned revenue       4,000
            Price                 -14
            Volume               -700
            Product mix          -450
            Exchange rate           0
            Unplanned products      0
          Actual revenue        2,836

          Largest causes
            -1,200  Volume and mix  2026-Q2 Bikes/Road  sold 1,200, planned 2,000 (volume -800, mix -400)
               +36  3 other causes

                      Plan  Price  Volume   Mix  Exchange  Unplanned  Actual     Gap
          Total      4,000    -14    -700  -450         0          0   2,836  -1,164
            2026-Q2  4,000    -14    -700  -450         0          0   2,836  -1,164
              Bikes  4,000    -14    -700  -450         0          0   2,836  -1,164

          """,
      }
  })
}

test "--csv has thousands without separators, and no note" with scenarios {
  with_tool(() => {
    write_budget("""
      2026-Q1,Bikes/Road,1000,1000000.00,USD
      2026-Q1,Bikes/City,500,500000.00,USD
      """)
    write_sales("""
      2026-01-12,Bikes/Road/Aero,1250,1258040.00,USD
      2026-02-20,Bikes/City/Folding,510,511970.00,USD
      2026-03-23,Helmets,100,6010.00,USD
      """)
    expect run_command("budget sales --thousands --csv") == CommandResult {
      stdout: """
        kind,quarter,product,plan,price,volume,mix,exchange,unplanned,actual,gap
        total,,,1500,10,260,0,0,6,1776,276
        quarter,2026-Q1,,1500,10,260,0,0,6,1776,276
        family,2026-Q1,Bikes,1500,10,260,0,0,0,1770,270
        line,2026-Q1,Bikes/City,500,2,10,0,0,0,512,12
        line,2026-Q1,Bikes/Road,1000,8,250,0,0,0,1258,258
        unplanned,2026-Q1,Helmets,0,0,0,0,0,6,6,6

        """,
    }
  })
}

test "--thousands refuses the same input, and nothing more" with scenarios {
  with_tool(() => {
    write_sales("{usual_sales}\n2026-01-05,Bikes,9000000000000000,1,USD")
    expect run_command("budget sales --thousands") == refused(1, "a figure is too large to report")
    huge = ["A", "B", "C"].map(name => "2026-01-05,{name},1,92233720368547758.07,USD\n").join("")
    write_sales(huge)
    expect csv_rows("budget sales --thousands --csv")[1]
      == "total,,,4,0,-4,0,0,276701161105643,276701161105643,276701161105639"
  })
}

test "in thousands, figures give way so that the rows, the columns and the causes add up"
    with scenarios {
  with_tool(() => {
    planned = "2026-Q1,Bells,1,1400,USD\n2026-Q1,Pumps,1,1400,USD\n"
    write_budget(planned)
    sold =
      "2026-01-05,Bells/Big,1,4850,USD\n2026-01-05,Pumps,1,1400,USD\n2026-01-05,Tape,1,300,USD\n"
    write_sales(sold)
    write_prices("2026-Q1,Bells/Big,1400,USD\n")
    expect run_command("budget sales --prices prices --thousands --top 1") == CommandResult {
      stdout: """
        Revenue beat plan by 3,750.00 USD (133.9%).
        Amounts below are in thousands of USD.

        Planned revenue        3
          Price               +4
          Volume               0
          Product mix          0
          Exchange rate        0
          Unplanned products   0
        Actual revenue         7

        Largest causes
          +4  Price          2026-Q1 Bells  246.4% above the planned price, including +4 on Bells/Big
           0  1 other cause

                              Plan  Price  Volume  Mix  Exchange  Unplanned  Actual  Gap
        Total                    3      4       0    0         0          0       7    4
          2026-Q1                3      4       0    0         0          0       7    4
            Bells                1      4       0    0         0          0       5    4
            Pumps                2      0       0    0         0          0       2    0
            Tape (unplanned)     0      0       0    0         0          0       0    0

        """,
    }
  })
}

test "in thousands, price and mix keep their signs when only some lines have item prices"
    with scenarios {
  var planned = "", sold = "", listed = ""
  for at in 0..10 {
    (unlisted, price) = if at < 2 { (10_600, 9400) } else { (9600, 10_400) }
    planned.add("2026-Q1,A{at},1,10000.00,USD\n2026-Q1,B{at},1,10000.00,USD\n")
    sold.add("2026-01-05,A{at},1,{unlisted}.00,USD\n2026-01-05,B{at}/x,1,{price}.00,USD\n")
    listed.add("2026-Q1,B{at}/x,{price},USD\n")
  }

  with_tool(() => {
    write_budget(planned)
    write_sales(sold)
    write_prices(listed)
    expect run_command("budget sales --prices prices --thousands --depth 0 --top 0")
      == CommandResult {
        stdout: """
          Revenue met plan exactly, at 200,000.00 USD.
          Amounts below are in thousands of USD.

          Planned revenue       200
            Price                -2
            Volume                0
            Product mix          +2
            Exchange rate         0
            Unplanned products    0
          Actual revenue        200

                     Plan  Price  Volume  Mix  Exchange  Unplanned  Actual  Gap
          Total       200     -2       0    2         0          0     200    0
            2026-Q1   200     -2       0    2         0          0     200    0

          """,
      }
  })
}
