// The report with --prices: which price a sale takes, and how it divides price from item mix.
import server/scenarios { CommandResult, run_command }
import ../main {
  command_for, csv_rows, refused, usual_sales, with_tool, write_books, write_budget, write_prices,
  write_rates, write_renames, write_sales,
}
import ../model { Books, Fact, Listing, Name }

test "a shift to cheaper items is item mix, and not price" with scenarios {
  with_tool(() => {
    write_budget("2026-Q1,Bikes/Road,100,150000.00,USD")
    write_sales("""
      2026-01-10,Bikes/Road/Aero,20,40000.00,USD
      2026-02-10,Bikes/Road/Climb,80,80000.00,USD
      """)
    write_prices("""
      2026-Q1,Bikes/Road/Aero,2000,USD
      2026-Q1,Bikes/Road/Climb,1000,USD
      """)
    expect run_command("budget sales --prices prices") == CommandResult {
      stdout: """
        Revenue missed plan by 30,000.00 USD (20.0%).

        Planned revenue       150,000.00
          Price                     0.00
          Volume                    0.00
          Product mix         -30,000.00
          Exchange rate             0.00
          Unplanned products        0.00
        Actual revenue        120,000.00

        Largest causes
          -30,000.00  Item mix  2026-Q1 Bikes/Road  items 20.0% cheaper than planned

                          Plan  Price  Volume         Mix  Exchange  Unplanned      Actual         Gap
        Total       150,000.00   0.00    0.00  -30,000.00      0.00       0.00  120,000.00  -30,000.00
          2026-Q1   150,000.00   0.00    0.00  -30,000.00      0.00       0.00  120,000.00  -30,000.00
            Bikes   150,000.00   0.00    0.00  -30,000.00      0.00       0.00  120,000.00  -30,000.00
              Road  150,000.00   0.00    0.00  -30,000.00      0.00       0.00  120,000.00  -30,000.00

        """,
    }
  })
}

test "a sale takes the narrowest price below its line, in its own quarter and currency"
    with scenarios {
  with_tool(() => {
    write_budget("""
      2026-Q1,A,10,1000.00,USD
      2026-Q1,B/Own,10,1000.00,USD
      2026-Q1,C,10,1000.00,USD
      2026-Q1,D,0,0.00,USD
      """)
    write_sales("""
      2026-01-10,A/Big/Red,4,600.00,USD
      2026-01-10,A/Big/Blue,6,780.00,USD
      2026-01-10,B/Own,5,550.00,USD
      2026-01-10,B/Own/x,5,550.00,USD
      2026-01-10,C/x,5,300.00,EUR
      2026-01-10,C/y,5,600.00,USD
      2026-01-10,D/x,1,70.00,USD
      """)
    write_prices("""
      2026-Q1,A/Big,120,USD
      2026-Q1,A/Big/Red,150,USD
      2026-Q1,B,120,USD
      2026-Q1,B/Own,110,USD
      2026-Q1,C/x,120,USD
      2026-Q2,C/y,120,USD
      2026-Q1,D/x,50,USD
      """)
    write_rates("2026-Q1,EUR,2,2")
    expect run_command("budget sales --prices prices --rates rates --csv") == CommandResult {
      stdout: """
        kind,quarter,product,plan,price,volume,mix,exchange,unplanned,actual,gap
        total,,,3000.00,360.00,0.00,320.00,0.00,70.00,3750.00,750.00
        quarter,2026-Q1,,3000.00,360.00,0.00,320.00,0.00,70.00,3750.00,750.00
        line,2026-Q1,A,1000.00,60.00,0.00,320.00,0.00,0.00,1380.00,380.00
        family,2026-Q1,B,1000.00,100.00,0.00,0.00,0.00,0.00,1100.00,100.00
        line,2026-Q1,B/Own,1000.00,100.00,0.00,0.00,0.00,0.00,1100.00,100.00
        line,2026-Q1,C,1000.00,200.00,0.00,0.00,0.00,0.00,1200.00,200.00
        family,2026-Q1,D,0.00,0.00,0.00,0.00,0.00,70.00,70.00,70.00
        unplanned,2026-Q1,D/x,0.00,0.00,0.00,0.00,0.00,70.00,70.00,70.00

        """,
      stderr: "Sales with no item price: 3. The first is on line 5: B/Own/x in USD.\n",
    }
  })
}

test "returns, rebates and free items take their item prices like any sale" with scenarios {
  with_tool(() => {
    write_budget("2026-Q1,Bikes,10,10000.00,USD")
    write_sales("""
      2026-01-10,Bikes/Aero,7,14000.00,USD
      2026-01-20,Bikes/Aero,-1,-2000.00,USD
      2026-01-21,Bikes/Aero,0,-300.00,USD
      2026-02-01,Bikes/Demo,2,0.00,USD
      2026-02-02,Bikes,2,2000.00,USD
      """)
    write_prices("""
      2026-Q1,Bikes/Aero,2000,USD
      2026-Q1,Bikes/Demo,0,USD
      """)
    expect run_command("budget sales --prices prices") == CommandResult {
      stdout: """
        Revenue beat plan by 3,700.00 USD (37.0%).

        Planned revenue       10,000.00
          Price                 -300.00
          Volume                   0.00
          Product mix         +4,000.00
          Exchange rate            0.00
          Unplanned products       0.00
        Actual revenue        13,700.00

        Largest causes
          +4,000.00  Item mix  2026-Q1 Bikes  items 40.0% dearer than planned
            -300.00  Price     2026-Q1 Bikes  2.1% below the planned price, including -300.00 on Bikes/Aero

                        Plan    Price  Volume       Mix  Exchange  Unplanned     Actual       Gap
        Total      10,000.00  -300.00    0.00  4,000.00      0.00       0.00  13,700.00  3,700.00
          2026-Q1  10,000.00  -300.00    0.00  4,000.00      0.00       0.00  13,700.00  3,700.00
            Bikes  10,000.00  -300.00    0.00  4,000.00      0.00       0.00  13,700.00  3,700.00

        """,
    }
  })
}

test "unused and repeated prices change nothing, and ties go by kind and then by name"
    with scenarios {
  with_tool(() => {
    write_budget("2026-Q1,Tea,20,2000.00,USD")
    write_sales("""
      2026-01-10,Tea/Green,10,1150.00,USD
      2026-01-10,Tea/Black,10,1050.00,USD
      2026-04-10,Tea/White,10,950.00,USD
      """)
    write_prices("""
      2026-Q1,Tea/Green,110,USD
      2026-Q1,Tea/Black,100,USD
      2026-Q1,Tea/Black,100.00,USD
      2026-Q1,Tea/Black,15000,JPY
      2026-Q2,Tea/Black,100,USD
      2026-Q2,Tea/Black,110,USD
      """)
    expect run_command("budget sales --prices prices --quarter 2026-Q1") == CommandResult {
      stdout: """
        Revenue beat plan by 200.00 USD (10.0%).

        Planned revenue       2,000.00
          Price                +100.00
          Volume                  0.00
          Product mix          +100.00
          Exchange rate           0.00
          Unplanned products      0.00
        Actual revenue        2,200.00

        Largest causes
          +100.00  Price     2026-Q1 Tea  4.8% above the planned price, including +50.00 on Tea/Black
          +100.00  Item mix  2026-Q1 Tea  items 5.0% dearer than planned

                       Plan   Price  Volume     Mix  Exchange  Unplanned    Actual     Gap
        Total      2,000.00  100.00    0.00  100.00      0.00       0.00  2,200.00  200.00
          2026-Q1  2,000.00  100.00    0.00  100.00      0.00       0.00  2,200.00  200.00
            Tea    2,000.00  100.00    0.00  100.00      0.00       0.00  2,200.00  200.00

        """,
    }
  })
}

test "item prices follow renames and rates, and a missing one is pointed out" with scenarios {
  with_tool(() => {
    write_budget("""
      2026-Q1,Bikes/Road,100,150000.00,USD
      2026-Q1,Bikes/City,200,100000.00,EUR
      2026-Q2,Bikes/Road,10,15000.00,USD
      """)
    write_sales("""
      2026-01-05,Helmets/Lid,10,500.00,USD
      2026-01-10,Bikes/Racing/Aero,30,57000.00,USD
      2026-02-10,Bikes/Road/Climb,50,50500.00,USD
      2026-02-11,Bikes/Racing/Gravel,10,14000.00,USD
      2026-03-01,Bikes/City/Commuter,50,20000.00,EUR
      2026-03-02,Bikes/City/Folding,150,90000.00,EUR
      2026-03-03,Locks,2,40.00,USD
      """)
    write_prices("""
      2026-Q1,Bikes/Road/Aero,2000,USD
      2026-Q1,Bikes/Racing/Climb,1000,USD
      2026-Q1,Bikes/City/Commuter,400,EUR
      2026-Q1,Bikes/City/Folding,600,EUR
      2026-Q1,Helmets/Lid,60,USD
      """)
    write_renames("Bikes/Racing,Bikes/Road")
    write_rates("2026-Q1,EUR,1.10,1.05")
    expect run_command("budget sales --prices prices --renames renames --rates rates --top 9")
      == CommandResult {
        stdout: """
          Revenue missed plan by 37,460.00 USD (13.6%).
          Nothing was sold in 2026-Q2. --quarter chooses the quarters to report on.
          Sales with no item price: 1. The first is on line 5: Bikes/Road/Gravel in USD.

          Planned revenue       275,000.00
            Price                -3,500.00
            Volume              -23,666.67
            Product mix          -5,333.33
            Exchange rate        -5,500.00
            Unplanned products     +540.00
          Actual revenue        237,540.00

          Largest causes
            -15,000.00  Volume and mix     2026-Q1 Bikes/Road   sold 90, planned 100 (volume -8,666.67, mix -6,333.33)
            -15,000.00  Volume and mix     2026-Q2 Bikes/Road   sold 0, planned 10 (volume -15,000.00, mix 0.00)
            +11,000.00  Item mix           2026-Q1 Bikes/City   items 10.0% dearer than planned
            -10,000.00  Item mix           2026-Q1 Bikes/Road   items 7.4% cheaper than planned
             -5,500.00  Exchange rate      2026-Q1 Bikes/City   4.5% below the plan's rates
             -3,500.00  Price              2026-Q1 Bikes/Road   2.8% below the planned price, including -3,000.00 on Bikes/Road/Aero
               +500.00  Unplanned product  2026-Q1 Helmets/Lid  sold 10, with no budget
                +40.00  Unplanned product  2026-Q1 Locks        sold 2, with no budget

                                       Plan      Price      Volume         Mix   Exchange  Unplanned      Actual         Gap
          Total                  275,000.00  -3,500.00  -23,666.67   -5,333.33  -5,500.00     540.00  237,540.00  -37,460.00
            2026-Q1              260,000.00  -3,500.00   -8,666.67   -5,333.33  -5,500.00     540.00  237,540.00  -22,460.00
              Bikes              260,000.00  -3,500.00   -8,666.67   -5,333.33  -5,500.00       0.00  237,000.00  -23,000.00
                City             110,000.00       0.00        0.00   11,000.00  -5,500.00       0.00  115,500.00    5,500.00
                Road             150,000.00  -3,500.00   -8,666.67  -16,333.33       0.00       0.00  121,500.00  -28,500.00
              Helmets                  0.00       0.00        0.00        0.00       0.00     500.00      500.00      500.00
                Lid (unplanned)        0.00       0.00        0.00        0.00       0.00     500.00      500.00      500.00
              Locks (unplanned)        0.00       0.00        0.00        0.00       0.00      40.00       40.00       40.00
            2026-Q2               15,000.00       0.00  -15,000.00        0.00       0.00       0.00        0.00  -15,000.00
              Bikes               15,000.00       0.00  -15,000.00        0.00       0.00       0.00        0.00  -15,000.00
                Road              15,000.00       0.00  -15,000.00        0.00       0.00       0.00        0.00  -15,000.00

          """,
      }
  })
}

test "a line's item value is rounded once" with scenarios {
  with_tool(() => {
    write_budget("2026-Q1,Bolts,3,1.00,USD")
    write_sales("""
      2026-01-10,Bolts/M3,1,0.12,USD
      2026-01-10,Bolts/M4,1,0.12,USD
      2026-01-10,Bolts,1,0.34,USD
      """)
    write_prices("""
      2026-Q1,Bolts/M3,0.1221,USD
      2026-Q1,Bolts/M4,0.1219,USD
      """)
    expect run_command("budget sales --prices prices") == CommandResult {
      stdout: """
        Revenue missed plan by 0.42 USD (42.0%).

        Planned revenue        1.00
          Price                0.00
          Volume               0.00
          Product mix         -0.42
          Exchange rate        0.00
          Unplanned products   0.00
        Actual revenue         0.58

        Largest causes
          -0.42  Item mix  2026-Q1 Bolts  items 42.0% cheaper than planned

                   Plan  Price  Volume    Mix  Exchange  Unplanned  Actual    Gap
        Total      1.00   0.00    0.00  -0.42      0.00       0.00    0.58  -0.42
          2026-Q1  1.00   0.00    0.00  -0.42      0.00       0.00    0.58  -0.42
            Bolts  1.00   0.00    0.00  -0.42      0.00       0.00    0.58  -0.42

        """,
    }
  })
}

test "item values are exact at any size, and only refused if their sum is too large"
    with scenarios {
  with_tool(() => {
    write_prices("2026-Q1,Bikes/x,900000000000000,USD\n")
    sale = "{usual_sales}\n2026-01-05,Bikes/x,90000000000000,1,USD\n"
    write_sales(sale)
    expect run_command("budget sales --prices prices")
      == refused(1, "a figure is too large to report")
    write_sales("{sale}2026-01-06,Bikes/x,-90000000000000,-1,USD\n")
    expect csv_rows("budget sales --prices prices --csv") == csv_rows("budget sales --csv")
  })
}

test "a negative price is refused" with scenarios {
  with_tool(() => {
    write_prices("2026-Q1,Bikes/Road/Aero,2000,USD\n2026-Q1,Bikes/Road/Climb,-0.01,USD")
    expect run_command("budget sales --prices prices")
      == refused(1, "prices: line 3: a price can't be negative")
  })
}

test "two prices that only meet after renaming are refused" with scenarios {
  with_tool(() => {
    write_renames("Bikes/Racing,Bikes/Road")
    write_prices("""
      2026-Q1,Bikes/Road/Aero,2000,USD
      2026-Q1,Bikes/Road/Climb,1000,USD
      2026-Q1,Bikes/Racing/Aero,1900,USD
      """)
    expect run_command("budget sales --prices prices --renames renames")
      == refused(1, "prices: line 4: Bikes/Road/Aero is already priced at 2000 USD in 2026-Q1")
  })
}

// Each row of a command's CSV, with its price and its mix added together.
fn rows_with_price_in_mix(command: Str) -> List<Text> {
  csv_rows(command)[1..].map(row => {
    cells = row.split(',').list()
    both = [4, 6].sum(at => cells[at].replace(".", "").to_int() else panic("it's an amount"))
    "{cells[..4].join(",")} {cells[5]} {both} {cells[7..].join(",")}"
  })
}

test "item prices only move money between price and mix" (generated: Books) with scenarios {
  books = generated.crowded().allowed()
  with_tool(() => {
    write_books(books)
    expect rows_with_price_in_mix("{command_for(books)} --csv")
      == rows_with_price_in_mix("{command_for(Books { ..books, prices: none })} --csv")
  })
}

test "sales at their item prices have no price effect, however the items shifted" (
  generated: Books,
  price_of_x: u16,
  price_of_xy: u16,
) with scenarios {
  sales = generated.sales.map(sale => {
    (name, price) = if sale.cents % 2 == 0 {
      (Name.a_x_1, price_of_x)
    } else {
      (Name.a_xy, price_of_xy)
    }

    units = sale.units % 30
    Fact { ..sale, day: :mid_march, name, units: units * 1000, cents: i32(units) * i32(price) }
  })

  prices = model.Currency.all.flat_map(currency => [
    Listing { day: :new_year, name: :old_x, price: u32(price_of_x) * 100, currency },
    Listing { day: :new_year, name: :a_xy, price: u32(price_of_xy) * 100, currency },
  ])

  books = Books { ..Books { ..generated, budget: [] }.crowded(), sales, prices }.allowed()
  with_tool(() => {
    write_books(books)
    for row in csv_rows("{command_for(books)} --csv")[1..] {
      expect row.split(',').get(4) == "0.00"
    }
  })
}
