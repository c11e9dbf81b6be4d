// Sales in other currencies: the rates that they need, the exchange effect and its percentage.
import server/scenarios { CommandResult, run_command }
import ../main {
  command_for, csv_rows, refused, squeezed_lines, usual_sales, with_tool, write_books, write_budget,
  write_prices, write_rates, write_sales,
}
import ../model { Books, Quote }

test "a report in another currency needs rates for the dollar" with scenarios {
  with_tool(() => {
    expect run_command("budget sales --currency EUR")
      == refused(1, "budget: line 2: --rates has no plan rate from USD to EUR for 2026-Q1")
    write_rates("2026-Q1,USD,0.5,0.6\n")
    lines = squeezed_lines("budget sales --currency EUR --rates rates")
    expect lines.has("Total 2,000.00 -35.00 -200.00 -300.00 293.00 15.00 1,773.00 -227.00")
  })
}

test "a sale is refused, and not guessed at, if it lacks either rate" with scenarios {
  with_tool(() => {
    write_sales("{usual_sales}\n2026-01-05,Bikes,1,5,EUR")
    write_rates("2026-Q1,EUR,,2\n2026-Q2,EUR,1,2\n")
    expect run_command("budget sales --rates rates")
      == refused(1, "sales: line 5: --rates has no plan rate from EUR to USD for 2026-Q1")
    write_rates("2026-Q1,EUR,2,\n2026-02,EUR,,2\n")
    expect run_command("budget sales --rates rates")
      == refused(1, "sales: line 5: --rates has no actual rate from EUR to USD for 2026-01-05")
  })
}

test "a rate that isn't above zero, or is given twice, is refused even outside --quarter"
    with scenarios {
  command = "budget sales --rates rates --quarter 2026-Q1"
  with_tool(() => {
    write_rates("2026-Q2,EUR,{each("0,1", "1,-1")}\n")
    expect run_command(command) == refused(1, "rates: line 2: a rate must be above zero")
    write_rates("2026-Q2,EUR,1,\n2026-Q2,EUR,1,\n")
    expect run_command(command)
      == refused(1, "rates: line 3: EUR already has a plan rate for 2026-Q2")
  })
}

test "rates that stay at the plan's give no row an exchange effect" (generated: Books)
    with scenarios {
  books = generated.allowed()
  planned = books.quotes.filter(quote => quote.span == :plan)
  steady = Books {
    ..books,
    quotes: planned + planned.map(quote => Quote { ..quote, span: :quarter }),
  }

  with_tool(() => {
    write_books(steady)
    rows = csv_rows("{command_for(steady)} --csv")
    column = rows[0].split(',').list().find("exchange") else panic("there's an exchange column")
    for row in rows[1..] { expect row.split(',').get(column) == "0.00" }
  })
}

test "the percentage for Exchange rate is of the foreign sales alone" with scenarios {
  with_tool(() => {
    write_budget("""
      2026-Q1,Bikes,100,120000.00,USD
      2026-Q1,Pumps,100,5000.00,USD
      2026-Q1,Locks,100,3700.00,USD
      """)
    write_sales("""
      2026-01-05,Bikes,90,108000.00,USD
      2026-02-05,Bikes,10,10000.00,EUR
      2026-01-09,Pumps,110,5500.00,USD
      2026-02-09,Pumps,-10,-400.00,GBP
      2026-03-02,Locks,20,600.00,USD
      2026-03-03,Locks,20,500.00,EUR
      2026-03-04,Locks,60,2000.00,GBP
      """)
    write_rates("2026-Q1,EUR,1.20,1.08\n2026-Q1,GBP,1.25,1.35\n")
    expect run_command("budget sales --rates rates") == CommandResult {
      stdout: """
        Revenue missed plan by 1,100.00 USD (0.9%).

        Planned revenue       128,700.00
          Price                     0.00
          Volume                    0.00
          Product mix               0.00
          Exchange rate        -1,100.00
          Unplanned products        0.00
        Actual revenue        127,600.00

        Largest causes
          -1,200.00  Exchange rate  2026-Q1 Bikes  10.0% below the plan's rates
            +140.00  Exchange rate  2026-Q1 Locks  4.5% above the plan's rates
             -40.00  Exchange rate  2026-Q1 Pumps

                         Plan  Price  Volume   Mix   Exchange  Unplanned      Actual        Gap
        Total      128,700.00   0.00    0.00  0.00  -1,100.00       0.00  127,600.00  -1,100.00
          2026-Q1  128,700.00   0.00    0.00  0.00  -1,100.00       0.00  127,600.00  -1,100.00
            Bikes  120,000.00   0.00    0.00  0.00  -1,200.00       0.00  118,800.00  -1,200.00
            Locks    3,700.00   0.00    0.00  0.00     140.00       0.00    3,840.00     140.00
            Pumps    5,000.00   0.00    0.00  0.00     -40.00       0.00    4,960.00     -40.00

        """,
    }
  })
}

// What the report says after the line's name, for each Exchange rate cause.
fn exchange_explanations(command: Str) -> List<Text> {
  run_command(command).stdout.lines().filter_map(line => {
    place = try line.cut_text("Exchange rate  ").1
    Text((try place.cut_text("2026-Q1 Bikes").1).trim())
  })
}

type Move = Int where -99 <= it <= 99 and it != 0
data WholeSale { currency: model.Currency, units: i8, amount: i16, has_item_price: Bool }

test "if every rate moved alike, that's the percentage, whatever else the line sold" (
  home: model.Currency,
  move: Move,
  sales: List<WholeSale>,
) with scenarios {
  rates = model.Currency.all
    .filter(currency => currency != home)
    .map(currency => "2026-Q1,{currency.code},2,{model.dollars(200 + 2 * move)}\n")
  prices = model.Currency.all.map(currency => "2026-Q1,Bikes/x,7,{currency.code}\n")
  sold = sales.map(sale => {
    name = if sale.has_item_price { "Bikes/x" } else { "Bikes" }
    "2026-01-05,{name},{sale.units},{sale.amount},{sale.currency.code}\n"
  })

  foreign = sales.filter(sale => sale.currency != home).sum(sale => Int(sale.amount))
  words = "{move.abs()}.0% {if move < 0 { "below" } else { "above" }} the plan's rates"
  command = "budget sales --rates rates --prices prices --currency {home.code}"
  with_tool(() => {
    write_budget("2026-Q1,Bikes,10,1000,{home.code}\n")
    write_sales(sold.join(""))
    write_prices(prices.join(""))
    write_rates(rates.join(""))
    explanations = exchange_explanations("{command}{each("", " --thousands")}")
    expect explanations == if foreign > 0 { [words] } else if foreign < 0 { [""] } else { [] }
  })
}

test "foreign sales are summed before they're rounded, even at a plan rate of 1" with scenarios {
  with_tool(() => {
    write_rates("2026-Q1,JPY,0.004,0.008\n2026-Q1,EUR,1,1\n")
    yen = "2026-01-05,Bikes,1,1,JPY\n"
    write_sales("{usual_sales}\n{yen.repeat(5)}2026-01-05,Bikes,1,0.06,EUR")
    expect exchange_explanations("budget sales --rates rates --top 9")
      == ["25.0% above the plan's rates"]

    // These come to less than half a cent at the plan's rate.
    write_sales("{usual_sales}\n{yen}")
    expect exchange_explanations("budget sales --rates rates --top 9") == [""]
  })
}

test "a sale takes its day's rate, or else its month's, or else its quarter's" with scenarios {
  with_tool(() => {
    write_budget("""
      2026-Q1,Bikes,10,1200.00,USD
      2026-Q1,Bikes,30,3000.00,EUR
      """)
    write_sales("""
      2026-01-15,Bikes/Kids,10,1000.00,EUR
      2026-03-08,Bikes/Kids,10,1000.00,EUR
      2026-03-09,Bikes/Kids,10,1000.00,EUR
      2026-03-09,Bikes/Kids,10,1150.00,USD
      """)
    write_rates("""
      2026-03-09,EUR,,1.00
      2026-Q1,EUR,1.20,1.25
      2026-03,EUR,,1.10
      """)
    expect run_command("budget sales --rates rates") == CommandResult {
      stdout: """
        Revenue missed plan by 300.00 USD (6.3%).

        Planned revenue       4,800.00
          Price                 -50.00
          Volume                  0.00
          Product mix             0.00
          Exchange rate        -250.00
          Unplanned products      0.00
        Actual revenue        4,500.00

        Largest causes
          -250.00  Exchange rate  2026-Q1 Bikes  6.9% below the plan's rates
           -50.00  Price          2026-Q1 Bikes  1.0% below the planned price

                       Plan   Price  Volume   Mix  Exchange  Unplanned    Actual      Gap
        Total      4,800.00  -50.00    0.00  0.00   -250.00       0.00  4,500.00  -300.00
          2026-Q1  4,800.00  -50.00    0.00  0.00   -250.00       0.00  4,500.00  -300.00
            Bikes  4,800.00  -50.00    0.00  0.00   -250.00       0.00  4,500.00  -300.00

        """,
    }
  })
}

test "an actual rate of zero is refused, though no sale needs it" with scenarios {
  with_tool(() => {
    write_budget("2026-Q1,Bikes,10,1000.00,USD")
    write_sales("2026-01-05,Bikes/Kids,10,1000.00,USD")
    write_rates("""
      2026-Q1,EUR,1.10,1.05
      2026-Q2,EUR,1.10,0
      """)
    expect run_command("budget sales --rates rates --quarter 2026-Q1")
      == refused(1, "rates: line 3: a rate must be above zero")
  })
}
