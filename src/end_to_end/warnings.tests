// The two warnings, under the headline and on standard error with --csv.
import server/scenarios { CommandResult, run_command }
import ../main {
  Depth, command_for, usual_budget, with_tool, write_books, write_budget, write_prices, write_sales,
}
import ../model { Books, Day, Fact }

test "a quarter with no sales counts as missed, and is pointed out" with scenarios {
  with_tool(() => {
    write_budget("{usual_budget}\n2026-Q3,Bikes,1,100,USD\n2026-Q2,Bikes,1,100,USD")
    expect run_command("budget sales").stdout.lines()[..2] == [
      "Revenue missed plan by 1,245.00 USD (29.6%).",
      "Nothing was sold in 2026-Q2, 2026-Q3. --quarter chooses the quarters to report on.",
    ]
  })
}

test "a quarter whose sales were all returned isn't said to have had none" with scenarios {
  with_tool(() => {
    sales = "2026-01-05,Bikes,1,100,USD\n2026-01-06,Bikes,-1,-100,USD\n"
    write_sales(sales)
    expect run_command("budget sales").stdout.lines()[..2]
      == ["Revenue missed plan by 4,000.00 USD (100.0%).", ""]
  })
}

test "only the budgeted quarters with no row of sales are said to have sold nothing" (
  generated: Books,
) with scenarios {
  kept = generated.allowed()
  returns = kept.sales.map(sale => Fact { ..sale, units: 0 -% sale.units, cents: 0 -% sale.cents })
  books = Books { ..kept, sales: kept.sales + (if each(true, false) { returns } else { [] }) }
  budgeted = Set.of(books.budget.filter(row => row.units > 0).map(row => Text(row.day.quarter)))
  idle = budgeted.keys().filter(quarter => not books.sales.any(sale => sale.day.quarter == quarter))
  with_tool(() => {
    write_books(books)
    lines = run_command(command_for(books)).stdout.lines()
    note = lines.filter(line => not line.starts_with("Sales with no item price: "))[1].cut('.').0
    expect note
      == if idle.is_empty() { "" } else { "Nothing was sold in {idle.sorted().join(", ")}" }
  })
}

test "every sale with no item price is counted, and its name can't drive the terminal"
    with scenarios {
  with_tool(() => {
    write_prices("")
    sale = "2026-01-05,\"Bikes/\u{1b}[2J\nx\",-1,-1,USD\n"
    write_sales("\n{sale.repeat(1204)}")
    note =
      "Sales with no item price: 1,204. The first is on line 3: Bikes/\u{fffd}[2J\u{fffd}x in USD."
    expect run_command("budget sales --prices prices").stdout.lines()[1] == note
    expect run_command("budget sales --prices prices --csv").stderr == "{note}\n"
  })
}

test "--csv writes both warnings to standard error" with scenarios {
  with_tool(() => {
    planned = "2026-Q1,Bikes,10,10000.00,USD\n2026-Q2,Bikes,10,10000.00,USD\n"
    write_budget(planned)
    write_sales("2026-01-05,Bikes/Kids,10,5000.00,USD\n")
    write_prices("2025-Q1,Bikes/Kids,500,USD\n")
    expect run_command("budget sales --prices prices --csv") == CommandResult {
      stdout: """
        kind,quarter,product,plan,price,volume,mix,exchange,unplanned,actual,gap
        total,,,20000.00,"-5000.00","-10000.00","0.00","0.00","0.00","5000.00","-15000.00"
        quarter,2026-Q1,,10000.00,"-5000.00","0.00","0.00","0.00","0.00","5000.00","-5000.00"
        line,2026-Q1,Bikes,10000.00,"-5000.00","0.00","0.00","0.00","0.00","5000.00","-5000.00"
        quarter,2026-Q2,,10000.00,0.00,"-10000.00","0.00","0.00","0.00","0.00","-10000.00"
        line,2026-Q2,Bikes,10000.00,0.00,"-10000.00","0.00","0.00","0.00","0.00","-10000.00"

        """,
      stderr: """
        Nothing was sold in 2026-Q2. --quarter chooses the quarters to report on.
        Sales with no item price: 1. The first is on line 2: Bikes/Kids in USD.

        """,
    }
  })
}

test "--csv warns of all that the text report notes under its headline, apart from thousands" (
  generated: Books,
  is_crowded: Bool,
  day: Day?,
  options: (Bool, Depth),
) with scenarios {
  idle = Fact { day: :next_year, name: :b, units: 1000, cents: 500, currency: generated.home }
  drawn = if is_crowded { generated.crowded() } else { generated }
  books = Books { ..drawn, budget: drawn.budget + [idle] }.allowed()
  var command = "{command_for(books)} --depth {options.1}"
  if options.0 { command.add(" --thousands") }
  if day is some(chosen) { command.add(" --quarter {chosen.quarter}") }
  with_tool(() => {
    write_books(books)
    text = run_command(command)
    opening = text.stdout.cut_text("\n\n").0.lines()
    notes = opening[min(1, opening.size)..].filter(line => not line.starts_with("Amounts below "))
    sheet = run_command("{command} --csv")
    expect sheet.exit_code == text.exit_code
    expect sheet.stderr == text.stderr + notes.map(note => "{note}\n").join("")
  })
}
