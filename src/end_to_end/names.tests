// Renames, and other ways for one product to have two names.
import server/scenarios { CommandResult, run_command, write_file }
import ../main {
  Input, refused, row_names, usual_budget, usual_sales, with_tool, write_budget, write_renames,
  write_sales,
}

test "old names in either file give the same report" with scenarios {
  with_tool(() => {
    write_file("old-budget", Input.budget.with_header(usual_budget.replace("Bikes", "Cycles")))
    write_file(
      "old-sales",
      Input.sales.with_header(usual_sales.replace("Bikes/Road/Aero", "SKU-1")),
    )
    write_renames("Cycles,Bikes\nSKU-1,Cycles/Road/Aero\n")
    expect run_command("old-budget old-sales --renames renames") == run_command("budget sales")
  })
}

test "an accent matches whether it's saved as one character or two" with scenarios {
  spellings = ["Caf\u{e9}", "Cafe\u{301}"]
  with_tool(() => {
    write_budget(usual_budget.replace("Bikes", each(spellings)))
    write_sales(usual_sales.replace("Bikes", each(spellings)))
    expect row_names("budget sales --depth 1")[2..] == ["Caf\u{e9}", "Socks (unplanned)"]
  })
}

test "renames are followed along a chain, and into and out of a family" with scenarios {
  with_tool(() => {
    write_budget("""
      2026-Q1,Cycles,10,1000.00,USD
      2026-Q1,Bikes/Road,10,3000.00,USD
      2026-Q1,Bikes/Cargo,0,0.00,USD
      """)
    write_sales("""
      2026-01-05,SKU-1,8,2320.00,USD
      2026-02-05,Cycles/Kids,13,1300.00,USD
      2026-02-06,Cycles/Trailer,2,500.00,USD
      2026-03-05,Bikes/Cargo/Long,1,700.00,USD
      """)
    write_renames("""
      SKU-1,Cycles/Road/Aero
      Cycles,Bikes
      Cycles/Trailer,Trailers
      Cycles/Kids,Cycles/Kids
      """)
    expect run_command("budget sales --renames renames") == CommandResult {
      stdout: """
        Revenue beat plan by 820.00 USD (20.5%).

        Planned revenue        4,000.00
          Price                  -80.00
          Volume                +200.00
          Product mix           -500.00
          Exchange rate            0.00
          Unplanned products  +1,200.00
        Actual revenue         4,820.00

        Largest causes
          +700.00  Unplanned product  2026-Q1 Bikes/Cargo/Long  sold 1, with no budget
          -600.00  Volume and mix     2026-Q1 Bikes/Road        sold 8, planned 10 (volume -400.00, mix -200.00)
          +500.00  Unplanned product  2026-Q1 Trailers          sold 2, with no budget
          +300.00  Volume and mix     2026-Q1 Bikes             sold 13, planned 10 (volume +600.00, mix -300.00)
           -80.00  Price              2026-Q1 Bikes/Road        3.3% below the planned price

                                      Plan   Price   Volume      Mix  Exchange  Unplanned    Actual      Gap
        Total                     4,000.00  -80.00   200.00  -500.00      0.00   1,200.00  4,820.00   820.00
          2026-Q1                 4,000.00  -80.00   200.00  -500.00      0.00   1,200.00  4,820.00   820.00
            Bikes                 4,000.00  -80.00   200.00  -500.00      0.00     700.00  4,320.00   320.00
              Other Bikes         1,000.00    0.00   600.00  -300.00      0.00       0.00  1,300.00   300.00
              Cargo                   0.00    0.00     0.00     0.00      0.00     700.00    700.00   700.00
                Long (unplanned)      0.00    0.00     0.00     0.00      0.00     700.00    700.00   700.00
              Road                3,000.00  -80.00  -400.00  -200.00      0.00       0.00  2,320.00  -680.00
            Trailers (unplanned)      0.00    0.00     0.00     0.00      0.00     500.00    500.00   500.00

        """,
    }
  })
}

test "a family that's renamed into itself is a loop" with scenarios {
  with_tool(() => {
    write_budget("2026-Q1,Bikes,10,1000.00,USD")
    write_sales("2026-01-05,Bikes/Kids,10,1000.00,USD")
    write_renames("""
      Bells,Chimes
      Pumps,Pumps/Classic
      """)
    expect run_command("budget sales --renames renames")
      == refused(1, "renames: line 3: the renames of Pumps loop back to Pumps")
  })
}

test "two budget rows that only meet after renaming are refused" with scenarios {
  with_tool(() => {
    write_budget("""
      2026-Q1,Bikes,10,1000.00,USD
      2026-Q1,Cycles,5,400.00,USD
      """)
    write_sales("2026-01-05,Bikes/Kids,10,1000.00,USD")
    write_renames("Cycles,Bikes")
    expect run_command("budget sales --renames renames")
      == refused(1, "budget: line 3: line 2 already budgets Bikes in 2026-Q1")
  })
}

test "a negative budget row is refused for that, even if its name runs into a loop" with scenarios {
  with_tool(() => {
    write_renames("A,B\nB/x,A/y")
    write_budget("2026-Q1,A/x,-1,1,USD")
    expect run_command("budget sales --renames renames")
      == refused(1, "budget: line 2: a budget's units and revenue can't be negative")
    write_budget("2026-Q1,A/x,1,1,USD")
    expect run_command("budget sales --renames renames")
      == refused(1, "budget: line 2: the renames of A/x loop back to A")
  })
}
