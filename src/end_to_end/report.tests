// The text report in cents, and the options that choose what it shows.
import server/scenarios { CommandResult, run_command }
import ../main {
  refused, row_names, squeezed_lines, usual_budget, usual_sales, with_tool, write_budget,
  write_prices, write_sales,
}

test "the whole report" with scenarios {
  with_tool(() => {
    expect run_command("budget sales") == CommandResult {
      stdout: """
        Revenue missed plan by 1,045.00 USD (26.1%).

        Planned revenue       4,000.00
          Price                 -70.00
          Volume               -400.00
          Product mix          -600.00
          Exchange rate           0.00
          Unplanned products    +25.00
        Actual revenue        2,955.00

        Largest causes
          -1,200.00  Volume and mix     2026-Q1 Bikes/Road  sold 6, planned 10 (volume -800.00, mix -400.00)
            +200.00  Volume and mix     2026-Q1 Bikes       sold 12, planned 10 (volume +400.00, mix -200.00)
            -100.00  Price              2026-Q1 Bikes/Road  5.6% below the planned price
             +30.00  Price              2026-Q1 Bikes       2.5% above the planned price
             +25.00  Unplanned product  2026-Q1 Socks       sold 5, with no budget

                                   Plan    Price   Volume      Mix  Exchange  Unplanned    Actual        Gap
        Total                  4,000.00   -70.00  -400.00  -600.00      0.00      25.00  2,955.00  -1,045.00
          2026-Q1              4,000.00   -70.00  -400.00  -600.00      0.00      25.00  2,955.00  -1,045.00
            Bikes              4,000.00   -70.00  -400.00  -600.00      0.00       0.00  2,930.00  -1,070.00
              Other Bikes      1,000.00    30.00   400.00  -200.00      0.00       0.00  1,230.00     230.00
              Road             3,000.00  -100.00  -800.00  -400.00      0.00       0.00  1,700.00  -1,300.00
            Socks (unplanned)      0.00     0.00     0.00     0.00      0.00      25.00     25.00      25.00

        """,
    }
  })
}

test "the headline says when revenue beat the plan, or met it" with scenarios {
  with_tool(() => {
    write_budget("")
    expect run_command("budget sales").stdout.starts_with("Revenue beat plan by 2,955.00 USD.\n")
    write_sales("")
    expect run_command("budget sales").stdout
      .starts_with("Revenue met plan exactly, at 0.00 USD.\n")
  })
}

test "a cause has no explanation unless its percentage has a base above zero" with scenarios {
  with_tool(() => {
    write_prices("2026-Q1,Bikes/Demo,0,USD\n")
    sales = "2026-01-05,Bikes/Demo,1,7,USD\n2026-01-05,Bikes/Demo,-2,0,USD\n"
    write_sales(sales)
    lines = squeezed_lines("budget sales --prices prices")
    expect lines.has("+100.00 Item mix 2026-Q1 Bikes") and lines.has("+7.00 Price 2026-Q1 Bikes")
  })
}

test "the causes that --top leaves out share a line" with scenarios {
  with_tool(() => {
    expect run_command("budget sales --top 1").stdout.contains("\n    +155.00  4 other causes\n")
    expect not run_command("budget sales --top 0").stdout.contains("causes")
  })
}

test "--depth hides the deeper rows" with scenarios {
  with_tool(() => {
    expect row_names("budget sales --depth 0") == ["Total", "2026-Q1"]
    expect row_names("budget sales --depth 1") == ["Total", "2026-Q1", "Bikes", "Socks (unplanned)"]
  })
}

test "--quarter leaves out other quarters, which then need no rates" with scenarios {
  with_tool(() => {
    expected = run_command("budget sales")
    write_budget("{usual_budget}\n2026-Q2,Bikes,1,100,EUR")
    write_sales("{usual_sales}\n2025-12-31,Bikes,1,100,EUR")
    expect run_command("budget sales --quarter 2026-Q1") == expected
    expect run_command("budget sales --quarter 2026-Q1 --quarter 2027-Q1")
      == refused(1, "2027-Q1 has no budget and no sales")
    expect run_command("budget sales --quarter Q1").exit_code == 2
  })
}

test "each --quarter must have a budget or sales" with scenarios {
  with_tool(() => {
    write_budget("2026-Q1,Bikes,10,1000.00,USD")
    write_sales("2026-01-05,Bikes/Kids,10,1000.00,USD")
    expect run_command("budget sales --quarter 2026-Q1 --quarter 2026-Q3")
      == refused(1, "2026-Q3 has no budget and no sales")
  })
}

test "--csv and --thousands may be given twice" with scenarios {
  flag = each("--csv", "--thousands")
  with_tool(() => {
    once = run_command("budget sales {flag}")
    expect once.exit_code == 0 and run_command("budget sales {flag} {flag}") == once
  })
}
