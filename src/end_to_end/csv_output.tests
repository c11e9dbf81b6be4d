// The table that --csv prints.
import server/scenarios { CommandResult, run_command, write_file }
import ../main { csv_rows, usual_sales, with_tool, write_sales }

test "--csv prints the table for a spreadsheet" with scenarios {
  with_tool(() => {
    expect csv_rows("budget sales --csv --depth 1") == [
      "kind,quarter,product,plan,price,volume,mix,exchange,unplanned,actual,gap",
      "total,,,4000.00,-70.00,-400.00,-600.00,0.00,25.00,2955.00,-1045.00",
      "quarter,2026-Q1,,4000.00,-70.00,-400.00,-600.00,0.00,25.00,2955.00,-1045.00",
      "family,2026-Q1,Bikes,4000.00,-70.00,-400.00,-600.00,0.00,0.00,2930.00,-1070.00",
      "unplanned,2026-Q1,Socks,0.00,0.00,0.00,0.00,0.00,25.00,25.00,25.00",
    ]
  })
}

test "a product's name can't run as a formula or drive the terminal" with scenarios {
  with_tool(() => {
    write_sales("{usual_sales}\n2026-01-05,=1+1,1,900,USD\n2026-01-05,\u{1b}[2J,1,900,USD")
    expect csv_rows("budget sales --csv").any(row => row.contains(",'=1+1,"))
    expect not run_command("budget sales").stdout.contains("\u{1b}")
    expect not run_command("budget sales --csv").stdout.contains("\u{1b}")
  })
}

test "a name that a spreadsheet would change gets an apostrophe" with scenarios {
  with_tool(() => {
    header = "\u{feff}Product,Owner, Revenue ,UNITS,Quarter,Currency\r\n"
    write_file("budget", "{header}\"Bikes, used / Road\",North,200,2,2026-Q1,usd\r\n,,,,,\r\n")
    write_sales("""
      2026-01-05,"Bikes, used/Road",3,330.00,USD
      2026-01-06,007,1,5.00,USD
      2026-01-07,=1+1,1,2.00,USD
      """)
    expect run_command("budget sales --csv") == CommandResult {
      stdout: """
        kind,quarter,product,plan,price,volume,mix,exchange,unplanned,actual,gap
        total,,,200.00,30.00,100.00,0.00,0.00,7.00,337.00,137.00
        quarter,2026-Q1,,200.00,30.00,100.00,0.00,0.00,7.00,337.00,137.00
        unplanned,2026-Q1,"'007","0.00","0.00","0.00","0.00","0.00","5.00","5.00","5.00"
        unplanned,2026-Q1,"'=1+1","0.00","0.00","0.00","0.00","0.00","2.00","2.00","2.00"
        family,2026-Q1,"Bikes, used",200.00,30.00,100.00,0.00,0.00,0.00,330.00,130.00
        line,2026-Q1,"Bikes, used/Road",200.00,30.00,100.00,0.00,0.00,0.00,330.00,130.00

        """,
    }
  })
}
