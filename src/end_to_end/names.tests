// Different names for one product.
import server/scenarios { run_command, write_file }
import ../main {
  Input, row_names, usual_budget, usual_sales, with_tool, write_budget, write_renames, write_sales,
}

test "old names in either file give the same report" with scenarios {
  with_tool(() => {
    write_file("old-budget", Input.budget.with_header(usual_budget.replace("Bikes", "Cycles")))
    write_file(
      "old-sales",
      Input.sales.with_header(usual_sales.replace("Bikes/Road/Aero", "SKU-1")),
    )
    write_renames("Cycles,Bikes\nSKU-1,Cycles/Road/Aero\n")
    expect run_command("old-budget old-sales --renames renames") == run_command("budget sales")
  })
}

test "an accent matches whether it's saved as one character or two" with scenarios {
  spellings = ["Caf\u{e9}", "Cafe\u{301}"]
  with_tool(() => {
    write_budget(usual_budget.replace("Bikes", each(spellings)))
    write_sales(usual_sales.replace("Bikes", each(spellings)))
    expect row_names("budget sales --depth 1")[2..] == ["Caf\u{e9}", "Socks (unplanned)"]
  })
}
