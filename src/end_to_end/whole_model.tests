// Compares all that's printed with the plain model, on generated books.
import server/scenarios { CommandResult, run_command }
import ../main {
  Depth, command_for, csv_rows, refused, squeezed_lines, whole_number, with_tool, write_books,
}
import ../model { Books, Day, Leaf, Row }
import ../text_model

fn without_first_unpriced(output: Str) -> List<Text> {
  output.lines().map(line => Text(line.cut_text(" The first is on line ").0))
}

test "matches a plain model, in whatever order the rows come" (generated: Books) with scenarios {
  renames = if each(true, false) {
    model.usual_renames + generated.renames
  } else {
    generated.renames
  }

  books = Books { ..generated, renames }.allowed()
  command = command_for(books)
  rows = books.rows([])
  with_tool(() => {
    write_books(books)
    expect csv_rows("{command} --csv")[1..] == rows.map(row => row.csv_text())

    in_order = run_command(command)
    expect in_order == CommandResult { stdout: text_model.report(rows, books, 5, none) }

    // Only which sale is the first with no item price can depend on the order.
    backward = books.reversed()
    write_books(backward)
    reordered = run_command(command)
    expect reordered
      == CommandResult { stdout: text_model.report(backward.rows([]), backward, 5, none) }
    expect without_first_unpriced(reordered.stdout) == without_first_unpriced(in_order.stdout)
  })
}

test "matches a plain model when many sales have item prices" (generated: Books) with scenarios {
  books = generated.crowded().allowed()
  with_tool(() => {
    write_books(books)
    expect run_command("{command_for(books)} --top 99")
      == CommandResult { stdout: text_model.report(books.rows([]), books, 99, none) }
  })
}

test "matches a plain model with any options" (
  generated: Books,
  top: u8,
  depth: Depth?,
  days: List<Day>,
) with scenarios {
  books = generated.allowed()
  quarters = days.first_items(2).map(day => Text(day.quarter))
  var command = "{command_for(books)} --top {top}"
  if depth is some(levels) { command.add(" --depth {levels}") }
  for quarter in quarters { command.add(" --quarter {quarter}") }

  rows = books.rows(quarters)
  with_tool(() => {
    write_books(books)
    if quarters.first_where(quarter => not rows.any(row => row.quarter == quarter)) is some(empty) {
      expect run_command(command) == refused(1, "{empty} has no budget and no sales")
      return
    }

    expect run_command(command)
      == CommandResult { stdout: text_model.report(rows, books, top, depth) }
    expect csv_rows("{command} --csv")[1..]
      == rows.filter(row => row.is_shown(depth)).map(row => row.csv_text())
  })
}

// There's more than one right way to round. So the model takes each line's figures from the
// program, and works out the rest of the report from those.
fn rows_in_thousands(rows: [Row], command: Str) -> List<Row> {
  printed = csv_rows("{command} --csv")
  causes = squeezed_lines("{command} --top 999")
  var shown = List<Row>()
  for row in reverse rows {
    leaves = if row.kind == "total" {
      shown.filter(one => one.level == 1).flat_map(one => one.leaves)
    } else {
      row.leaves.map(leaf => {
        place = "{leaf.kind},{row.quarter},{leaf.path},"
        cells =
          printed.first_where(line => line.starts_with(place)) else panic("each leaf has a row")
        item_mix =
          causes.first_where(line => "{line} ".contains(" Item mix {row.quarter} {leaf.path} "))
        Leaf {
          ..leaf,
          figures: cells.split(',').list()[3..10].map(cell => whole_number(cell)),
          item_mix: item_mix.map(line => whole_number(line.cut(' ').0)) else 0,
        }
      })
    }

    shown.insert(0, Row { ..row, leaves })
  }

  shown
}

fn adds_up(figures: [Int]) -> Bool {
  figures[..6].sum() == figures[6] and figures[1..6].sum() == figures[7]
}

fn to_nearest(figures: [Int]) -> List<Int> { figures.map(cents => model.nearest(cents, 100_000)) }

fn adds_up_to_nearest(row: Row) -> Bool {
  leaves = row.leaves.map(leaf => Leaf { ..leaf, figures: to_nearest(leaf.figures) })
  nearest = to_nearest(row.figures())
  adds_up(nearest) and Row { ..row, leaves }.figures() == nearest
}

test "in thousands, matches a plain model and keeps the report's rules" (
  generated: Books,
  top: u8,
  depth: Depth?,
  is_crowded: Bool,
) with scenarios {
  books = (if is_crowded { generated.enlarged().crowded() } else { generated.enlarged() }).allowed()
  rows = books.rows([])
  command = "{command_for(books)} --thousands"
  options = "--top {top}{depth.map(levels => " --depth {levels}") else ""}"
  with_tool(() => {
    write_books(books)
    shown = rows_in_thousands(rows, command)
    expect run_command("{command} {options}")
      == CommandResult { stdout: text_model.report(rows, books, top, depth, shown) }

    // The order of the files' rows doesn't change how a figure is rounded.
    write_books(books.reversed())
    expect csv_rows("{command} {options} --csv")[1..]
      == shown
        .filter(row => row.is_shown(depth))
        .map(
          row => "{row.kind},{row.quarter},{row.path},{row.figures().map(count => "{count}").join(",")}"
        )

    for column in [0, 6] {
      expect shown[0].figures()[column] == to_nearest(rows[0].figures())[column]
    }

    can_be_nearest = rows.all(row => adds_up_to_nearest(row))
    for at, row in rows {
      exact = row.figures()
      figures = shown[at].figures()
      expect adds_up(figures)
      if can_be_nearest { expect figures == to_nearest(exact) }
      for column in 0..7 {
        expect (figures[column] * 100_000 - exact[column]).abs() <= 100_000
        if row.leaves.all(leaf => leaf.figures[column] == 0 and leaf.item_mix == 0) {
          expect figures[column] == 0
        }
      }
    }
  })
}
