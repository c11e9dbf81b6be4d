// Writes the report for a person to read.
import unicode
import ./bridge { Column }
import ./money
import ./report { Row, Subject }

// A family's own entry is nested under the family's row, where it stands for whatever the narrower
// rows beside it don't cover.
fn label(subject: Subject, depth: Size) -> Text {
  match subject {
    :total => "Total"
    :quarter(quarter) => "{quarter}"
    :family(scope) => scope.product.name()
    :line(scope) | :unplanned(scope) => {
      is_remainder = depth > scope.product.path.size + 1
      prefix = if is_remainder { "Other " } else { "" }
      suffix = if subject is :unplanned(_) { " (unplanned)" } else { "" }
      "{prefix}{scope.product.name()}{suffix}"
    }
  }
}

fn nested_table(top: Row) -> Text {
  header: List<Text> = [""]
  var rows: List<List<Text>> = [header + Column.all.map(column => Text(column.heading)) + ["Gap"]]
  top.each((row, depth) => {
    var cells: List<Text> = ["  ".repeat(depth) + label(row.subject, depth)]
    for column in Column.all { cells.push(money.text(row.bridge.get(column))) }
    cells.push(money.text(row.bridge.gap()))
    rows.push(cells)
  })

  alignments = List.filled_by(rows[0].size, at => if at == 0 { unicode.Align.left } else { :right })
  unicode.format_table(rows, alignments)
}

pub fn render(top: Row) -> Text { nested_table(top) }
