// Writes the nested table for a spreadsheet.
import csv
import printf
import ./bridge { Column }
import ./money { Scale }
import ./report { Row, Subject }

// The cells for the row's kind, quarter and product.
fn subject_cells(subject: Subject) -> List<Text> {
  match subject {
    :total => ["total", "", ""]
    :quarter(quarter) => ["quarter", "{quarter}", ""]
    :family(scope) => ["family", "{scope.quarter}", "{scope.product}"]
    :line(scope) => ["line", "{scope.quarter}", "{scope.product}"]
    :unplanned(scope) => ["unplanned", "{scope.quarter}", "{scope.product}"]
  }
}

pub fn render(top: Row, product_levels: Size?, scale: Scale) -> Text {
  var writer = csv.Writer.for_people(',', [:general, :general, :words], line_ending: :lf)
  for name in ["kind", "quarter", "product"] { writer.write_cell(name) }
  for column in Column.all { writer.write_cell(column.name) }
  writer.write_cell("gap")
  writer.end_row()

  top.each(product_levels, (row, _) => {
    for cell in subject_cells(row.subject) { writer.write_cell(printf.replace_control_chars(cell)) }
    for column in Column.all {
      writer.write_cell(money.plain_text(row.bridge.get(column), scale))
    }

    writer.write_cell(money.plain_text(row.bridge.gap(), scale))
    writer.end_row()
  })

  writer.take_text()
}
