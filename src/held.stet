// Writes HELD, a CSV of the customers who are held back, for the office to correct.
import csv
import ./customers { Customer, CustomerList }
import ./exporting { Export }
import ./fields { Field, cleaned }
import ./layout { is_held_back }
import ./report
import ./sheet { byte_order_mark }

// There's a row for everyone whom the list alone would hold back. It shows them as they are in
// `current`, which is the list with any corrections, and is what was exported.
pub fn text(list: CustomerList, current: [Customer], export: Export) -> Text {
  require export.outcomes.size == current.size == list.customers.size

  // An ignored column is left out if it would be read back as one of HELD's own.
  var titles: List<Text> = ["list_line", "list_id", "problem"]
  titles.append(Field.all.map(field => Text(field.name)))
  var shown_columns = List<Size>()
  for column, title in list.ignored_titles {
    if not titles.has(cleaned(title).lower_ascii()) { shown_columns.push(column) }
  }

  titles.append(shown_columns.map(column => cleaned(list.ignored_titles[column])))
  var writer = csv.Writer.for_programs(',', line_ending: :lf)
  writer.write_row(titles)
  for index, customer in list.customers {
    if not is_held_back(customer.cells) { continue }
    problem: Text = if export.outcomes[index] is :held(hold) { report.explain(hold) } else { "" }
    writer.write_cell("{customer.line}")
    writer.write_cell(cleaned(customer.cells[Int(Field.id)]))
    writer.write_cell(problem)
    for cell in current[index].cells { writer.write_cell(cleaned(cell)) }
    for column in shown_columns { writer.write_cell(cleaned(customer.ignored_cells[column])) }
    writer.end_row()
  }

  byte_order_mark + writer.take_text()
}
