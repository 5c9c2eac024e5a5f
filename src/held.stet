// Writes HELD, a CSV of the customers who are held back, for the office to correct.
import csv
import ./customers { Customer, WholeList }
import ./exporting { Export }
import ./fields { Field, cleaned }
import ./held_columns { own_titles }
import ./layout { Hold, can_be_sent, is_held_back }
import ./marks { marked }
import ./report
import ./sheet { byte_order_mark }

// A customer before and after any correction, and the reason if they're still held back.
data Row { listed: read Customer, current: read Customer, hold: Hold? }

fn rows(listed: [Customer], current: [Customer], export: Export) -> List<Row> {
  proved require current.size == listed.size and export.is_for(current)

  // There's a row for just those whom the list alone would hold back, in order.
  claim are_rows_for(result, listed, current, listed.size)

  var found = List<Row>()
  for index, customer in listed {
    invariant are_rows_for(found, listed, current, index)

    if not is_held_back(customer.cells) { continue }
    hold: Hold? = if export.outcomes[index] is :held(reason) { reason } else { none }
    found.push(Row { listed: customer, current: current[index], hold })
  }

  found
}

spec fn are_rows_for(found: [Row], listed: [Customer], current: [Customer], count: Int) -> Bool {
  require 0 <= count <= listed.size == current.size

  held_back = range_list(0, count).filter(index => not can_be_sent(listed[index].cells))
  found.size == held_back.size and every i, row in found {
    row.listed == listed[held_back[i]]
      and row.current == current[held_back[i]]
      and (row.hold is none) == can_be_sent(row.current.cells)
  }
}

fn cell_for(typed: Str) -> Text { marked(cleaned(typed)) }

// `current` is the list with any corrections.
pub fn text(list: WholeList, current: [Customer], export: Export) -> Text {
  proved require current.size == list.customers.size and export.is_for(current)

  // An ignored column is left out if it would be read back as one of HELD's own.
  var titles = own_titles()
  var shown_columns = List<Size>()
  for column, title in list.ignored_titles {
    if not titles.has(cleaned(title).lower_ascii()) { shown_columns.push(column) }
  }

  titles.append(shown_columns.map(column => cell_for(list.ignored_titles[column])))
  var writer = csv.Writer.for_programs(',', line_ending: :lf)
  writer.write_row(titles)
  for row in rows(list.customers, current, export) {
    writer.write_cell("{row.listed.line}")
    writer.write_cell(cell_for(row.listed.cells[Int(Field.id)]))
    writer.write_cell(if row.hold is some(hold) { report.explain(hold) } else { "" })
    for cell in row.current.cells { writer.write_cell(cell_for(cell)) }
    for column in shown_columns {
      writer.write_cell(cell_for(row.listed.ignored_cells[column]))
    }

    writer.end_row()
  }

  byte_order_mark + writer.take_text()
}
