// Reads the office's list of customers, which is CSV with a header row.
import csv
import ./fields { Field, field_count }
import ./sheet

// There's a cell for each Field, in order, just as the office typed it.
pub data Customer { line: Size, cells: [Text; field_count] }

pub data CustomerList { customers: List<Customer>, ignored_columns: List<Text> }

fn field_names(is_required: Bool) -> List<Text> {
  Field.all.filter(field => field.is_required == is_required).map(field => Text(field.name))
}

pub fn parse(text: Str) -> CustomerList {
  var reader = csv.reader(text, ',')
  names = sheet.read_header(
    edit reader,
    text,
    required: field_names(is_required: true),
    optional: field_names(is_required: false),
  )

  columns = sheet.field_columns(names)
  var customers = List<Customer>()
  while sheet.next_row(edit reader, text, names.size) {
    customers.push(Customer { line: reader.line, cells: sheet.field_cells(reader.row, columns) })
  }

  CustomerList { customers, ignored_columns: names.filter(name => Field.from_name(name) is none) }
}
