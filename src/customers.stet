// Reads the office's list of customers, which is CSV with a header row.
import csv
import ./fields { Field, field_count }

// There's a cell for each Field, in order, just as the office typed it.
pub data Customer { line: Size, cells: [Text; field_count] }

pub data CustomerList { customers: List<Customer>, ignored_columns: List<Text> }

pub data MissingColumn { field: Field }

MissingColumn is Shown {
  fn text(self) -> LogLine { "the header has no column named {@field.name}" }
}

pub fn parse(text: Str) -> CustomerList {
  var reader = csv.named_reader(text, ',')
  reader.rename_columns(name => name.trim().lower_ascii())
  for field in Field.all {
    if field.is_required and not reader.names.has(field.name) { fail MissingColumn { field } }
  }

  ignored_columns = reader.names.filter(name => Field.from_name(name) is none)
  var customers = List<Customer>()
  while reader.next() {
    var cells: [Text; field_count] = [""; field_count]
    for i, field in Field.all {
      if reader.get(field.name) is some(cell) { cells[i] = cell }
    }

    customers.push(Customer { line: reader.line, cells })
  }

  CustomerList { customers, ignored_columns }
}
