// Reads the office's list of customers, which is CSV with a header row.
import csv
import ./fields { Field, field_count }

// There's a cell for each Field, in order, just as the office typed it.
pub data Customer { line: Size, cells: [Text; field_count] }

pub data CustomerList { customers: List<Customer>, ignored_columns: List<Text> }

pub data MissingColumn { field: Field }

MissingColumn is Shown {
  fn text(self) -> LogLine { "the header has no column named {@field.name}" }
}

// The header is read here, because csv.named_reader refuses a repeat even of a name that's ignored.
pub fn parse(text: Str) -> CustomerList {
  var reader = csv.reader(text, ',')
  header = if reader.next() { reader.row } else { [] }
  names = header.map(name => name.trim().lower_ascii())
  if Field.all.any(field => names.count(name => name == field.name) > 1) {
    fail csv.ParseError { line: reader.line, kind: :duplicate_column }
  }

  for field in Field.all {
    if field.is_required and not names.has(field.name) { fail MissingColumn { field } }
  }

  columns = Field.all.map(field => names.find(field.name))
  var customers = List<Customer>()
  while reader.next() {
    if reader.row.size != names.size {
      fail csv.ParseError { line: reader.line, kind: :wrong_cell_count }
    }

    var cells: [Text; field_count] = [""; field_count]
    for i, column in columns {
      if column is some(at) { cells[i] = reader.row[at] }
    }

    customers.push(Customer { line: reader.line, cells })
  }

  CustomerList { customers, ignored_columns: names.filter(name => Field.from_name(name) is none) }
}
