// Reads the office's list of customers, which is CSV with a header row.
import csv
import ./fields { Field, field_count }
import ./sheet

// There's a cell for each Field, in order, just as the office typed it.
pub data Customer { line: Size, cells: [Text; field_count], ignored_cells: List<Text> = [] }

// `ignored_columns` has names, as the report gives them. `ignored_titles` has them as typed, and
// goes with each customer's `ignored_cells`.
pub data CustomerList {
  customers: List<Customer>,
  ignored_columns: List<Text>,
  ignored_titles: List<Text> = [],
}

pub data HeldAsCustomers {}

HeldAsCustomers is Shown {
  fn text(self) -> LogLine {
    "CUSTOMERS has HELD's columns list_line and list_id, so give it with --fixes and the original list"
  }
}

// The title is as it was typed.
pub data MisnamedStreet2 { title: Text }

MisnamedStreet2 is Shown {
  fn text(self) -> LogLine {
    "the column {@title} would be left out of the addresses, so name it street2"
  }
}

fn reads_as_street2(title: Str) -> Bool {
  counted = title.bytes.filter(byte => byte.is_letter() or byte.is_digit())
  counted.equals_no_case_ascii(Field.street2.name)
}

fn field_names(is_required: Bool) -> List<Text> {
  Field.all.filter(field => field.is_required == is_required).map(field => Text(field.name))
}

// The ignored columns may be most of a list, so their titles and cells are kept only on request.
pub fn parse(text: Str, keep_ignored: Bool = false) -> CustomerList {
  var reader = csv.reader(text, ',')
  names = sheet.read_header(
    edit reader,
    text,
    required: field_names(is_required: true),
    optional: field_names(is_required: false),
  )

  if names.has("list_line") and names.has("list_id") { fail HeldAsCustomers {} }
  if not names.has(Field.street2.name) {
    for title in reader.row {
      if reads_as_street2(title) { fail MisnamedStreet2 { title } }
    }
  }

  columns = sheet.field_columns(names)
  var kept_columns = List<Size>()
  for column, name in names {
    if keep_ignored and Field.from_name(name) is none { kept_columns.push(column) }
  }

  ignored_titles = kept_columns.map(column => reader.row[column])
  var customers = List<Customer>()
  while sheet.next_row(edit reader, text, names.size, sheet.is_header) {
    customers.push(Customer {
      line: reader.line,
      cells: sheet.field_cells(reader.row, columns),
      ignored_cells: kept_columns.map(column => reader.row[column]),
    })
  }

  CustomerList {
    customers,
    ignored_columns: names.filter(name => Field.from_name(name) is none),
    ignored_titles,
  }
}
