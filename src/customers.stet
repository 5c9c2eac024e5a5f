// Reads the office's list of customers, which is CSV with a header row.
import csv
import ./fields { Field, field_count }
import ./held_columns { HeldColumn, key_names }
import ./sheet { Header, name_of }

// There's a cell for each Field, in order, just as the office typed it. `ignored_cells` may be left
// empty, except in a WholeList.
pub data Customer { line: Size, cells: [Text; field_count], ignored_cells: List<Text> = [] }

// `ignored_titles` are those of the columns that aren't fields, as they were typed.
pub data CustomerList { customers: List<Customer>, ignored_titles: List<Text> }

// A list in which each customer has a cell for each ignored title.
pub type WholeList = CustomerList where has_ignored_cells(it)

pub fn has_ignored_cells(list: CustomerList) -> Bool {
  list.customers.all(customer => customer.ignored_cells.size == list.ignored_titles.size)
}

pub fn CustomerList.ignored_names(self) -> List<Text> {
  @ignored_titles.map(title => name_of(title))
}

pub data HeldAsCustomers {}

HeldAsCustomers is Shown {
  fn text(self) -> LogLine {
    (line, id) = (HeldColumn.list_line.name, HeldColumn.list_id.name)
    "CUSTOMERS has HELD's columns {line} and {id}, so give it with --fixes and the original list"
  }
}

// The title is as it was typed.
pub data MisnamedStreet2 { title: Text }

MisnamedStreet2 is Shown {
  fn text(self) -> LogLine {
    "the column {@title} would be left out of the addresses, so name it street2"
  }
}

fn reads_as_street2(title: Str) -> Bool {
  counted = title.bytes.filter(byte => byte.is_letter() or byte.is_digit())
  counted.equals_no_case_ascii(Field.street2.name)
}

fn field_names(is_required: Bool) -> List<Text> {
  Field.all.filter(field => field.is_required == is_required).map(field => Text(field.name))
}

// Beyond the rules for any CSV, a list can't be a HELD, or lose its flat numbers to a misspelling.
fn read_header(edit reader: csv.Reader, text: Str) -> Header {
  header = sheet.read_header(
    edit reader,
    text,
    required: field_names(is_required: true),
    optional: field_names(is_required: false),
  )

  if key_names().all(name => header.has(name)) { fail HeldAsCustomers {} }
  if not header.has(Field.street2.name) {
    for title in header.titles {
      if reads_as_street2(title) { fail MisnamedStreet2 { title } }
    }
  }

  header
}

// The ignored columns may be most of a list, so their cells are kept only on request.
pub fn parse(text: Str, keep_ignored: Bool = false) -> CustomerList {
  claim if succeeds and keep_ignored { has_ignored_cells(result) }

  var reader = csv.reader(text, ',')
  header = read_header(edit reader, text)
  columns = header.field_columns()
  var ignored_columns = List<Size>()
  for column, title in header.titles {
    if Field.from_name(name_of(title)) is none { ignored_columns.push(column) }
  }

  var customers = List<Customer>()
  while sheet.next_row(edit reader, text, header.titles.size, sheet.is_header) {
    invariant if keep_ignored {
      customers.all(customer => customer.ignored_cells.size == ignored_columns.size)
    }

    customers.push(Customer {
      line: reader.line,
      cells: sheet.field_cells(reader.row, columns),
      ignored_cells: if keep_ignored {
        ignored_columns.map(column => reader.row[column])
      } else {
        []
      },
    })
  }

  CustomerList { customers, ignored_titles: ignored_columns.map(column => header.titles[column]) }
}
