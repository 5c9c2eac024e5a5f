// Reads FIXES, the office's corrections to the customers who were held back.
import csv
import ./customers { Customer, WholeList }
import ./fields { Field, cleaned, field_count, value_of }
import ./held_columns { HeldColumn, key_names }
import ./layout { can_be_sent, is_held_back }
import ./marks { is_marked_form_of, looks_marked_spec, marked, without_mark }
import ./sheet { Header }

// A row of FIXES as it was typed, with any marks.
data TypedRow { list_line: Text, list_id: Text, cells: [Text; field_count] }

// A correction that has been accepted. Its cells have no marks, and replace the customer's. It
// keeps its row's list_line and list_id, by which the claims say whom it may correct.
pub data Fix { list_line: Text, list_id: Text, cells: [Text; field_count] }

// Each correction, by the position in CUSTOMERS of the customer whom it names.
pub type Fixes = Map<Size, Fix>

pub table Fault | message: LogLine {
  no_customer   | "has a list_line on which no customer begins"
  wrong_id      | "has a list_id that isn't the id of the customer at its list_line"
  not_held_back | "names a customer who isn't held back"
  repeated      | "names the same customer as an earlier row"
}

// The line is the one in FIXES on which the row begins.
pub data BadFix { line: Size, fault: Fault }

BadFix is Shown {
  fn text(self) -> LogLine { "the row that begins on line {@line} {@fault.message}" }
}

// The row has this customer's line and id, and they would be held back without it.
pub spec fn may_correct(fix: Fix, customer: Customer) -> Bool {
  id = value_of(customer.cells[0])
  value_of(fix.list_line).parse_digits(10) == customer.line
    and (value_of(fix.list_id) == id or is_marked_form_of(value_of(fix.list_id), id))
    and not can_be_sent(customer.cells)
}

pub spec fn may_all_correct(fixes: Fixes, listed: [Customer]) -> Bool {
  every index, fix in fixes { index < listed.size and may_correct(fix, listed[index]) }
}

// What a cell of FIXES stands for depends on that cell alone.
spec fn stands_for(typed: Str, cell: Str) -> Bool {
  if looks_marked_spec(value_of(typed)) {
    value_of(typed).bytes == ['\''] + cell.bytes
  } else {
    cell == typed
  }
}

// `listed` is in order of line.
fn find_customer(listed: [Customer], list_line: Str) -> Size? {
  line = try cleaned(list_line).parse_digits(10)
  index = listed.partition_point(customer => customer.line < line)
  if listed.get(index)?.line == line { index } else { none }
}

fn without_marks(take cells: [Text; field_count]) -> [Text; field_count] {
  claim every i, cell in result { stands_for((old cells)[i], cell) }

  for edit cell in cells {
    if without_mark(cleaned(cell)) is some(value) { cell = value }
  }

  cells
}

// Fails with a Fault if the row is refused.
fn add_fix(edit fixes: Fixes, take row: TypedRow, listed: [Customer]) {
  // No row takes the place of an earlier one.
  claim every index, earlier in old fixes { fixes.get(index) == earlier }
  claim if succeeds { fixes.size == (old fixes).size + 1 }

  // A correction is its row's cells less their marks, whatever its list_id and CUSTOMERS have.
  claim every index, added in fixes {
    (old fixes).has(index) or every i, cell in added.cells { stands_for((old row).cells[i], cell) }
  }

  index = find_customer(listed, row.list_line) else fail Fault.no_customer
  cells = listed[index].cells
  id = cleaned(cells[Int(Field.id)])
  list_id = cleaned(row.list_id)
  if list_id != id and list_id != marked(id) { fail Fault.wrong_id }
  if not is_held_back(cells) { fail Fault.not_held_back }
  if fixes.has(index) { fail Fault.repeated }
  fixes[index] = Fix {
    list_line: row.list_line,
    list_id: row.list_id,
    cells: without_marks(row.cells),
  }
}

// A row with all five required names is a second header, but HELD has to be accepted, and may have
// such a row. Say that a customer has "id" in an ignored column, and four of their fields are
// corrected to "name", "street", "city" and "postcode". Neither CUSTOMERS nor FIXES has all five on
// one row, but the next HELD does. So a name that the customer has in CUSTOMERS doesn't count.
//
// The other cells count once they're cleaned. Otherwise "id" with a control byte after it would be
// accepted here, and then refused when it came back from the next HELD as "id".
fn is_second_header(row: [Text], line_column: Size, listed: [Customer]) -> Bool {
  values = row.map(cell => cleaned(cell))
  if not sheet.is_header(values) { return false }

  list_line = row.get(line_column) else return true
  index = find_customer(listed, list_line) else return true
  had = Set.of((listed[index].cells[..] + listed[index].ignored_cells).map(cell => cleaned(cell)))
  sheet.is_header(values.map(value => if had.has(value) { Text("") } else { value }))
}

fn column_of(header: Header, column: HeldColumn) -> Size {
  header.column_of(column.name) else panic("the header has every required column")
}

// Each row is judged as it's read, so the first bad one is named, whatever is wrong with it.
fn read_rows(edit reader: csv.Reader, text: Str, listed: [Customer]) -> Fixes {
  claim if succeeds { may_all_correct(result, listed) }

  required = key_names() + Field.all.map(field => Text(field.name))
  header = sheet.read_header(edit reader, text, required)
  line_column = column_of(header, :list_line)
  id_column = column_of(header, :list_id)
  columns = header.field_columns()
  var fixes = Map<Size, Fix>()
  while sheet.next_row(
    edit reader,
    text,
    header.titles.size,
    row => is_second_header(row, line_column, listed),
  ) {
    invariant may_all_correct(fixes, listed)

    typed = TypedRow {
      list_line: reader.row[line_column],
      list_id: reader.row[id_column],
      cells: sheet.field_cells(reader.row, columns),
    }

    add_fix(edit fixes, typed, listed) catch fault { fail BadFix { line: reader.line, fault } }
  }

  fixes
}

// The list's ignored cells are needed to tell a row of HELD from a second header.
pub fn parse(text: Str, list: WholeList) -> Fixes {
  claim if succeeds { may_all_correct(result, list.customers) }

  var reader = csv.reader(text, ',')
  read_rows(edit reader, text, list.customers) catch csv.ParseError(malformed) {
    // The library gives the line of the fault, which may be further down the row.
    fail csv.ParseError { ..malformed, line: reader.line }
  }
}

// Every customer, and how many of them had a field changed.
pub data Corrected { customers: List<Customer>, count: Size }

// Only the named customers change, and only in their eight fields.
pub spec fn is_corrected(customers: [Customer], listed: [Customer], fixes: Fixes) -> Bool {
  customers.size == listed.size and every index, customer in listed {
    customers[index]
      == if fixes.get(index) is some(fix) {
        Customer { ..customer, cells: fix.cells }
      } else {
        customer
      }
  }
}

pub fn apply(fixes: Fixes, listed: [Customer]) -> Corrected {
  claim is_corrected(result.customers, listed, fixes)

  var customers = copy listed
  for index in 0..listed.size {
    if fixes.get(index) is some(fix) { customers[index].cells = fix.cells }
  }

  count = fixes.count((index, fix) => changes_a_value(fix, listed[index]))
  Corrected { customers, count }
}

fn changes_a_value(fix: Fix, customer: Customer) -> Bool {
  fix.cells.map(cell => cleaned(cell)) != customer.cells.map(cell => cleaned(cell))
}
