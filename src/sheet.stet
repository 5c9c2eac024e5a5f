// The rules for reading a CSV from the office, which has a header and then a customer on each row.
import csv
import ./fields { Field, field_count }

pub const byte_order_mark = "\u{feff}"

pub data MissingColumn { name: Text }

MissingColumn is Shown {
  fn text(self) -> LogLine { "the header has no column named {@name}" }
}

// In both of these, the line is the one on which the row begins.
pub data StrayQuote { line: Size }
pub data SecondHeader { line: Size }

StrayQuote is Shown {
  fn text(self) -> LogLine {
    "the row that begins on line {@line} seems to have swallowed the next (look for a stray quote)"
  }
}

SecondHeader is Shown {
  fn text(self) -> LogLine {
    "the row that begins on line {@line} seems to be a second header (were two lists joined?)"
  }
}

// The titles are as they were typed.
pub data Header { titles: List<Text> }

// Returns the name by which a column is found and reported.
pub fn name_of(title: Str) -> Text { title.trim().lower_ascii() }

pub fn Header.column_of(self, name: Str) -> Size? {
  @titles.find_where(title => name_of(title) == name)
}

pub fn Header.has(self, name: Str) -> Bool { @column_of(name) is not none }

// Returns the column of each Field, if it has one.
pub fn Header.field_columns(self) -> List<Size?> { Field.all.map(field => @column_of(field.name)) }

fn spans_lines(row: [Text]) -> Bool { row.any(cell => cell.has('\n')) }

// Two stray quotes are valid CSV that makes several lines into one row. Unlike an address that's
// typed on two lines, its cells then hold a whole line's commas.
fn has_swallowed_a_line(row: [Text], column_count: Size) -> Bool {
  spans_lines(row) and row.sum(cell => cell.count(",")) >= column_count - 1
}

// A header can also swallow a line by gaining columns, which leaves too few commas in its cells.
// What gives that away is that every line of the list, its own included, has as many as the rest.
fn has_header_swallowed_a_line(header: [Text], text: Str) -> Bool {
  if not spans_lines(header) { return false }
  lines = text.trim_prefix(byte_order_mark).lines().filter(line => not line.is_empty())
  commas = lines.map(line => line.count(","))
  has_swallowed_a_line(header, header.size) or commas.min() == commas.max()
}

fn has_column(row: [Text], field: Field) -> Bool {
  for i, cell in row {
    title = if i == 0 { cell.trim_prefix(byte_order_mark) } else { cell[..] }
    if title.trim().equals_no_case_ascii(field.name) { return true }
  }

  false
}

pub fn is_header(row: [Text]) -> Bool {
  Field.all.all(field => not field.is_required or has_column(row, field))
}

// A byte-order mark before a quote is valid only at the start of a list, so a second header like
// that has to be read as the start of one.
fn starts_another_list(text: Str, line: Size) -> Bool {
  rest = text.split('\n').list()[line - 1..].join("\n")
  var reader = csv.reader(rest, ',')
  (reader.next() catch _ { false }) and is_header(reader.row)
}

// The caller's columns can't repeat, and the required ones must be there. csv.named_reader won't
// do, because it refuses a repeat even of a name that's ignored.
pub fn read_header(
  edit reader: csv.Reader,
  text: Str,
  required: [Text],
  optional: [Text] = [],
) -> Header {
  titles = if reader.next() { reader.row } else { [] }
  if has_header_swallowed_a_line(titles, text) { fail StrayQuote { line: reader.line } }

  names = titles.map(title => name_of(title))
  if (required + optional).any(wanted => names.count(name => name == wanted) > 1) {
    fail csv.ParseError { line: reader.line, kind: :duplicate_column }
  }

  for name in required {
    if not names.has(name) { fail MissingColumn { name } }
  }

  Header { titles }
}

// Reads a row after the header, and refuses it unless it's one customer. A wrong length is tested
// last, since the other faults are likely causes of it.
pub fn next_row(
  edit reader: csv.Reader,
  text: Str,
  column_count: Size,
  is_second_header: fn([Text]) -> Bool,
) -> Bool {
  has_row = reader.next() catch malformed {
    if starts_another_list(text, reader.line) { fail SecondHeader { line: reader.line } }
    fail malformed
  }

  if not has_row { return false }
  line = reader.line
  if is_second_header(reader.row) { fail SecondHeader { line } }
  if has_swallowed_a_line(reader.row, column_count) { fail StrayQuote { line } }
  if reader.row.size != column_count { fail csv.ParseError { line, kind: :wrong_cell_count } }
  true
}

// Returns a row's cell for each Field, which is blank if the field has no column.
pub fn field_cells(row: [Text], columns: [Size?]) -> [Text; field_count] {
  var cells: [Text; field_count] = [""; field_count]
  for i, column in columns {
    if column is some(at) { cells[i] = row[at] }
  }

  cells
}
