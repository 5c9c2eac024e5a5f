const header = "id,name,street,city,postcode"

test "columns are found by name, and an optional one may be left out" {
  list =
    parse("Note, City ,postcode,street,name,ID\r\nRing,Leeds,LS1,1 High St,\"Lee, Ann\",17\r\n")
  cells: [Text; 8] = ["17", "Lee, Ann", "1 High St", "Leeds", "LS1", "", "", "Ring"]
  expect list == CustomerList { customers: [Customer { line: 2, cells }], ignored_columns: [] }
}

test "a customer's line is where its row starts" {
  list = parse("{header}\n1,Ann,\"1 High St\nEast\",Leeds,LS1\n\n2,Bo,2 Low St,York,YO1\n")
  expect list.customers.map(customer => customer.line) == [2, 5]
}

test "columns that aren't fields are listed, so that a misspelled one is noticed" {
  expect parse("{header},compnay\n").ignored_columns == ["compnay"]
}

test "two columns that aren't fields may have the same name" {
  list = parse("{header},Phone,Phone\n1,Ann,1 High St,Leeds,LS1,0113 496 0000,07700 900000\n")
  expect list.customers == parse("{header}\n1,Ann,1 High St,Leeds,LS1\n").customers
  expect list.ignored_columns == ["phone", "phone"]
}

test "a header without a required column is refused" {
  expect parse("id,name,street,postcode\n") fails MissingColumn { field: :city }
  expect parse("") fails MissingColumn { field: :id }
}

test "a row of the wrong length, or a repeated column, is refused" {
  expect parse("{header}\n1,Ann\n") fails csv.ParseError { line: 2, kind: :wrong_cell_count }
  expect parse("{header},Name\n") fails csv.ParseError { kind: :duplicate_column, .. }
}

fn csv_row(cells: [Text], first_column: Int) -> Text {
  reordered = cells[first_column..] + cells[..first_column]
  reordered.map(cell => "\"" + cell.replace("\"", "\"\"") + "\"").join(",") + "\r\n"
}

test "every row is one customer, with its cells as typed, whichever column is first" (
  rows: List<[Text; 8]>,
  first: Field,
) {
  names = Field.all.map(field => Text(field.name))
  text = csv_row(names, Int(first)) + rows.map(row => csv_row(row, Int(first))).join("")
  expect parse(text).customers.map(customer => customer.cells) == rows
}

test "a row of blanks is still a customer, to be held back and reported" {
  expect parse("{header}\n,,,,\n").customers == [Customer { line: 2, cells: [""; 8] }]
}

test "a spreadsheet's byte-order mark isn't part of the first column's name" {
  expect parse("\u{feff}{header}\n1,Ann,1 High St,Leeds,LS1").customers[0].cells[0] == "1"
}

test "an unclosed quote or a stray CR can't swallow the customers after it" {
  expect parse("{header}\n1,A,B,C,\"D\n2,A,B,C,D\n") fails csv.ParseError {
    kind: :unclosed_quote,
    ..,
  }

  expect parse("{header},note\r1,A,B,C,D,E\r") fails csv.ParseError { kind: :bare_cr, .. }
}

// A column that isn't a field. There are few titles, so that they often repeat.
data Extra { position: u8, title: Title, cell: Text }

table Title | typed: Str | reported: Str {
  phone     | "phone"    | "phone"
  capitals  | " PHONE "  | "phone"
  near_miss | "street 2" | "street 2"
  empty     | ""         | ""
  space     | " "        | ""
}

test "other columns are reported and change no customer, whatever they're called and wherever" (
  cells: [Text; 8],
  extras: List<Extra>,
) {
  var titles = Field.all.map(field => Text(field.name)), row = cells[..].map(cell => cell)
  var reported: List<Text?> = List.filled(8, none)
  for extra in extras {
    at = Int(extra.position) % (titles.size + 1)
    titles.insert(at, extra.title.typed)
    row.insert(at, extra.cell)
    reported.insert(at, Text(extra.title.reported))
  }

  list = parse(csv_row(titles, 0) + csv_row(row, 0))
  expect list.customers == [Customer { line: 2, cells }]
  expect list.ignored_columns == reported.filter_map(name => name)
}

test "a field with two columns is refused, since either might be the one that's meant" {
  name = each(Field.all).name
  titles = Field.all.map(field => Text(field.name)) + [each(Text(name), " {name.upper_ascii()}")]
  text = csv_row(titles, each(0, 8))
  expect parse(text) fails csv.ParseError { line: 1, kind: :duplicate_column }
}

test "a row with a cell too few or too many is refused, even if that cell would be ignored" {
  row = each("1,A,B,C,D", "1,A,B,C,D,E,", "1,A,B,C,D,E,F", "1,\"A\nA\",B,C,D,E,F")
  expect parse("{header},phone\n{row}\n") fails csv.ParseError { line: 2, kind: :wrong_cell_count }
}
