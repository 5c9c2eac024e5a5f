const header = "id,name,street,city,postcode"

test "columns are found by name, and an optional one may be left out" {
  list =
    parse("Note, City ,postcode,street,name,ID\r\nRing,Leeds,LS1,1 High St,\"Lee, Ann\",17\r\n")
  cells: [Text; 8] = ["17", "Lee, Ann", "1 High St", "Leeds", "LS1", "", "", "Ring"]
  expect list == CustomerList { customers: [Customer { line: 2, cells }], ignored_columns: [] }
}

test "a customer's line is where its row starts" {
  list = parse("{header}\n1,Ann,\"1 High St\nEast\",Leeds,LS1\n\n2,Bo,2 Low St,York,YO1\n")
  expect list.customers.map(customer => customer.line) == [2, 5]
}

test "columns that aren't fields are listed, so that a misspelled one is noticed" {
  expect parse("{header},compnay\n").ignored_columns == ["compnay"]
}

test "two columns that aren't fields may have the same name" {
  list = parse("{header},Phone,Phone\n1,Ann,1 High St,Leeds,LS1,0113 496 0000,07700 900000\n")
  expect list.customers == parse("{header}\n1,Ann,1 High St,Leeds,LS1\n").customers
  expect list.ignored_columns == ["phone", "phone"]
}

test "a header without a required column is refused" {
  expect parse("id,name,street,postcode\n") fails MissingColumn { field: :city }
  expect parse("") fails MissingColumn { field: :id }
}

test "a row of the wrong length, or a repeated column, is refused" {
  expect parse("{header}\n1,Ann\n") fails csv.ParseError { line: 2, kind: :wrong_cell_count }
  expect parse("{header},Name\n") fails csv.ParseError { kind: :duplicate_column, .. }
}

fn csv_row(cells: [Text], first_column: Int) -> Text {
  reordered = cells[first_column..] + cells[..first_column]
  reordered.map(cell => "\"" + cell.replace("\"", "\"\"") + "\"").join(",") + "\r\n"
}

test "every row is one customer, with its cells as typed, whichever column is first" (
  rows: List<[Text; 8]>,
  first: Field,
) {
  names = Field.all.map(field => Text(field.name))
  text = csv_row(names, Int(first)) + rows.map(row => csv_row(row, Int(first))).join("")
  expect parse(text).customers.map(customer => customer.cells) == rows
}

test "a row of blanks is still a customer, to be held back and reported" {
  expect parse("{header}\n,,,,\n").customers == [Customer { line: 2, cells: [""; 8] }]
}

test "a spreadsheet's byte-order mark isn't part of the first column's name" {
  expect parse("\u{feff}{header}\n1,Ann,1 High St,Leeds,LS1").customers[0].cells[0] == "1"
}

test "a stray quote or line ending can't swallow the customers after it" {
  expect parse("{header}\n1,A,B,C,\"D\n2,A,B,C,D\n") fails csv.ParseError {
    kind: :unclosed_quote,
    ..,
  }

  expect parse("{header},note\r1,A,B,C,D,E\r") fails csv.ParseError { kind: :bare_cr, .. }
}
