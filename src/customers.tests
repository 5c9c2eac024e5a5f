const header = "id,name,street,city,postcode"

test "columns are found by name, and an optional one may be left out" {
  list =
    parse("Note, City ,postcode,street,name,ID\r\nRing,Leeds,LS1,1 High St,\"Lee, Ann\",17\r\n")
  cells: [Text; 8] = ["17", "Lee, Ann", "1 High St", "Leeds", "LS1", "", "", "Ring"]
  expect list == CustomerList { customers: [Customer { line: 2, cells }], ignored_columns: [] }
}

test "a customer's line is where its row starts" {
  list = parse("{header}\n1,Ann,\"1 High St\nEast\",Leeds,LS1\n\n2,Bo,2 Low St,York,YO1\n")
  expect list.customers.map(customer => customer.line) == [2, 5]
}

test "columns that aren't fields are listed, so that a misspelled one is noticed" {
  expect parse("{header},compnay\n").ignored_columns == ["compnay"]
}

test "a header without a required column is refused" {
  expect parse("id,name,street,postcode\n") fails MissingColumn { field: :city }
  expect parse("") fails MissingColumn { field: :id }
}

test "a row of the wrong length, or a repeated column, is refused" {
  expect parse("{header}\n1,Ann\n") fails csv.ParseError { line: 2, kind: :wrong_cell_count }
  expect parse("{header},Name\n") fails csv.ParseError { kind: :duplicate_column, .. }
}
