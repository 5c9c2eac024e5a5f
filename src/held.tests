import ./customers { HeldAsCustomers }
import ./fixes
import ./helpers { quoted_row }
import ./samples { header }

const held_header = "list_line,list_id,problem,id,name,street,city,postcode,street2,company,note"

fn held_for(input: Str) -> Text {
  list = customers.parse(input, keep_ignored: true)
  text(list, list.customers, Export.of(list.customers))
}

test "with nobody held back, there's just the byte-order mark and the header" {
  expect held_for("{header},Phone\n1,Ann,1 High St,Leeds,LS1,0113\n")
    == "\u{feff}{held_header},Phone\n"
}

test "those held back are in the list's order, with all eight fields in order of priority" {
  input = """
    note,postcode,city,street,name,id\r
    Ring,,York,2 Low St,Bo,9\r
    ,LS1,Leeds,1 High St,Ann,1\r
    \r
    ,,,,,\r

    """
  expect held_for(input).lines()[1..] == [
    `2,9,"postcode is required, but blank",9,Bo,2 Low St,York,,,,Ring`,
    `5,,"id is required, but blank",,,,,,,,`,
  ]
}

test "titles and cells are cleaned, never shortened, and quoted only where CSV needs it" {
  long = "é".repeat(200)
  input = """
    " Home\nPhone ",{header},"a,b"
    =1+1\t, 7\0 ,"Bo ""B"" Day",{long},"York\r\nNorth",YO1;2,"x,y"

    """
  problem = "required fields need 10 continuations (street 10), and the limit is 3"
  expect held_for(input) == """
    \u{feff}{held_header},Home Phone,"a,b"
    3,7,"{problem}",7,"Bo ""B"" Day",{long},York  North,YO1;2,,,,'=1+1,"x,y"

    """
}

test "titles, list_id, fields and ignored cells are marked once they're cleaned" {
  value = each("=1+1", "+44", "-", "@Home", "007", "'007")
  typed = each("", " ", "\t") + value + each("", "\0")
  cell = "'{value}"
  expect held_for("{header},{typed}\n{typed},{typed},{typed},,{typed},{typed}\n") == """
    \u{feff}{held_header},{cell}
    2,{cell},"city is required, but blank",{cell},{cell},{cell},,{cell},,,,{cell}

    """
}

test "an ignored column named like one of HELD's own is left out, and any other stays" {
  clashing = each("list_line", " List_ID ", "PROBLEM", "problem\u{1}", "Name\0", "\u{7f}note")
  expect held_for("Fax,{clashing},{header},,Fax\na,b,7,Bo,2 Low St,York,,c,d\n") == """
    \u{feff}{held_header},Fax,,Fax
    2,7,"postcode is required, but blank",7,Bo,2 Low St,York,,,,,a,c,d

    """
}

test "a corrected customer keeps their row and list_id, with any problem that they have now" {
  list = customers.parse("{header},phone\n7,Bo,2 Low St,York,,01904\n", keep_ignored: true)
  (city, problem) = each(("Ely", ""), ("", `"city is required, but blank"`))
  current = [Customer { ..list.customers[0], cells: ["8", " Bo\t", "A", city, "B", "C", "D", "E"] }]
  expect text(list, current, Export.of(current)).lines()[1..]
    == ["2,7,{problem},8,Bo,A,{city},B,C,D,E,'01904"]
}

test "HELD gives back each value and each correction, with just the apostrophes that it had" {
  values: List<Text> = ["7", "007", "'007", "''007", "=1", "'=1", "' =1", "'7", "'", "'t Hooft"]
  listed = each(values)
  list = customers.parse("{header}\n{listed},Bo,2 Low St,,{listed}\n", keep_ignored: true)
  current = [Customer { ..list.customers[0], cells: [each(values); 8] }]
  again = fixes.parse(text(list, current, Export.of(current)), list)
  expect fixes.apply(again, list.customers).customers == current
}

// Runs with these corrections, if they're accepted, and then with the HELD that this writes. That
// has to be accepted as FIXES, and only as FIXES.
fn expect_held_is_accepted(input: Str, fix_cells: [Text]) {
  list = customers.parse(input, keep_ignored: true) catch _ { return }
  list_id = quoted_row(list.customers[0].cells[..1])
  fix_row: Text = if fix_cells.is_empty() { "" } else { "2,{list_id},,{quoted_row(fix_cells)}" }
  rows = fixes.parse("{held_header}\n{fix_row}", list) catch _ { return }
  current = fixes.apply(rows, list.customers).customers
  export = Export.of(current)

  held = text(list, current, export)
  again = fixes.parse(held, list)
  expect Export.of(fixes.apply(again, list.customers).customers).file == export.file
  expect customers.parse(held) fails HeldAsCustomers {}
}

// Neither file has a second header, but HELD brings their cells together and cleans them.
test "HELD is accepted back wherever the required fields' names were typed as values" {
  var listed: List<Text> = List.filled(10, ""), fix_cells: List<Text> = List.filled(8, "")
  hidden_by = each("", "\u{1}")
  for i, name in header.split(',').list() {
    typed: Text = if i == 0 { name + hidden_by } else { name }
    match each(0..3) {
      0 => listed[i] = typed
      1 => listed[5 + i] = typed
      else => fix_cells[i] = typed
    }
  }

  input = "{header},a,b,c,d,e\n{quoted_row(listed)}\n"
  expect_held_is_accepted(input, [])
  expect_held_is_accepted(input, fix_cells)
}

test "it's accepted back whatever the titles and cells are" (
  cells: [Text; 5],
  ignored: List<(Text, Text)>,
  fix_cells: [Text; 8],
) {
  titles = header.split(',').map(name => Text(name)) + ignored.map(column => column.0)
  row = cells[..].map(cell => cell) + ignored.map(column => column.1)
  input = "{quoted_row(titles)}\n{quoted_row(row)}\n"
  expect_held_is_accepted(input, [])
  expect_held_is_accepted(input, fix_cells)
}
