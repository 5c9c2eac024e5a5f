import ./customers
import ./helpers { refusal_of }
import ./sheet { MissingColumn, SecondHeader, StrayQuote }

// Ann can be sent, and the others can't. They begin on lines 2, 3, 6 and 7.
const list_text = """
  id,name,street,city,postcode
  7,Ann,1 High St,Leeds,LS1
  7,Bo,"Flat 2
  9 Mill Lane",York,

  " Ab\t1",Cy,3 High St,,BA1
  ,Di,4 High St,Bath,BA1

  """

const header = "list_line,list_id,id,name,street,city,postcode,street2,company,note"
const new_cells = "8,Ed,5 High St,Ely,CB7,,,"

fn fixes_for(text: Str) -> Fixes { parse(text, customers.parse(list_text)) }

test "rows come in any order, and name a customer by cleaned line and id" {
  fixes = fixes_for("{header}\n7, ,{new_cells}\n\t006 ,Ab 1\0,{new_cells}\n3,7,{new_cells}\n")
  expect fixes.keys() == [3, 2, 1]
}

test "there may be no rows" { expect fixes_for(header).is_empty() }

test "columns are found as in CUSTOMERS, and others may repeat" {
  titles = "Note,company,street2,postcode,city,street,name,ID,problem,problem, List_ID ,LIST_LINE"
  cells: [Text; 8] = ["a", "b", "c", "d", "e", "f", "g", "h"]
  expect fixes_for("\u{feff}{titles}\r\nh,g,f,e,d,c,b,a,x,y,7,3\r\n").get(1)
    == Fix { list_line: "3", list_id: "7", cells }
}

test "each of the ten columns is needed, just once" {
  titles = header.split(',').map(title => Text(title))
  name = each(titles)
  expect fixes_for(titles.filter(title => title != name).join(",")) fails MissingColumn { name }
  expect fixes_for("{header}, {name.upper_ascii()}") fails csv.ParseError {
    line: 1,
    kind: :duplicate_column,
  }
}

test "a list_line has to be the digits of a line on which a customer begins" {
  // 2^64 + 3 would be Bo's line, if it wrapped.
  list_line =
    each("", "0", "1", "4", "5", "8", "+3", "-3", "3.0", "3 3", "٣", "18446744073709551619")
  expect fixes_for("{header}\n{list_line},7,{new_cells}") fails BadFix {
    line: 2,
    fault: :no_customer,
  }
}

test "a list_id has to be exactly that customer's id" {
  names = each("3,", "3,07", "3,7.0", "3,Ab 1", "6,ab 1", "6,Ab1", "7,7")
  expect fixes_for("{header}\n{names},{new_cells}") fails BadFix { line: 2, fault: :wrong_id }
}

test "a customer who can be sent can't be named, even to change nothing" {
  cells = each(new_cells, "7,Ann,1 High St,Leeds,LS1,,,")
  expect fixes_for("{header}\n2,7,{cells}") fails BadFix { line: 2, fault: :not_held_back }
}

test "a customer can't be named twice, whatever the first row did" {
  first = each(new_cells, "7,Bo,Flat 2 9 Mill Lane,York,,,,")
  expect fixes_for("{header}\n3,7,{first}\n7,,{new_cells}\n03,7,{new_cells}") fails BadFix {
    line: 4,
    fault: :repeated,
  }
}

test "a second header, stray quotes and a row of the wrong length are refused as in CUSTOMERS" {
  expect fixes_for("{header}\n3,7,{new_cells}\n{header}") fails SecondHeader { line: 3 }
  expect fixes_for("{header}\n3,7,id,name,street,city,postcode,,,") fails SecondHeader { line: 2 }
  expect fixes_for("{header}\n3,7,{new_cells}\"\n7,,{new_cells}\"") fails StrayQuote { line: 2 }
  expect fixes_for("{header}\n3,7") fails csv.ParseError { line: 2, kind: :wrong_cell_count }
}

test "the first bad row is named by the line on which it begins, whatever is wrong with it" {
  bad_rows: List<Text> = [
    "9,7,{new_cells}",
    "7,8,{new_cells}\"a\nb\"",
    "2,7,{new_cells}",
    "3,7,{new_cells}",
    header,
    "7,,\"a\nb\"",
    "7,,\"a\nb\",c\"d",
    "7,,\"a\nb\"c",
    "7,,\"a\nb\",c\rd",
    "7,,\"a\nb\",\"c",
  ]
  start = "{header}\n3,7,{new_cells}\"a\nb\"\n\n{each(bad_rows)}\n"
  longer = start + each(bad_rows)
  expect refusal_of(() => fixes_for(start)).contains("line 5")
  expect refusal_of(() => fixes_for(longer)).contains("line 5")
}

test "a row replaces all eight fields, and a blank cell blanks one" {
  listed = customers.parse(list_text).customers
  corrected = apply(fixes_for("{header}\n3,7,9,,A,B,C,D,E,F"), listed).customers
  expect corrected[1] == Customer { line: 3, cells: ["9", "", "A", "B", "C", "D", "E", "F"] }
  expect corrected[0] == listed[0] and corrected[2..] == listed[2..]
}

test "a customer counts as corrected just if a field differs once it's cleaned" {
  listed = customers.parse(list_text).customers
  var cells: List<Text> = ["7", "Bo", "Flat 2 9 Mill Lane", "York", "", "", "", ""]
  (added, count) = each((" \t", 0), ("x", 1))
  cells[each(0..8)].add(added)
  expect apply(fixes_for("{header}\n3,7,{cells.join(",")}"), listed).count == count
}

// Corrects a customer who has this id, no city and the postcode '02134.
fn corrected_cells(id: Str, row: Str) -> Text {
  list = customers.parse("id,name,street,city,postcode\n{id},Bo,2 Low St,,'02134\n")
  apply(parse("{header}\n2,{row}", list), list.customers).customers[0].cells.join(",")
}

test "a list_id may have its mark or not" {
  (id, list_id) = each(("007", "007"), ("007", " '007\t"), ("'007", "'007"), ("'007", "''007"))
  expect corrected_cells(id, "{list_id},{new_cells}") == new_cells
}

test "a list_id that has gained or lost anything but its mark is refused" {
  (id, list_id) =
    each(("007", "7"), ("007", "''007"), ("'007", "007"), ("7", "'7"), ("'7", "7"), ("", "'"))
  expect corrected_cells(id, "{list_id},{new_cells}") fails BadFix { line: 2, fault: :wrong_id }
}

test "each cell loses its mark, and keeps any other apostrophe" {
  row = "{each("007", "'007")},'00000008,'t Hooft,\t'-1 ,'=,'02139,'12139,''@Home,'"
  expect corrected_cells("007", row) == "00000008,'t Hooft,-1,=,02139,12139,'@Home,'"
}

test "a cell loses its mark even if CUSTOMERS has it too, and whether or not list_id has one" {
  id = each("007", "'007")
  list_id = each("", "'") + id
  expect corrected_cells(id, "{list_id},{id},Bo,2 Low St,Boston,'02134,,,")
    == "007,Bo,2 Low St,Boston,02134,,,"
}
