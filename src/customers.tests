// Which columns of a list are read, ignored or refused. sheet.tests has the rules for its rows.
import ./helpers { quoted_row, refusal_of }
import ./samples { Title, header }
import ./sheet { SecondHeader, StrayQuote }

fn starting_at(cells: [Text], first_column: Int) -> List<Text> {
  cells[first_column..] + cells[..first_column]
}

// README.md's rules for a row that's as long as the header, which refuse even an honest one.
fn expected_refusal(cells: [Text], line: Size) -> Text? {
  titles = [Text(cells[0].trim_prefix("\u{feff}"))] + cells[1..]
  names = titles.map(title => title.trim().lower_ascii())
  if header.split(',').all(name => names.has(name)) { return "{SecondHeader { line }}" }

  text = cells.join("")
  if text.has('\n') and text.count(",") + 1 >= cells.size { return "{StrayQuote { line }}" }
  none
}

test "columns are found by name, and an optional one may be left out" {
  list =
    parse("Note, City ,postcode,street,name,ID\r\nRing,Leeds,LS1,1 High St,\"Lee, Ann\",17\r\n")
  cells: [Text; 8] = ["17", "Lee, Ann", "1 High St", "Leeds", "LS1", "", "", "Ring"]
  expect list == CustomerList { customers: [Customer { line: 2, cells }], ignored_titles: [] }
}

test "a field with two columns is refused, since either might be the one that's meant" {
  name = each(Field.all).name
  titles = Field.all.map(field => Text(field.name)) + [each(Text(name), " {name.upper_ascii()}")]
  text = quoted_row(starting_at(titles, each(0, 8))) + "\r\n"
  expect parse(text) fails csv.ParseError { line: 1, kind: :duplicate_column }
}

test "every row is one customer, with its cells as typed, whichever column is first" (
  rows: List<[Text; 8]>,
  first: Field,
) {
  names = Field.all.map(field => Text(field.name))
  var text = quoted_row(starting_at(names, Int(first))) + "\r\n"
  for row in rows { text.add(quoted_row(starting_at(row, Int(first))) + "\r\n") }

  var line = 2
  for row in rows {
    if expected_refusal(row, line) is some(refusal) {
      expect refusal_of(() => parse(text)) == refusal
      return
    }

    line += 1 + quoted_row(row).count("\n")
  }

  expect parse(text).customers.map(customer => customer.cells) == rows
}

test "a row of blanks is still a customer, to be held back and reported" {
  expect parse("{header}\n,,,,\n").customers == [Customer { line: 2, cells: [""; 8] }]
}

test "columns that aren't fields are listed, so that a misspelled one is noticed" {
  expect parse("{header},compnay\n").ignored_names() == ["compnay"]
}

test "two columns that aren't fields may have the same name" {
  list = parse("{header},Phone,Phone\n1,Ann,1 High St,Leeds,LS1,0113 496 0000,07700 900000\n")
  expect list.customers == parse("{header}\n1,Ann,1 High St,Leeds,LS1\n").customers
  expect list.ignored_names() == ["phone", "phone"]
}

// A column that isn't a field.
data Extra { position: u8, title: Title, cell: Text }

test "other columns are reported and change no customer, whatever they're called and wherever" (
  cells: [Text; 8],
  extras: List<Extra>,
) {
  var titles = Field.all.map(field => Text(field.name)), row = cells[..].map(cell => cell)
  var reported: List<Text?> = List.filled(8, none)
  for extra in extras {
    at = Int(extra.position) % (titles.size + 1)
    titles.insert(at, extra.title.typed)
    row.insert(at, extra.cell)
    reported.insert(at, Text(extra.title.reported))
  }

  text = "{quoted_row(titles)}\r\n{quoted_row(row)}\r\n"
  if expected_refusal(row, 2) is some(refusal) {
    expect refusal_of(() => parse(text)) == refusal
    return
  }

  list = parse(text)
  expect list.customers == [Customer { line: 2, cells }]
  expect list.ignored_names() == reported.filter_map(name => name)
}

// A way to type street2, with any characters put in anywhere.
data Spelling { capitals: [Bool; 7], insertions: List<(u8, Char)> }

fn Spelling.title(self) -> Text {
  var parts = "street2".char_list().map(char => Text("{char}"))
  for i, is_capital in @capitals {
    if is_capital { parts[i] = parts[i].upper_ascii() }
  }

  for (position, char) in @insertions { parts.insert(Int(position) % (parts.size + 1), "{char}") }
  parts.join("")
}

fn expect_flat_is_not_lost(spelling: Spelling, column: Int) {
  title = spelling.title()
  var titles = header.split(',').map(name => Text(name)), row: List<Text> = List.filled(5, "x")
  titles.insert(column, title)
  row.insert(column, "Flat 2")
  text = "{quoted_row(titles)}\r\n{quoted_row(row)}\r\n"
  if title.has('\n') and title.count(",") + 1 >= titles.size {
    expect parse(text) fails StrayQuote { line: 1 }
  } else if spelling.insertions.any(((_, char)) => char is 'a'..='z' | 'A'..='Z' | '0'..='9') {
    expect parse(text).ignored_names() == [title.trim().lower_ascii()]
  } else if title.trim().lower_ascii() == "street2" {
    expect parse(text).customers[0].cells[Int(Field.street2)] == "Flat 2"
  } else {
    expect refusal_of(() => parse(text)).ends_with("name it street2")

    with_street2 = "{quoted_row(titles + ["street2"])}\r\n{quoted_row(row + ["Flat 3"])}\r\n"
    expect parse(with_street2).customers[0].cells[Int(Field.street2)] == "Flat 3"
  }
}

// A long run of insertions is likely to have a letter, so every run from the front is tried.
test "however street2 is typed, its column is read or refused, unless it gains a letter or a digit" (
  spelling: Spelling,
  position: u8,
) {
  for count in 0..=spelling.insertions.size {
    start = Spelling { ..spelling, insertions: spelling.insertions[..count] }
    expect_flat_is_not_lost(start, Int(position) % 6)
  }
}

test "so it is with a line break and commas, on either side of the limit for a stray quote" {
  insertions: List<(u8, Char)> = List.filled(each(0..=6), (u8(0), ',')) + [(0, '\n')]
  expect_flat_is_not_lost(Spelling { capitals: [false; 7], insertions }, each(0..6))
}

test "other titles for a flat number are ignored, even with no street2 column" {
  title = each("address2", "street line 2", "street 3", "street²")
  expect parse("{header},{title}\n").ignored_names() == [title]
}

// A title that may be beside the fields' own, once a spreadsheet has moved and restyled HELD's.
data OtherTitle { name: OtherName, position: u8, is_in_capitals: Bool, has_spaces: Bool }

type OtherName = list_line | list_id | problem | listid

test "a list is taken for HELD just if it has list_line and list_id, wherever and however often" (
  others: List<OtherTitle>,
) {
  var titles = header.split(',').map(name => Text(name))
  for other in others {
    name: Text = if other.is_in_capitals { other.name.name.upper_ascii() } else { other.name.name }
    title: Text = if other.has_spaces { " {name}\t" } else { name }
    titles.insert(Int(other.position) % (titles.size + 1), title)
  }

  input = "\u{feff}{quoted_row(titles)}\n"
  names = others.map(other => other.name)
  if names.has(:list_line) and names.has(:list_id) {
    expect parse(input) fails HeldAsCustomers {}
  } else {
    expect parse(input).ignored_names().size == others.size
  }
}
