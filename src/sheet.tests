// The rules for a CSV's header and rows, as CUSTOMERS meets them. fixes.tests tries them on FIXES.
import ./customers { parse }
import ./helpers { quoted_row, refusal_of }
import ./samples { Title, header }

test "a customer's line is where its row starts" {
  list = parse("{header}\n1,Ann,\"1 High St\nEast\",Leeds,LS1\n\n2,Bo,2 Low St,York,YO1\n")
  expect list.customers.map(customer => customer.line) == [2, 5]
}

test "a header without a required column is refused" {
  expect parse("id,name,street,postcode\n") fails MissingColumn { name: "city" }
  expect parse("") fails MissingColumn { name: "id" }
}

test "a spreadsheet's byte-order mark isn't part of the first column's name" {
  expect parse("\u{feff}{header}\n1,Ann,1 High St,Leeds,LS1").customers[0].cells[0] == "1"
}

test "a column's title may be typed on two lines" {
  titles = "{header},\"Phone\nnumber\""
  expect parse("{titles}\n").customers.is_empty()
  expect parse("{titles}\n1,A,B,C,D,E\n").customers.size == 1

  // Both of this header's lines have five commas, but the customer's has ten.
  expect parse("{titles},a,b,c,d,e\n1,A,B,C,D,E,a,b,c,d,e\n").customers.size == 1
}

test "a row of the wrong length, or a repeated column, is refused" {
  expect parse("{header}\n1,Ann\n") fails csv.ParseError { line: 2, kind: :wrong_cell_count }
  expect parse("{header},Name\n") fails csv.ParseError { kind: :duplicate_column, .. }
}

test "a row with a cell too few or too many is refused, even if that cell would be ignored" {
  row = each("1,A,B,C,D", "1,A,B,C,D,E,", "1,A,B,C,D,E,F", "1,\"A\nA\",B,C,D,E,F")
  expect parse("{header},phone\n{row}\n") fails csv.ParseError { line: 2, kind: :wrong_cell_count }
}

test "an unclosed quote or a stray CR can't swallow the customers after it" {
  expect parse("{header}\n1,A,B,C,\"D\n2,A,B,C,D\n") fails csv.ParseError {
    kind: :unclosed_quote,
    ..,
  }

  expect parse("{header},note\r1,A,B,C,D,E\r") fails csv.ParseError { kind: :bare_cr, .. }
}

test "of several bad rows, the first is named" {
  bad_rows: List<Text> = [
    header,
    "\u{feff}\"id\",name,street,city,postcode,\"Phone\nnumber\"",
    "2,A,B,\",D\n3,A,B,\",D",
    "4,A",
    "5,A\"A,B,C,D",
  ]
  start = "{header}\n1,\"A\nA\",B,C,D\n\n{each(bad_rows)}\n"
  refusal = refusal_of(() => parse(start))
  longer = start + each(bad_rows)
  expect refusal.contains("line 5") and refusal_of(() => parse(longer)) == refusal
}

type Place = Int where 0 <= it < 8

// A quote that's typed by mistake, on any line of a list, even the header's.
data Slip { line: Place, column: Place, kind: SlipKind }

type SlipKind = ditto_mark | before_text | after_text

// Types a list with one customer on each line, and the same number of commas on all of them.
fn expect_nobody_lost(customer_count: Int, column_count: Int, slips: [Slip], line_break: Str) {
  titles = "{header},phone,fax,email".split(',').map(title => Text(title))
  var lines = List.filled_by(1 + customer_count, i => if i == 0 {
    copy titles[..column_count]
  } else {
    List.filled(column_count, Text("x"))
  })

  for slip in slips {
    edit cell = lines[slip.line % (1 + customer_count)][slip.column % column_count]
    cell = match slip.kind {
      :ditto_mark => "\""
      :before_text => "\"{cell}"
      :after_text => "{cell}\""
    }
  }

  // Refusing the list loses nobody, since nothing is saved.
  list = parse(lines.map(cells => cells.join(",")).join(line_break)) catch _ {
    expect not slips.is_empty()
    return
  }

  expect list.customers.size == customer_count
  for i, customer in list.customers { expect customer.line == i + 2 }
}

test "no two stray quotes make a customer vanish" {
  customer_count = each(1..=3)
  column_count = each(5..=8)
  var slips = List<Slip>()
  for line in 0..=customer_count {
    for column in 0..column_count {
      for kind in SlipKind.all { slips.push(Slip { line, column, kind }) }
    }
  }

  for i, first in slips {
    for second in slips[i..] {
      expect_nobody_lost(customer_count, column_count, [first, second], "\n")
    }
  }
}

// Most runs of quotes aren't valid CSV, so every run from the front is tried.
test "nor do more of them, with either line break" (customer_count: Place, slips: List<Slip>) {
  for column_count in 5..=8 {
    for count in 0..=min(slips.size, 8) {
      for line_break in ["\n", "\r\n"] {
        expect_nobody_lost(customer_count, column_count, slips[..count], line_break)
      }
    }
  }
}

test "a row on several lines is refused once its cells, even ignored ones, have a line's commas" {
  in_street = each(0..=6)
  in_phone = each(0..=6)
  line_break = each("", "\r", "\n", "\r\n", "\n\n")
  row = ["1", "A{line_break}B", ",".repeat(in_street), "C", "D", ",".repeat(in_phone)]
  text = "{header},phone\n\n{quoted_row(row)}\r\n"
  if line_break.has('\n') and in_street + in_phone >= 5 {
    expect parse(text) fails StrayQuote { line: 3 }
  } else {
    expect parse(text).customers.size == 1
  }
}

test "ditto marks in different columns are named as the cause, and not the row's length" {
  expect parse("{header}\n1,A,\",C,D\n2,A,B,\",D\n") fails StrayQuote { line: 2 }
}

test "a header that swallows a customer is refused, even if it gains columns by that" {
  start = each("", "\u{feff}\n")
  customer = each("1,Ann,1 High St,Leeds,LS1,\"", "\",Ann,1 High St,Leeds,LS1,0113")
  line = 1 + start.count("\n")
  expect parse("{start}{header},\"\n{customer}\n\n") fails StrayQuote { line }
}

// A list of one customer, as some other program might export it.
data OtherList {
  has_byte_order_mark: Bool,
  quotes_titles: Bool,
  ends_lines_with_cr: Bool,
  titles: [TitleStyle; 8],
  optional_columns: [Bool; 3],
  other_columns: List<Title>,
}

data TitleStyle { position: Place, is_in_capitals: Bool, has_spaces: Bool }

fn OtherList.csv(self) -> Text {
  var row = @other_columns.map(title => Text(title.typed))
  for i, field in Field.all {
    is_needed = field.is_required or (field == :street2 and @other_columns.has(:near_miss))
    if not is_needed and not @optional_columns[i - 5] { continue }
    style = @titles[i]
    name: Text = if style.is_in_capitals { field.name.upper_ascii() } else { field.name }
    row.insert(style.position % (row.size + 1), if style.has_spaces { " {name}\t" } else { name })
  }

  start = if @has_byte_order_mark { "\u{feff}" } else { "" }
  quote = if @quotes_titles { "\"" } else { "" }
  end = if @ends_lines_with_cr { "\r\n" } else { "\n" }
  titles = row.map(title => quote + title + quote).join(",")
  start + titles + end + row.map(_ => "x").join(",") + end
}

test "two lists that are each accepted are refused when joined, at the second one's header" (
  first: OtherList,
  second: OtherList,
) {
  expect parse(first.csv()).customers.size == 1 and parse(second.csv()).customers.size == 1
  for appended in [first, second] {
    refusal = refusal_of(() => parse(first.csv() + appended.csv()))
    expect refusal.contains("line 3 seems to be a second header")
  }
}

test "a row that lacks any one of the required names is a customer" {
  missing = each(0..5)
  titles = Field.all.map(field => Text(field.name))
  var row = copy titles
  row[missing] = each(Text(""), "{row[missing]}s", row[(missing + 1) % 5])
  expect parse("{quoted_row(titles)}\r\n{quoted_row(row)}\r\n").customers.size == 1
}

test "the names count in ignored columns too" {
  text = "{header},a,b,c,d,e\n1,A,B,C,D,name,postcode,city,id,street\n"
  expect parse(text) fails SecondHeader { line: 2 }
}

test "a byte-order mark is ignored only at the start of a row" {
  expect parse("{header}\nid,\u{feff}name,street,city,postcode\n").customers.size == 1
}

test "a malformed row after a byte-order mark is a second header only if it has the names" {
  row = each(`"1",A,B,C,D`, `"id",name,street,city,"postcode`)
  expect parse("{header}\n\u{feff}{row}\n") fails csv.ParseError { line: 2, kind: :bare_quote }
}
