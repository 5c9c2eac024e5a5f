import ./samples { customers_with, needing }

fn report_for(changes: [List<(Field, Text)>], ignored_names: [Text] = []) -> Text {
  customers = customers_with(changes)
  export = Export.of(customers)
  text(export, comparison.compare(customers, export), ignored_names)
}

fn xs(count: Int) -> Text { "x".repeat(count) }

test "when everyone fits, there are just the totals and any ignored columns" {
  expect report_for([[], []], ["compnay"]).lines() == [
    `Ignored column: "compnay"`,
    "Sent: 2, of whom 0 with an optional field shortened",
    "Held back: 0",
    "Customers on whom the writers differ: 0",
    "Trailer's count: 2 (old writer: 2)",
  ]
}

test "each long value is shown with what each writer kept of it" {
  expect report_for([[(:name, "{xs(29)}é"), needing(:company, 3)]]).lines() == [
    `line 2, id "17": sent`,
    "  name: \"{xs(29)}é\"",
    "    old: \"{xs(29)}\u{fffd}\", cut in the middle of a character",
    "    new: whole",
    "  company (SHORTENED): \"{xs(111)}\"",
    "    old: \"{xs(30)}\"",
    "    new: \"{xs(110)}\"",
    "",
    "Sent: 1, of whom 1 with an optional field shortened",
    "Held back: 0",
    "Customers on whom the writers differ: 1",
    "Trailer's count: 4 (old writer: 1)",
  ]
}

// Unicode's compatibility forms turn the ´ of O´Brien into a space and an accent.
test "the old writer is said to cut a character if it parts an accent from the space under it" {
  report = report_for([[(:name, "{xs(28)}O \u{301}Brien")]])
  expect report.lines()[2] == "    old: \"{xs(28)}O\", cut in the middle of a character"
}

// Each of these is one character to a person, whatever stands beside it.
table Character  | text: Str {
  letter         | "a"
  space          | " "
  three_bytes    | "語"
  accented       | "e\u{301}"
  flag           | "🇳🇴"
  accented_space | " \u{301}"
  prefixed_space | "\u{600} "
}

test "it's said to cut a character just when the field's edge is inside one" (
  field: Field,
  characters: List<Character>,
) {
  // The characters start at each of the field's last few bytes in turn.
  for lead in field.width - 7..=field.width {
    var value = xs(lead), is_edge_inside = false
    for character in characters.first_items(8) {
      if value.size < field.width < value.size + character.text.size { is_edge_inside = true }
      value.add(character.text)
    }

    report = report_for([[(field, value + xs(8))]])
    expect report.contains("cut in the middle of a character") == is_edge_inside
  }
}

test "a shortened value is reported even if both writers cut it alike" {
  report = report_for([[(:note, xs(30) + "e" + "\u{301}".repeat(20))]])
  expect report.contains("note (SHORTENED)") and report.contains("the writers differ: 0\n")
}

test "a customer who is held back has the reason, and what the old writer did" {
  (changes, reason, old_action) = each<(List<(Field, Text)>, Str, Str)>(
    ([(:street, "")], "street is required, but blank", "skipped this customer too"),
    ([(:id, "123456789")], "the id is over 8 bytes, and can't continue", "sent this customer"),
    (
      [(:city, "e" + "\u{301}".repeat(20))],
      "city has a character that's too wide for a continuation",
      "sent this customer",
    ),
    (
      [needing(:name, 3), needing(:city, 1)],
      "required fields need 4 continuations (name 3, city 1), and the limit is 3",
      "sent this customer",
    ),
  )
  lines = report_for([changes]).lines().map(line => Text(line))
  expect lines[0].ends_with(": HELD BACK: {reason}") and lines[1] == "  the old writer {old_action}"
  expect lines.has("Held back: 1")
}

test "a value can't control the terminal" {
  expect not report_for([[(:name, "\u{9b}2J\u{1b}[2J" + xs(30))]]).replace("\n", "").has_controls()
}

test "nor can an id or a column's name" {
  report = report_for([[(:id, "\u{9b}2J"), (:city, "")]], ["\u{1b}[2J"])
  expect report.lines()[0].starts_with("line 2, id \"\u{fffd}2J\": HELD BACK")
  expect report.lines().has("Ignored column: \"\u{fffd}[2J\"")
}
