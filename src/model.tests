// Compares whole files and reports with those of a slow model, which is written from README.md and
// shares no code with the program.
import ./comparison
import ./customers
import ./exporting { Export }
import ./fixes
import ./held
import ./helpers { quoted_row }
import ./report

const names = ["id", "name", "street", "city", "postcode", "street2", "company", "note"]
const widths = [8, 30, 30, 20, 10, 20, 30, 30]
const required_count = 5

// Each of these is one character to a person, whatever stands beside it.
const printable: List<Text> = [
  "a",
  " ",
  "é",
  "語",
  "e\u{301}",
  "🇳🇴",
  "👩\u{200d}👩\u{200d}👧",
  "\u{a0}",                    // a space that isn't padding
  "é" + "\u{301}".repeat(19),  // just fills a continuation
  "e" + "\u{301}".repeat(20),  // a byte too wide for one
]

const controls: List<Text> = ["\t", "\n", "\r", "\0", "\u{1f}", "\u{7f}"]
const characters = printable + controls

// These decide whether a cell of HELD is marked.
const symbols: List<Text> = ["'", "0", "7", "=", "+", "-", "@", " ", "z"]

type Symbol = Int where 0 <= it < 9
type Column = Int where 0 <= it < 8
type Kind = Int where 0 <= it < 16
type Count = Int where 0 <= it <= 45

// A change to one of a customer's cells. Most kinds add a run of one character.
type Edit =
  | append(Column, Kind, Count)
  | append_letters(Column, Count)
  | prepend(Column, Kind, Count)
  | clear(Column)
  | spell(Column, List<Symbol>)

// A cell or a value, as a list of characters.
type Characters = List<Text>

fn spelled(spelling: [Symbol]) -> Characters { spelling.map(symbol => symbols[symbol]) }

fn cells_after(edits: [Edit]) -> List<Characters> {
  var cells: List<Characters> = List.filled(8, ["<", ">"])
  for change in edits.first_items(4) {
    match change {
      :append(column, kind, count) => cells[column].grow_by(count, characters[kind])
      :append_letters(column, count) => cells[column].grow_by(count, "z")
      :prepend(column, kind, count) =>
        cells[column] = List.filled(count, characters[kind]) + cells[column]
      :clear(column) => cells[column].clear()
      :spell(column, spelling) => cells[column] = spelled(spelling)
    }
  }

  cells
}

fn value_of(cell: Characters) -> Characters {
  var value = cell.map(character => if controls.has(character) { Text(" ") } else { character })
  while value.first() == " " { value.remove(0) }
  while value.last() == " " { value.pop() }
  value
}

fn padded(text: Str, size: Int) -> Text { text + " ".repeat(size - text.size) }

// Removes characters from the front of a value for as long as they fit.
fn take_piece(edit value: Characters, width: Int) -> Text {
  var piece = ""
  while not value.is_empty() and piece.size + value[0].size <= width { piece.add(value.remove(0)) }
  piece
}

// A customer's records, and how much of each value they have.
data Sent { records: List<Text>, kept: List<Text> }

// Returns none for a customer who is held back.
fn send(take values: List<Characters>) -> Sent? {
  id = values[0].join("")
  if id.size > 8 or has_blank(values) { return none }

  var records: List<Text> = ["C"], kept = List<Text>()
  for field, width in widths {
    var so_far = take_piece(edit values[field], width)
    records[0].add(padded(so_far, width))
    while records.size <= 3 {
      piece = take_piece(edit values[field], 40)
      if piece.is_empty() { break }
      records.push("X{padded(id, 8)}{records.size}{field + 1}{so_far.size.zero_pad(3)}{piece}")
      so_far.add(piece)
    }

    may_be_shortened = names[field] == "company" or names[field] == "note"
    if not may_be_shortened and not values[field].is_empty() { return none }
    kept.push(so_far)
  }

  Sent { records, kept }
}

fn has_blank(values: [Characters]) -> Bool {
  values[..required_count].any(value => value.is_empty())
}

// Returns the one record that the old writer makes, or none at all for a customer that it skips.
fn old_records(values: [Characters]) -> List<List<u8>> {
  if has_blank(values) { return [] }

  var record: List<u8> = ['C']
  for field, width in widths {
    record.extend(concat([values[field].join(""), " ".repeat(30)])[..width])
  }

  [record]
}

// What a run should make of the customers so far.
data Model {
  records: List<Text> = [],
  report: List<Text> = [],
  sent: Int = 0,
  shortened: Int = 0,
  held: Int = 0,
  differing: Int = 0,
  old_count: Int = 0,
}

fn Model.add(edit self, line: Int, values: List<Characters>) {
  sent = send(values)
  records = sent?.records else []
  @records.extend(records)
  @old_count += old_records(values).size
  if records.map(record => copy record.bytes) != old_records(values) { @differing += 1 }
  if sent is none { @held += 1 } else { @sent += 1 }

  var details = List<Text>(), has_shortened = false
  for field, width in widths {
    value = values[field].join("")
    if value.size <= width { continue }
    kept = sent?.kept[field]
    is_shortened = kept is not none and kept != value
    details.push("  {names[field]}{if is_shortened { " (SHORTENED)" } else { "" }}: \"{value}\"")
    if kept is some(text) {
      details.push(if is_shortened { "    new: \"{text.trim_end()}\"" } else { "    new: whole" })
    }

    has_shortened = has_shortened or is_shortened
  }

  if has_shortened { @shortened += 1 }
  if sent is none or not details.is_empty() {
    verdict = if sent is none { "HELD BACK" } else { "sent" }
    @report.push("line {line}, id \"{values[0].join("")}\": {verdict}")
    @report.append(details)
  }
}

fn Model.file(self) -> Text {
  records = @records + ["T{@records.size.zero_pad(9)}"]
  records.map(record => padded(record, 179) + "\n").join("")
}

fn Model.totals(self) -> List<Text> {
  [
    "Sent: {@sent}, of whom {@shortened} with an optional field shortened",
    "Held back: {@held}",
    "Customers on whom the writers differ: {@differing}",
    "Trailer's count: {@records.size} (old writer: {@old_count})",
  ]
}

// Leaves out the wording of holds and of what the old writer did, which report.tests covers.
fn outline(text: Str) -> List<Text> {
  var lines = List<Text>()
  for line in text.lines() {
    if line.is_empty() or line.starts_with("    old: ") or line.starts_with("  the old ") {
      continue
    }

    (heading, reason) = line.cut_text("HELD BACK: ")
    lines.push(if reason is none { line } else { heading + "HELD BACK" })
  }

  lines
}

fn typed_row(cells: [Characters]) -> Text { quoted_row(cells.map(cell => cell.join(""))) + "\n" }

fn expect_same_as_model(rows: [List<Edit>]) {
  var input = names.join(",") + "\n", line = 2, model = Model {}
  for edits in rows {
    cells = cells_after(edits)
    model.add(line, cells.map(cell => value_of(cell)))
    row = typed_row(cells)
    input.add(row)
    line += row.count("\n")
  }

  list = customers.parse(input)
  export = Export.of(list.customers)
  expect export.file.utf8() == model.file()

  differences = comparison.compare(list.customers, export)
  expect outline(report.text(export, differences, [])) == model.report + model.totals()
}

expect characters.size == 16 and symbols.size == 9

test "the file and the report match the model's" (rows: List<List<Edit>>) {
  expect_same_as_model(rows)
}

// Generated edits seldom land exactly on a limit.
test "so they do with each character alone in each field, first in it, and at its edges" {
  column = each(0..8)
  var rows = List<List<Edit>>()
  for kind in 0..16 {
    rows.push([:clear(column), :append(column, kind, 1)])
    rows.push([:prepend(column, kind, 1)])
    for letters in widths[column] - 4..=widths[column] - 2 {
      up_to_edge: List<Edit> = [:append_letters(column, letters), :append(column, kind, 1)]
      rows.push(up_to_edge)
      rows.push(up_to_edge + [:append_letters(column, 40)])
      rows.push(up_to_edge + [:append_letters(column, 1), :append(1, 8, 3)])
    }
  }

  expect_same_as_model(rows)
}

// A customer, and the row that the office writes for them if they're held back.
data Case { listed: List<Edit>, phone: Kind, extension: List<Symbol>, fix: Change?, marks_id: Bool }

type Change = retype(List<Edit>) | amend(Edit) | unedited

fn begins_with_one_of(value: Characters, choices: Str) -> Bool {
  value.first() is some(first) and choices.contains(first)
}

fn looks_marked(cell: Characters) -> Bool {
  var rest = copy cell
  while rest.first() == "'" { rest.remove(0) }
  rest != cell and begins_with_one_of(rest, "=+-@0123456789")
}

fn with_mark(value: Characters) -> Characters {
  is_formula = begins_with_one_of(value, "=+-@")
  is_number = value.all(character => "0123456789".contains(character))
  has_needless_zero = is_number and value.size >= 2 and value[0] == "0"
  var cell = copy value
  if is_formula or has_needless_zero or looks_marked(value) { cell.insert(0, "'") }
  cell
}

fn unmarked(cell: Characters) -> Characters {
  if looks_marked(cell) { cell[1..] } else { cell }
}

fn cells_with_fix(case: Case, change: Change) -> List<Characters> {
  match change {
    :retype(edits) => cells_after(edits)
    :amend(last) => cells_after(case.listed.first_items(3) + [last])
    :unedited => cells_after(case.listed).map(cell => with_mark(value_of(cell)))
  }
}

// No generated value has a comma or a quote, but a problem may have a comma.
fn held_row(line: Int, list_id: Characters, report_text: Str, values: [Characters]) -> Text {
  heading = report_text.lines().first_where(text => text.starts_with("line {line}, ")) else ""
  words = heading.cut_text("HELD BACK: ").1 else ""
  problem: Text = if words.has(',') { "\"{words}\"" } else { words }
  cells = values.map(value => with_mark(value).join(""))
  "{line},{with_mark(list_id).join("")},{problem},{cells.join(",")}\n"
}

fn expect_corrections_match_model(cases: [Case]) {
  var input = names.join(",") + ",Phone\n", fix_rows = "", line = 2, model = Model {}, changed = 0
  var held_back = List<(Int, Characters, List<Characters>)>()
  for case in cases {
    cells = cells_after(case.listed)
    phone: Characters = [characters[case.phone]] + spelled(case.extension)
    listed = cells.map(cell => value_of(cell))
    var values = listed
    if send(listed) is none {
      if case.fix is some(change) {
        typed = cells_with_fix(case, change)
        list_id = if case.marks_id { with_mark(listed[0]) } else { cells[0] }
        fix_rows = "{line}," + typed_row([list_id] + typed) + fix_rows
        values = typed.map(cell => unmarked(value_of(cell)))
        if values != listed { changed += 1 }
      }

      held_back.push((line, listed[0], values + [value_of(phone)]))
    }

    model.add(line, values)
    row = typed_row(cells + [phone])
    input.add(row)
    line += row.count("\n")
  }

  list = customers.parse(input, keep_ignored: true)
  rows = fixes.parse("list_line,list_id,{names.join(",")}\n{fix_rows}", list)
  corrected = fixes.apply(rows, list.customers)
  export = Export.of(corrected.customers)
  expect export.file.utf8() == model.file()

  differences = comparison.compare(corrected.customers, export)
  report_text = report.text(export, differences, [], corrected.count)
  expect outline(report_text) == model.report + ["Corrected: {changed}"] + model.totals()

  held_text = held.text(list, corrected.customers, export)
  expect held_text
    == "\u{feff}list_line,list_id,problem,{names.join(",")},Phone\n"
      + held_back.map(((at, id, values)) => held_row(at, id, report_text, values)).join("")

  again = fixes.apply(fixes.parse(held_text, list), list.customers)
  expect again.count == changed and Export.of(again.customers).file == export.file
}

test "with corrections, so do the file, the report and HELD, which can be given back" (
  cases: List<Case>,
) {
  expect_corrections_match_model(cases)
}

// Generated edits seldom put an apostrophe before something that needs a mark.
test "so they do with every three symbols, as an id, an ignored cell and a correction" {
  first = each(0..9)
  marks_id = each(false, true)
  var cases = List<Case>()
  for second in 0..9 {
    for third in 0..9 {
      spelling: List<Symbol> = [first, second, third]
      changes: List<Change> = [:unedited, :amend(:spell(3, spelling))]
      for fix in changes {
        listed: List<Edit> = [:spell(0, spelling), :clear(3)]
        cases.push(Case { listed, phone: 1, extension: spelling, fix, marks_id })
      }
    }
  }

  expect_corrections_match_model(cases)
}
