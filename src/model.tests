// Compares whole files with those of a slow model, which is written from README.md and shares no
// code with the writer.
import ./comparison
import ./customers { Customer }
import ./exporting { Export }

const widths = [8, 30, 30, 20, 10, 20, 30, 30]
const required_count = 5

// Each of these is one character to a person, whatever stands beside it.
const printable: List<Text> = [
  "a",
  " ",
  "é",
  "語",
  "e\u{301}",
  "🇳🇴",
  "👩\u{200d}👩\u{200d}👧",
  "\u{a0}",                    // a space that isn't padding
  "é" + "\u{301}".repeat(19),  // just fills a continuation
  "e" + "\u{301}".repeat(20),  // a byte too wide for one
]

const controls: List<Text> = ["\t", "\n", "\r", "\0", "\u{1f}", "\u{7f}"]
const characters = printable + controls

type Column = Int where 0 <= it < 8
type Kind = Int where 0 <= it < 16
type Count = Int where 0 <= it <= 45

// A change to one of a customer's cells. Most kinds add a run of one character.
type Edit =
  | append(Column, Kind, Count)
  | append_letters(Column, Count)
  | prepend(Column, Kind, Count)
  | clear(Column)

// A cell or a value, as a list of characters.
type Characters = List<Text>

fn cells_after(edits: [Edit]) -> List<Characters> {
  var cells: List<Characters> = List.filled(8, ["<", ">"])
  for change in edits.first_items(4) {
    match change {
      :append(column, kind, count) => cells[column].grow_by(count, characters[kind])
      :append_letters(column, count) => cells[column].grow_by(count, "z")
      :prepend(column, kind, count) =>
        cells[column] = List.filled(count, characters[kind]) + cells[column]
      :clear(column) => cells[column].clear()
    }
  }

  cells
}

fn value_of(cell: Characters) -> Characters {
  var value = cell.map(character => if controls.has(character) { Text(" ") } else { character })
  while value.first() == " " { value.remove(0) }
  while value.last() == " " { value.pop() }
  value
}

fn padded(text: Str, size: Int) -> Text { text + " ".repeat(size - text.size) }

// Removes characters from the front of a value for as long as they fit.
fn take_piece(edit value: Characters, width: Int) -> Text {
  var piece = ""
  while not value.is_empty() and piece.size + value[0].size <= width { piece.add(value.remove(0)) }
  piece
}

// Returns no records for a customer who is held back.
fn records_for(take values: List<Characters>) -> List<Text> {
  id = values[0].join("")
  if id.size > 8 or values[..required_count].any(value => value.is_empty()) { return [] }

  var records: List<Text> = ["C"]
  for field, width in widths {
    first = take_piece(edit values[field], width)
    records[0].add(padded(first, width))
    var offset = first.size
    while records.size <= 3 {
      piece = take_piece(edit values[field], 40)
      if piece.is_empty() { break }
      records.push("X{padded(id, 8)}{records.size}{field + 1}{offset.zero_pad(3)}{piece}")
      offset += piece.size
    }

    if field < required_count and not values[field].is_empty() { return [] }
  }

  records
}

fn expect_same_as_model(rows: [List<Edit>]) {
  var customers = List<Customer>(), records = List<Text>()
  for edits in rows {
    typed = cells_after(edits)
    var cells: [Text; 8] = ["", "", "", "", "", "", "", ""]
    for field, cell in typed { cells[field] = cell.join("") }
    customers.push(Customer { line: 2, cells })
    records.append(records_for(typed.map(cell => value_of(cell))))
  }

  records.push("T{records.size.zero_pad(9)}")
  export = Export.of(customers)
  expect export.file.utf8() == records.map(record => padded(record, 179) + "\n").join("")
  _ = comparison.compare(customers, export)
}

expect characters.size == 16

test "the whole file matches the model's" (rows: List<List<Edit>>) { expect_same_as_model(rows) }

// Generated edits seldom land exactly on a limit.
test "so it does with each character alone in each field, first in it, and at its edges" {
  column = each(0..8)
  var rows = List<List<Edit>>()
  for kind in 0..16 {
    rows.push([:clear(column), :append(column, kind, 1)])
    rows.push([:prepend(column, kind, 1)])
    for letters in widths[column] - 4..=widths[column] - 2 {
      up_to_edge: List<Edit> = [:append_letters(column, letters), :append(column, kind, 1)]
      rows.push(up_to_edge)
      rows.push(up_to_edge + [:append_letters(column, 40)])
      rows.push(up_to_edge + [:append_letters(column, 1), :append(1, 8, 3)])
    }
  }

  expect_same_as_model(rows)
}
