// Compares whole files with those of a slow model, which is written from README.md and shares no
// code with the writer.
import ./comparison
import ./customers { Customer }
import ./exporting { Export }

// Each of these is one character to a person, whatever stands beside it.
const characters: List<Text> = ["a", " ", "é", "語", "e\u{301}", "🇳🇴", "👩\u{200d}👩\u{200d}👧"]
const widths = [8, 30, 30, 20, 10, 20, 30, 30]

type Kind = Int where 0 <= it < 7
type Count = Int where 0 <= it <= 45

// A run of one character in a field other than the id.
data Run { field: Kind, character: Kind, count: Count }

// Returns each value as a list of characters. None is blank, or starts or ends with a space.
fn values_of(runs: [Run]) -> List<List<Text>> {
  var values: List<List<Text>> = List.filled(8, ["<"])
  for run in runs.first_items(4) {
    values[run.field + 1].grow_by(run.count, characters[run.character])
  }

  for edit value in values { value.push(">") }
  values
}

fn padded(text: Str, size: Int) -> Text { text + " ".repeat(size - text.size) }

// Removes characters from the front of a value for as long as they fit.
fn take_piece(edit value: List<Text>, width: Int) -> Text {
  var piece = ""
  while not value.is_empty() and piece.size + value[0].size <= width { piece.add(value.remove(0)) }
  piece
}

// Returns no records for a customer who is held back.
fn records_for(take values: List<List<Text>>) -> List<Text> {
  var records: List<Text> = ["C"]
  for field, width in widths {
    first = take_piece(edit values[field], width)
    records[0].add(padded(first, width))
    var offset = first.size
    while not values[field].is_empty() and records.size <= 3 {
      piece = take_piece(edit values[field], 40)
      records.push("X<>      {records.size}{field + 1}{offset.zero_pad(3)}{piece}")
      offset += piece.size
    }

    if field < 5 and not values[field].is_empty() { return [] }
  }

  records
}

test "the whole file matches the model's" (rows: List<List<Run>>) {
  var customers = List<Customer>(), records = List<Text>()
  for runs in rows {
    values = values_of(runs)
    var cells: [Text; 8] = ["", "", "", "", "", "", "", ""]
    for field, value in values { cells[field] = value.join("") }
    customers.push(Customer { line: 2, cells })
    records.append(records_for(values))
  }

  records.push("T{records.size.zero_pad(9)}")
  export = Export.of(customers)
  expect export.file.utf8() == records.map(record => padded(record, 179) + "\n").join("")
  _ = comparison.compare(customers, export)
}
