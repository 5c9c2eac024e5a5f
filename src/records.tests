import ./fields { cleaned }
import ./legacy { Legacy }
import ./samples { cells_with }

fn write(customers: [[Text; 8]]) -> List<u8> {
  var writer = Writer.new()
  for cells in customers { writer.add(Layout.of(cells)) }
  writer.finish()
}

fn lines_of(file: [u8]) -> List<Text> {
  text = file.utf8() else panic("a character was split")
  text.lines().map(line => Text(line.trim_end()))
}

test "continuations follow their customer, numbered from 1, and the trailer counts them" {
  long =
    cells_with([(:name, "a".repeat(29) + "é" + "b".repeat(39)), (:note, "n".repeat(29) + "  end")])
  lines = lines_of(write([long, cells_with([(:id, "18")])]))
  expect lines[0].starts_with("C17      " + "a".repeat(29) + " 1 High St")
  expect lines[1] == "X17      12029é" + "b".repeat(38)
  expect lines[2] == "X17      22069b"
  expect lines[3] == "X17      38030 end"
  expect lines[4].starts_with("C18      Ann Lee")
  expect lines[5..] == ["T000000005"]
}

test "a file with no customers is the same as the old writer's" {
  expect write([]) == Legacy.write([]).bytes
}

test "a trailer refuses a count that has more than nine digits" {
  expect lines_of(trailer(999_999_999)) == ["T999999999"]
  expect trailer(1_000_000_000) fails TooManyRecords {}
}

test "a customer who needs no continuation comes out as the old writer had it" (texts: [Text; 8]) {
  var cells = texts
  for i, field in Field.all {
    cells[i] = texts[i].first_bytes(field.width)
    if field.is_required and cleaned(cells[i]).is_empty() { cells[i] = "x".repeat(field.width) }
  }

  expect write([cells]) == Legacy.write([cells]).bytes
}

test "the old reader gets back a long value, wherever its spaces and wide characters fall" {
  field = each(Field.all[1..])
  middle = each(" ", "   ", " ".repeat(45), "é", "語 ", "🇳🇴")
  for size in 1..field.width + 45 {
    value = "a".repeat(size) + middle + "z"
    expect Legacy.read(write([cells_with([(field, value)])]))[0].values[Int(field)] == value.bytes
  }
}
