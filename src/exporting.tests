import ./legacy { Damaged }
import ./samples { customers_with, needing }

test "a customer who is held back leaves no record, and isn't counted" {
  export =
    Export.of(customers_with([[(:id, "1")], [needing(:name, 4)], [(:id, "3"), needing(:name, 3)]]))
  expect export.outcomes is [:sent(_), :held(_), :sent(_)]
  expect export.entries.map(entry => entry.values[0].utf8_lossy()) == ["1", "3"]
  expect export.file.size == 6 * 180 and export.file[5 * 180..].starts_with("T000000005 ")
}

test "an optional value that's shortened at a space still reads back" {
  export = Export.of(customers_with([[needing(:name, 3), (:note, "n".repeat(29) + " end")]]))
  expect export.entries[0].values[Int(Field.note)] == "n".repeat(29).bytes
}

test "there's no export if the old reader refuses the file" {
  Legacy.read.answer_next(Damaged { record_number: 1, fault: :bad_record })
  expect Export.of(customers_with([[]])) fails Damaged { .. }
}

test "there's no export if the old reader finds anything but what was sent" {
  customers = customers_with([[(:id, "1")], [(:id, "2"), needing(:note, 1)]])
  var entries = copy Export.of(customers).entries
  match each(0..5) {
    0 => entries.truncate(1)
    1 => entries.push(entries[1])
    2 => entries.reverse()
    3 => entries[1].values[Int(Field.note)].truncate(30)
    else => entries[1].continuation_count = 0
  }

  Legacy.read.answer_next(entries)
  expect Export.of(customers) fails Misread {}
}

test "whatever the cells hold, the old reader gets the required fields and street2 back whole" (
  rows: List<List<(Field, Text)>>,
  repeats: u8,
) {
  long_rows = rows.map(row => row.map(((field, text)) => (field, text.repeat(1 + repeats % 12))))
  export = Export.of(customers_with(long_rows))
  var sent_count = 0
  for outcome in export.outcomes {
    :sent(layout) = outcome else continue
    for i in 0..6 {
      expect export.entries[sent_count].values[i] == layout.splits[i].value.bytes
    }

    sent_count += 1
  }

  expect export.file.utf8() is not none
}
