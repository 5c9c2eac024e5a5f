// These tests call the real C code, in its sandbox.
import ./helpers { file_of, record }

fn named(name: Str) -> [Text; 8] { ["17", name, "1 High St", "Leeds", "LS1 4AP", "", "", ""] }

fn name_column(name: Str) -> List<u8> { copy Legacy.write([named(name)]).bytes[9..39] }

test "each field has its own columns, and the trailer counts the records" {
  customer: [Text; 8] = ["17", "Ann Lee", "1 High St", "Leeds", "LS1 4AP", "Flat 2", "Acme", "Ring"]
  expected =
    "C17      Ann Lee                       1 High St                     Leeds               "
      + "LS1 4AP   Flat 2              Acme                          Ring                          \n"
  expect Legacy.write([customer, customer]).bytes
    == concat([expected, expected, record("T000000002")])
}

test "a file with no customers is just a trailer" {
  expect Legacy.write([]).bytes == record("T000000000").bytes
}

test "overflow is cut off, even in the middle of a character" {
  expect name_column("a".repeat(30) + "b") == "a".repeat(30).bytes
  expect name_column("a".repeat(29) + "é") == concat(["a".repeat(29), [0xc3]])
}

test "control bytes become spaces, and a value starts in its first column" {
  expect name_column(" \tAnn\r\nLee\0Jr\u{7f}") == "Ann  Lee Jr".pad_end(30).bytes
}

test "a customer with a blank required field is skipped, and isn't counted" {
  written = Legacy.write([named(" \n"), named("Ann"), named("")])
  expect written.skipped == [0, 2]
  expect written.bytes == Legacy.write([named("Ann")]).bytes
}

const ann = "C17      Ann"

test "the reader gets back what the writer wrote, without the padding" {
  customer: [Text; 8] = ["17", "Zoë  Lee", "1 High St", "Leeds", "LS1 4AP", "", "Acme", "Ring"]
  [entry] = Legacy.read(Legacy.write([customer]).bytes) else panic("one customer was written")
  expect entry.values.map(value => value.utf8_lossy()) == customer
  expect entry.continuation_count == 0
}

test "a continuation resumes at its offset, so spaces at a cut are kept" {
  entries =
    Legacy.read(file_of([ann, "X17      12005Lee", "X17      22008-Fox", "X17      38000 Hi"]))
  expect entries[0].values[1] == "Ann  Lee-Fox".bytes and entries[0].values[7] == " Hi".bytes
  expect entries[0].continuation_count == 3
}

test "the reader holds the longest value that the format can" {
  piece = "b".repeat(40)
  entries = Legacy.read(file_of([
    "C17      " + "a".repeat(30),
    "X17      12030{piece}",
    "X17      22070{piece}",
    "X17      32110{piece}",
  ]))
  expect entries[0].values[1] == concat(["a".repeat(30), "b".repeat(120)])
}

test "a continuation that doesn't follow from its customer is refused" {
  continuation = each(
    "X18      12003x",  // another customer's
    "X17      22003x",  // out of order
    "X17      11002x",  // of the id
    "X17      19000x",  // of no field
    "X17      12002x",  // overlapping the text before it
    "X17      12031x",  // leaving a gap
    "X17      12 03x",  // with no offset
  )
  expect Legacy.read(file_of([ann, continuation])) fails Damaged {
    record_number: 2,
    fault: :bad_continuation,
  }
}

test "a continuation with no customer, or a fourth one, is refused" {
  expect Legacy.read(file_of(["X17      12003x"])) fails Damaged {
    record_number: 1,
    fault: :bad_continuation,
  }

  four = file_of([ann, "X17      12003a", "X17      22004b", "X17      32005c", "X17      42006d"])
  expect Legacy.read(four) fails Damaged { record_number: 5, fault: :bad_continuation }
}

test "a trailer that's missing, wrong or not last is refused" {
  ending = each("", record("T000000002"), record("T"), record("T000000001") + record(ann))
  expect Legacy.read(record(ann) + ending) fails Damaged { record_number: 2, fault: :bad_trailer }
}

test "a record of the wrong length or kind is refused" {
  first = each("C17\n", record("Q17"), "C" + record(ann))
  expect Legacy.read(first + record("T000000001")) fails Damaged {
    record_number: 1,
    fault: :bad_record,
  }
}

test "a damaged file doesn't crash the reader" (position: u16, new_byte: u8?) {
  var file = file_of([ann, "X17      12030Lee", "X17      22070Fox", ann]).into_bytes()
  index = Int(position) % file.size
  if new_byte is some(byte) { file[index] = byte } else { file.truncate(index) }
  entries = Legacy.read(file) catch e {
    expect e.record_number <= 5
    return
  }

  expect entries.size == 2
}
