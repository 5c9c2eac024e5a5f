// These tests call the real C code, in its sandbox.

fn named(name: Str) -> [Text; 8] { ["17", name, "1 High St", "Leeds", "LS1 4AP", "", "", ""] }

fn record(start: Str) -> Text { start.pad_end(179) + "\n" }

fn name_column(name: Str) -> List<u8> { copy Legacy.write([named(name)]).bytes[9..39] }

test "each field has its own columns, and the trailer counts the records" {
  customer: [Text; 8] = ["17", "Ann Lee", "1 High St", "Leeds", "LS1 4AP", "Flat 2", "Acme", "Ring"]
  expected =
    "C17      Ann Lee                       1 High St                     Leeds               "
      + "LS1 4AP   Flat 2              Acme                          Ring                          \n"
  expect Legacy.write([customer, customer]).bytes
    == concat([expected, expected, record("T000000002")])
}

test "a file with no customers is just a trailer" {
  expect Legacy.write([]).bytes == record("T000000000").bytes
}

test "overflow is cut off, even in the middle of a character" {
  expect name_column("a".repeat(30) + "b") == "a".repeat(30).bytes
  expect name_column("a".repeat(29) + "é") == concat(["a".repeat(29), [0xc3]])
}

test "control bytes become spaces, and a value starts in its first column" {
  expect name_column(" \tAnn\r\nLee\0Jr\u{7f}") == "Ann  Lee Jr".pad_end(30).bytes
}

test "a customer with a blank required field is skipped, and isn't counted" {
  written = Legacy.write([named(" \n"), named("Ann"), named("")])
  expect written.skipped == [0, 2]
  expect written.bytes == Legacy.write([named("Ann")]).bytes
}
