// The fields of a customer, as the mailing house defines them.

// The rows are in the order of a record's columns, which is also their priority for continuations.
// Columns and widths are in bytes, and column 0 has the kind of record.
pub table Field | column: Size | width: Size | is_required: Bool {
  id            | 1            | 8           | true
  name          | 9            | 30          | true
  street        | 39           | 30          | true
  city          | 69           | 20          | true
  postcode      | 89           | 10          | true
  street2       | 99           | 20          | false
  company       | 119          | 30          | false
  note          | 149          | 30          | false
}

pub const field_count = 8

// The required fields come first, and with street2 after them they make up the address, which is
// never shortened. These counts are for the claims, so that those don't rely on `is_required`.
pub const required_count = 5
pub const address_count = 6

// Any byte but a space or an ASCII control byte.
pub spec fn is_text(byte: u8) -> Bool { byte > ' ' and byte != 0x7f }

spec fn with_spaces(bytes: [u8]) -> [u8] {
  bytes.map(byte => if is_text(byte) { byte } else { ' ' })
}

// The value that a cell stands for, which is what has to reach the mailing house.
pub spec fn value_of(cell: Str) -> Str {
  prove is_utf8(with_spaces(cell))

  with_spaces(cell).trim()
}

// Returns a cell as the format holds it. A control byte, such as a line break, could end a record
// early, so it becomes a space. Spaces around the value would be taken for padding, so they go.
pub fn cleaned(cell: Str) -> Text {
  claim result == value_of(cell)
  claim every byte in result.bytes { byte >= ' ' }

  // No text is lost, added or reordered.
  claim result.bytes.filter(is_text) == cell.bytes.filter(is_text) by { value_has_the_text(cell) }

  var spaced = ""
  for char in cell.chars {
    invariant spaced.bytes + with_spaces(_rest) == with_spaces(cell)

    spaced.push_char(if char < ' ' or char == '\u{7f}' { ' ' } else { char })
  }

  spaced.trim()
}

proof fn value_has_the_text(cell: Str) {
  claim value_of(cell).bytes.filter(is_text) == cell.bytes.filter(is_text)

  spaces_keep_the_text(cell)
  trim_keeps_the_text(with_spaces(cell))
}

proof fn spaces_keep_the_text(bytes: [u8]) {
  claim with_spaces(bytes).filter(is_text) == bytes.filter(is_text)
}

proof fn trim_keeps_the_text(bytes: [u8]) {
  claim bytes.trim().filter(is_text) == bytes.filter(is_text)

  start = spaces_from(bytes, 0)
  end = spaces_back(bytes, start, bytes.size)

  // There's no text in what goes from the front,
  prove bytes[..start].filter(is_text).size == 0

  // or from the back.
  prove bytes[end..].filter(is_text).size == 0
}

expect Field.all.size == field_count
expect cleaned(" \tZoë\r\nLee\0Jr\u{7f}") == "Zoë  Lee Jr"
expect cleaned(" \n") == ""
