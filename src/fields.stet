// The fields of a customer, as the mailing house defines them.

// The rows are in the order of a record's columns, which is also their priority for continuations.
// Columns and widths are in bytes, and column 0 has the kind of record.
pub table Field | column: Size | width: Size | is_required: Bool {
  id            | 1            | 8           | true
  name          | 9            | 30          | true
  street        | 39           | 30          | true
  city          | 69           | 20          | true
  postcode      | 89           | 10          | true
  street2       | 99           | 20          | false
  company       | 119          | 30          | false
  note          | 149          | 30          | false
}

pub const field_count = 8

// Returns a cell as the format holds it. A control byte, such as a line break, could end a record
// early, so it becomes a space. Spaces around the value would be taken for padding, so they go.
pub fn cleaned(cell: Str) -> Text {
  claim every byte in result.bytes { byte >= ' ' }

  var spaced = ""
  for char in cell.chars {
    spaced.push_char(if char < ' ' or char == '\u{7f}' { ' ' } else { char })
  }

  spaced.trim()
}

expect Field.all.size == field_count
expect cleaned(" \tZoë\r\nLee\0Jr\u{7f}") == "Zoë  Lee Jr"
expect cleaned(" \n") == ""
