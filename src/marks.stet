// The apostrophe that HELD puts before a value, so that a spreadsheet leaves it alone.

// A spreadsheet would take this for a formula, or for a number without its first zeros.
fn is_at_risk(value: [u8]) -> Bool {
  first = value.first() else return false
  if first is '=' | '+' | '-' | '@' { return true }
  first == '0' and value.size >= 2 and value.all(byte => byte.is_digit())
}

// A value that already looks marked needs a mark too, or it would come back without its apostrophe.
fn needs_mark(value: Str) -> Bool { is_at_risk(value.bytes[value.bytes.skip(0, "'")..]) }

// Returns the cell for a cleaned value.
pub fn marked(value: Str) -> Text {
  if needs_mark(value) { "'" + value } else { value }
}

// Returns a cleaned cell without its mark, or none if it has none.
pub fn without_mark(cell: Str) -> Str? {
  value = try cell.strip_prefix("'")
  if needs_mark(value) { value } else { none }
}
