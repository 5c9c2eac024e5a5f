// The apostrophe that HELD puts before a value, so that a spreadsheet leaves it alone.
//
// A function whose name ends in _spec states a rule for the claims. The one without that ending is
// the code for it. They're kept apart so that one slip can't change both.

// A spreadsheet would take this for a formula, or for a number without its first zeros.
spec fn would_be_changed_spec(cell: [u8]) -> Bool {
  (cell.size >= 1 and cell[0] is '=' | '+' | '-' | '@')
    or (cell.size >= 2 and cell[0] == '0' and every byte in cell { '0' <= byte <= '9' })
}

fn would_be_changed(value: [u8]) -> Bool {
  claim result == would_be_changed_spec(value)

  first = value.first() else return false
  if first is '=' | '+' | '-' | '@' { return true }
  first == '0' and value.size >= 2 and value.all(byte => byte.is_digit())
}

// The cell begins with one or more apostrophes, and then with a sign or a digit. That covers more
// than the cells that need a mark, since an edit may leave one on a number that no longer does. It
// also covers a value such as '55, whose apostrophe is its own.
pub spec fn looks_marked_spec(cell: [u8]) -> Bool {
  cell.find_where(byte => byte != '\'') is some(at)
    and at > 0
    and cell[at] is '=' | '+' | '-' | '@' | '0'..='9'
}

fn looks_marked(cell: [u8]) -> Bool {
  claim result == looks_marked_spec(cell)

  at = cell.skip(0, "'")
  at > 0 and cell.get(at) is some('=' | '+' | '-' | '@' | '0'..='9')
}

// The cell is the value with the mark that HELD gives it. A value that already looks marked needs
// one too, or it would come back without its apostrophe.
pub spec fn is_marked_form_of(cell: [u8], value: [u8]) -> Bool {
  cell == ['\''] + value and (would_be_changed_spec(value) or looks_marked_spec(value))
}

// Returns the cell for a cleaned value.
pub fn marked(value: Str) -> Text {
  claim not would_be_changed_spec(result)

  // At most an apostrophe is added, and only where it's needed.
  claim result == value or is_marked_form_of(result, value)
  claim (result != value) == (would_be_changed_spec(value) or looks_marked_spec(value))

  if would_be_changed(value) or looks_marked(value) { "'" + value } else { value }
}

// Returns a cleaned cell without its mark, or none if it has none.
pub fn without_mark(cell: Str) -> Str? {
  claim (result is not none) == looks_marked_spec(cell)
  claim if result is some(value) { cell.bytes == ['\''] + value.bytes }

  if looks_marked(cell) { cell.strip_prefix("'") } else { none }
}

pub proof fn every_value_comes_back(value: Str) {
  claim (without_mark(marked(value)) else marked(value)[..]) == value
}

// The office may add to a marked value, or type another number in its place.
pub proof fn an_edited_cell_loses_its_mark(value: Str, edited: Str, cell: Str) {
  require would_be_changed_spec(value) and cell.bytes == ['\''] + edited.bytes
  require edited.starts_with(value) or edited.bytes.first() is some('0'..='9')

  claim without_mark(cell) == edited
}
