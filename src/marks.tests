test "a formula, or a number with a needless zero, is marked" {
  value = each("=1+1", "+1 617 555 0100", "-Plus, Ltd", "@é", "=", "-", "00", "007", "02134")
  expect marked(value) == "'{value}"
  expect without_mark("'{value}") == value
}

test "other values that begin with a digit aren't, but lose a mark that's left on them" {
  value = each("0", "100", "07A", "0 7", "0.5", "0٣", "1=1", "01904 496000", "1/2", "9")
  expect marked(value) == value
  expect without_mark("'{value}") == value

  with_apostrophes = each("'", "''") + value
  expect marked(with_apostrophes) == "'{with_apostrophes}"
  expect without_mark("'{with_apostrophes}") == with_apostrophes
}

test "nor are the rest, and an apostrophe before one of them is text" {
  value = each("", "t Hooft", "LS1 4AP", ".5", "٣")
  cell = each("", "'", "''") + value
  expect marked(cell) == cell
  expect without_mark(cell) is none
}

test "a value that looks marked gets a mark of its own, and loses only that" {
  value = each("'007", "''007", "'=1+1", "'''-")
  expect marked(value) == "'{value}"
  expect without_mark("'{value}") == value
}

test "only an apostrophe right before the value is a mark" {
  expect without_mark(each("007", "=1", "' 007", "' =1", "’007", "a'007")) is none
}
