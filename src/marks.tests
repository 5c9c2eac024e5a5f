test "a formula, or a number with a needless zero, is marked" {
  value = each("=1+1", "+1 617 555 0100", "-Plus, Ltd", "@é", "=", "-", "00", "007", "02134")
  expect marked(value) == "'{value}"
  expect without_mark("'{value}") == value
}

test "other values aren't, and an apostrophe before one of them is text" {
  value = each("", "0", "100", "07A", "0 7", "0.5", "0٣", "1=1", "01904 496000", "1/2", "t Hooft")
  cell = each("", "'", "''") + value
  expect marked(cell) == cell
  expect without_mark(cell) is none
}

test "a value that looks marked gets a mark of its own, and loses only that" {
  value = each("'007", "''007", "'=1+1", "'''-")
  expect marked(value) == "'{value}"
  expect without_mark("'{value}") == value
}

test "only an apostrophe right before the value is a mark" {
  expect without_mark(each("007", "=1", "' 007", "' =1", "’007", "a'007")) is none
}
