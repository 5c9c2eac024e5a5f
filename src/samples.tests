// Customers and columns for the tests.
import ./customers { Customer }
import ./fields { Field }

// The required columns.
pub const header = "id,name,street,city,postcode"

// Titles of columns that aren't fields. There are few, so that they often repeat.
pub table Title | typed: Str | reported: Str {
  phone         | "phone"    | "phone"
  capitals      | " PHONE "  | "phone"
  near_miss     | "street 2" | "street 2"
  empty         | ""         | ""
  space         | " "        | ""
}

// Returns an ordinary customer's cells, with some of them replaced.
pub fn cells_with(changes: [(Field, Text)]) -> [Text; 8] {
  var cells: [Text; 8] = ["17", "Ann Lee", "1 High St", "Leeds", "LS1 4AP", "", "", ""]
  for (field, value) in changes { cells[Int(field)] = value }
  cells
}

// Returns the field with the shortest value that needs this many continuations.
pub fn needing(field: Field, count: Int) -> (Field, Text) {
  (field, "x".repeat(if count == 0 { 1 } else { field.width + 40 * (count - 1) + 1 }))
}

// Returns a customer for each list of changes, starting at line 2.
pub fn customers_with(changes: [List<(Field, Text)>]) -> List<Customer> {
  List.filled_by(changes.size, i => Customer { line: i + 2, cells: cells_with(changes[i]) })
}
