// The columns that HELD adds to a list's own.
import ./fields { Field }

// In HELD, these come first, and in this order.
pub type HeldColumn =
  | list_line  // the line of CUSTOMERS on which the customer begins
  | list_id    // their id there
  | problem    // why they're held back

// Together these name a customer, so FIXES needs them, and a list that has them is a HELD.
pub fn key_names() -> List<Text> { [HeldColumn.list_line.name, HeldColumn.list_id.name] }

// The titles that every HELD has, before those of the list's ignored columns.
pub fn own_titles() -> List<Text> {
  HeldColumn.all.map(column => Text(column.name)) + Field.all.map(field => Text(field.name))
}
