// Reads CUSTOMERS and FIXES from their files. Whatever is wrong with either refuses the run.
import io
import ./customers { CustomerList, WholeList }
import ./exits { bad_input, cause_of }
import ./fixes { Corrected }

pub fn read_customers(path: Path, keep_ignored: Bool) -> CustomerList {
  text = io.read_text(path) catch e { fail bad_input("{e}") }
  customers.parse(text, keep_ignored) catch e { fail bad_input(cause_of(e)) }
}

pub fn read_fixes(path: Path, list: WholeList) -> Corrected {
  text = io.read_text(path) catch e { fail bad_input("{e}") }
  rows = fixes.parse(text, list) catch e { fail bad_input("{path}: {cause_of(e)}") }
  fixes.apply(rows, list.customers)
}
