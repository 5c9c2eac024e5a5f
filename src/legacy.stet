// The older C module, in legacy/. legacy.c is the glue that answers this port.

// The bytes of a file, and the positions of the customers that the writer left out of it.
pub data Written { bytes: List<u8>, skipped: List<Size> }

pub data TooManyRecords {}

TooManyRecords is Shown {
  fn text(self) -> LogLine { "there are more records than a trailer can count" }
}

// A customer as the reader found it. Its values are bytes, since the old writer may have cut a
// character in half.
pub data Entry { values: [List<u8>; 8], continuation_count: Size }

pub table Fault    | message: LogLine {
  bad_record       | "has the wrong length or kind"
  bad_continuation | "doesn't continue the customer before it"
  bad_trailer      | "should be the last, and a trailer with the right count"
}

// The reader refused a file. Records are numbered from 1.
pub data Damaged { record_number: Size, fault: Fault }

Damaged is Shown {
  fn text(self) -> LogLine {
    "the old reader says that record {@record_number} {@fault.message}"
  }
}

pub port Legacy {
  // Writes one record for each customer, and a trailer. What overflows a field is silently cut off,
  // and a customer is skipped if a required field is blank.
  write(customers: [[Text; 8]]) readonly -> Written fails TooManyRecords

  // Reads a whole file, joins each value's continuations on, and checks the trailer.
  read(file: [u8]) readonly -> List<Entry> fails Damaged
}
