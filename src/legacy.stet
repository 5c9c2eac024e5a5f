// The older C module, in legacy/. legacy.c is the glue that answers this port.

// The bytes of a file, and the positions of the customers that the writer left out of it.
pub data Written { bytes: List<u8>, skipped: List<Size> }

// There are more records than a trailer can count.
pub data TooManyRecords {}

pub port Legacy {
  // Writes one record for each customer, and a trailer. What overflows a field is silently cut off,
  // and a customer is skipped if a required field is blank.
  write(customers: [[Text; 8]]) readonly -> Written fails TooManyRecords
}
