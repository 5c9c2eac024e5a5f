// The glue between legacy.stet and the older C module.
// files: legacy
// cc: -Ilegacy legacy/custrec.c
#include <stdlib.h>
#include "custrec.h"
#include "stet.h"

_Static_assert(CUSTREC_FIELD_COUNT == 8, "legacy.stet passes eight values for each customer");

static StetOutcome legacy_write(TextArray8List customers, StetOutcome ok(Written result)) {
  struct custrec_writer writer = {0};
  char record[CUSTREC_RECORD_SIZE];
  Written written = {0};

  for (size_t index = 0; index < customers.size; index++) {
    struct custrec_text values[CUSTREC_FIELD_COUNT];
    for (int field = 0; field < CUSTREC_FIELD_COUNT; field++) {
      Text value = customers.data[index].data[field];
      values[field] = (struct custrec_text){value.data, value.size};
    }

    enum custrec_status status = custrec_write_customer(&writer, values, record);
    if (status == CUSTREC_FULL) return fail_with_TooManyRecords((TooManyRecords){});
    if (status == CUSTREC_OK) {
      stet_append(&written.bytes, record, sizeof record);
    } else {
      stet_push(&written.skipped, index);
    }
  }

  custrec_write_trailer(&writer, record);
  stet_append(&written.bytes, record, sizeof record);
  return ok(written);
}

static Fault fault_of(enum custrec_status status) {
  switch (status) {
    case CUSTREC_BAD_RECORD: return Fault_bad_record;
    case CUSTREC_BAD_CONTINUATION: return Fault_bad_continuation;
    case CUSTREC_BAD_TRAILER: return Fault_bad_trailer;
    default: abort();  // The reader has no other errors.
  }
}

static StetOutcome legacy_read(Bytes file, StetOutcome ok(EntryList result)) {
  struct custrec_reader reader = {.data = (const char *)file.data, .size = file.size};
  struct custrec_customer customer;
  enum custrec_status status;
  EntryList entries = {0};

  while ((status = custrec_read_customer(&reader, &customer)) == CUSTREC_OK) {
    Entry entry = {.continuation_count = customer.continuation_count};
    for (int field = 0; field < CUSTREC_FIELD_COUNT; field++) {
      entry.values.data[field] = stet_bytes(customer.values[field].data, customer.values[field].size);
    }
    stet_push(&entries, entry);
  }

  if (status == CUSTREC_END) return ok(entries);
  return fail_with_Damaged((Damaged){.record_number = reader.record_count + 1, .fault = fault_of(status)});
}
