// The glue between legacy.stet and the older C module.
// files: legacy
// cc: -Ilegacy legacy/custrec.c
#include "custrec.h"
#include "stet.h"

_Static_assert(CUSTREC_FIELD_COUNT == 8, "legacy.stet passes eight values for each customer");

static StetOutcome legacy_write(TextArray8List customers, StetOutcome ok(Written result)) {
  struct custrec_writer writer = {0};
  char record[CUSTREC_RECORD_SIZE];
  Written written = {0};

  for (size_t index = 0; index < customers.size; index++) {
    struct custrec_text values[CUSTREC_FIELD_COUNT];
    for (int field = 0; field < CUSTREC_FIELD_COUNT; field++) {
      Text value = customers.data[index].data[field];
      values[field] = (struct custrec_text){value.data, value.size};
    }

    enum custrec_status status = custrec_write_customer(&writer, values, record);
    if (status == CUSTREC_FULL) return fail_with_TooManyRecords((TooManyRecords){});
    if (status == CUSTREC_OK) {
      stet_append(&written.bytes, record, sizeof record);
    } else {
      stet_push(&written.skipped, index);
    }
  }

  custrec_write_trailer(&writer, record);
  stet_append(&written.bytes, record, sizeof record);
  return ok(written);
}
