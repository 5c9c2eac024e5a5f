/* custrec: the fixed-width customer records that go to the mailing house.
 *
 * Every record is 179 bytes and a line feed. Its first byte says what kind it is.
 *
 *   C  customer   each field in turn, left-justified and padded with spaces
 *   T  trailer    the number of records before it, in 9 digits
 *
 * Widths are in bytes. This module knows nothing about character encodings.
 */
#ifndef CUSTREC_H
#define CUSTREC_H

#include <stddef.h>

#define CUSTREC_RECORD_SIZE 180
#define CUSTREC_MAX_RECORDS 999999999L

enum custrec_field {
  CUSTREC_ID,
  CUSTREC_NAME,
  CUSTREC_STREET,
  CUSTREC_CITY,
  CUSTREC_POSTCODE,
  CUSTREC_STREET2,
  CUSTREC_COMPANY,
  CUSTREC_NOTE,
  CUSTREC_FIELD_COUNT
};

enum custrec_status {
  CUSTREC_OK,
  CUSTREC_BLANK_FIELD, /* A required field is blank. */
  CUSTREC_FULL         /* The trailer couldn't count another record. */
};

struct custrec_text {
  const char *data;
  size_t size;
};

/* Start with one that's zeroed. */
struct custrec_writer {
  long record_count;
};

/* Fills in one customer record, if it returns CUSTREC_OK. Control bytes are written as spaces, and
 * spaces around a value are dropped. Whatever doesn't fit in its field is silently cut off. */
enum custrec_status custrec_write_customer(struct custrec_writer *writer,
                                           const struct custrec_text values[CUSTREC_FIELD_COUNT],
                                           char record[CUSTREC_RECORD_SIZE]);

void custrec_write_trailer(const struct custrec_writer *writer, char record[CUSTREC_RECORD_SIZE]);

#endif
