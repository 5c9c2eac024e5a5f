/* custrec: the fixed-width customer records that go to the mailing house.
 *
 * Every record is 179 bytes and a line feed. Its first byte says what kind it is.
 *
 *   C  customer      each field in turn, left-justified and padded with spaces
 *   X  continuation  the customer's id, its own number (1 to 3), the field's number (2 to 8), the
 *                    3-digit offset in the value at which it resumes, and 40 more bytes of the value
 *   T  trailer       the number of records before it, in 9 digits
 *
 * The reader understands continuations, but the writer has never made them.
 * Widths are in bytes. This module knows nothing about character encodings.
 */
#ifndef CUSTREC_H
#define CUSTREC_H

#include <stddef.h>

#define CUSTREC_RECORD_SIZE 180
#define CUSTREC_MAX_RECORDS 999999999L
#define CUSTREC_MAX_CONTINUATIONS 3
#define CUSTREC_CONTINUATION_WIDTH 40
#define CUSTREC_WIDEST_FIELD 30
#define CUSTREC_MAX_VALUE_SIZE \
  (CUSTREC_WIDEST_FIELD + CUSTREC_MAX_CONTINUATIONS * CUSTREC_CONTINUATION_WIDTH)

enum custrec_field {
  CUSTREC_ID,
  CUSTREC_NAME,
  CUSTREC_STREET,
  CUSTREC_CITY,
  CUSTREC_POSTCODE,
  CUSTREC_STREET2,
  CUSTREC_COMPANY,
  CUSTREC_NOTE,
  CUSTREC_FIELD_COUNT
};

enum custrec_status {
  CUSTREC_OK,

  /* From the writer */
  CUSTREC_BLANK_FIELD, /* A required field is blank. */
  CUSTREC_FULL,        /* The trailer couldn't count another record. */

  /* From the reader */
  CUSTREC_END,              /* The trailer has been read, and the file was sound. */
  CUSTREC_BAD_RECORD,       /* A record has the wrong length, or is of no known kind. */
  CUSTREC_BAD_CONTINUATION, /* A continuation doesn't follow from the records before it. */
  CUSTREC_BAD_TRAILER       /* The trailer is missing, isn't last or has the wrong count. */
};

struct custrec_text {
  const char *data;
  size_t size;
};

/* Start with one that's zeroed. */
struct custrec_writer {
  long record_count;
};

/* Fills in one customer record, if it returns CUSTREC_OK. Control bytes are written as spaces, and
 * spaces around a value are dropped. Whatever doesn't fit in its field is silently cut off. */
enum custrec_status custrec_write_customer(struct custrec_writer *writer,
                                           const struct custrec_text values[CUSTREC_FIELD_COUNT],
                                           char record[CUSTREC_RECORD_SIZE]);

void custrec_write_trailer(const struct custrec_writer *writer, char record[CUSTREC_RECORD_SIZE]);

/* Set data and size to a whole file, and zero the rest. */
struct custrec_reader {
  const char *data;
  size_t size;
  long record_count; /* How many have been read. After an error, the next one is at fault. */
};

struct custrec_value {
  char data[CUSTREC_MAX_VALUE_SIZE];
  size_t size;
};

struct custrec_customer {
  struct custrec_value values[CUSTREC_FIELD_COUNT];
  int continuation_count;
};

/* Reads the next customer, if it returns CUSTREC_OK. Each value has its continuations joined on,
 * and its padding dropped. */
enum custrec_status custrec_read_customer(struct custrec_reader *reader,
                                          struct custrec_customer *customer);

#endif
