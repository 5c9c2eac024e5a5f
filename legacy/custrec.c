#include "custrec.h"

#include <stdio.h>
#include <string.h>

#define COUNT_DIGITS 9
#define ID_WIDTH 8

/* Where each part of a continuation record starts. */
enum { NUMBER_AT = 1 + ID_WIDTH, FIELD_AT, OFFSET_AT, TEXT_AT = OFFSET_AT + 3 };

static const struct {
  size_t width;
  int is_required;
} fields[CUSTREC_FIELD_COUNT] = {
    [CUSTREC_ID] = {ID_WIDTH, 1}, [CUSTREC_NAME] = {30, 1},     [CUSTREC_STREET] = {30, 1},
    [CUSTREC_CITY] = {20, 1},     [CUSTREC_POSTCODE] = {10, 1}, [CUSTREC_STREET2] = {20, 0},
    [CUSTREC_COMPANY] = {30, 0},  [CUSTREC_NOTE] = {30, 0},
};

static int prints_as_space(char byte) { return (unsigned char)byte <= ' ' || byte == 0x7f; }

static void start_record(char *record, char kind) {
  memset(record, ' ', CUSTREC_RECORD_SIZE - 1);
  record[0] = kind;
  record[CUSTREC_RECORD_SIZE - 1] = '\n';
}

enum custrec_status custrec_write_customer(struct custrec_writer *writer,
                                           const struct custrec_text values[CUSTREC_FIELD_COUNT],
                                           char record[CUSTREC_RECORD_SIZE]) {
  char *column = record + 1;

  start_record(record, 'C');
  for (int field = 0; field < CUSTREC_FIELD_COUNT; field++) {
    const char *data = values[field].data;
    size_t size = values[field].size;

    while (size > 0 && prints_as_space(*data)) data++, size--;
    if (size == 0 && fields[field].is_required) return CUSTREC_BLANK_FIELD;

    for (size_t i = 0; i < size && i < fields[field].width; i++) {
      if (!prints_as_space(data[i])) column[i] = data[i];
    }
    column += fields[field].width;
  }

  if (writer->record_count == CUSTREC_MAX_RECORDS) return CUSTREC_FULL;
  writer->record_count++;
  return CUSTREC_OK;
}

void custrec_write_trailer(const struct custrec_writer *writer, char record[CUSTREC_RECORD_SIZE]) {
  char digits[32];

  start_record(record, 'T');
  snprintf(digits, sizeof digits, "%0*ld", COUNT_DIGITS, writer->record_count);
  memcpy(record + 1, digits, COUNT_DIGITS);
}

/* Returns -1 if any byte isn't a digit. */
static long read_number(const char *digits, int size) {
  long number = 0;

  for (int i = 0; i < size; i++) {
    if (digits[i] < '0' || digits[i] > '9') return -1;
    number = number * 10 + (digits[i] - '0');
  }
  return number;
}

/* Returns NULL unless a whole record comes next. */
static const char *peek_record(const struct custrec_reader *reader) {
  if (reader->size < CUSTREC_RECORD_SIZE) return NULL;
  if (memchr(reader->data, '\n', CUSTREC_RECORD_SIZE) != reader->data + CUSTREC_RECORD_SIZE - 1) {
    return NULL;
  }
  return reader->data;
}

static void pass_record(struct custrec_reader *reader) {
  reader->data += CUSTREC_RECORD_SIZE;
  reader->size -= CUSTREC_RECORD_SIZE;
  reader->record_count++;
}

/* Copies a padded piece into a value, so that the value ends with that piece's padding. */
static void place_piece(struct custrec_value *value, size_t offset, const char *piece, size_t width) {
  memcpy(value->data + offset, piece, width);
  value->size = offset + width;
}

static size_t size_without_padding(const struct custrec_value *value) {
  size_t size = value->size;

  while (size > 0 && value->data[size - 1] == ' ') size--;
  return size;
}

/* Returns 0 if the record isn't this customer's next continuation. */
static int join_continuation(struct custrec_customer *customer, const char *record) {
  long number = read_number(record + NUMBER_AT, 1);
  long field = read_number(record + FIELD_AT, 1) - 1;
  long offset = read_number(record + OFFSET_AT, TEXT_AT - OFFSET_AT);

  if (memcmp(record + 1, customer->values[CUSTREC_ID].data, ID_WIDTH) != 0) return 0;
  if (number != customer->continuation_count + 1 || number > CUSTREC_MAX_CONTINUATIONS) return 0;
  if (field <= CUSTREC_ID || field >= CUSTREC_FIELD_COUNT) return 0;

  /* The offset says how much of the last piece's padding was really spaces in the value. */
  struct custrec_value *value = &customer->values[field];
  if (offset < (long)size_without_padding(value) || offset > (long)value->size) return 0;

  place_piece(value, offset, record + TEXT_AT, CUSTREC_CONTINUATION_WIDTH);
  customer->continuation_count++;
  return 1;
}

static enum custrec_status check_trailer(const struct custrec_reader *reader) {
  int is_last = reader->size == CUSTREC_RECORD_SIZE;
  long count = read_number(reader->data + 1, COUNT_DIGITS);

  return is_last && count == reader->record_count ? CUSTREC_END : CUSTREC_BAD_TRAILER;
}

enum custrec_status custrec_read_customer(struct custrec_reader *reader,
                                          struct custrec_customer *customer) {
  const char *record = peek_record(reader);

  if (reader->size == 0) return CUSTREC_BAD_TRAILER;
  if (record == NULL) return CUSTREC_BAD_RECORD;
  if (record[0] == 'T') return check_trailer(reader);
  if (record[0] == 'X') return CUSTREC_BAD_CONTINUATION;
  if (record[0] != 'C') return CUSTREC_BAD_RECORD;

  const char *column = record + 1;
  for (int field = 0; field < CUSTREC_FIELD_COUNT; field++) {
    place_piece(&customer->values[field], 0, column, fields[field].width);
    column += fields[field].width;
  }
  pass_record(reader);

  customer->continuation_count = 0;
  while ((record = peek_record(reader)) != NULL && record[0] == 'X') {
    if (!join_continuation(customer, record)) return CUSTREC_BAD_CONTINUATION;
    pass_record(reader);
  }

  for (int field = 0; field < CUSTREC_FIELD_COUNT; field++) {
    customer->values[field].size = size_without_padding(&customer->values[field]);
  }
  return CUSTREC_OK;
}
