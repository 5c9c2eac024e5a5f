#include "custrec.h"

#include <stdio.h>
#include <string.h>

#define COUNT_DIGITS 9

static const struct {
  size_t width;
  int is_required;
} fields[CUSTREC_FIELD_COUNT] = {
    [CUSTREC_ID] = {8, 1},        [CUSTREC_NAME] = {30, 1},     [CUSTREC_STREET] = {30, 1},
    [CUSTREC_CITY] = {20, 1},     [CUSTREC_POSTCODE] = {10, 1}, [CUSTREC_STREET2] = {20, 0},
    [CUSTREC_COMPANY] = {30, 0},  [CUSTREC_NOTE] = {30, 0},
};

static int prints_as_space(char byte) { return (unsigned char)byte <= ' ' || byte == 0x7f; }

static void start_record(char *record, char kind) {
  memset(record, ' ', CUSTREC_RECORD_SIZE - 1);
  record[0] = kind;
  record[CUSTREC_RECORD_SIZE - 1] = '\n';
}

enum custrec_status custrec_write_customer(struct custrec_writer *writer,
                                           const struct custrec_text values[CUSTREC_FIELD_COUNT],
                                           char record[CUSTREC_RECORD_SIZE]) {
  char *column = record + 1;

  start_record(record, 'C');
  for (int field = 0; field < CUSTREC_FIELD_COUNT; field++) {
    const char *data = values[field].data;
    size_t size = values[field].size;

    while (size > 0 && prints_as_space(*data)) data++, size--;
    if (size == 0 && fields[field].is_required) return CUSTREC_BLANK_FIELD;

    for (size_t i = 0; i < size && i < fields[field].width; i++) {
      if (!prints_as_space(data[i])) column[i] = data[i];
    }
    column += fields[field].width;
  }

  if (writer->record_count == CUSTREC_MAX_RECORDS) return CUSTREC_FULL;
  writer->record_count++;
  return CUSTREC_OK;
}

void custrec_write_trailer(const struct custrec_writer *writer, char record[CUSTREC_RECORD_SIZE]) {
  char digits[32];

  start_record(record, 'T');
  snprintf(digits, sizeof digits, "%0*ld", COUNT_DIGITS, writer->record_count);
  memcpy(record + 1, digits, COUNT_DIGITS);
}
