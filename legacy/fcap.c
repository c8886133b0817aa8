#define _POSIX_C_SOURCE 200809L

#include "fcap.h"

#include <errno.h>
#include <fcntl.h>
#include <inttypes.h>
#include <stdarg.h>
#include <stdio.h>
#include <stdlib.h>
#include <string.h>
#include <sys/stat.h>
#include <unistd.h>

enum { MAGIC_SIZE = 4, HEADER_SIZE = 8, MIN_RECORD_SIZE = 12, FLAG_ROOT_OWNER = 1 };
enum { PIECE_SIZE = 16384 }; /* How much of the file is compared at a time. */

struct fcap_table {
  uint8_t *bytes; /* The whole file, which the records' paths point into. */
  size_t size;
  fcap_record *records;
  const fcap_record **by_path; /* The same records, sorted by path and then by number. */
  uint32_t count;
};

/* Reading past the end gives zeros and sets `is_short`, so a caller checks once for each record. */
typedef struct {
  const uint8_t *next;
  size_t left;
  bool is_short;
} cursor;

/* Fills in the error, and returns false. */
__attribute__((format(printf, 2, 3)))
static bool fail(fcap_error *error, const char *format, ...) {
  va_list arguments;
  va_start(arguments, format);
  vsnprintf(error->message, sizeof error->message, format, arguments);
  va_end(arguments);
  return false;
}

static bool fail_with_errno(fcap_error *error) {
  int code = errno;
  if (strerror_r(code, error->message, sizeof error->message) != 0) fail(error, "error %d", code);
  return false;
}

static const uint8_t *take_bytes(cursor *input, size_t size) {
  if (size > input->left) {
    input->is_short = true;
    return NULL;
  }

  const uint8_t *start = input->next;
  input->next += size;
  input->left -= size;
  return start;
}

static uint64_t take_number(cursor *input, size_t size) {
  const uint8_t *bytes = take_bytes(input, size);
  uint64_t number = 0;
  for (size_t i = 0; bytes && i < size; i++) number |= (uint64_t)bytes[i] << (8 * i);
  return number;
}

static bool parse_record(cursor *input, uint32_t number, fcap_record *record, fcap_error *error) {
  record->number = number;
  record->version = (uint8_t)take_number(input, 1);

  /* An unknown flag might add a field, and then the later records can't be found. */
  unsigned flags = (unsigned)take_number(input, 1);
  if (flags > FLAG_ROOT_OWNER) {
    return fail(error, "entry %" PRIu32 " has unknown flags 0x%02x", number, flags);
  }

  record->has_root_owner = flags == FLAG_ROOT_OWNER;
  record->path_size = (size_t)take_number(input, 2);
  record->mask = take_number(input, 8);
  record->root_owner = record->has_root_owner ? (uint32_t)take_number(input, 4) : 0;
  record->path = take_bytes(input, record->path_size);
  if (input->is_short) return fail(error, "entry %" PRIu32 " is cut short", number);
  return true;
}

static bool parse_table(fcap_table *table, fcap_error *error) {
  if (table->size < HEADER_SIZE || memcmp(table->bytes, "FCAP", MAGIC_SIZE) != 0) {
    return fail(error, "it isn't a capability table");
  }

  cursor input = {.next = table->bytes + MAGIC_SIZE, .left = table->size - MAGIC_SIZE};
  table->count = (uint32_t)take_number(&input, 4);

  /* This comes first, so that a damaged count can't ask for a huge allocation. */
  if (table->count > input.left / MIN_RECORD_SIZE) {
    return fail(error, "it's too short for its entry count of %" PRIu32, table->count);
  }

  table->records = calloc(table->count, sizeof *table->records);
  if (!table->records && table->count > 0) return fail_with_errno(error);
  for (uint32_t i = 0; i < table->count; i++) {
    if (!parse_record(&input, i + 1, &table->records[i], error)) return false;
  }

  if (input.left > 0) return fail(error, "it has data after its last entry");
  return true;
}

/* Any fixed order suits the index, so shorter paths come first. */
static int compare_paths(const fcap_record *a, const fcap_record *b) {
  if (a->path_size != b->path_size) return a->path_size < b->path_size ? -1 : 1;
  return a->path_size == 0 ? 0 : memcmp(a->path, b->path, a->path_size);
}

static int compare_records(const fcap_record *a, const fcap_record *b) {
  int order = compare_paths(a, b);
  return order != 0 ? order : (a->number > b->number) - (a->number < b->number);
}

static int compare_index_items(const void *a, const void *b) {
  return compare_records(*(const fcap_record *const *)a, *(const fcap_record *const *)b);
}

static bool build_index(fcap_table *table, fcap_error *error) {
  if (table->count == 0) return true;

  table->by_path = calloc(table->count, sizeof *table->by_path);
  if (!table->by_path) return fail_with_errno(error);
  for (uint32_t i = 0; i < table->count; i++) table->by_path[i] = &table->records[i];
  qsort(table->by_path, table->count, sizeof *table->by_path, compare_index_items);
  return true;
}

static ssize_t read_some(int file, uint8_t *buffer, size_t size) {
  ssize_t got;
  do got = read(file, buffer, size);
  while (got < 0 && errno == EINTR);
  return got;
}

/* Reads the file from its start, and checks that it holds the table's bytes and no others. */
static bool check_unchanged(int file, const fcap_table *table, fcap_error *error) {
  if (lseek(file, 0, SEEK_SET) < 0) return fail_with_errno(error);

  cursor rest = {.next = table->bytes, .left = table->size};
  uint8_t piece[PIECE_SIZE];
  ssize_t got;
  while ((got = read_some(file, piece, sizeof piece)) > 0) {
    const uint8_t *expected = take_bytes(&rest, (size_t)got);
    if (!expected || memcmp(piece, expected, (size_t)got) != 0) break;
  }

  if (got < 0) return fail_with_errno(error);
  if (got > 0 || rest.left > 0) return fail(error, "it changed while it was being read");
  return true;
}

/* The file is copied and not mapped, so a later change to it can't undo the checks. A copy that's
 * made during a write could join parts of two tables, so it's compared with a second reading. The
 * file's times wouldn't show that, since a write sets them before it copies its bytes. */
static bool read_whole(int file, fcap_table *table, fcap_error *error) {
  struct stat status;
  if (fstat(file, &status) != 0) return fail_with_errno(error);
  if (!S_ISREG(status.st_mode)) return fail(error, "it isn't a regular file");
  if ((uintmax_t)status.st_size >= SIZE_MAX) return fail(error, "it's too large for this machine");

  size_t size = (size_t)status.st_size;
  table->bytes = malloc(size);
  if (!table->bytes && size > 0) return fail_with_errno(error);
  while (table->size < size) {
    ssize_t got = read_some(file, table->bytes + table->size, size - table->size);
    if (got < 0) return fail_with_errno(error);
    if (got == 0) break;
    table->size += (size_t)got;
  }

  return check_unchanged(file, table, error);
}

static bool read_file(const char *folder, const char *name, fcap_table *table, fcap_error *error) {
  int directory = open(folder, O_RDONLY | O_DIRECTORY | O_CLOEXEC);
  if (directory < 0) return fail_with_errno(error);

  /* Without O_NONBLOCK, opening a named pipe would wait for a writer. */
  int file = openat(directory, name, O_RDONLY | O_NONBLOCK | O_CLOEXEC);
  bool is_read = file >= 0 ? read_whole(file, table, error) : fail_with_errno(error);
  if (file >= 0) close(file);
  close(directory);
  return is_read;
}

fcap_table *fcap_open(const char *folder, const char *name, fcap_error *error) {
  fcap_table *table = calloc(1, sizeof *table);
  if (!table) {
    fail_with_errno(error);
    return NULL;
  }

  if (read_file(folder, name, table, error) && parse_table(table, error) &&
      build_index(table, error)) {
    return table;
  }

  fcap_close(table);
  return NULL;
}

void fcap_close(fcap_table *table) {
  free(table->by_path);
  free(table->records);
  free(table->bytes);
  free(table);
}

uint32_t fcap_count(const fcap_table *table) { return table->count; }

const fcap_record *fcap_get(const fcap_table *table, uint32_t number) {
  return number >= 1 && number <= table->count ? &table->records[number - 1] : NULL;
}

const fcap_record *fcap_find(const fcap_table *table, const uint8_t *path, size_t path_size,
                             uint32_t after) {
  fcap_record key = {.number = after, .path = path, .path_size = path_size};
  uint32_t low = 0, high = table->count;
  while (low < high) {
    uint32_t middle = low + (high - low) / 2;
    if (compare_records(table->by_path[middle], &key) <= 0) low = middle + 1;
    else high = middle;
  }

  bool is_found = low < table->count && compare_paths(table->by_path[low], &key) == 0;
  return is_found ? table->by_path[low] : NULL;
}
