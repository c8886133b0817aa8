/* Loads a packed file-capability table, and keeps it open for lookups.
 *
 * Numbers are little-endian, and nothing is padded.
 *
 *   Header   4 bytes   "FCAP"
 *            u32       number of records
 *
 *   Record   u8        version
 *            u8        flags: 1 if a root owner follows the mask, or else 0
 *            u16       size of the path
 *            u64       capability mask
 *            u32       root owner's user id, only if the flags say so
 *            bytes     path, with no terminator
 *
 * The file ends with its last record. A record has this layout whatever its version, so a reader
 * can step over one that it doesn't know.
 *
 * This module checks the layout, and doesn't judge what the fields say. An open table never
 * changes, so several threads may read it at once.
 */
#ifndef FCAP_H
#define FCAP_H

#include <stdbool.h>
#include <stddef.h>
#include <stdint.h>

typedef struct fcap_table fcap_table;

typedef struct {
  uint32_t number; /* Its place in the file, counting from 1. */
  uint8_t version;
  bool has_root_owner;
  uint32_t root_owner;
  uint64_t mask;
  const uint8_t *path; /* Valid until the table is closed. */
  size_t path_size;
} fcap_record;

typedef struct {
  char message[128];
} fcap_error;

/* Loads the file `name` in `folder`. Returns NULL and fills in `error` if it can't be read, if it
 * changes while it's being read, or if any part of its layout is damaged. */
fcap_table *fcap_open(const char *folder, const char *name, fcap_error *error);

void fcap_close(fcap_table *table);

uint32_t fcap_count(const fcap_table *table);

/* Returns NULL unless `number` is from 1 to the count. */
const fcap_record *fcap_get(const fcap_table *table, uint32_t number);

/* Returns the record with exactly this path that comes next after the number `after`, or NULL if
 * there are no more. Pass 0 to find the first. */
const fcap_record *fcap_find(const fcap_table *table, const uint8_t *path, size_t path_size,
                             uint32_t after);

#endif
