// The C side of loader.stet, which adapts the older module in legacy/.
// files: legacy
// cc: -Ilegacy legacy/fcap.c
#include <string.h>
#include "fcap.h"
#include "stet.h"

// Returns the bytes that the file system knows a name by. In Stet's text, a byte b that isn't part
// of a valid character is the code point U+10FE00 + b, and a granted folder arrives that way too.
static char *raw_name(Text name) {
  char *raw = stet_allocate(name.size + 1), *end = raw;
  for (const uint8_t *next = (const uint8_t *)name.data; *next;) {
    bool is_escape = next[0] == 0xf4 && next[1] == 0x8f && (next[2] == 0xba || next[2] == 0xbb);
    *end++ = (char)(is_escape ? (next[2] & 0x03) << 6 | (next[3] & 0x3f) : next[0]);
    next += is_escape ? 4 : 1;
  }

  return raw;
}

static StetOutcome loader_Table_open(Text folder, Text name, StetOutcome ok(Table *result)) {
  if (strlen(folder.data) != folder.size) return stet_fail("a folder's name can't have a zero byte");
  if (strlen(name.data) != name.size || strchr(name.data, '/')) {
    return stet_fail("a table's name can't have a slash or a zero byte");
  }

  fcap_error error;
  fcap_table *table = fcap_open(raw_name(folder), raw_name(name), &error);
  return table ? ok((Table *)table) : stet_fail("%s", error.message);
}

static void loader_free_Table(Table *self) { fcap_close((fcap_table *)self); }

static uint32_t loader_Table_count(Table *self) { return fcap_count((fcap_table *)self); }

static U32List loader_Table_find(Table *self, Bytes path) {
  U32List numbers = {0};
  const fcap_record *record = fcap_find((fcap_table *)self, path.data, path.size, 0);
  while (record) {
    stet_push(&numbers, record->number);
    record = fcap_find((fcap_table *)self, path.data, path.size, record->number);
  }

  return numbers;
}

static StetOutcome loader_Table_record(Table *self, uint32_t number, StetOutcome ok(Record result)) {
  const fcap_record *record = fcap_get((fcap_table *)self, number);
  if (!record) return stet_fail("the table has no entry %u", (unsigned)number);

  Bytes path = {record->path, record->path_size};
  if (record->version != 1 && record->version != 2) {
    return fail_with_UnknownVersion(
        (UnknownVersion){.number = record->number, .path = path, .version = record->version});
  }

  return ok((Record){
      .number = record->number,
      .path = path,
      .version = record->version,
      .root_owner = {.is_some = record->has_root_owner, .value = record->root_owner},
      .mask = record->mask,
  });
}
