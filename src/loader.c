// The C side of loader.stet, which adapts the older module in legacy/.
// files: legacy
// cc: -Ilegacy legacy/fcap.c
#include <string.h>
#include "fcap.h"
#include "stet.h"

static StetOutcome loader_Table_open(Text folder, Bytes name, StetOutcome ok(Table *result)) {
  if (strlen(folder.data) != folder.size) return stet_fail("a folder's name can't have a zero byte");

  char *file_name = stet_allocate(name.size + 1);
  if (name.size > 0) memcpy(file_name, name.data, name.size);
  if (strlen(file_name) != name.size || strchr(file_name, '/')) {
    return stet_fail("a table's name can't have a slash or a zero byte");
  }

  fcap_error error;
  fcap_table *table = fcap_open(folder.data, file_name, &error);
  return table ? ok((Table *)table) : stet_fail("%s", error.message);
}

static void loader_free_Table(Table *self) { fcap_close((fcap_table *)self); }

static uint32_t loader_Table_count(Table *self) { return fcap_count((fcap_table *)self); }

static StetOutcome loader_Table_record(Table *self, uint32_t number, StetOutcome ok(Record result)) {
  const fcap_record *record = fcap_get((fcap_table *)self, number);
  if (!record) return stet_fail("the table has no entry %u", (unsigned)number);

  Bytes path = {record->path, record->path_size};
  if (record->version != 1 && record->version != 2) {
    return fail_with_UnknownVersion(
        (UnknownVersion){.number = record->number, .path = path, .version = record->version});
  }

  return ok((Record){
      .number = record->number,
      .path = path,
      .version = record->version,
      .root_owner = {.is_some = record->has_root_owner, .value = record->root_owner},
      .mask = record->mask,
  });
}
