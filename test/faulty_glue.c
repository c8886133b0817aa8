// Wraps the real glue, and misbehaves in the way that the table's name asks for. With any other
// name it's the real glue. faulty_glue.py builds the program with this as its src/loader.c.
#include <stdio.h>
#include "stet.h"

#define loader_Table_open real_open
#define loader_Table_find real_find
#define loader_Table_record real_record
#include "../src/loader.c"
#undef loader_Table_open
#undef loader_Table_find
#undef loader_Table_record

static char fault[64];

static bool is_fault(const char *name) { return strcmp(fault, name) == 0; }

static StetOutcome loader_Table_open(Text folder, Text name, StetOutcome ok(Table *result)) {
  snprintf(fault, sizeof fault, "%s", name.data);
  return real_open(folder, name, ok);
}

static U32List loader_Table_find(Table *self, Bytes path) {
  if (is_fault("finds_other_path")) return real_find(self, (Bytes){(uint8_t *)"/usr/bin/ping", 13});

  U32List numbers = real_find(self, path);
  if (is_fault("finds_twice")) stet_push(&numbers, numbers.data[0]);
  return numbers;
}

static StetOutcome loader_Table_record(Table *self, uint32_t number, StetOutcome ok(Record result)) {
  const fcap_record *stored = fcap_get((fcap_table *)self, number);
  Bytes path = {stored->path, stored->path_size};
  if (is_fault("sends_any_version")) {
    return ok((Record){.number = number, .path = path, .version = stored->version});
  }

  if (is_fault("refuses_any_version")) {
    return fail_with_UnknownVersion(
        (UnknownVersion){.number = number, .path = path, .version = stored->version});
  }

  return real_record(self, is_fault("sends_first_record") ? 1 : number, ok);
}
