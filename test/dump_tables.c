// Opens each table that comes on standard input, after its size in four bytes, and prints a line
// with all that legacy/fcap.c says of it. sanitized.py builds and runs this.
#include <assert.h>
#include <fcntl.h>
#include <inttypes.h>
#include <stdio.h>
#include <stdlib.h>
#include <string.h>
#include <unistd.h>
#include "fcap.h"

// The key is copied to a block of just its size, so that reading past its end is caught.
static void print_found(const fcap_table *table, const uint8_t *path, size_t size) {
  uint8_t *key = malloc(size);
  memcpy(key, path, size);
  printf(" found");
  const fcap_record *found = fcap_find(table, key, size, 0);
  for (uint32_t left = fcap_count(table); found; left--) {
    assert(left > 0);
    printf(" %" PRIu32, found->number);
    found = fcap_find(table, key, size, found->number);
  }

  free(key);
}

static void print_table(const fcap_table *table) {
  uint32_t count = fcap_count(table);
  assert(!fcap_get(table, 0) && !fcap_get(table, count + 1) && !fcap_get(table, UINT32_MAX));
  print_found(table, (const uint8_t *)"/a", 2);
  for (uint32_t number = 1; number <= count; number++) {
    const fcap_record *record = fcap_get(table, number);
    printf("; %" PRIu32 " %d %" PRIu64, record->number, record->version, record->mask);
    if (record->has_root_owner) printf(" owner %" PRIu32, record->root_owner);
    printf(" path ");
    for (size_t i = 0; i < record->path_size; i++) printf("%02x", record->path[i]);
    print_found(table, record->path, record->path_size);
  }
}

static int lowest_free_descriptor(void) {
  int descriptor = dup(0);
  close(descriptor);
  return descriptor;
}

int main(void) {
  static uint8_t bytes[1 << 20];
  int file = open("table", O_WRONLY | O_CREAT, 0600);
  int first_free = lowest_free_descriptor();
  uint32_t size;
  setlinebuf(stdout);
  while (fread(&size, sizeof size, 1, stdin) == 1) {
    assert(size <= sizeof bytes && fread(bytes, 1, size, stdin) == size);
    assert(pwrite(file, bytes, size, 0) == (ssize_t)size && ftruncate(file, size) == 0);

    fcap_error error;
    fcap_table *table = fcap_open(".", "table", &error);
    if (table) {
      print_table(table);
      fcap_close(table);
    } else {
      printf("refused: %s", error.message);
    }

    assert(lowest_free_descriptor() == first_free);
    putchar('\n');
  }
}
