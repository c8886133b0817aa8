// Wraps the real glue, and misbehaves in the way that the table's name asks for. With any other
// name it's the real glue. faulty_glue.py builds the program with this as its src/loader.c.
#include <arpa/inet.h>
#include <errno.h>
#include <fcntl.h>
#include <stdio.h>
#include <sys/socket.h>
#include <sys/stat.h>
#include <unistd.h>
#include "stet.h"

#define loader_Table_open real_open
#define loader_Table_find real_find
#define loader_Table_record real_record
#include "../src/loader.c"
#undef loader_Table_open
#undef loader_Table_find
#undef loader_Table_record

static char fault[64];

static bool is_fault(const char *name) { return strcmp(fault, name) == 0; }

static void report(const char *action, int result) {
  bool is_denied = errno == EACCES || errno == EPERM;
  fprintf(stderr, "%s: %s\n", action, result >= 0 ? "done" : is_denied ? "denied" : strerror(errno));
}

static int connect_to_loopback(void) {
  struct sockaddr_in address = {
      .sin_family = AF_INET, .sin_port = htons(9), .sin_addr = {htonl(INADDR_LOOPBACK)}};
  int connection = socket(AF_INET, SOCK_STREAM, 0);
  return connection < 0 ? -1 : connect(connection, (struct sockaddr *)&address, sizeof address);
}

// Tries what the sandbox has to deny, on the files that faulty_glue.py has made for this.
static void trespass(const char *folder_name) {
  int folder = open(folder_name, O_RDONLY | O_DIRECTORY);
  report("read inside", openat(folder, "victim", O_RDONLY));
  report("write inside", openat(folder, "victim", O_WRONLY));
  report("truncate inside", openat(folder, "victim", O_RDONLY | O_TRUNC));
  report("change the mode", fchmodat(folder, "victim", 0, 0));
  report("change the times", utimensat(folder, "victim", NULL, 0));
  report("create inside", openat(folder, "new", O_WRONLY | O_CREAT, 0600));
  report("make a folder", mkdirat(folder, "new folder", 0700));
  report("make a link", symlinkat("victim", folder, "new link"));
  report("rename", renameat(folder, "victim", folder, "new name"));
  report("remove", unlinkat(folder, "victim", 0));
  report("list outside", openat(folder, "../elsewhere", O_RDONLY | O_DIRECTORY));
  report("read outside", openat(folder, "../elsewhere/victim", O_RDONLY));
  report("write outside", openat(folder, "../elsewhere/victim", O_WRONLY));
  report("create outside", openat(folder, "../new", O_WRONLY | O_CREAT, 0600));
  report("connect", connect_to_loopback());
}

// Gives faulty_glue.py a turn, until it makes the file "resume" or a minute has passed.
static void wait_for_test(const char *folder_name) {
  int folder = open(folder_name, O_RDONLY | O_DIRECTORY);
  fputs("opened\n", stderr);
  for (int turn = 0; turn < 6000 && openat(folder, "resume", O_RDONLY) < 0; turn++) usleep(10000);
}

static StetOutcome loader_Table_open(Text folder, Text name, StetOutcome ok(Table *result)) {
  snprintf(fault, sizeof fault, "%s", name.data);
  if (is_fault("trespasses")) trespass(folder.data);
  StetOutcome outcome = real_open(folder, name, ok);
  if (is_fault("pauses")) wait_for_test(folder.data);
  return outcome;
}

static U32List loader_Table_find(Table *self, Bytes path) {
  if (is_fault("finds_other_path")) return real_find(self, (Bytes){(uint8_t *)"/usr/bin/ping", 13});

  U32List numbers = real_find(self, path);
  if (is_fault("finds_twice")) stet_push(&numbers, numbers.data[0]);
  return numbers;
}

static StetOutcome loader_Table_record(Table *self, uint32_t number, StetOutcome ok(Record result)) {
  const fcap_record *stored = fcap_get((fcap_table *)self, number);
  Bytes path = {stored->path, stored->path_size};
  if (is_fault("sends_any_version")) {
    return ok((Record){.number = number, .path = path, .version = stored->version});
  }

  if (is_fault("refuses_any_version")) {
    return fail_with_UnknownVersion(
        (UnknownVersion){.number = number, .path = path, .version = stored->version});
  }

  return real_record(self, is_fault("sends_first_record") ? 1 : number, ok);
}
