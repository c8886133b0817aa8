// Lets changing.py act before each read that legacy/fcap.c makes, and say how much it may return.
#include <unistd.h>

size_t (*before_read)(void);

ssize_t __real_read(int file, void *buffer, size_t size);

ssize_t __wrap_read(int file, void *buffer, size_t size) {
  size_t most = before_read();
  return __real_read(file, buffer, size < most ? size : most);
}
