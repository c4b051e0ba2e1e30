// Preloaded by interrupted.py. It stops the program just before holes.c opens the log for the
// PAUSE_AT'th time, which each operation on it does once. Stet's own file calls don't come here.
#define _GNU_SOURCE
#undef _FORTIFY_SOURCE
#include <fcntl.h>
#include <signal.h>
#include <stdarg.h>
#include <stdlib.h>
#include <string.h>

int open(const char *path, int flags, ...) {
  static int count = 0;
  if (strcmp(path, "logs/chat") == 0 && ++count == atoi(getenv("PAUSE_AT"))) raise(SIGSTOP);

  va_list rest;
  va_start(rest, flags);
  mode_t mode = flags & O_CREAT ? va_arg(rest, mode_t) : 0;
  va_end(rest);
  return openat(AT_FDCWD, path, flags, mode);
}

int open64(const char *, int, ...) __attribute__((alias("open")));
int __open_2(const char *path, int flags) { return open(path, flags); }
int __open64_2(const char *path, int flags) { return open(path, flags); }
