// The C side of holes.stet.
#include <errno.h>
#include <fcntl.h>
#include <string.h>
#include <sys/stat.h>
#include <sys/statvfs.h>
#include <unistd.h>
#include "stet.h"

static const char *c_string(Bytes bytes) {
  char *string = stet_allocate(bytes.size + 1);
  memcpy(string, bytes.data, bytes.size);
  string[bytes.size] = '\0';
  return string;
}

// Returns a descriptor, or -1 with errno set. That's ESTALE if the file has been replaced, and
// EMLINK if it has gained another name.
static int open_same_file(FileId file, int access) {
  // Without O_NONBLOCK, a pipe that has taken the name would block this call.
  int fd = open(c_string(file.path), access | O_NOFOLLOW | O_NONBLOCK | O_CLOEXEC);
  if (fd < 0) return -1;

  struct stat status;
  int error = 0;
  if (fstat(fd, &status) != 0) {
    error = errno;
  } else if ((int64_t)status.st_dev != file.device || (int64_t)status.st_ino != file.inode) {
    error = ESTALE;
  } else if (status.st_nlink > 1) {
    error = EMLINK;
  }
  if (error == 0) return fd;

  close(fd);
  errno = error;
  return -1;
}

static StetOutcome fail_with_errno(int error) {
  if (error == ESTALE) return stet_fail("the log has been replaced by another file");
  if (error == EMLINK) return stet_fail("the log has gained another hard link");
  if (error == EOPNOTSUPP) return stet_fail("this file system can't punch holes");
  return stet_fail("%s", strerror(error));
}

// Returns where the next stretch of data or the next hole begins, and `end` if there's none below that.
// Returns -1 on a failure.
static int64_t seek_below(int fd, int64_t from, int whence, int64_t end) {
  off_t found = lseek(fd, from, whence);
  if (found < 0) return errno == ENXIO ? end : -1;
  return found < end ? found : end;
}

// A block counts in full, even if `end` or the file's own end is inside it.
static int64_t count_stored(int fd, int64_t end) {
  struct statvfs disk;
  if (fstatvfs(fd, &disk) != 0) return -1;
  int64_t block = disk.f_frsize > 0 ? disk.f_frsize : 1;  // A FUSE file system needn't give one.

  int64_t total = 0;
  for (int64_t at = 0; at < end;) {
    int64_t data = seek_below(fd, at, SEEK_DATA, end);
    if (data < 0) return -1;
    at = seek_below(fd, data, SEEK_HOLE, end);
    if (at < 0) return -1;
    total += (at - data + block - 1) / block * block;
  }
  return total;
}

static StetOutcome holes_first_stored(FileId file, int64_t end, StetOutcome ok(int64_t result)) {
  int fd = open_same_file(file, O_RDONLY);
  if (fd < 0) return fail_with_errno(errno);

  int64_t first = seek_below(fd, 0, SEEK_DATA, end);
  int error = errno;
  close(fd);
  return first < 0 ? fail_with_errno(error) : ok(first);
}

static StetOutcome holes_stored_bytes(FileId file, int64_t end, StetOutcome ok(int64_t result)) {
  int fd = open_same_file(file, O_RDONLY);
  if (fd < 0) return fail_with_errno(errno);

  int64_t total = count_stored(fd, end);
  int error = errno;
  close(fd);
  return total < 0 ? fail_with_errno(error) : ok(total);
}

static StetOutcome holes_may_punch(FileId file, StetOutcome ok(bool result)) {
  int fd = open_same_file(file, O_WRONLY);
  if (fd < 0) return errno == EACCES || errno == EPERM ? ok(false) : fail_with_errno(errno);

  close(fd);
  return ok(true);
}

static StetOutcome holes_punch(FileId file, int64_t end, StetOutcome ok(void)) {
  int fd = open_same_file(file, O_WRONLY);
  if (fd < 0) return fail_with_errno(errno);

  int outcome;
  do {
    outcome = fallocate(fd, FALLOC_FL_PUNCH_HOLE | FALLOC_FL_KEEP_SIZE, 0, end);
  } while (outcome != 0 && errno == EINTR);
  int error = errno;
  close(fd);
  return outcome != 0 ? fail_with_errno(error) : ok();
}

static StetOutcome holes_is_marked(Bytes folder, StetOutcome ok(bool result)) {
  int fd = open(c_string(folder), O_RDONLY | O_DIRECTORY | O_NOFOLLOW | O_CLOEXEC);
  if (fd < 0) return fail_with_errno(errno);

  struct flock range = {.l_type = F_WRLCK, .l_whence = SEEK_SET};
  int outcome = fcntl(fd, F_OFD_GETLK, &range);
  int error = errno;
  close(fd);
  return outcome != 0 ? fail_with_errno(error) : ok(range.l_type != F_UNLCK);
}
