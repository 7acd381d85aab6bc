// The C side of uncached.stet. It runs in the program's own process, and opens files only to read.
// cc: -D_GNU_SOURCE
#include <errno.h>
#include <fcntl.h>
#include <linux/magic.h>
#include <string.h>
#include <sys/stat.h>
#include <sys/vfs.h>
#include <unistd.h>
#include "stet.h"

// A direct read's offset, size and buffer have to be multiples of the drive's block. Linux has no
// larger block than this.
enum { block_size = 64 * 1024 };

static char *c_string(Bytes bytes) {
  return memcpy(stet_allocate(bytes.size + 1), bytes.data, bytes.size);
}

// Like io.Folder, this goes down a name at a time, so a path can have any length but no link.
// O_NONBLOCK keeps it from waiting, should a pipe have taken the name.
static int open_source(Source source, int last_flags) {
  int file = open(c_string(source.folder), O_PATH | O_CLOEXEC);
  char *rest = c_string(source.path);
  while (file >= 0 && rest) {
    int folder = file;
    char *name = strsep(&rest, "/");
    int flags = O_RDONLY | O_NOFOLLOW | O_NONBLOCK | O_CLOEXEC;
    file = openat(folder, name, rest ? flags : flags | last_flags);
    close(folder);
  }

  return file;
}

static bool lives_in_memory(int file) {
  struct statfs system;
  if (fstatfs(file, &system) != 0) return false;
  return system.f_type == TMPFS_MAGIC || system.f_type == RAMFS_MAGIC;
}

// Some file systems accept O_DIRECT, and then use the cache anyway. Linux 6.1 lets them say so.
static bool ignores_direct(int file) {
  struct statx found;
  if (statx(file, "", AT_EMPTY_PATH, STATX_DIOALIGN, &found) != 0) return false;
  return (found.stx_mask & STATX_DIOALIGN) && found.stx_dio_offset_align == 0;
}

static StetOutcome read_open_file(int file, bool is_direct, Source source, int64_t offset,
                                  int64_t count, StetOutcome ok(Bytes result)) {
  struct stat found;
  if (fstat(file, &found) != 0) return stet_fail("%s", strerror(errno));
  if ((int64_t)found.st_dev != source.device || (int64_t)found.st_ino != source.inode) {
    return fail_with_Stale(Stale_changed);
  }

  if (!lives_in_memory(file)) {
    if (!is_direct || ignores_direct(file)) {
      return stet_fail("its file system refuses to bypass the cache");
    }

    // For one that ignores O_DIRECT without saying so, empty the cache as a comparison begins.
    int error = offset == 0 ? posix_fadvise(file, 0, 0, POSIX_FADV_DONTNEED) : 0;
    if (error != 0) return stet_fail("%s", strerror(error));
  }

  int64_t skipped = offset % block_size, end = skipped + count;
  int64_t size = (end + block_size - 1) / block_size * block_size;
  uint8_t *buffer = stet_allocate(size + block_size);
  buffer += -(uintptr_t)buffer % block_size;

  int64_t filled = 0;
  while (filled < end && offset - skipped + filled < found.st_size) {
    ssize_t got = pread(file, buffer + filled, size - filled, offset - skipped + filled);
    if (got < 0) return stet_fail("%s", strerror(errno));
    if (got == 0) break;
    filled += got;
  }

  if (filled < end) return fail_with_Stale(Stale_changed);
  return ok((Bytes){buffer + skipped, count});
}

static StetOutcome uncached_read(Source source, int64_t offset, int64_t count,
                                 StetOutcome ok(Bytes result)) {
  int file = open_source(source, O_DIRECT);

  // A file system that lives in memory may refuse O_DIRECT, and doesn't need it.
  bool is_direct = file >= 0;
  if (!is_direct) file = open_source(source, 0);
  if (file < 0 && errno == ENOENT) return fail_with_Stale(Stale_gone);
  if (file < 0) return stet_fail("%s", strerror(errno));

  StetOutcome outcome = read_open_file(file, is_direct, source, offset, count, ok);
  close(file);
  return outcome;
}
