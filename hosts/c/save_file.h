// Reads and writes the demo's saves, without harming any other file. It tells a save by its
// signature, and leaves the rest of its bytes to save_format.h.
#pragma once
#include <errno.h>
#include <stdbool.h>
#include <stdio.h>
#include <stdlib.h>
#include <string.h>
#include <sys/stat.h>
#include <unistd.h>
#include "save_format.h"

static const char NOT_A_FILE[] = "It isn't an ordinary file";
static const char NOT_A_SAVE[] = "It isn't a save";

static bool write_all(int file, const void *data, size_t size) {
  for (size_t done = 0; done < size;) {
    ssize_t count = write(file, (const char *)data + done, size - done);
    if (count < 0) return false;
    done += count;
  }
  return true;
}

// Returns why a file mustn't be replaced, or NULL if it's empty or begins as a save does.
static const char *objection_to_replacing(const char *path) {
  FILE *file = fopen(path, "rb");
  if (!file) return strerror(errno);
  char start[SIGNATURE_SIZE] = {0};
  bool is_empty = fread(start, 1, SIGNATURE_SIZE, file) == 0;
  const char *failure = ferror(file) ? strerror(errno) : NULL;
  fclose(file);
  if (failure) return failure;
  return is_empty || memcmp(start, SIGNATURE, SIGNATURE_SIZE) == 0 ? NULL : NOT_A_SAVE;
}

// A mode is about an owner and a group, so each of those is kept too, unless the system forbids it.
static bool copy_permissions(int file, const struct stat *earlier) {
  return (fchown(file, -1, earlier->st_gid) == 0 || errno == EPERM || errno == EINVAL)
    && (fchown(file, earlier->st_uid, -1) == 0 || errno == EPERM || errno == EINVAL)
    && fchmod(file, earlier->st_mode & 07777) == 0;
}

// Writes a draft, which only takes the place of any `earlier` file once it's on the disk.
static const char *put_in_place(const char *path, const struct stat *earlier, const char *bytes,
                                size_t size) {
  char *draft = malloc(strlen(path) + sizeof ".XXXXXX");
  if (!draft) return strerror(errno);
  strcpy(stpcpy(draft, path), ".XXXXXX");

  int file = mkstemp(draft);
  bool is_saved = file >= 0 && write_all(file, bytes, size)
    && (!earlier || copy_permissions(file, earlier)) && fsync(file) == 0
    && rename(draft, path) == 0;
  const char *failure = is_saved ? NULL : strerror(errno);
  if (file >= 0) close(file);
  if (file >= 0 && !is_saved) unlink(draft);
  free(draft);
  return failure;
}

// Returns why it failed, or NULL. If it fails, every file is as it was.
static const char *write_save_file(const char *path, const char *bytes, size_t size) {
  struct stat entry, earlier;
  if (lstat(path, &entry) != 0) {
    return errno == ENOENT ? put_in_place(path, NULL, bytes, size) : strerror(errno);
  }
  if (stat(path, &earlier) != 0) return strerror(errno);
  if (!S_ISREG(earlier.st_mode)) return NOT_A_FILE;

  // A rename would replace a link itself, so the save goes by the name at the end of the chain.
  if (S_ISLNK(entry.st_mode)) {
    char *target = realpath(path, NULL);
    const char *failure = target ? write_save_file(target, bytes, size) : strerror(errno);
    free(target);
    return failure;
  }

  const char *failure = objection_to_replacing(path);
  return failure ? failure : put_in_place(path, &earlier, bytes, size);
}

// It looks at the signature first, since another kind of file may be huge.
static const char *read_if_a_save(FILE *file, char **bytes, size_t *size) {
  char start[SIGNATURE_SIZE] = {0};
  *size = fread(start, 1, SIGNATURE_SIZE, file);
  struct stat status;
  if (ferror(file) || fstat(fileno(file), &status) != 0) return strerror(errno);
  if (memcmp(start, SIGNATURE, SIGNATURE_SIZE) != 0) return NOT_A_SAVE;

  if (!(*bytes = malloc(*size + status.st_size))) return strerror(errno);
  memcpy(*bytes, start, *size);
  *size += fread(*bytes + *size, 1, status.st_size, file);
  return ferror(file) ? strerror(errno) : NULL;
}

// Returns why it failed, or NULL. Start `bytes` at NULL, and free it either way.
static const char *read_save_file(const char *path, char **bytes, size_t *size) {
  struct stat status;
  if (stat(path, &status) != 0) return strerror(errno);
  if (!S_ISREG(status.st_mode)) return NOT_A_FILE;  // Reading a device or a pipe might never end.
  FILE *file = fopen(path, "rb");
  if (!file) return strerror(errno);
  const char *failure = read_if_a_save(file, bytes, size);
  fclose(file);
  return failure;
}
