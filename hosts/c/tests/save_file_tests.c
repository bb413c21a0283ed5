// Saves over each kind of file, by each kind of name, while each of the system's calls fails in
// turn, and looks at every file afterward. test/hosts.sh runs this in an empty folder.
#undef NDEBUG
#include <assert.h>
#include <dirent.h>
#include <errno.h>
#include <fcntl.h>
#include <limits.h>
#include <stdbool.h>
#include <stdio.h>
#include <stdlib.h>
#include <string.h>
#include <sys/stat.h>
#include <unistd.h>

// The call that counts this down to 0 fails.
static int countdown;

static bool fails(void) {
  if (--countdown != 0) return false;
  errno = EBADF;
  return true;
}

// `fopen` has a second way to fail, which is to give a file that can't be read.
#define fopen(path, mode) (fails() ? NULL : fopen(path, fails() ? "ab" : mode))
#define fchmod(...) (fails() ? -1 : fchmod(__VA_ARGS__))
#define fchown(...) (fails() ? -1 : fchown(__VA_ARGS__))
#define fsync(...) (fails() ? -1 : fsync(__VA_ARGS__))
#define lstat(...) (fails() ? -1 : lstat(__VA_ARGS__))
#define malloc(...) (fails() ? NULL : malloc(__VA_ARGS__))
#define mkstemp(...) (fails() ? -1 : mkstemp(__VA_ARGS__))
#define realpath(...) (fails() ? NULL : realpath(__VA_ARGS__))
#define rename(...) (fails() ? -1 : rename(__VA_ARGS__))
#define stat(...) (fails() ? -1 : stat(__VA_ARGS__))
#define write(...) (fails() ? -1 : write(__VA_ARGS__))
#include "../save_file.h"

#define BYTES(text) .bytes = text, .size = sizeof text - 1

// What's at kept/night before a save, and why that's refused, if it is.
typedef struct { mode_t type; const char *bytes; size_t size; const char *refusal; } Target;

static const Target targets[] = {
  {.type = 0},  // There's nothing.
  {S_IFREG, BYTES("")},
  {S_IFREG, BYTES("jigsaw demo\n")},
  {S_IFREG, BYTES("jigsaw demo\n\0\0\0\0, and then more than the new save has")},
  {S_IFREG, BYTES("hello, chat\n"), "It isn't a save"},
  {S_IFREG, BYTES("\n"), "It isn't a save"},
  {S_IFREG, BYTES("\0"), "It isn't a save"},
  {S_IFREG, BYTES("j"), "It isn't a save"},
  {S_IFREG, BYTES("jigsaw demo"), "It isn't a save"},
  {S_IFREG, BYTES("jigsaw demo ideas\n"), "It isn't a save"},
  {S_IFREG, BYTES("Jigsaw demo\n"), "It isn't a save"},
  {S_IFREG, BYTES("JIGSAVE\n"), "It isn't a save"},
  {S_IFDIR, .refusal = "It isn't an ordinary file"},
  {S_IFIFO, .refusal = "It isn't an ordinary file"},
};

static const mode_t modes[] = {0600, 0664, 0444, 02750};

// Each of these leads to kept/night.
typedef struct { const char *path; bool is_link; } Name;

static const Name names[] = {
  {"kept/night", false}, {"./kept/../kept/night", false}, {"shelf/night", false},
  {"direct", true}, {"kept/latest", true}, {"current", true}, {"absolute", true},
  {"shelf/latest", true}, {"kept/up", true}, {"shelf/up", true},
};

static void make_links(void) {
  char *absolute = realpath(".", NULL), target[PATH_MAX];
  assert(absolute);
  snprintf(target, sizeof target, "%s/current", absolute);
  free(absolute);
  const char *const links[][2] = {
    {"shelf", "kept"}, {"direct", "kept/night"}, {"kept/latest", "night"},
    {"current", "kept/latest"}, {"absolute", target}, {"kept/up", "../shelf/../current"},
  };
  for (size_t i = 0; i < sizeof links / sizeof *links; i++) {
    assert(symlink(links[i][1], links[i][0]) == 0);
  }
}

static void put_file(const char *path, const void *bytes, size_t size) {
  int file = open(path, O_WRONLY | O_CREAT | O_TRUNC, 0600);
  assert(file >= 0 && write(file, bytes, size) == (ssize_t)size && close(file) == 0);
}

static void lay_out(Target target, mode_t mode) {
  assert(remove("kept/night") == 0 || errno == ENOENT);
  if (!target.type) return;
  if (target.type == S_IFREG) put_file("kept/night", target.bytes, target.size);
  if (target.type == S_IFDIR) assert(mkdir("kept/night", 0700) == 0);
  if (target.type == S_IFIFO) assert(mkfifo("kept/night", 0600) == 0);

  // Where it's allowed, the file gets an owner and a group that a new one wouldn't have.
  assert(chown("kept/night", 12, 34) == 0 || errno == EPERM || errno == EINVAL);
  assert(chmod("kept/night", mode) == 0);
}

static void describe(FILE *out, const char *folder) {
  struct dirent **entries;
  int count = scandir(folder, &entries, NULL, alphasort);
  assert(count >= 0);
  for (int i = 0; i < count; free(entries[i++])) {
    char path[300], bytes[300];
    struct stat status;
    snprintf(path, sizeof path, "%s/%s", folder, entries[i]->d_name);
    assert(lstat(path, &status) == 0);
    fprintf(out, "%s %o %u:%u ", path, status.st_mode, status.st_uid, status.st_gid);

    ssize_t size = S_ISLNK(status.st_mode) ? readlink(path, bytes, sizeof bytes) : 0;
    if (S_ISREG(status.st_mode)) {
      int file = open(path, O_RDONLY);
      size = read(file, bytes, sizeof bytes);
      close(file);
    }
    assert(size >= 0);
    for (ssize_t at = 0; at < size; at++) fprintf(out, "%02hhx", bytes[at]);
    fputc('\n', out);
  }
  free(entries);
}

// Returns each file's name, kind, permissions and contents.
static char *every_file(void) {
  char *text;
  size_t size;
  FILE *out = open_memstream(&text, &size);
  describe(out, ".");
  describe(out, "kept");
  assert(fclose(out) == 0);
  return text;
}

// Returns how the files should be after a save: as before, but for what kept/night holds.
static char *every_file_if_saved(Target target, mode_t mode) {
  if (target.type) {
    lay_out((Target){S_IFREG, BYTES("new")}, mode);
  } else {
    lay_out(target, mode);
    put_file("kept/night", "new", 3);
  }
  return every_file();
}

static void check_saving(Name name, Target target, mode_t mode) {
  if (name.is_link && !target.type) target.refusal = strerror(ENOENT);
  char *if_saved = every_file_if_saved(target, mode);
  bool has_fault = true;
  for (int call = 1; has_fault; call++) {
    lay_out(target, mode);
    char *before = every_file();
    countdown = call;
    const char *failure = write_save_file(name.path, "new", 3);
    has_fault = countdown <= 0;
    countdown = 0;

    char *after = every_file();
    const char *reason = has_fault ? strerror(EBADF) : target.refusal;
    bool is_right = reason ? failure && strcmp(failure, reason) == 0 : !failure;
    if (!is_right || strcmp(after, reason ? before : if_saved) != 0) {
      fprintf(stderr, "Saving %s should give \"%s\", and gave \"%s\".\nBefore:\n%sAfter:\n%s",
              name.path, reason ? reason : "", failure ? failure : "", before, after);
      exit(1);
    }
    free(before);
    free(after);
  }
  free(if_saved);
}

int main(void) {
  assert(mkdir("kept", 0700) == 0);
  make_links();
  for (size_t name = 0; name < sizeof names / sizeof *names; name++) {
    for (size_t target = 0; target < sizeof targets / sizeof *targets; target++) {
      for (size_t mode = 0; mode < sizeof modes / sizeof *modes; mode++) {
        check_saving(names[name], targets[target], modes[mode]);
      }
    }
  }
}
