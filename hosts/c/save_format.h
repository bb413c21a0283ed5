// The bytes of one of the demo's saves. In order, they are:
//   1. SIGNATURE
//   2. a checksum of the contents, which are all that follows, in 4 bytes with the lowest first
//   3. each viewer's name, in the order of their ids, with a zero after it
//   4. a colon, which no name has
//   5. the library's save of the table
// The library checks its own bytes, so this checksum is for the names' sake.
#pragma once
#include <string.h>
#include "allocation.h"
#include "jigsaw.h"
#include "viewers.h"

static const char SIGNATURE[] = "jigsaw demo\n";
enum { SIGNATURE_SIZE = sizeof SIGNATURE - 1, HEAD_SIZE = SIGNATURE_SIZE + 4 };

// Writes the signature and the checksum. That's FNV-1a, which any one changed byte changes.
static void make_head(char head[HEAD_SIZE], const char *contents, size_t size) {
  uint32_t sum = 0x811c9dc5;
  for (size_t i = 0; i < size; i++) sum = (sum ^ (unsigned char)contents[i]) * 0x01000193;
  memcpy(head, SIGNATURE, SIGNATURE_SIZE);
  for (int i = 0; i < 4; i++) head[SIGNATURE_SIZE + i] = sum >> 8 * i;
}

// Returns the bytes, for the caller to free, and sets their size.
static char *pack_save(const jigsaw_Table *table, const Viewers *viewers, int64_t now,
                       size_t *size) {
  jigsaw_U8List saved = jigsaw_Table_save(table, now);
  *size = HEAD_SIZE + 1 + saved.size;
  for (size_t id = 0; id < viewers->count; id++) *size += strlen(viewers->names[id]) + 1;

  char *bytes = allocated(malloc(*size)), *end = bytes + HEAD_SIZE;
  for (size_t id = 0; id < viewers->count; id++) end = stpcpy(end, viewers->names[id]) + 1;
  *end++ = ':';
  memcpy(end, saved.data, saved.size);
  make_head(bytes, bytes + HEAD_SIZE, *size - HEAD_SIZE);
  jigsaw_drop_U8List(&saved);
  return bytes;
}

static bool has_right_head(const char *bytes, size_t size) {
  if (size < HEAD_SIZE) return false;
  char head[HEAD_SIZE];
  make_head(head, bytes + HEAD_SIZE, size - HEAD_SIZE);
  return memcmp(bytes, head, HEAD_SIZE) == 0;
}

static bool has_unnamed_viewer(const jigsaw_Table *table, size_t named) {
  jigsaw_SuggestionList open = jigsaw_Table_suggestions(table);
  bool found = false;
  for (size_t i = 0; i < open.size; i++) found |= open.data[i].viewer >= named;
  jigsaw_drop_SuggestionList(&open);
  return found;
}

// Replaces the table and the viewers. If the save is damaged, it changes nothing and returns false.
static bool unpack_save(jigsaw_Table *table, Viewers *viewers, int64_t now, const char *bytes,
                        size_t size) {
  if (!has_right_head(bytes, size)) return false;
  const char *names = bytes + HEAD_SIZE, *colon = memchr(names, ':', size - HEAD_SIZE);
  if (!colon || (colon > names && colon[-1] != '\0')) return false;

  jigsaw_Bytes saved = {(const uint8_t *)colon + 1, bytes + size - (colon + 1)};
  jigsaw_TableOrBadSave resumed = jigsaw_Table_resume(saved, now);
  if (resumed.kind == jigsaw_TableOrBadSave_failed) return false;

  Viewers named = {0};
  for (const char *name = names; name < colon; name += strlen(name) + 1) add_viewer(&named, name);
  if (has_unnamed_viewer(&resumed.ok, named.count)) {
    jigsaw_drop_Table(&resumed.ok);
    forget_viewers(&named);
    return false;
  }

  jigsaw_drop_Table(table);
  forget_viewers(viewers);
  *table = resumed.ok;
  *viewers = named;
  return true;
}
