// A small game without a window. It reads the mouse and the chat from standard input, an event to
// a line, as in stream.txt:
//   press X Y, move X Y, turn QUARTERS, release    the mouse
//   NAME: A, or NAME: A B                          a viewer suggests one callout, or a pair
//   gather                                         brings the suggested loose pieces to the tray
//   wait SECONDS                                   lets time pass
//   look                                           prints the callouts on the screen
//   save FILE, resume FILE                         keeps the table and the names for a later run
//   chat HIGHEST REST_MS SUGGESTIONS               changes the chat's settings
#include <errno.h>
#include <inttypes.h>
#include <signal.h>
#include <stdio.h>
#include <stdlib.h>
#include <string.h>
#include "jigsaw.h"
#include "save_file.h"

enum { SUGGESTION_LIFE_MS = 120000 };

static const jigsaw_Puzzle puzzle = {
  .columns = 3, .rows = 2, .piece_width = 60, .piece_height = 50, .tab = 12, .snap_distance = 15,
};
static const jigsaw_ChatRules rules = {
  .highest_callout = 999, .callout_rest_ms = 30000, .suggestions_per_viewer = 3,
};
static const jigsaw_Rect screen = {.left = -130, .top = -130, .right = 480, .bottom = 530};

// The tray holds every piece in one row, however they're turned.
static const jigsaw_Point tray = {.x = -100, .y = 330};
enum { TRAY_WIDTH = 560, TRAY_HEIGHT = 60 };

static jigsaw_Table table;
static int64_t now;

// A viewer's id is the position of their name here.
static char **names;
static size_t name_count;

static void *allocated(void *memory) {
  if (!memory) abort();
  return memory;
}

static uint64_t add_name(const char *name) {
  names = allocated(realloc(names, (name_count + 1) * sizeof *names));
  names[name_count] = allocated(strdup(name));
  return name_count++;
}

static uint64_t viewer_id(const char *name) {
  for (size_t id = 0; id < name_count; id++) {
    if (strcmp(names[id], name) == 0) return id;
  }
  return add_name(name);
}

static void forget_names(void) {
  while (name_count > 0) free(names[--name_count]);
}

static void name_bad_setting(FILE *stream, jigsaw_BadSetting setting) {
  static const char *const settings[] = {
    [jigsaw_BadSetting_columns] = "columns",
    [jigsaw_BadSetting_rows] = "rows",
    [jigsaw_BadSetting_piece_width] = "piece_width",
    [jigsaw_BadSetting_piece_height] = "piece_height",
    [jigsaw_BadSetting_tab] = "tab",
    [jigsaw_BadSetting_snap_distance] = "snap_distance",
    [jigsaw_BadSetting_highest_callout] = "highest_callout",
    [jigsaw_BadSetting_callout_rest_ms] = "callout_rest_ms",
    [jigsaw_BadSetting_suggestions_per_viewer] = "suggestions_per_viewer",
  };
  fprintf(stream, "This setting is out of range: %s\n", settings[setting]);
}

// Makes the table, or else says which setting is wrong and returns false.
static bool start(jigsaw_Deal deal, const jigsaw_ChatRules *chat_rules) {
  jigsaw_TableOrBadSetting made = jigsaw_Table_new(&puzzle, &deal, chat_rules);
  if (made.kind == jigsaw_TableOrBadSetting_failed) {
    name_bad_setting(stderr, made.failed);
    return false;
  }
  table = made.ok;
  return true;
}

static void explain(jigsaw_Problem problem) {
  static const char *const messages[] = {
    [jigsaw_Problem_no_such_piece] = "There's no such piece.",
    [jigsaw_Problem_hand_is_full] = "Put that piece down first.",
    [jigsaw_Problem_hand_is_empty] = "Pick a piece up first.",
    [jigsaw_Problem_not_on_piece] = "The pointer isn't on that piece.",
    [jigsaw_Problem_off_table] = "That's off the table.",
  };
  puts(messages[problem]);
}

static void check(jigsaw_NothingOrProblem result) {
  if (result.kind == jigsaw_NothingOrProblem_failed) explain(result.failed);
}

static void press(jigsaw_Point pointer) {
  jigsaw_IntOrNone piece = jigsaw_Table_piece_at(&table, &pointer);
  if (piece.is_some) check(jigsaw_Table_lift(&table, piece.value, &pointer));
}

static void release(void) {
  jigsaw_JoinListOrProblem joins = jigsaw_Table_drop(&table);
  if (joins.kind == jigsaw_JoinListOrProblem_failed) {
    explain(joins.failed);
    return;
  }
  for (size_t i = 0; i < joins.ok.size; i++) {
    jigsaw_U64OrNone viewer = joins.ok.data[i].viewer;
    if (viewer.is_some) printf("Snap! %s called it.\n", names[viewer.value]);
    else puts("Snap!");
  }
  if (joins.ok.size > 0 && jigsaw_Table_cluster_count(&table) == 1) puts("The puzzle is finished.");
  jigsaw_drop_JoinList(&joins.ok);
}

// A message that's just one or two numbers is a suggestion. Anything else is conversation.
static void hear(const char *name, const char *message) {
  static const char *const refusals[] = {
    [jigsaw_Refusal_unknown_callout] = "no piece has that number",
    [jigsaw_Refusal_same_piece] = "that's the same piece twice",
    [jigsaw_Refusal_already_joined] = "that's joined already",
    [jigsaw_Refusal_stale_callout] = "that number left the screen too long ago",
    [jigsaw_Refusal_repeated] = "you've said that already",
    [jigsaw_Refusal_too_many] = "you have too many suggestions open",
  };
  // strtoll would take a sign too, but "+1" is a cheer and not a callout.
  if (message[strspn(message, "0123456789 \t")] != '\0') return;

  char *after_a, *after_b;
  int64_t a = strtoll(message, &after_a, 10), b = strtoll(after_a, &after_b, 10);
  if (after_a == message || after_b[strspn(after_b, " \t")] != '\0') return;

  jigsaw_NothingOrRefusal result = after_b == after_a
    ? jigsaw_Table_suggest_piece(&table, viewer_id(name), a, now)
    : jigsaw_Table_suggest_pair(&table, viewer_id(name), a, b, now);
  if (result.kind == jigsaw_NothingOrRefusal_failed) {
    printf("Sorry, %s, %s.\n", name, refusals[result.failed]);
  }
}

// A joined piece always shares its cluster with a piece that's beside, above or below it.
static bool is_loose(int64_t piece) {
  int64_t cluster = jigsaw_Table_sprite(&table, piece).ok.cluster;
  int64_t columns = jigsaw_Table_puzzle(&table).columns;  // A resumed table has its own.
  const int64_t others[] = {piece - columns, piece - 1, piece + 1, piece + columns};
  for (size_t i = 0; i < sizeof others / sizeof *others; i++) {
    jigsaw_SpriteOrProblem other = jigsaw_Table_sprite(&table, others[i]);
    if (other.kind == jigsaw_SpriteOrProblem_ok && other.ok.cluster == cluster) return false;
  }
  return true;
}

// A piece in the tray, with its center's x and its place in the stack.
typedef struct { int64_t piece, x; size_t layer; } TrayPiece;

static int from_left_to_right(const void *first, const void *second) {
  const TrayPiece *a = first, *b = second;
  if (a->x != b->x) return a->x < b->x ? -1 : 1;
  return (a->layer > b->layer) - (a->layer < b->layer);
}

// Adds the loose pieces whose centers are in the tray to a list, and returns its new size.
static size_t add_tray_pieces(int64_t **pieces, size_t count) {
  jigsaw_Rect area = {tray.x, tray.y, tray.x + TRAY_WIDTH, tray.y + TRAY_HEIGHT};
  jigsaw_SpriteList near = jigsaw_Table_pieces_in_view(&table, &area);
  TrayPiece *found = allocated(calloc(near.size + 1, sizeof *found));
  size_t found_count = 0;
  for (size_t layer = 0; layer < near.size; layer++) {
    int64_t piece = near.data[layer].piece;
    jigsaw_Rect body = near.data[layer].body;
    int64_t x = body.left + (body.right - body.left) / 2;
    int64_t y = body.top + (body.bottom - body.top) / 2;
    bool is_in_tray = area.left <= x && x < area.right && area.top <= y && y < area.bottom;
    if (is_in_tray && is_loose(piece)) found[found_count++] = (TrayPiece){piece, x, layer};
  }
  qsort(found, found_count, sizeof *found, from_left_to_right);

  *pieces = allocated(realloc(*pieces, (count + found_count) * sizeof **pieces));
  for (size_t i = 0; i < found_count; i++) (*pieces)[count++] = found[i].piece;
  free(found);
  jigsaw_drop_SpriteList(&near);
  return count;
}

// A pair may name a joined piece. That's left out, or it would bring her whole picture along.
static void gather_suggested(void) {
  jigsaw_SuggestionList open = jigsaw_Table_suggestions(&table);
  int64_t *pieces = allocated(calloc(2 * open.size + 1, sizeof *pieces));
  size_t count = 0;
  for (size_t i = 0; i < open.size; i++) {
    jigsaw_Called first = open.data[i].first;
    jigsaw_CalledOrNone second = open.data[i].second;
    if (is_loose(first.piece)) pieces[count++] = first.piece;
    if (second.is_some && is_loose(second.value.piece)) pieces[count++] = second.value.piece;
  }

  // The row would cover what's in the tray, so that joins it. A piece that's listed twice keeps its
  // first place.
  if (count > 0) count = add_tray_pieces(&pieces, count);
  check(jigsaw_Table_gather(&table, (jigsaw_IntSlice){pieces, count}, &tray, TRAY_WIDTH));
  free(pieces);
  jigsaw_drop_SuggestionList(&open);
}

static void look(jigsaw_LabelList labels) {
  printf("Callouts:");
  for (size_t i = 0; i < labels.size; i++) {
    jigsaw_Label label = labels.data[i];
    printf(" %" PRId64 " at (%" PRId64 ", %" PRId64 ")", label.callout, label.center.x,
           label.center.y);
  }
  puts(labels.size == 0 ? " none" : "");
}

// Returns false unless the text is just three whole numbers, each with a space before it.
static bool change_settings(char *text) {
  int64_t values[3];
  for (int i = 0; i < 3; i++) {
    char *end;
    errno = 0;
    values[i] = strtoll(text, &end, 10);
    if (end == text || strspn(text, " \t") == 0) return false;
    if (errno == ERANGE) values[i] = -1;  // strtoll gives INT64_MAX, which may be in range.
    text = end;
  }
  if (text[strspn(text, " \t")] != '\0') return false;

  jigsaw_ChatRules wanted = {
    .highest_callout = values[0], .callout_rest_ms = values[1], .suggestions_per_viewer = values[2],
  };
  jigsaw_NothingOrBadSetting result = jigsaw_Table_set_chat_rules(&table, &wanted);
  if (result.kind == jigsaw_NothingOrBadSetting_failed) name_bad_setting(stdout, result.failed);
  return true;
}

// The file holds each name with a zero after it, then a colon, which no name has, and then the
// library's bytes.
static void save(const char *path) {
  jigsaw_U8List bytes = jigsaw_Table_save(&table, now);
  size_t size = 1 + bytes.size;
  for (size_t id = 0; id < name_count; id++) size += strlen(names[id]) + 1;

  char *contents = allocated(malloc(size)), *end = contents;
  for (size_t id = 0; id < name_count; id++) end = stpcpy(end, names[id]) + 1;
  *end++ = ':';
  memcpy(end, bytes.data, bytes.size);

  const char *failure = write_save_file(path, contents, size);
  if (failure) printf("Couldn't save %s: %s.\n", path, failure);
  free(contents);
  jigsaw_drop_U8List(&bytes);
}

static bool has_unnamed_viewer(const jigsaw_Table *resumed, size_t named) {
  jigsaw_SuggestionList open = jigsaw_Table_suggestions(resumed);
  bool found = false;
  for (size_t i = 0; i < open.size; i++) found |= open.data[i].viewer >= named;
  jigsaw_drop_SuggestionList(&open);
  return found;
}

// Replaces the table and the names, or else changes nothing and returns false.
static bool adopt(const char *contents, size_t size) {
  const char *colon = memchr(contents, ':', size);
  if (!colon || (colon > contents && colon[-1] != '\0')) return false;
  size_t named = 0;
  for (const char *name = contents; name < colon; name += strlen(name) + 1) named++;

  jigsaw_Bytes bytes = {(const uint8_t *)colon + 1, contents + size - (colon + 1)};
  jigsaw_TableOrBadSave resumed = jigsaw_Table_resume(bytes, now);
  if (resumed.kind == jigsaw_TableOrBadSave_failed) return false;
  if (has_unnamed_viewer(&resumed.ok, named)) {
    jigsaw_drop_Table(&resumed.ok);
    return false;
  }

  jigsaw_drop_Table(&table);
  table = resumed.ok;
  forget_names();
  for (const char *name = contents; name < colon; name += strlen(name) + 1) add_name(name);
  return true;
}

static void resume(const char *path) {
  char *contents = NULL;
  size_t size = 0;
  const char *failure = read_save_file(path, &contents, &size);
  if (!failure && !adopt(contents, size)) failure = DAMAGED;
  if (failure) printf("Couldn't resume %s: %s.\n", path, failure);
  free(contents);
}

// Returns the file that follows a command, or NULL if the line is something else. A file's name may
// have a colon, but "save me: 3" is from a viewer.
static const char *file_after(const char *command, const char *line) {
  size_t size = strlen(command);
  return strncmp(line, command, size) == 0 && !strstr(line, ": ") ? line + size : NULL;
}

// Returns false if the line isn't an event.
static bool handle(char *line, jigsaw_LabelList labels) {
  if (line[0] == '\0' || line[0] == '#') return true;

  const char *path;
  if ((path = file_after("save ", line))) {
    save(path);
    return true;
  }
  if ((path = file_after("resume ", line))) {
    resume(path);
    return true;
  }

  char *colon = strchr(line, ':');
  if (colon) {
    *colon = '\0';
    hear(line, colon + 1);
    return true;
  }

  jigsaw_Point at;
  int count;
  if (sscanf(line, "press %" SCNd64 " %" SCNd64, &at.x, &at.y) == 2) {
    press(at);
  } else if (sscanf(line, "move %" SCNd64 " %" SCNd64, &at.x, &at.y) == 2) {
    check(jigsaw_Table_drag(&table, &at));
  } else if (sscanf(line, "turn %d", &count) == 1) {
    check(jigsaw_Table_turn(&table, count));
  } else if (strcmp(line, "release") == 0) {
    release();
  } else if (strcmp(line, "gather") == 0) {
    gather_suggested();
  } else if (sscanf(line, "wait %d", &count) == 1 && count >= 0) {
    now += count * INT64_C(1000);
  } else if (strcmp(line, "look") == 0) {
    look(labels);
  } else if (strncmp(line, "chat", 4) == 0) {
    return change_settings(line + 4);
  } else {
    return false;
  }
  return true;
}

int main(void) {
  if (!start((jigsaw_Deal){.seed = 3, .turns_pieces = true}, &rules)) return 1;
  signal(SIGXFSZ, SIG_IGN);  // A save that's over the limit on file sizes then just fails.

  char *line = NULL;
  size_t capacity = 0;
  bool is_understood = true;
  while (is_understood && getline(&line, &capacity, stdin) >= 0) {
    line[strcspn(line, "\r\n")] = '\0';

    // A game makes these two calls for each frame.
    jigsaw_Table_expire(&table, now - SUGGESTION_LIFE_MS);
    jigsaw_LabelList labels = jigsaw_Table_show_callouts(&table, &screen, now);

    is_understood = handle(line, labels);
    jigsaw_drop_LabelList(&labels);
  }
  if (!is_understood) fprintf(stderr, "This isn't an event: %s\n", line);

  free(line);
  forget_names();
  free(names);
  jigsaw_drop_Table(&table);
  return is_understood ? 0 : 1;
}
