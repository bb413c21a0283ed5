// A small game without a window. It reads the mouse and the chat from standard input, an event to
// a line, as in stream.txt:
//   press X Y, move X Y, turn QUARTERS, release    the mouse
//   NAME: A, or NAME: A B                          a viewer suggests one callout, or a pair
//   gather                                         brings the suggested loose pieces to the tray
//   wait SECONDS                                   lets time pass
//   look                                           prints the callouts on the screen
//   save FILE, resume FILE                         keeps the table and the names for a later run
//   chat HIGHEST REST_MS SUGGESTIONS               changes the chat's settings
#include <errno.h>
#include <inttypes.h>
#include <signal.h>
#include <stdio.h>
#include <stdlib.h>
#include <string.h>
#include "jigsaw.h"
#include "messages.h"
#include "save_file.h"
#include "save_format.h"
#include "tray.h"
#include "viewers.h"

enum { SUGGESTION_LIFE_MS = 120000 };

static const jigsaw_Puzzle puzzle = {
  .columns = 3, .rows = 2, .piece_width = 60, .piece_height = 50, .tab = 12, .snap_distance = 15,
};
static const jigsaw_ChatRules rules = {
  .highest_callout = 999, .callout_rest_ms = 30000, .suggestions_per_viewer = 3,
};
static const jigsaw_Rect screen = {.left = -130, .top = -130, .right = 480, .bottom = 530};

static jigsaw_Table table;
static Viewers viewers;
static int64_t now;

static void name_bad_setting(FILE *stream, jigsaw_BadSetting setting) {
  fprintf(stream, "This setting is out of range: %s\n", setting_names[setting]);
}

// Makes the table, or else says which setting is wrong and returns false.
static bool start(jigsaw_Deal deal, const jigsaw_ChatRules *chat_rules) {
  jigsaw_TableOrBadSetting made = jigsaw_Table_new(&puzzle, &deal, chat_rules);
  if (made.kind == jigsaw_TableOrBadSetting_failed) {
    name_bad_setting(stderr, made.failed);
    return false;
  }
  table = made.ok;
  return true;
}

static void check(jigsaw_NothingOrProblem result) {
  if (result.kind == jigsaw_NothingOrProblem_failed) puts(problem_messages[result.failed]);
}

static void press(jigsaw_Point pointer) {
  jigsaw_IntOrNone piece = jigsaw_Table_piece_at(&table, &pointer);
  if (piece.is_some) check(jigsaw_Table_lift(&table, piece.value, &pointer));
}

static void release(void) {
  jigsaw_JoinListOrProblem joins = jigsaw_Table_drop(&table);
  if (joins.kind == jigsaw_JoinListOrProblem_failed) {
    puts(problem_messages[joins.failed]);
    return;
  }
  for (size_t i = 0; i < joins.ok.size; i++) {
    jigsaw_U64OrNone viewer = joins.ok.data[i].viewer;
    if (viewer.is_some) printf("Snap! %s called it.\n", viewers.names[viewer.value]);
    else puts("Snap!");
  }
  if (joins.ok.size > 0 && jigsaw_Table_cluster_count(&table) == 1) puts("The puzzle is finished.");
  jigsaw_drop_JoinList(&joins.ok);
}

// A message that's just one or two numbers is a suggestion. Anything else is conversation.
static void hear(const char *name, const char *message) {
  // strtoll would take a sign too, but "+1" is a cheer and not a callout.
  if (message[strspn(message, "0123456789 \t")] != '\0') return;

  char *after_a, *after_b;
  int64_t a = strtoll(message, &after_a, 10), b = strtoll(after_a, &after_b, 10);
  if (after_a == message || after_b[strspn(after_b, " \t")] != '\0') return;

  jigsaw_NothingOrRefusal result = after_b == after_a
    ? jigsaw_Table_suggest_piece(&table, viewer_id(&viewers, name), a, now)
    : jigsaw_Table_suggest_pair(&table, viewer_id(&viewers, name), a, b, now);
  if (result.kind == jigsaw_NothingOrRefusal_failed) {
    printf("Sorry, %s, %s.\n", name, refusal_messages[result.failed]);
  }
}

static void look(jigsaw_LabelList labels) {
  printf("Callouts:");
  for (size_t i = 0; i < labels.size; i++) {
    jigsaw_Label label = labels.data[i];
    printf(" %" PRId64 " at (%" PRId64 ", %" PRId64 ")", label.callout, label.center.x,
           label.center.y);
  }
  puts(labels.size == 0 ? " none" : "");
}

// Returns false unless the text is just three whole numbers, each with a space before it.
static bool change_settings(char *text) {
  int64_t values[3];
  for (int i = 0; i < 3; i++) {
    char *end;
    errno = 0;
    values[i] = strtoll(text, &end, 10);
    if (end == text || strspn(text, " \t") == 0) return false;
    if (errno == ERANGE) values[i] = -1;  // strtoll gives INT64_MAX, which may be in range.
    text = end;
  }
  if (text[strspn(text, " \t")] != '\0') return false;

  jigsaw_ChatRules wanted = {
    .highest_callout = values[0], .callout_rest_ms = values[1], .suggestions_per_viewer = values[2],
  };
  jigsaw_NothingOrBadSetting result = jigsaw_Table_set_chat_rules(&table, &wanted);
  if (result.kind == jigsaw_NothingOrBadSetting_failed) name_bad_setting(stdout, result.failed);
  return true;
}

static void save(const char *path) {
  size_t size;
  char *bytes = pack_save(&table, &viewers, now, &size);
  const char *failure = write_save_file(path, bytes, size);
  if (failure) printf("Couldn't save %s: %s.\n", path, failure);
  free(bytes);
}

static void resume(const char *path) {
  char *bytes = NULL;
  size_t size = 0;
  const char *failure = read_save_file(path, &bytes, &size);
  if (!failure && !unpack_save(&table, &viewers, now, bytes, size)) failure = "The save is damaged";
  if (failure) printf("Couldn't resume %s: %s.\n", path, failure);
  free(bytes);
}

// Returns the file that follows a command, or NULL if the line is something else. A file's name may
// have a colon, but "save me: 3" is from a viewer.
static const char *file_after(const char *command, const char *line) {
  size_t size = strlen(command);
  return strncmp(line, command, size) == 0 && !strstr(line, ": ") ? line + size : NULL;
}

// Returns false if the line isn't an event.
static bool handle(char *line, jigsaw_LabelList labels) {
  if (line[0] == '\0' || line[0] == '#') return true;

  const char *path;
  if ((path = file_after("save ", line))) {
    save(path);
    return true;
  }
  if ((path = file_after("resume ", line))) {
    resume(path);
    return true;
  }

  char *colon = strchr(line, ':');
  if (colon) {
    *colon = '\0';
    hear(line, colon + 1);
    return true;
  }

  jigsaw_Point at;
  int count;
  if (sscanf(line, "press %" SCNd64 " %" SCNd64, &at.x, &at.y) == 2) {
    press(at);
  } else if (sscanf(line, "move %" SCNd64 " %" SCNd64, &at.x, &at.y) == 2) {
    check(jigsaw_Table_drag(&table, &at));
  } else if (sscanf(line, "turn %d", &count) == 1) {
    check(jigsaw_Table_turn(&table, count));
  } else if (strcmp(line, "release") == 0) {
    release();
  } else if (strcmp(line, "gather") == 0) {
    check(gather_suggested(&table));
  } else if (sscanf(line, "wait %d", &count) == 1 && count >= 0) {
    now += count * INT64_C(1000);
  } else if (strcmp(line, "look") == 0) {
    look(labels);
  } else if (strncmp(line, "chat", 4) == 0) {
    return change_settings(line + 4);
  } else {
    return false;
  }
  return true;
}

int main(void) {
  if (!start((jigsaw_Deal){.seed = 3, .turns_pieces = true}, &rules)) return 1;
  signal(SIGXFSZ, SIG_IGN);  // A save that's over the limit on file sizes then just fails.

  char *line = NULL;
  size_t capacity = 0;
  bool is_understood = true;
  while (is_understood && getline(&line, &capacity, stdin) >= 0) {
    line[strcspn(line, "\r\n")] = '\0';

    // A game makes these two calls for each frame.
    jigsaw_Table_expire(&table, now - SUGGESTION_LIFE_MS);
    jigsaw_LabelList labels = jigsaw_Table_show_callouts(&table, &screen, now);

    is_understood = handle(line, labels);
    jigsaw_drop_LabelList(&labels);
  }
  if (!is_understood) fprintf(stderr, "This isn't an event: %s\n", line);

  free(line);
  forget_viewers(&viewers);
  jigsaw_drop_Table(&table);
  return is_understood ? 0 : 1;
}
