// A small game without a window. This file has the calls for the mouse, the chat and each frame.
// Its events come from standard input, as in stream.txt, and events.h lists them.
#include <inttypes.h>
#include <signal.h>
#include <stdio.h>
#include <stdlib.h>
#include <string.h>
#include "events.h"
#include "jigsaw.h"
#include "messages.h"
#include "save_file.h"
#include "save_format.h"
#include "tray.h"
#include "viewers.h"

enum { SUGGESTION_LIFE_MS = 120000 };

static const jigsaw_Puzzle puzzle = {
  .columns = 3, .rows = 2, .piece_width = 60, .piece_height = 50, .tab = 12, .snap_distance = 15,
};
static const jigsaw_ChatRules rules = {
  .highest_callout = 999, .callout_rest_ms = 30000, .suggestions_per_viewer = 3,
};
static const jigsaw_Rect screen = {.left = -130, .top = -130, .right = 480, .bottom = 530};

static jigsaw_Table table;
static Viewers viewers;
static int64_t now;

static void name_bad_setting(FILE *stream, jigsaw_BadSetting setting) {
  fprintf(stream, "This setting is out of range: %s\n", setting_names[setting]);
}

// Makes the table, or else says which setting is wrong and returns false.
static bool start(jigsaw_Deal deal, const jigsaw_ChatRules *chat_rules) {
  jigsaw_TableOrBadSetting made = jigsaw_Table_new(&puzzle, &deal, chat_rules);
  if (made.kind == jigsaw_TableOrBadSetting_failed) {
    name_bad_setting(stderr, made.failed);
    return false;
  }
  table = made.ok;
  return true;
}

static void check(jigsaw_NothingOrProblem result) {
  if (result.kind == jigsaw_NothingOrProblem_failed) puts(problem_messages[result.failed]);
}

static void press(jigsaw_Point pointer) {
  jigsaw_IntOrNone piece = jigsaw_Table_piece_at(&table, &pointer);
  if (piece.is_some) check(jigsaw_Table_lift(&table, piece.value, &pointer));
}

static void release(void) {
  jigsaw_JoinListOrProblem joins = jigsaw_Table_drop(&table);
  if (joins.kind == jigsaw_JoinListOrProblem_failed) {
    puts(problem_messages[joins.failed]);
    return;
  }
  for (size_t i = 0; i < joins.ok.size; i++) {
    jigsaw_U64OrNone viewer = joins.ok.data[i].viewer;
    if (viewer.is_some) printf("Snap! %s called it.\n", viewers.names[viewer.value]);
    else puts("Snap!");
  }
  if (joins.ok.size > 0 && jigsaw_Table_cluster_count(&table) == 1) puts("The puzzle is finished.");
  jigsaw_drop_JoinList(&joins.ok);
}

static void take_suggestion(Event event) {
  uint64_t viewer = viewer_id(&viewers, event.name);
  jigsaw_NothingOrRefusal result = event.kind == SUGGEST_PIECE
    ? jigsaw_Table_suggest_piece(&table, viewer, event.callouts[0], now)
    : jigsaw_Table_suggest_pair(&table, viewer, event.callouts[0], event.callouts[1], now);
  if (result.kind == jigsaw_NothingOrRefusal_failed) {
    printf("Sorry, %s, %s.\n", event.name, refusal_messages[result.failed]);
  }
}

static void look(jigsaw_LabelList labels) {
  printf("Callouts:");
  for (size_t i = 0; i < labels.size; i++) {
    jigsaw_Label label = labels.data[i];
    printf(" %" PRId64 " at (%" PRId64 ", %" PRId64 ")", label.callout, label.center.x,
           label.center.y);
  }
  puts(labels.size == 0 ? " none" : "");
}

static void set_rules(jigsaw_ChatRules wanted) {
  jigsaw_NothingOrBadSetting result = jigsaw_Table_set_chat_rules(&table, &wanted);
  if (result.kind == jigsaw_NothingOrBadSetting_failed) name_bad_setting(stdout, result.failed);
}

static void save(const char *path) {
  size_t size;
  char *bytes = pack_save(&table, &viewers, now, &size);
  const char *failure = write_save_file(path, bytes, size);
  if (failure) printf("Couldn't save %s: %s.\n", path, failure);
  free(bytes);
}

static void resume(const char *path) {
  char *bytes = NULL;
  size_t size = 0;
  const char *failure = read_save_file(path, &bytes, &size);
  if (!failure && !unpack_save(&table, &viewers, now, bytes, size)) failure = "The save is damaged";
  if (failure) printf("Couldn't resume %s: %s.\n", path, failure);
  free(bytes);
}

// `labels` has the callouts on the screen.
static void handle(Event event, jigsaw_LabelList labels) {
  switch (event.kind) {
    case PRESS: press(event.pointer); break;
    case MOVE: check(jigsaw_Table_drag(&table, &event.pointer)); break;
    case TURN: check(jigsaw_Table_turn(&table, event.quarters)); break;
    case RELEASE: release(); break;
    case SUGGEST_PIECE: case SUGGEST_PAIR: take_suggestion(event); break;
    case GATHER: check(gather_suggested(&table)); break;
    case WAIT: now += event.seconds * INT64_C(1000); break;
    case LOOK: look(labels); break;
    case SAVE: save(event.path); break;
    case RESUME: resume(event.path); break;
    case SET_RULES: set_rules(event.rules); break;
    case NOTHING_TO_DO: case NOT_AN_EVENT: break;
  }
}

// A game with a window would also draw `pieces_in_view` here, and the labels over them.
static void play_frame(Event event) {
  jigsaw_Table_expire(&table, now - SUGGESTION_LIFE_MS);
  jigsaw_LabelList labels = jigsaw_Table_show_callouts(&table, &screen, now);
  handle(event, labels);
  jigsaw_drop_LabelList(&labels);
}

int main(void) {
  if (!start((jigsaw_Deal){.seed = 3, .turns_pieces = true}, &rules)) return 1;
  signal(SIGXFSZ, SIG_IGN);  // A save that's over the limit on file sizes then just fails.

  char *line = NULL;
  size_t capacity = 0;
  bool is_understood = true;
  while (is_understood && getline(&line, &capacity, stdin) >= 0) {
    line[strcspn(line, "\r\n")] = '\0';
    Event event = read_event(line);
    is_understood = event.kind != NOT_AN_EVENT;
    if (is_understood) play_frame(event);
  }
  if (!is_understood) fprintf(stderr, "This isn't an event: %s\n", line);

  free(line);
  forget_viewers(&viewers);
  jigsaw_drop_Table(&table);
  return is_understood ? 0 : 1;
}
