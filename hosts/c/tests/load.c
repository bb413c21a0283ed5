// Times the calls on a puzzle of a given size, and then solves it.
// Usage: load COLUMNS ROWS
#include <stdio.h>
#include <stdlib.h>
#include <time.h>
#include "helpers.h"
#include "jigsaw.h"

enum { WIDTH = 60, HEIGHT = 50, CALLOUTS = 999, VIEWERS = 10000, FRAMES = 5 };

static const jigsaw_Rect screen = {-1920, -1080, 1920, 1080};

static jigsaw_Table table;
static double lap_start;

// Prints the mean time of the calls since the last lap.
static void lap(const char *name, int64_t calls) {
  struct timespec time;
  clock_gettime(CLOCK_MONOTONIC, &time);
  double now = time.tv_sec * 1e3 + time.tv_nsec / 1e6;
  if (name) printf("  %-40s %10.4f ms\n", name, (now - lap_start) / calls);
  lap_start = now;
}

static void time_frames(const char *name, const jigsaw_Rect *view) {
  static int64_t now;
  for (int i = 0; i < FRAMES; i++) {
    jigsaw_SpriteList sprites = jigsaw_Table_pieces_in_view(&table, view);
    jigsaw_LabelList labels = jigsaw_Table_show_callouts(&table, view, now += 16);
    jigsaw_drop_SpriteList(&sprites);
    jigsaw_drop_LabelList(&labels);
  }
  lap(name, FRAMES);
}

// Moves a piece's top left corner to (x, y), and returns how many joins that made.
static int64_t put(int64_t piece, int64_t x, int64_t y) {
  jigsaw_Rect body = jigsaw_Table_sprite(&table, piece).ok.body;
  jigsaw_Table_lift(&table, piece, &(jigsaw_Point){body.left, body.top});
  jigsaw_Table_drag(&table, &(jigsaw_Point){x, y});
  jigsaw_JoinListOrProblem joins = jigsaw_Table_drop(&table);
  assert(joins.kind == jigsaw_JoinListOrProblem_ok);
  int64_t count = joins.ok.size;
  jigsaw_drop_JoinList(&joins.ok);
  return count;
}

// Times a save, and carries on with the table that's resumed from it.
static void time_saving(const char *name) {
  jigsaw_U8List save = jigsaw_Table_save(&table, 0);
  lap(name, 1);
  jigsaw_TableOrBadSave resumed = jigsaw_Table_resume((jigsaw_Bytes){save.data, save.size}, 0);
  assert(resumed.kind == jigsaw_TableOrBadSave_ok);
  char label[40];
  snprintf(label, sizeof label, "resuming its %zu bytes", save.size);
  lap(label, 1);

  jigsaw_drop_U8List(&save);
  jigsaw_drop_Table(&table);
  table = resumed.ok;
  lap(NULL, 0);
}

static void set_highest(const char *name, int64_t highest_callout) {
  jigsaw_ChatRules rules = jigsaw_Table_chat_rules(&table);
  rules.highest_callout = highest_callout;
  assert(jigsaw_Table_set_chat_rules(&table, &rules).kind == jigsaw_NothingOrBadSetting_ok);
  lap(name, 1);
}

// Times one frame of the whole table, which has to have this many labels.
static void time_numbering(const char *name, size_t expected) {
  jigsaw_LabelList labels = jigsaw_Table_show_callouts(&table, &everywhere, 0);
  assert(labels.size == expected);
  jigsaw_drop_LabelList(&labels);
  lap(name, 1);
}

static void flood_chat(void) {
  for (int viewer = 0; viewer < VIEWERS; viewer++) {
    jigsaw_Table_suggest_pair(&table, viewer, 1 + rand() % CALLOUTS, 1 + rand() % CALLOUTS, 0);
  }
  lap("a suggestion, from 10,000 viewers", VIEWERS);
}

int main(int argc, char **argv) {
  assert(argc == 3);
  jigsaw_Puzzle puzzle = {
    .columns = atoi(argv[1]), .rows = atoi(argv[2]),
    .piece_width = WIDTH, .piece_height = HEIGHT, .tab = 12, .snap_distance = 10,
  };
  jigsaw_ChatRules rules = {
    .highest_callout = CALLOUTS, .callout_rest_ms = 0, .suggestions_per_viewer = 3,
  };
  int64_t count = puzzle.columns * puzzle.rows;
  printf("%lld pieces\n", (long long)count);

  lap(NULL, 0);
  jigsaw_TableOrBadSetting made = jigsaw_Table_new(&puzzle, &(jigsaw_Deal){.seed = 1}, &rules);
  assert(made.kind == jigsaw_TableOrBadSetting_ok);
  table = made.ok;
  lap("the deal", 1);
  time_frames("a frame of a 4K screen", &screen);
  time_frames("a frame of the whole table", &everywhere);
  for (int i = 0; i < FRAMES; i++) jigsaw_Table_piece_at(&table, &(jigsaw_Point){-50, i});
  lap("the piece under the pointer", FRAMES);
  time_saving("saving it as dealt");

  flood_chat();
  time_saving("saving it with those open");
  time_frames("a 4K frame with those open", &screen);
  int64_t joins = put(0, 0, 0) + put(1, WIDTH, 0);
  lap("a join with those open", joins);
  jigsaw_Table_expire(&table, 1);

  int64_t *pieces = malloc(count * sizeof *pieces);
  assert(pieces);
  for (int64_t piece = 0; piece < count; piece++) pieces[piece] = piece;
  jigsaw_IntSlice loose = {pieces + 2, count - 2};
  jigsaw_Point corner = {0, 99999};
  assert(jigsaw_Table_gather(&table, loose, &corner, 9999).kind == jigsaw_NothingOrProblem_ok);
  lap("gathering them all", 1);

  // These land in one deep heap, and never near enough to their neighbors' sides to snap.
  for (int64_t piece = 2; piece < count; piece++) {
    joins += put(piece, -900 + rand() % 30, rand() % 30);
  }
  lap("a lift, a drag and a drop", count - 2);
  time_frames("a frame with all in one heap", &screen);

  for (int64_t piece = 2; piece < count; piece++) {
    joins += put(piece, piece % puzzle.columns * WIDTH + 3, piece / puzzle.columns * HEIGHT - 3);
  }
  lap("a join, in solving it", count - 2);
  assert(joins == count - 1 && jigsaw_Table_cluster_count(&table) == 1);

  assert(put(0, 500, 500) == 0);
  lap("moving the finished picture", 1);
  time_saving("saving the finished picture");
  assert(jigsaw_Table_cluster_count(&table) == 1);
  free(pieces);
  jigsaw_drop_Table(&table);

  // A save is larger if every piece has a callout, and those are all resting.
  rules.highest_callout = count;
  table = jigsaw_Table_new(&puzzle, &(jigsaw_Deal){.seed = 1, .turns_pieces = true}, &rules).ok;
  const jigsaw_Rect views[] = {everywhere, {0}};
  for (int i = 0; i < 2; i++) {
    jigsaw_LabelList labels = jigsaw_Table_show_callouts(&table, &views[i], INT64_MAX);
    jigsaw_drop_LabelList(&labels);
  }
  lap(NULL, 0);
  time_saving("saving a callout for every piece");
  assert(jigsaw_Table_called_piece(&table, count).is_some);

  set_highest("retiring all but 99 callouts", 99);
  time_frames("a 4K frame with those retired", &screen);
  time_saving("saving it with those retired");
  set_highest(NULL, count);
  time_numbering("a frame that hands them all out again", count);

  // With a rest, each of them has to find its last piece.
  rules.callout_rest_ms = INT64_MAX;
  jigsaw_Table_set_chat_rules(&table, &rules);
  set_highest(NULL, 99);
  set_highest(NULL, count);
  time_frames("a 4K frame while they rest", &screen);
  time_numbering("a frame that gives them all back", count);
  jigsaw_drop_Table(&table);
}
