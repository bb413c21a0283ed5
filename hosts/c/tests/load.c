// Times the calls on a puzzle of a given size. Each `measure_…` function deals a table of its own.
// Usage: load COLUMNS ROWS
#include <stdio.h>
#include <stdlib.h>
#include <time.h>
#include "helpers.h"
#include "jigsaw.h"

enum { WIDTH = 60, HEIGHT = 50, CALLOUTS = 999, VIEWERS = 10000, FRAMES = 5 };

static const jigsaw_Rect screen = {-1920, -1080, 1920, 1080};
static const jigsaw_Deal upright = {.seed = 1}, turned = {.seed = 1, .turns_pieces = true};

// These are set once, from the arguments.
static jigsaw_Puzzle puzzle;
static int64_t piece_count;

static double clock_ms(void) {
  struct timespec time;
  clock_gettime(CLOCK_MONOTONIC, &time);
  return time.tv_sec * 1e3 + time.tv_nsec / 1e6;
}

// Prints the mean time of the calls since `start`.
static void report(const char *name, double start, int64_t calls) {
  printf("  %-40s %10.4f ms\n", name, (clock_ms() - start) / calls);
}

static jigsaw_Table new_table(jigsaw_Deal deal, int64_t highest_callout, int64_t rest_ms) {
  jigsaw_ChatRules rules = {
    .highest_callout = highest_callout, .callout_rest_ms = rest_ms, .suggestions_per_viewer = 3,
  };
  jigsaw_TableOrBadSetting made = jigsaw_Table_new(&puzzle, &deal, &rules);
  assert(made.kind == jigsaw_TableOrBadSetting_ok);
  return made.ok;
}

// All of its callouts have been handed out, by a view that's wide enough for that.
static jigsaw_Table table_in_play(void) {
  jigsaw_Table table = new_table(upright, CALLOUTS, 0);
  show(&table, &(jigsaw_Rect){-5000, -5000, 5000, 5000}, 0);
  return table;
}

// Every piece has a callout. They all left the screen at the end of the clock's range, since that
// makes the largest save.
static jigsaw_Table fully_numbered_table(int64_t rest_ms) {
  jigsaw_Table table = new_table(turned, piece_count, rest_ms);
  show(&table, &everywhere, INT64_MAX);
  show(&table, &nowhere, INT64_MAX);
  return table;
}

// Moves a piece's top left corner to (x, y), and returns how many joins that made.
static int64_t put(jigsaw_Table *table, int64_t piece, int64_t x, int64_t y) {
  jigsaw_Rect body = jigsaw_Table_sprite(table, piece).ok.body;
  jigsaw_Table_lift(table, piece, &(jigsaw_Point){body.left, body.top});
  jigsaw_Table_drag(table, &(jigsaw_Point){x, y});
  jigsaw_JoinListOrProblem joins = jigsaw_Table_drop(table);
  assert(joins.kind == jigsaw_JoinListOrProblem_ok);
  int64_t count = joins.ok.size;
  jigsaw_drop_JoinList(&joins.ok);
  return count;
}

static void set_highest(jigsaw_Table *table, int64_t highest_callout) {
  jigsaw_ChatRules rules = jigsaw_Table_chat_rules(table);
  rules.highest_callout = highest_callout;
  assert(jigsaw_Table_set_chat_rules(table, &rules).kind == jigsaw_NothingOrBadSetting_ok);
}

// The pieces land in one deep heap, and never near enough to their neighbors' sides to snap.
static void heap_up(jigsaw_Table *table) {
  srand(1);
  for (int64_t piece = 0; piece < piece_count; piece++) {
    assert(put(table, piece, -900 + rand() % 30, rand() % 30) == 0);
  }
}

static void time_frames(const char *name, jigsaw_Table *table, const jigsaw_Rect *view) {
  double start = clock_ms();
  for (int frame = 1; frame <= FRAMES; frame++) {
    jigsaw_SpriteList sprites = jigsaw_Table_pieces_in_view(table, view);
    show(table, view, 16 * frame);
    jigsaw_drop_SpriteList(&sprites);
  }
  report(name, start, FRAMES);
}

// Times one frame of the whole table, which has to number every piece.
static void time_numbering(const char *name, jigsaw_Table *table) {
  double start = clock_ms();
  assert((int64_t)show(table, &everywhere, INT64_MAX) == piece_count);
  report(name, start, 1);
}

// This replaces the table with the resumed one, so that the caller can check that.
static void time_saving_and_resuming(const char *name, jigsaw_Table *table) {
  double start = clock_ms();
  jigsaw_U8List save = jigsaw_Table_save(table, 0);
  report(name, start, 1);

  char label[40];
  snprintf(label, sizeof label, "resuming its %zu bytes", save.size);
  start = clock_ms();
  jigsaw_TableOrBadSave resumed = jigsaw_Table_resume((jigsaw_Bytes){save.data, save.size}, 0);
  assert(resumed.kind == jigsaw_TableOrBadSave_ok);
  report(label, start, 1);

  jigsaw_drop_U8List(&save);
  jigsaw_drop_Table(table);
  *table = resumed.ok;
}

static void measure_a_new_table(void) {
  double start = clock_ms();
  jigsaw_Table table = new_table(upright, CALLOUTS, 0);
  report("the deal", start, 1);
  time_frames("a frame of a 4K screen", &table, &screen);
  time_frames("a frame of the whole table", &table, &everywhere);

  start = clock_ms();
  for (int i = 0; i < FRAMES; i++) jigsaw_Table_piece_at(&table, &(jigsaw_Point){-50, i});
  report("the piece under the pointer", start, FRAMES);
  time_saving_and_resuming("saving it as dealt", &table);
  jigsaw_drop_Table(&table);
}

static void measure_a_busy_chat(void) {
  jigsaw_Table table = table_in_play();
  srand(1);
  double start = clock_ms();
  for (int viewer = 0; viewer < VIEWERS; viewer++) {
    jigsaw_Table_suggest_pair(&table, viewer, 1 + rand() % CALLOUTS, 1 + rand() % CALLOUTS, 0);
  }
  report("a suggestion, from 10,000 viewers", start, VIEWERS);
  time_saving_and_resuming("saving it with those open", &table);
  time_frames("a 4K frame with those open", &table, &screen);

  start = clock_ms();
  assert(put(&table, 0, 0, 0) == 0 && put(&table, 1, WIDTH, 0) == 1);
  report("a join with those open", start, 1);
  jigsaw_drop_Table(&table);
}

static void measure_gathering(void) {
  jigsaw_Table table = new_table(upright, CALLOUTS, 0);
  int64_t *pieces = malloc(piece_count * sizeof *pieces);
  assert(pieces);
  for (int64_t piece = 0; piece < piece_count; piece++) pieces[piece] = piece;

  jigsaw_Point corner = {0, 99999};
  double start = clock_ms();
  must(jigsaw_Table_gather(&table, (jigsaw_IntSlice){pieces, piece_count}, &corner, 9999));
  report("gathering them all", start, 1);
  free(pieces);
  jigsaw_drop_Table(&table);
}

static void measure_a_heap(void) {
  jigsaw_Table table = table_in_play();
  double start = clock_ms();
  heap_up(&table);
  report("a lift, a drag and a drop", start, piece_count);
  time_frames("a frame with all in one heap", &table, &screen);
  jigsaw_drop_Table(&table);
}

static void measure_solving(void) {
  jigsaw_Table table = table_in_play();
  heap_up(&table);
  put(&table, 0, 0, 0);
  int64_t joins = 0;
  double start = clock_ms();
  for (int64_t piece = 1; piece < piece_count; piece++) {
    int64_t column = piece % puzzle.columns, row = piece / puzzle.columns;
    joins += put(&table, piece, column * WIDTH + 3, row * HEIGHT - 3);
  }
  report("a join, in solving it", start, joins);
  assert(joins == piece_count - 1 && jigsaw_Table_cluster_count(&table) == 1);

  start = clock_ms();
  assert(put(&table, 0, 500, 500) == 0);
  report("moving the finished picture", start, 1);
  show(&table, &screen, 1000);  // This hides every number, so the save has each one's rest.
  time_saving_and_resuming("saving the finished picture", &table);
  assert(jigsaw_Table_cluster_count(&table) == 1);
  jigsaw_drop_Table(&table);
}

// The two saves show what a retired number costs. With no rest, it can then go to any piece.
static void measure_retiring(void) {
  jigsaw_Table table = fully_numbered_table(0);
  time_saving_and_resuming("saving a callout for every piece", &table);
  assert(jigsaw_Table_called_piece(&table, piece_count).is_some);

  double start = clock_ms();
  set_highest(&table, 99);
  report("retiring all but 99 callouts", start, 1);
  time_frames("a 4K frame with those retired", &table, &screen);
  time_saving_and_resuming("saving it with those retired", &table);
  set_highest(&table, piece_count);
  time_numbering("a frame that hands them all out again", &table);
  jigsaw_drop_Table(&table);
}

// With a rest, each of them has to find its last piece.
static void measure_retiring_with_a_rest(void) {
  jigsaw_Table table = fully_numbered_table(INT64_MAX);
  set_highest(&table, 99);
  set_highest(&table, piece_count);
  time_frames("a 4K frame while they rest", &table, &screen);
  time_numbering("a frame that gives them all back", &table);
  jigsaw_drop_Table(&table);
}

int main(int argc, char **argv) {
  assert(argc == 3);
  puzzle = (jigsaw_Puzzle){
    .columns = atoi(argv[1]), .rows = atoi(argv[2]),
    .piece_width = WIDTH, .piece_height = HEIGHT, .tab = 12, .snap_distance = 10,
  };
  piece_count = puzzle.columns * puzzle.rows;
  printf("%lld pieces\n", (long long)piece_count);

  measure_a_new_table();
  measure_a_busy_chat();
  measure_gathering();
  measure_a_heap();
  measure_solving();
  measure_retiring();
  measure_retiring_with_a_rest();
}
