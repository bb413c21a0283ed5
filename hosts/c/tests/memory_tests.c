// Tests what README.md says of running out of memory.
#include <stdlib.h>
#include <string.h>
#include "helpers.h"
#include "jigsaw.h"

// The library gets all of its memory from here. A negative `blocks_left` means no limit.
static size_t largest_block = SIZE_MAX;
static int64_t blocks_left = -1, blocks_held;

static bool can_have(size_t size) {
  if (size > largest_block || blocks_left == 0) return false;
  if (blocks_left > 0) blocks_left--;
  return true;
}

static void *resize(void *block, size_t size) {
  if (!can_have(size)) return NULL;
  blocks_held += !block;
  return realloc(block, size);
}

static void *allocate(size_t size) { return resize(NULL, size); }

static void *allocate_zeros(size_t size) {
  void *block = allocate(size);
  return block ? memset(block, 0, size) : NULL;
}

static void release(void *block) {
  blocks_held -= block != NULL;
  free(block);
}

static const jigsaw_Allocator allocator = {allocate, allocate_zeros, resize, release};

static jigsaw_Table table;
static jigsaw_Heap *home;  // This is the table's heap, or NULL if it has none.

// The latest save, and the one that was made just after the deal.
static struct { uint8_t data[300000]; size_t size; } stored, first;

static void store(const uint8_t *data, size_t size) {
  assert(size <= sizeof stored.data);
  memcpy(stored.data, data, stored.size = size);
}

// This is README.md's `try_to_save`, which test/hosts.sh copies out.
#include "readme.c"

static jigsaw_TryStatus call_with(jigsaw_Heap *heap, void (*call)(void)) {
  return jigsaw_TRY(heap, call());
}

// Makes another call in the same way.
static jigsaw_TryStatus try_to_call(void (*call)(void)) {
  jigsaw_Heap scratch = {0};
  jigsaw_TryStatus status = call_with(&scratch, call);
  jigsaw_free_heap(&scratch);
  return status;
}

static jigsaw_TableOrBadSetting new_table(int64_t side) {
  jigsaw_Puzzle puzzle = {
    .columns = side, .rows = side,
    .piece_width = 60, .piece_height = 50, .tab = 12, .snap_distance = 15,
  };
  jigsaw_ChatRules rules = {
    .highest_callout = 999, .callout_rest_ms = 30000, .suggestions_per_viewer = 3,
  };
  return jigsaw_Table_new(&puzzle, &(jigsaw_Deal){.seed = 1}, &rules);
}

static bool is_solid(void *context, int64_t piece, const jigsaw_Point *at) {
  (void)context, (void)piece, (void)at;
  return true;
}

static void save(void) { jigsaw_Table_save(&table, 0); }
static void list_pieces(void) { jigsaw_Table_pieces_in_view(&table, &everywhere); }
static void list_suggestions(void) { jigsaw_Table_suggestions(&table); }
static void resume_another(void) { jigsaw_Table_resume((jigsaw_Bytes){first.data, first.size}, 0); }
static void deal_another(void) { new_table(10); }
static void show_callouts(void) { jigsaw_Table_show_callouts(&table, &everywhere, 0); }

static void find_piece(void) {
  jigsaw_Rect body = jigsaw_Table_sprite(&table, 0).ok.body;
  jigsaw_Table_piece_at_shape(&table, &(jigsaw_Point){body.left, body.top}, is_solid, NULL);
}

// These are all the calls that need memory and change no table.
static void (*const readers[])(void) = {
  save, list_pieces, list_suggestions, resume_another, deal_another, find_piece,
};
enum { READERS = sizeof readers / sizeof *readers };

static void remember_the_table(void) {
  assert(try_to_save(&table, 0) == jigsaw_RETURNED);
  first = stored;
}

static void deal(int64_t side, jigsaw_Heap *heap) {
  home = heap;
  assert(jigsaw_TRY(home, table = new_table(side).ok) == jigsaw_RETURNED);
  remember_the_table();
}

// Deals 100 pieces, and gives them callouts and a suggestion.
static void play(jigsaw_Heap *heap) {
  deal(10, heap);
  assert(call_with(home, show_callouts) == jigsaw_RETURNED);
  assert(jigsaw_TRY(home, jigsaw_Table_suggest_pair(&table, 7, 1, 2, 0)) == jigsaw_RETURNED);
  remember_the_table();
}

static void clear_away(void) {
  if (home) jigsaw_free_heap(home);
  else jigsaw_drop_Table(&table);
}

static void check_the_table_is_kept(int64_t clusters) {
  stored.size = 0;
  assert(try_to_save(&table, 0) == jigsaw_RETURNED);
  assert(stored.size == first.size && memcmp(stored.data, first.data, first.size) == 0);
  assert(jigsaw_Table_cluster_count(&table) == clusters);
}

static void test_a_large_table_outlasts_a_stopped_save_view_or_resume(jigsaw_Heap *heap) {
  deal(100, heap);
  for (int call = 0; call < 3; call++) {
    largest_block = 100000;
    jigsaw_TryStatus status =
      call == 0 ? try_to_save(&table, 0) : try_to_call(call == 1 ? list_pieces : resume_another);
    largest_block = SIZE_MAX;
    assert(status == jigsaw_OUT_OF_MEMORY);
    check_the_table_is_kept(10000);
  }
  clear_away();
}

// Memory runs out at each of a call's blocks in turn, until there's enough for it to return.
static void test_the_safe_way_loses_and_leaks_nothing(jigsaw_Heap *heap) {
  play(heap);
  int64_t held = blocks_held;
  for (int call = 0; call < READERS; call++) {
    for (int64_t blocks = 0;; blocks++) {
      blocks_left = blocks;
      jigsaw_TryStatus status = call == 0 ? try_to_save(&table, 0) : try_to_call(readers[call]);
      blocks_left = -1;
      check_the_table_is_kept(100);
      assert(blocks_held == held);
      if (status == jigsaw_RETURNED && blocks > 0) break;
      assert(status == jigsaw_OUT_OF_MEMORY);
    }
  }
  clear_away();
}

// With spans, a small call may fit in memory that the heap already has, and then doesn't stop.
#ifdef jigsaw_WITHOUT_SPANS
static void test_a_stopped_call_loses_all_of_its_heap(void) {
  for (int call = 0; call < READERS; call++) {
    int64_t held = blocks_held;
    play(&(jigsaw_Heap){0});
    blocks_left = 0;
    assert(call_with(home, readers[call]) == jigsaw_OUT_OF_MEMORY);
    blocks_left = -1;
    assert(blocks_held == held && call_with(home, save) == jigsaw_HEAP_LOST);
  }
}
#endif

static void test_without_a_heap_a_stopped_call_loses_no_table_that_it_only_reads(void) {
  play(NULL);
  for (int call = 0; call < READERS; call++) {
    jigsaw_TryStatus status = jigsaw_OUT_OF_MEMORY;
    for (int64_t blocks = 0; status == jigsaw_OUT_OF_MEMORY; blocks++) {
      blocks_left = blocks;
      status = call_with(NULL, readers[call]);
      blocks_left = -1;
      check_the_table_is_kept(100);
    }
    assert(status == jigsaw_RETURNED);
  }
  clear_away();
}

int main(void) {
  jigsaw_use_allocator(&allocator);
  test_the_safe_way_loses_and_leaks_nothing(&(jigsaw_Heap){0});
  test_the_safe_way_loses_and_leaks_nothing(NULL);
  test_a_large_table_outlasts_a_stopped_save_view_or_resume(&(jigsaw_Heap){0});
  test_a_large_table_outlasts_a_stopped_save_view_or_resume(NULL);
#ifdef jigsaw_WITHOUT_SPANS
  test_a_stopped_call_loses_all_of_its_heap();
#endif
  test_without_a_heap_a_stopped_call_loses_no_table_that_it_only_reads();
}
