// Tests what README.md says of running out of memory.
#undef NDEBUG
#include <assert.h>
#include <stdlib.h>
#include <string.h>
#include "jigsaw.h"

static const jigsaw_Rect everywhere = {INT64_MIN, INT64_MIN, INT64_MAX, INT64_MAX};

// The library gets all of its memory from here.
static size_t largest_block = SIZE_MAX;

static bool can_have(size_t size) { return size <= largest_block; }
static void *allocate(size_t size) { return can_have(size) ? malloc(size) : NULL; }
static void *allocate_zeros(size_t size) { return can_have(size) ? calloc(1, size) : NULL; }
static void *resize(void *block, size_t size) {
  return can_have(size) ? realloc(block, size) : NULL;
}
static const jigsaw_Allocator allocator = {allocate, allocate_zeros, resize, free};

static jigsaw_Table table;
static jigsaw_Heap heap;

// The latest save, and the one that was made just after the deal.
static struct { uint8_t data[300000]; size_t size; } stored, first;

static void store(const uint8_t *data, size_t size) {
  assert(size <= sizeof stored.data);
  memcpy(stored.data, data, stored.size = size);
}

// README.md only warns of calls that change a table, so this uses the table's heap.
static jigsaw_TryStatus try_to_save(const jigsaw_Table *table, int64_t now) {
  static jigsaw_U8List bytes;
  jigsaw_TryStatus status = jigsaw_TRY(&heap, bytes = jigsaw_Table_save(table, now));
  if (status == jigsaw_RETURNED) store(bytes.data, bytes.size);
  return status;
}

static jigsaw_TryStatus try_to_call(void (*call)(void)) { return jigsaw_TRY(&heap, call()); }

static void list_pieces(void) { jigsaw_Table_pieces_in_view(&table, &everywhere); }
static void resume_another(void) { jigsaw_Table_resume((jigsaw_Bytes){first.data, first.size}, 0); }

static jigsaw_TableOrBadSetting new_table(int64_t side) {
  jigsaw_Puzzle puzzle = {
    .columns = side, .rows = side,
    .piece_width = 60, .piece_height = 50, .tab = 12, .snap_distance = 15,
  };
  jigsaw_ChatRules rules = {
    .highest_callout = 999, .callout_rest_ms = 30000, .suggestions_per_viewer = 3,
  };
  return jigsaw_Table_new(&puzzle, &(jigsaw_Deal){.seed = 1}, &rules);
}

static void deal(int64_t side) {
  heap = (jigsaw_Heap){0};
  assert(jigsaw_TRY(&heap, table = new_table(side).ok) == jigsaw_RETURNED);
  assert(try_to_save(&table, 0) == jigsaw_RETURNED);
  first = stored;
}

static void check_the_table_is_kept(int64_t clusters) {
  stored.size = 0;
  assert(try_to_save(&table, 0) == jigsaw_RETURNED);
  assert(stored.size == first.size && memcmp(stored.data, first.data, first.size) == 0);
  assert(jigsaw_Table_cluster_count(&table) == clusters);
}

static void test_a_large_table_outlasts_a_stopped_save_view_or_resume(void) {
  deal(100);
  for (int call = 0; call < 3; call++) {
    largest_block = 100000;
    jigsaw_TryStatus status =
      call == 0 ? try_to_save(&table, 0) : try_to_call(call == 1 ? list_pieces : resume_another);
    largest_block = SIZE_MAX;
    assert(status == jigsaw_OUT_OF_MEMORY);
    check_the_table_is_kept(10000);
  }
  jigsaw_free_heap(&heap);
}

int main(void) {
  jigsaw_use_allocator(&allocator);
  test_a_large_table_outlasts_a_stopped_save_view_or_resume();
}
