// Tries each call from C. The rules themselves are tested in Stet.
#include <stdio.h>
#include "helpers.h"
#include "jigsaw.h"

// 0 1 2
// 3 4 5
static const jigsaw_Puzzle puzzle = {
  .columns = 3, .rows = 2, .piece_width = 30, .piece_height = 20, .tab = 4, .snap_distance = 5,
};
static const jigsaw_Deal deal = {.seed = 1, .turns_pieces = false};
static const jigsaw_ChatRules rules = {
  .highest_callout = 99, .callout_rest_ms = 100, .suggestions_per_viewer = 3,
};

static jigsaw_Rect body_of(const jigsaw_Table *table, int64_t piece) {
  jigsaw_SpriteOrProblem sprite = jigsaw_Table_sprite(table, piece);
  assert(sprite.kind == jigsaw_SpriteOrProblem_ok);
  return sprite.ok.body;
}

// Lifts a piece by its top left corner, and drags that to (x, y).
static void carry(jigsaw_Table *table, int64_t piece, int64_t x, int64_t y) {
  jigsaw_Rect body = body_of(table, piece);
  must(jigsaw_Table_lift(table, piece, &(jigsaw_Point){body.left, body.top}));
  must(jigsaw_Table_drag(table, &(jigsaw_Point){x, y}));
}

static jigsaw_JoinList put(jigsaw_Table *table, int64_t piece, int64_t x, int64_t y) {
  carry(table, piece, x, y);
  jigsaw_JoinListOrProblem joins = jigsaw_Table_drop(table);
  assert(joins.kind == jigsaw_JoinListOrProblem_ok);
  return joins.ok;
}

static size_t open_count(const jigsaw_Table *table) {
  jigsaw_SuggestionList open = jigsaw_Table_suggestions(table);
  size_t count = open.size;
  jigsaw_drop_SuggestionList(&open);
  return count;
}

static void test_view(jigsaw_Table *table) {
  jigsaw_SpriteList sprites = jigsaw_Table_pieces_in_view(table, &everywhere);
  assert(sprites.size == 6);
  for (size_t i = 0; i < sprites.size; i++) {
    jigsaw_Rect body = sprites.data[i].body;
    assert(body.right - body.left == 30 && body.bottom - body.top == 20);
    assert(body.left == body_of(table, sprites.data[i].piece).left);
  }
  jigsaw_drop_SpriteList(&sprites);

  jigsaw_SpriteOrProblem missing = jigsaw_Table_sprite(table, 6);
  assert(missing.kind == jigsaw_SpriteOrProblem_failed);
  assert(missing.failed == jigsaw_Problem_no_such_piece);
}

// Every piece has one tab, on its left, and is otherwise solid.
static bool is_solid(void *calls, int64_t piece, const jigsaw_Point *at) {
  (void)piece;
  ++*(int *)calls;
  return at->x < 30 && at->y >= 0 && at->y < 20;
}

static void test_pointer(jigsaw_Table *table) {
  jigsaw_Rect body = body_of(table, 4);
  jigsaw_Point corner = {body.left, body.top}, tab = {body.left - 4, body.top};
  jigsaw_IntOrNone found = jigsaw_Table_piece_at(table, &corner);
  assert(found.is_some && found.value == 4);
  assert(!jigsaw_Table_piece_at(table, &tab).is_some);

  int calls = 0;
  found = jigsaw_Table_piece_at_shape(table, &tab, is_solid, &calls);
  assert(found.is_some && found.value == 4 && calls == 1);
}

static void test_hand(jigsaw_Table *table) {
  carry(table, 4, 500, 500);
  must(jigsaw_Table_turn(table, -1));
  assert(jigsaw_Table_held_piece(table).value == 4);
  assert(jigsaw_Table_sprite(table, 4).ok.turn == jigsaw_Turn_three_quarters);
  assert(body_of(table, 4).left == 500 && body_of(table, 4).bottom == 501);

  jigsaw_NothingOrProblem far = jigsaw_Table_drag(table, &(jigsaw_Point){INT64_MIN, 0});
  assert(far.kind == jigsaw_NothingOrProblem_failed && far.failed == jigsaw_Problem_off_table);
}

static void test_snapping(jigsaw_Table *table) {
  for (int64_t piece = 0; piece < 6; piece++) {
    int64_t x = 500 + piece % 3 * 30, y = 500 + piece / 3 * 20, miss = piece == 0 ? 0 : 3;
    jigsaw_JoinList joins = put(table, piece, x + miss, y - miss);
    assert(joins.size == (piece == 0 ? 0 : 1));
    assert(body_of(table, piece).left == x && body_of(table, piece).top == y);
    jigsaw_drop_JoinList(&joins);
  }
  assert(jigsaw_Table_cluster_count(table) == 1);
}

static void test_gathering(jigsaw_Table *table) {
  const int64_t pieces[] = {5, 0, 3};
  must(jigsaw_Table_gather(table, (jigsaw_IntSlice){pieces, 3}, &(jigsaw_Point){500, 500}, 80));
  assert(body_of(table, 5).left == 500 && body_of(table, 0).left == 544);
  assert(body_of(table, 3).left == 500 && body_of(table, 3).top == 534);
  must(jigsaw_Table_gather(table, (jigsaw_IntSlice){NULL, 0}, &(jigsaw_Point){0, 0}, 80));
}

static void test_callouts(jigsaw_Table *table) {
  jigsaw_LabelList labels = jigsaw_Table_show_callouts(table, &everywhere, 0);
  assert(labels.size == 6);
  for (size_t i = 0; i < labels.size; i++) {
    jigsaw_Label label = labels.data[i];
    assert(label.callout == (int64_t)i + 1);
    assert(jigsaw_Table_called_piece(table, label.callout).value == label.piece);
    assert(jigsaw_Table_piece_at(table, &label.center).value == label.piece);
  }
  jigsaw_drop_LabelList(&labels);
  assert(!jigsaw_Table_called_piece(table, INT64_MIN).is_some);
}

static void test_credit(jigsaw_Table *table) {
  int64_t callout[6];
  jigsaw_LabelList labels = jigsaw_Table_show_callouts(table, &everywhere, 0);
  for (size_t i = 0; i < labels.size; i++) callout[labels.data[i].piece] = labels.data[i].callout;
  jigsaw_drop_LabelList(&labels);

  const uint8_t ok = jigsaw_NothingOrRefusal_ok;
  assert(jigsaw_Table_suggest_pair(table, 7, callout[0], callout[5], 10).kind == ok);
  assert(jigsaw_Table_suggest_pair(table, UINT64_MAX, callout[1], callout[0], 20).kind == ok);
  assert(jigsaw_Table_suggest_piece(table, 8, callout[1], 30).kind == ok);
  assert(jigsaw_Table_suggest_piece(table, 9, callout[2], 40).kind == ok);
  assert(jigsaw_Table_suggest_piece(table, 10, callout[3], 50).kind == ok);
  jigsaw_NothingOrRefusal nonsense = jigsaw_Table_suggest_piece(table, 7, INT64_MAX, 60);
  assert(nonsense.kind != ok && nonsense.failed == jigsaw_Refusal_unknown_callout);

  jigsaw_JoinList joins = put(table, 0, 500, 500);
  jigsaw_drop_JoinList(&joins);
  joins = put(table, 1, 530, 500);
  assert(joins.size == 1 && joins.data[0].viewer.is_some);
  assert(joins.data[0].viewer.value == UINT64_MAX);
  jigsaw_drop_JoinList(&joins);

  jigsaw_SuggestionList open = jigsaw_Table_suggestions(table);
  assert(open.size == 3 && open.data[0].viewer == 7 && open.data[0].second.value.piece == 5);
  jigsaw_Table_dismiss(table, open.data[0].first.piece, (jigsaw_IntOrNone){true, 5});
  jigsaw_drop_SuggestionList(&open);
  jigsaw_Table_withdraw(table, 10);
  jigsaw_Table_expire(table, 41);
  assert(open_count(table) == 0);
}

static void test_dismissing(jigsaw_Table *table) {
  jigsaw_LabelList labels = jigsaw_Table_show_callouts(table, &everywhere, 0);
  int64_t piece = labels.data[0].piece;
  jigsaw_Table_suggest_piece(table, 7, labels.data[0].callout, 0);
  jigsaw_drop_LabelList(&labels);

  const jigsaw_IntOrNone alone = {.is_some = false};
  jigsaw_Table_dismiss(table, -1, alone);
  jigsaw_Table_dismiss(table, INT64_MAX, alone);
  jigsaw_Table_dismiss(table, piece, (jigsaw_IntOrNone){true, INT64_MIN});
  assert(open_count(table) == 1);
  jigsaw_Table_dismiss(table, piece, alone);
  assert(open_count(table) == 0);
}

static bool is_bad_save(const void *data, size_t size, jigsaw_BadSave reason) {
  jigsaw_TableOrBadSave resumed = jigsaw_Table_resume((jigsaw_Bytes){data, size}, 0);
  return resumed.kind == jigsaw_TableOrBadSave_failed && resumed.failed == reason;
}

static void test_saving(jigsaw_Table *table) {
  jigsaw_LabelList labels = jigsaw_Table_show_callouts(table, &everywhere, 0);
  jigsaw_Table_suggest_piece(table, UINT64_MAX, labels.data[0].callout, -5);
  jigsaw_drop_LabelList(&labels);
  carry(table, 4, 500, 500);
  jigsaw_U8List save = jigsaw_Table_save(table, 0);
  assert(jigsaw_Table_held_piece(table).is_some);

  assert(is_bad_save(NULL, 0, jigsaw_BadSave_not_a_save));
  assert(is_bad_save("hello, chat", 11, jigsaw_BadSave_not_a_save));
  assert(is_bad_save(save.data, save.size - 1, jigsaw_BadSave_damaged));

  // The new table doesn't need the bytes or the old table.
  jigsaw_TableOrBadSave resumed =
    jigsaw_Table_resume((jigsaw_Bytes){save.data, save.size}, INT64_MAX);
  assert(resumed.kind == jigsaw_TableOrBadSave_ok);
  jigsaw_drop_U8List(&save);
  jigsaw_drop_Table(table);
  *table = resumed.ok;

  assert(!jigsaw_Table_held_piece(table).is_some && body_of(table, 4).left == 500);
  assert(jigsaw_Table_puzzle(table).piece_width == 30);
  assert(jigsaw_Table_chat_rules(table).highest_callout == 99);
  jigsaw_SuggestionList open = jigsaw_Table_suggestions(table);
  assert(open.size == 1 && open.data[0].viewer == UINT64_MAX);
  assert(open.data[0].made_at == INT64_MAX - 5);
  jigsaw_drop_SuggestionList(&open);
}

static bool is_refused(jigsaw_Puzzle cut, jigsaw_ChatRules chat, jigsaw_BadSetting setting) {
  jigsaw_TableOrBadSetting made = jigsaw_Table_new(&cut, &deal, &chat);
  return made.kind == jigsaw_TableOrBadSetting_failed && made.failed == setting;
}

static void test_settings(void) {
  jigsaw_ChatRules unlimited = {
    .highest_callout = 999, .callout_rest_ms = INT64_MAX, .suggestions_per_viewer = INT64_MAX,
  };
  jigsaw_TableOrBadSetting made = jigsaw_Table_new(&puzzle, &deal, &unlimited);
  assert(made.kind == jigsaw_TableOrBadSetting_ok);
  jigsaw_drop_Table(&made.ok);

  jigsaw_Puzzle flat = puzzle, wide = puzzle;
  flat.piece_height = 0;
  wide.columns = 1001;
  assert(is_refused(wide, rules, jigsaw_BadSetting_columns));
  assert(is_refused(flat, rules, jigsaw_BadSetting_piece_height));
  assert(is_refused(puzzle, (jigsaw_ChatRules){0}, jigsaw_BadSetting_highest_callout));
  assert(is_refused((jigsaw_Puzzle){0}, (jigsaw_ChatRules){0}, jigsaw_BadSetting_columns));
}

static void test_new_settings(jigsaw_Table *table) {
  show(table, &everywhere, 0);
  carry(table, 4, 500, 500);

  jigsaw_NothingOrBadSetting set =
    jigsaw_Table_set_chat_rules(table, &(jigsaw_ChatRules){4, INT64_MIN, INT64_MIN});
  assert(set.kind == jigsaw_NothingOrBadSetting_failed);
  assert(set.failed == jigsaw_BadSetting_callout_rest_ms);
  assert(jigsaw_Table_called_piece(table, 5).is_some);

  set = jigsaw_Table_set_chat_rules(table, &(jigsaw_ChatRules){4, INT64_MAX, 0});
  assert(set.kind == jigsaw_NothingOrBadSetting_ok);
  jigsaw_ChatRules given = jigsaw_Table_chat_rules(table);
  assert(given.highest_callout == 4 && given.callout_rest_ms == INT64_MAX);
  assert(given.suggestions_per_viewer == 0);
  assert(jigsaw_Table_called_piece(table, 4).is_some);
  assert(!jigsaw_Table_called_piece(table, 5).is_some);
  assert(jigsaw_Table_held_piece(table).value == 4);
}

static void on_new_table(void (*test)(jigsaw_Table *)) {
  jigsaw_TableOrBadSetting made = jigsaw_Table_new(&puzzle, &deal, &rules);
  assert(made.kind == jigsaw_TableOrBadSetting_ok);
  test(&made.ok);
  jigsaw_drop_Table(&made.ok);
}

int main(void) {
  on_new_table(test_view);
  on_new_table(test_pointer);
  on_new_table(test_hand);
  on_new_table(test_snapping);
  on_new_table(test_gathering);
  on_new_table(test_callouts);
  on_new_table(test_credit);
  on_new_table(test_dismissing);
  on_new_table(test_saving);
  on_new_table(test_new_settings);
  test_settings();
  puts("The C tests passed.");
}
