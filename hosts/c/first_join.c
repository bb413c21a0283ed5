// Deals a puzzle of two pieces, and credits the viewer who says that they fit.
#include <inttypes.h>
#include <stdio.h>
#include "jigsaw.h"

int main(void) {
  const char *names[] = {"Ann", "Bob"};  // A viewer's id is the position of their name here.
  jigsaw_Puzzle puzzle = {
    .columns = 2, .rows = 1, .piece_width = 60, .piece_height = 50, .tab = 12, .snap_distance = 15,
  };
  jigsaw_ChatRules rules = {
    .highest_callout = 99, .callout_rest_ms = 30000, .suggestions_per_viewer = 3,
  };
  jigsaw_TableOrBadSetting made = jigsaw_Table_new(&puzzle, &(jigsaw_Deal){.seed = 1}, &rules);
  if (made.kind == jigsaw_TableOrBadSetting_failed) return 1;
  jigsaw_Table table = made.ok;

  // A game does this for each frame, and draws the numbers.
  int64_t now = 0;
  jigsaw_Rect screen = {.left = -400, .top = -300, .right = 400, .bottom = 300};
  jigsaw_LabelList labels = jigsaw_Table_show_callouts(&table, &screen, now);
  for (size_t i = 0; i < labels.size; i++) {
    jigsaw_Label label = labels.data[i];
    printf("Callout %" PRId64 " is on piece %" PRId64 ".\n", label.callout, label.piece);
  }
  jigsaw_drop_LabelList(&labels);

  // Bob types "1 fits 2".
  uint64_t bob = 1;
  jigsaw_NothingOrRefusal heard = jigsaw_Table_suggest_pair(&table, bob, 1, 2, now);
  if (heard.kind == jigsaw_NothingOrRefusal_failed) return 1;

  // The streamer lifts piece 1 by its corner, and drops it near the right side of piece 0.
  jigsaw_Rect first = jigsaw_Table_sprite(&table, 0).ok.body;
  jigsaw_Rect second = jigsaw_Table_sprite(&table, 1).ok.body;
  jigsaw_Table_lift(&table, 1, &(jigsaw_Point){second.left, second.top});
  jigsaw_Table_drag(&table, &(jigsaw_Point){first.right + 4, first.top + 3});
  jigsaw_JoinListOrProblem joins = jigsaw_Table_drop(&table);
  if (joins.kind == jigsaw_JoinListOrProblem_failed) return 1;
  for (size_t i = 0; i < joins.ok.size; i++) {
    jigsaw_Join join = joins.ok.data[i];
    printf("Piece %" PRId64 " joined piece %" PRId64 ". %s earned it.\n", join.piece, join.neighbor,
           join.viewer.is_some ? names[join.viewer.value] : "Nobody");
  }
  jigsaw_drop_JoinList(&joins.ok);
  jigsaw_drop_Table(&table);
}
