// The demo's words for each way that the library refuses a call.
#pragma once
#include "jigsaw.h"

static const char *const problem_messages[] = {
  [jigsaw_Problem_no_such_piece] = "There's no such piece.",
  [jigsaw_Problem_hand_is_full] = "Put that piece down first.",
  [jigsaw_Problem_hand_is_empty] = "Pick a piece up first.",
  [jigsaw_Problem_not_on_piece] = "The pointer isn't on that piece.",
  [jigsaw_Problem_off_table] = "That's off the table.",
};

static const char *const refusal_messages[] = {
  [jigsaw_Refusal_unknown_callout] = "no piece has that number",
  [jigsaw_Refusal_same_piece] = "that's the same piece twice",
  [jigsaw_Refusal_already_joined] = "that's joined already",
  [jigsaw_Refusal_stale_callout] = "that number left the screen too long ago",
  [jigsaw_Refusal_repeated] = "you've said that already",
  [jigsaw_Refusal_too_many] = "you have too many suggestions open",
};

static const char *const setting_names[] = {
  [jigsaw_BadSetting_columns] = "columns",
  [jigsaw_BadSetting_rows] = "rows",
  [jigsaw_BadSetting_piece_width] = "piece_width",
  [jigsaw_BadSetting_piece_height] = "piece_height",
  [jigsaw_BadSetting_tab] = "tab",
  [jigsaw_BadSetting_snap_distance] = "snap_distance",
  [jigsaw_BadSetting_highest_callout] = "highest_callout",
  [jigsaw_BadSetting_callout_rest_ms] = "callout_rest_ms",
  [jigsaw_BadSetting_suggestions_per_viewer] = "suggestions_per_viewer",
};
