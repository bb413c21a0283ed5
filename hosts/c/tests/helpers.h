// What the C programs in this folder share. Each checks by `assert`, whatever the build's flags.
#pragma once
#undef NDEBUG
#include <assert.h>
#include "jigsaw.h"

static const jigsaw_Rect everywhere = {INT64_MIN, INT64_MIN, INT64_MAX, INT64_MAX};
static const jigsaw_Rect nowhere = {0};

static inline void must(jigsaw_NothingOrProblem result) {
  assert(result.kind == jigsaw_NothingOrProblem_ok);
}

// Shows the callouts in a view, and returns how many there are.
static inline size_t show(jigsaw_Table *table, const jigsaw_Rect *view, int64_t now) {
  jigsaw_LabelList labels = jigsaw_Table_show_callouts(table, view, now);
  size_t count = labels.size;
  jigsaw_drop_LabelList(&labels);
  return count;
}
