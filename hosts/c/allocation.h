// The demo just aborts if its own memory runs out.
#pragma once
#include <stdlib.h>

static void *allocated(void *memory) {
  if (!memory) abort();
  return memory;
}

// This asks for one item more, since calloc may answer a count of 0 with NULL, as if it had failed.
static void *new_array(size_t count, size_t item_size) {
  return allocated(calloc(count + 1, item_size));
}
