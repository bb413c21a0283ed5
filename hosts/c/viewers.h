// The viewers' names. The library only knows each viewer by an id.
#pragma once
#include <stdint.h>
#include <string.h>
#include "allocation.h"

// A viewer's id is the position of their name here.
typedef struct { char **names; size_t count; } Viewers;

static uint64_t add_viewer(Viewers *viewers, const char *name) {
  viewers->names = allocated(realloc(viewers->names, (viewers->count + 1) * sizeof(char *)));
  viewers->names[viewers->count] = allocated(strdup(name));
  return viewers->count++;
}

// Adds the viewer if they're new.
static uint64_t viewer_id(Viewers *viewers, const char *name) {
  for (size_t id = 0; id < viewers->count; id++) {
    if (strcmp(viewers->names[id], name) == 0) return id;
  }
  return add_viewer(viewers, name);
}

static void forget_viewers(Viewers *viewers) {
  for (size_t id = 0; id < viewers->count; id++) free(viewers->names[id]);
  free(viewers->names);
  *viewers = (Viewers){0};
}
