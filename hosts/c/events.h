// Reads the demo's input, which stands in for a window, a mouse and a chat. Each line is an event:
//   press X Y, move X Y, turn QUARTERS, release    the mouse
//   NAME: A, or NAME: A B                          a viewer suggests one callout, or a pair
//   gather                                         brings the suggested loose pieces to the tray
//   wait SECONDS                                   lets time pass
//   look                                           prints the callouts on the screen
//   save FILE, resume FILE                         keeps the table and the names for a later run
//   chat HIGHEST REST_MS SUGGESTIONS               changes the chat's settings
#pragma once
#include <errno.h>
#include <inttypes.h>
#include <stdio.h>
#include <stdlib.h>
#include <string.h>
#include "jigsaw.h"

typedef enum {
  NOT_AN_EVENT,
  NOTHING_TO_DO,  // The line is empty, a comment or conversation.
  PRESS, MOVE, TURN, RELEASE,
  SUGGEST_PIECE, SUGGEST_PAIR,
  GATHER, WAIT, LOOK, SAVE, RESUME, SET_RULES,
} EventKind;

// Its strings point into the line that it was read from.
typedef struct {
  EventKind kind;
  union {
    jigsaw_Point pointer;
    int quarters;
    struct { const char *name; int64_t callouts[2]; };
    int seconds;
    const char *path;
    jigsaw_ChatRules rules;
  };
} Event;

static bool is_blank(const char *text) { return text[strspn(text, " \t")] == '\0'; }

// A message that's just one or two numbers is a suggestion. Anything else is conversation.
static Event read_message(const char *name, const char *message) {
  // strtoll would take a sign too, but "+1" is a cheer and not a callout.
  if (message[strspn(message, "0123456789 \t")] != '\0') return (Event){.kind = NOTHING_TO_DO};

  char *after_a, *after_b;
  int64_t a = strtoll(message, &after_a, 10), b = strtoll(after_a, &after_b, 10);
  if (after_a == message || !is_blank(after_b)) return (Event){.kind = NOTHING_TO_DO};

  EventKind kind = after_b == after_a ? SUGGEST_PIECE : SUGGEST_PAIR;
  return (Event){kind, .name = name, .callouts = {a, b}};
}

// The text has to be just three whole numbers, each with a space before it. It's for the library to
// say whether they're in range.
static Event read_rules(const char *text) {
  int64_t values[3];
  for (int i = 0; i < 3; i++) {
    char *end;
    errno = 0;
    values[i] = strtoll(text, &end, 10);
    if (end == text || strspn(text, " \t") == 0) return (Event){.kind = NOT_AN_EVENT};
    if (errno == ERANGE) values[i] = -1;  // strtoll gives INT64_MAX, which may be in range.
    text = end;
  }
  if (!is_blank(text)) return (Event){.kind = NOT_AN_EVENT};

  jigsaw_ChatRules rules = {
    .highest_callout = values[0], .callout_rest_ms = values[1], .suggestions_per_viewer = values[2],
  };
  return (Event){SET_RULES, .rules = rules};
}

// Returns the file that follows a command, or NULL if the line is something else. A file's name may
// have a colon, but "save me: 3" is from a viewer.
static const char *file_after(const char *command, const char *line) {
  size_t size = strlen(command);
  return strncmp(line, command, size) == 0 && !strstr(line, ": ") ? line + size : NULL;
}

// If the line is from a viewer, this cuts it short after their name.
static Event read_event(char *line) {
  if (line[0] == '\0' || line[0] == '#') return (Event){.kind = NOTHING_TO_DO};

  const char *path;
  if ((path = file_after("save ", line))) return (Event){SAVE, .path = path};
  if ((path = file_after("resume ", line))) return (Event){RESUME, .path = path};

  char *colon = strchr(line, ':');
  if (colon) {
    *colon = '\0';
    return read_message(line, colon + 1);
  }

  jigsaw_Point at;
  if (sscanf(line, "press %" SCNd64 " %" SCNd64, &at.x, &at.y) == 2) {
    return (Event){PRESS, .pointer = at};
  }
  if (sscanf(line, "move %" SCNd64 " %" SCNd64, &at.x, &at.y) == 2) {
    return (Event){MOVE, .pointer = at};
  }

  int count;
  if (sscanf(line, "turn %d", &count) == 1) return (Event){TURN, .quarters = count};
  if (strcmp(line, "release") == 0) return (Event){.kind = RELEASE};
  if (strcmp(line, "gather") == 0) return (Event){.kind = GATHER};
  if (sscanf(line, "wait %d", &count) == 1 && count >= 0) return (Event){WAIT, .seconds = count};
  if (strcmp(line, "look") == 0) return (Event){.kind = LOOK};
  if (strncmp(line, "chat", 4) == 0) return read_rules(line + 4);
  return (Event){.kind = NOT_AN_EVENT};
}
