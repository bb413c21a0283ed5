// Tests what the demo itself decides, on more cases than a scripted stream can hold.
#undef NDEBUG
#include <assert.h>
#include <regex.h>

#define main demo_main
#include "demo.c"
#undef main

// Deals the pieces upright, and gives each a callout.
static void deal(void) {
  jigsaw_Table_new(&puzzle, &(jigsaw_Deal){.seed = 1}, &rules, &table);
  jigsaw_LabelList labels = jigsaw_Table_show_callouts(&table, &screen, now);
  assert((int64_t)labels.size == puzzle.columns * puzzle.rows);
  jigsaw_drop_LabelList(&labels);
}

// Returns how many callouts the demo records for a message. They have to be 3, and then 4.
static int callouts_heard(const char *message) {
  hear("ann", message);
  jigsaw_SuggestionList open = jigsaw_Table_suggestions(&table);
  int count = 0;
  for (size_t i = 0; i < open.size; i++) {
    jigsaw_CalledOrNone second = open.data[i].second;
    assert(open.data[i].first.callout == 3 && (!second.is_some || second.value.callout == 4));
    count += 1 + second.is_some;
  }
  jigsaw_drop_SuggestionList(&open);
  jigsaw_Table_withdraw(&table, viewer_id("ann"));
  return count;
}

// Puts each mark before, between and after the callouts 3 and 4.
static void test_only_bare_numbers_are_suggestions(void) {
  static const char *const marks[] = {
    "", " ", "  ", "+", " +", "-", " -", "\t", "\f", ".", ",", ":", "<", "#", "?", "x", " no ", "é",
  };
  const size_t count = sizeof marks / sizeof *marks;
  regex_t bare;
  assert(regcomp(&bare, "^[ \t]*3([ \t]+4)?[ \t]*$", REG_EXTENDED | REG_NOSUB) == 0);

  deal();
  int misheard = 0;
  for (size_t before = 0; before < count; before++) {
    for (size_t between = 0; between < count; between++) {
      for (size_t after = 0; after < count; after++) {
        for (int is_pair = 0; is_pair <= 1; is_pair++) {
          char message[32];
          snprintf(message, sizeof message, "%s3%s%s%s", marks[before], marks[between],
                   is_pair ? "4" : "", marks[after]);
          int expected = regexec(&bare, message, 0, NULL, 0) == 0 ? 1 + is_pair : 0;
          if (callouts_heard(message) == expected) continue;
          fprintf(stderr, "The demo misheard \"%s\".\n", message);
          misheard++;
        }
      }
    }
  }
  assert(misheard == 0);
  jigsaw_drop_Table(&table);
  regfree(&bare);
}

static void test_a_full_tray_shows_every_callout(void) {
  deal();
  hear("ann", "1 2");
  hear("ann", "3 4");
  hear("ann", "5 6");
  gather_suggested();
  jigsaw_LabelList labels = jigsaw_Table_show_callouts(&table, &screen, now);
  assert(labels.size == 6);
  jigsaw_drop_LabelList(&labels);
  jigsaw_drop_Table(&table);
}

int main(void) {
  test_only_bare_numbers_are_suggestions();
  test_a_full_tray_shows_every_callout();
}
