// Tests what the demo itself decides, on more cases than a scripted stream can hold.
#include <regex.h>
#include "helpers.h"

#define main demo_main
#include "../demo.c"
#undef main

enum { PIECES = 6 };

// Deals the pieces upright, and gives each a callout.
static void deal(void) {
  assert(start((jigsaw_Deal){.seed = 1}, &rules));
  assert(show(&table, &screen, now) == PIECES);
}

// Gives the demo one line, without showing a frame. Returns whether it was an event.
static bool send_line(char *line) {
  Event event = read_event(line);
  handle(event, (jigsaw_LabelList){0});
  return event.kind != NOT_AN_EVENT;
}

static void hear(const char *name, const char *message) {
  handle(read_message(name, message), (jigsaw_LabelList){0});
}

// Returns how many callouts the demo records for a message. They have to be 3, and then 4.
static int callouts_heard(const char *message) {
  hear("ann", message);
  jigsaw_SuggestionList open = jigsaw_Table_suggestions(&table);
  int count = 0;
  for (size_t i = 0; i < open.size; i++) {
    jigsaw_CalledOrNone second = open.data[i].second;
    assert(open.data[i].first.callout == 3 && (!second.is_some || second.value.callout == 4));
    count += 1 + second.is_some;
  }
  jigsaw_drop_SuggestionList(&open);
  jigsaw_Table_withdraw(&table, viewer_id(&viewers, "ann"));
  return count;
}

// Puts each mark before, between and after the callouts 3 and 4.
static void test_only_bare_numbers_are_suggestions(void) {
  static const char *const marks[] = {
    "", " ", "  ", "+", " +", "-", " -", "\t", "\f",
    ".", ",", ":", "<", "#", "?", "x", " no ", "é",
  };
  const size_t count = sizeof marks / sizeof *marks;
  regex_t bare;
  assert(regcomp(&bare, "^[ \t]*3([ \t]+4)?[ \t]*$", REG_EXTENDED | REG_NOSUB) == 0);

  deal();
  int misheard = 0;
  for (size_t before = 0; before < count; before++) {
    for (size_t between = 0; between < count; between++) {
      for (size_t after = 0; after < count; after++) {
        for (int is_pair = 0; is_pair <= 1; is_pair++) {
          char message[32];
          snprintf(message, sizeof message, "%s3%s%s%s", marks[before], marks[between],
                   is_pair ? "4" : "", marks[after]);
          int expected = regexec(&bare, message, 0, NULL, 0) == 0 ? 1 + is_pair : 0;
          if (callouts_heard(message) == expected) continue;
          fprintf(stderr, "The demo misheard \"%s\".\n", message);
          misheard++;
        }
      }
    }
  }
  assert(misheard == 0);
  jigsaw_drop_Table(&table);
  regfree(&bare);
}

// The demo's own rules have a number for every piece, so this takes other ones.
static void test_a_stale_number_gets_a_reply(void) {
  jigsaw_ChatRules few = {.highest_callout = 2, .callout_rest_ms = 0, .suggestions_per_viewer = 3};
  assert(start((jigsaw_Deal){.seed = 1}, &few));
  show(&table, &screen, now);
  show(&table, &nowhere, now);

  char reply[100] = "";
  FILE *console = stdout;
  stdout = allocated(fmemopen(reply, sizeof reply, "w"));
  hear("ann", "1");
  fclose(stdout);
  stdout = console;
  assert(strcmp(reply, "Sorry, ann, that number left the screen too long ago.\n") == 0);
  jigsaw_drop_Table(&table);
}

static void test_chat_takes_just_three_whole_numbers(void) {
  char lines[][20] = {
    "chat", "chat 4 5", "chat 4 5 ", "chat 4 5 6 7", "chat 4 5 6.5", "chat 4 5s 6", "chat4 5 6",
    "chat 4+5 6", "chatter 4 5 6",
  };
  deal();
  for (size_t i = 0; i < sizeof lines / sizeof *lines; i++) {
    assert(!send_line(lines[i]));
    assert(jigsaw_Table_chat_rules(&table).highest_callout == rules.highest_callout);
  }

  char spaced[] = "chat  4\t5 6 ";
  assert(send_line(spaced));
  jigsaw_ChatRules given = jigsaw_Table_chat_rules(&table);
  assert(given.highest_callout == 4 && given.callout_rest_ms == 5);
  assert(given.suggestions_per_viewer == 6);
  jigsaw_drop_Table(&table);
}

static void test_a_full_tray_shows_every_callout(void) {
  deal();
  hear("ann", "1 2");
  hear("ann", "3 4");
  hear("ann", "5 6");
  must(gather_suggested(&table));
  assert(show(&table, &screen, now) == PIECES);
  jigsaw_drop_Table(&table);
}

static jigsaw_Sprite sprite_of(int64_t piece) { return jigsaw_Table_sprite(&table, piece).ok; }

static void pick_up(int64_t piece) {
  jigsaw_Rect body = sprite_of(piece).body;
  jigsaw_Point corner = {body.left, body.top};
  assert(jigsaw_Table_lift(&table, piece, &corner).kind == jigsaw_NothingOrProblem_ok);
}

// `placed` has a bit for each piece to put in its place in the picture, and `turned` has one for
// each piece whose cluster is then given a quarter turn.
static void arrange(int placed, int turned) {
  for (int64_t piece = 0; placed >> piece; piece++) {
    if (!(placed >> piece & 1)) continue;
    pick_up(piece);
    int64_t column = piece % puzzle.columns, row = piece / puzzle.columns;
    jigsaw_Point place = {column * puzzle.piece_width, row * puzzle.piece_height};
    check(jigsaw_Table_drag(&table, &place));
    release();
  }
  for (int64_t piece = 0; turned >> piece; piece++) {
    if (!(turned >> piece & 1)) continue;
    pick_up(piece);
    check(jigsaw_Table_turn(&table, 1));
    release();
  }
}

static bool is_alone(int64_t piece) {
  int members = 0;
  for (int64_t other = 0; other < PIECES; other++) {
    members += sprite_of(other).cluster == sprite_of(piece).cluster;
  }
  return members == 1;
}

static jigsaw_Point center_of(int64_t piece) {
  jigsaw_Rect body = sprite_of(piece).body;
  return (jigsaw_Point){(body.left + body.right) / 2, (body.top + body.bottom) / 2};
}

// Lists the suggested loose pieces as they were named. If there are any, the loose ones in the tray
// follow, from the left and then from the bottom up. It returns the size of the list, with repeats.
static int list_the_row(int64_t row[]) {
  int count = 0;
  jigsaw_SuggestionList open = jigsaw_Table_suggestions(&table);
  for (size_t i = 0; i < open.size; i++) {
    jigsaw_Called named[] = {open.data[i].first, open.data[i].second.value};
    for (int side = 0; side <= open.data[i].second.is_some; side++) {
      if (is_alone(named[side].piece)) row[count++] = named[side].piece;
    }
  }
  jigsaw_drop_SuggestionList(&open);
  if (count == 0) return 0;

  jigsaw_SpriteList stack = jigsaw_Table_pieces_in_view(&table, &screen);
  jigsaw_Point centers[PIECES];
  for (size_t i = 0; i < stack.size; i++) centers[i] = center_of(stack.data[i].piece);
  for (int x = -100; x <= 459; x++) {
    for (size_t i = 0; i < stack.size; i++) {
      bool is_here = centers[i].x == x && 330 <= centers[i].y && centers[i].y <= 389;
      if (is_here && is_alone(stack.data[i].piece)) row[count++] = stack.data[i].piece;
    }
  }
  jigsaw_drop_SpriteList(&stack);
  return count;
}

// Gathers, and checks that those pieces go to the tray, each to the right of the ones that were
// listed before it, and that nothing else moves.
static void check_gathering(void) {
  jigsaw_Rect before[PIECES];
  for (int piece = 0; piece < PIECES; piece++) before[piece] = sprite_of(piece).body;
  int64_t row[100];
  int count = list_the_row(row);
  must(gather_suggested(&table));

  bool is_due[PIECES] = {false};
  int64_t edge = tray.x;
  for (int i = 0; i < count; i++) {
    if (is_due[row[i]]) continue;
    is_due[row[i]] = true;
    jigsaw_Rect body = sprite_of(row[i]).body;
    assert(body.top == tray.y && body.left >= edge);
    edge = body.right;
  }

  for (int piece = 0; piece < PIECES; piece++) {
    jigsaw_Rect body = sprite_of(piece).body;
    assert(is_due[piece] || (body.left == before[piece].left && body.top == before[piece].top));
  }
}

// `choice` picks two callouts. If they're the same, it stands for that one alone.
static void suggest(uint64_t viewer, int choice) {
  int a = 1 + choice / PIECES, b = 1 + choice % PIECES;
  if (a == b) jigsaw_Table_suggest_piece(&table, viewer, a, now);
  else jigsaw_Table_suggest_pair(&table, viewer, a, b, now);
}

// Tries each suggestion before she places each set of pieces, with each suggestion after it.
static void test_gathering_moves_just_the_loose_suggested_pieces(void) {
  for (int placed = 0; placed < 1 << PIECES; placed++) {
    for (int early = 0; early < PIECES * PIECES; early++) {
      for (int late = 0; late < PIECES * PIECES; late++) {
        deal();
        suggest(0, early);
        arrange(placed, 0);
        suggest(1, late);
        check_gathering();
        jigsaw_drop_Table(&table);
      }
    }
  }
}

static void test_gathered_pieces_are_on_the_screen(void) {
  for (int placed = 0; placed < 1 << PIECES; placed++) {
    for (int turned = 0; turned < 1 << PIECES; turned++) {
      deal();
      arrange(placed, turned);
      // These name every cluster, unless she has finished.
      for (int other = 2; other <= PIECES; other++) {
        jigsaw_Table_suggest_pair(&table, other, 1, other, now);
      }
      must(gather_suggested(&table));
      for (int piece = 0; piece < PIECES; piece++) {
        if (!is_alone(piece)) continue;
        jigsaw_Rect body = sprite_of(piece).body;
        assert(body.left >= tray.x && body.top >= tray.y);
        assert(body.left - puzzle.tab >= screen.left && body.right + puzzle.tab <= screen.right);
        assert(body.top - puzzle.tab >= screen.top && body.bottom + puzzle.tab <= screen.bottom);
      }
      jigsaw_drop_Table(&table);
    }
  }
}

// Half of these are at or beside an edge of the tray, which makes for ties too.
static int64_t near_tray(int64_t first, int64_t last) {
  if (rand() % 2) return (rand() % 2 ? first : last) + rand() % 3 - 1;
  return first - 40 + rand() % (last - first + 81);
}

// Does something that she or chat might do between two gatherings.
static void act_at_random(void) {
  int64_t piece = rand() % PIECES;
  int action = rand() % 10;
  if (action < 5) {
    pick_up(piece);
    check(jigsaw_Table_turn(&table, rand() % 2));
    release();
    jigsaw_Point center = center_of(piece);
    check(jigsaw_Table_lift(&table, piece, &center));
    check(jigsaw_Table_drag(&table, &(jigsaw_Point){near_tray(-100, 459), near_tray(330, 389)}));
    release();
  } else if (action < 8) {
    suggest(rand() % 3, rand() % (PIECES * PIECES));
  } else if (action < 9) {
    jigsaw_Table_expire(&table, ++now);
  } else {
    jigsaw_ChatRules few = {.highest_callout = 1 + rand() % 9, .suggestions_per_viewer = 3};
    jigsaw_Table_set_chat_rules(&table, &few);
  }
}

static bool has_label(jigsaw_LabelList labels, jigsaw_Label wanted) {
  for (size_t i = 0; i < labels.size; i++) {
    jigsaw_Label label = labels.data[i];
    if (label.callout == wanted.callout && label.piece == wanted.piece) return true;
  }
  return false;
}

static void test_gathering_never_hides_a_callout(void) {
  srand(1);
  for (int session = 0; session < 5000; session++) {
    deal();
    arrange(rand() % 2 ? 0 : rand() % (1 << PIECES), 0);
    for (int round = 0; round < 10; round++) {
      for (int actions = rand() % 8; actions > 0; actions--) act_at_random();
      jigsaw_LabelList before = jigsaw_Table_show_callouts(&table, &screen, now);
      check_gathering();
      jigsaw_LabelList after = jigsaw_Table_show_callouts(&table, &screen, now);
      for (size_t i = 0; i < before.size; i++) assert(has_label(after, before.data[i]));
      jigsaw_drop_LabelList(&before);
      jigsaw_drop_LabelList(&after);
    }
    jigsaw_drop_Table(&table);
  }
}

static const char SAVE_PATH[] = "dist/demo_tests.save";

static bool is_readable(const char *bytes, size_t size) {
  FILE *file = allocated(fopen(SAVE_PATH, "wb"));
  assert(fwrite(bytes, 1, size, file) == size && fclose(file) == 0);
  char *contents = NULL;
  const char *failure = read_save_file(SAVE_PATH, &contents, &size);
  bool is_unpacked = !failure && unpack_save(&table, &viewers, now, contents, size);
  free(contents);
  return is_unpacked;
}

static bool is_readable_with_a_good_head(const char *contents) {
  char bytes[100];
  make_head(bytes, contents, strlen(contents));
  return is_readable(bytes, stpcpy(bytes + HEAD_SIZE, contents) - bytes);
}

static void test_a_file_that_is_cut_added_to_or_changed_is_refused(void) {
  deal();
  hear("ann", "1 2");
  save(SAVE_PATH);
  char bytes[1000] = {0};
  FILE *file = allocated(fopen(SAVE_PATH, "rb"));
  size_t size = fread(bytes, 1, sizeof bytes, file);
  assert(size < sizeof bytes && fclose(file) == 0);

  assert(!is_readable(bytes, size + 1));
  for (size_t at = 0; at < size; at++) {
    assert(!is_readable(bytes, at));
    bytes[at] ^= 1;
    assert(!is_readable(bytes, size));
    bytes[at] ^= 1;
  }
  assert(is_readable(bytes, size));
  jigsaw_drop_Table(&table);
}

// A file's checksum can't catch this, and a join would read past the end of the names.
static void test_a_suggestion_without_a_name_is_refused(void) {
  deal();
  jigsaw_Table_suggest_piece(&table, viewers.count, 1, now);
  save(SAVE_PATH);
  jigsaw_Table_withdraw(&table, viewers.count);
  resume(SAVE_PATH);
  assert(!has_unnamed_viewer(&table, 0));
  assert(!is_readable_with_a_good_head(""));
  assert(!is_readable_with_a_good_head("ann:"));
  assert(!is_readable_with_a_good_head(":"));
  jigsaw_drop_Table(&table);
}

static void test_a_resumed_table_has_its_own_columns(void) {
  jigsaw_Puzzle tall = puzzle;
  tall.columns = 2;
  tall.rows = 3;
  table = jigsaw_Table_new(&tall, &(jigsaw_Deal){.seed = 1}, &rules).ok;
  for (int row = 0; row < 2; row++) {
    pick_up(2 * row);
    check(jigsaw_Table_drag(&table, &(jigsaw_Point){0, row * tall.piece_height}));
    release();
  }
  save(SAVE_PATH);
  jigsaw_drop_Table(&table);

  deal();
  resume(SAVE_PATH);
  assert(!is_loose(&table, 0) && is_loose(&table, 1) && !is_loose(&table, 2));
  jigsaw_drop_Table(&table);
}

int main(void) {
  test_only_bare_numbers_are_suggestions();
  test_a_stale_number_gets_a_reply();
  test_chat_takes_just_three_whole_numbers();
  test_a_full_tray_shows_every_callout();
  test_gathering_moves_just_the_loose_suggested_pieces();
  test_gathered_pieces_are_on_the_screen();
  test_gathering_never_hides_a_callout();
  test_a_file_that_is_cut_added_to_or_changed_is_refused();
  test_a_suggestion_without_a_name_is_refused();
  test_a_resumed_table_has_its_own_columns();
}
