// The tray, where she gathers the pieces that chat has suggested.
#pragma once
#include "allocation.h"
#include "jigsaw.h"

// The tray holds every piece in one row, however they're turned.
static const jigsaw_Point tray = {.x = -100, .y = 330};
enum { TRAY_WIDTH = 560, TRAY_HEIGHT = 60 };

// A joined piece always shares its cluster with a piece that's beside, above or below it.
//
// At the end of a row, `piece + 1` or `piece - 1` is in another row. That does no harm, since a
// piece that shares its cluster with any other isn't loose. `sprite` refuses those off the picture.
static bool is_loose(const jigsaw_Table *table, int64_t piece) {
  int64_t cluster = jigsaw_Table_sprite(table, piece).ok.cluster;
  int64_t columns = jigsaw_Table_puzzle(table).columns;  // A resumed table has its own.
  const int64_t others[] = {piece - columns, piece - 1, piece + 1, piece + columns};
  for (size_t i = 0; i < sizeof others / sizeof *others; i++) {
    jigsaw_SpriteOrProblem other = jigsaw_Table_sprite(table, others[i]);
    if (other.kind == jigsaw_SpriteOrProblem_ok && other.ok.cluster == cluster) return false;
  }
  return true;
}

// A piece in the tray, with its center's x and its place in the stack.
typedef struct { int64_t piece, x; size_t layer; } TrayPiece;

static int from_left_to_right(const void *first, const void *second) {
  const TrayPiece *a = first, *b = second;
  if (a->x != b->x) return a->x < b->x ? -1 : 1;
  return (a->layer > b->layer) - (a->layer < b->layer);
}

// Adds the loose pieces whose centers are in the tray to a list, and returns its new size.
static size_t add_tray_pieces(const jigsaw_Table *table, int64_t **pieces, size_t count) {
  jigsaw_Rect area = {tray.x, tray.y, tray.x + TRAY_WIDTH, tray.y + TRAY_HEIGHT};
  jigsaw_SpriteList near = jigsaw_Table_pieces_in_view(table, &area);
  TrayPiece *found = new_array(near.size, sizeof *found);
  size_t found_count = 0;
  for (size_t layer = 0; layer < near.size; layer++) {
    int64_t piece = near.data[layer].piece;
    jigsaw_Rect body = near.data[layer].body;
    int64_t x = body.left + (body.right - body.left) / 2;
    int64_t y = body.top + (body.bottom - body.top) / 2;
    bool is_in_tray = area.left <= x && x < area.right && area.top <= y && y < area.bottom;
    if (is_in_tray && is_loose(table, piece)) found[found_count++] = (TrayPiece){piece, x, layer};
  }
  qsort(found, found_count, sizeof *found, from_left_to_right);

  *pieces = allocated(realloc(*pieces, (count + found_count) * sizeof **pieces));
  for (size_t i = 0; i < found_count; i++) (*pieces)[count++] = found[i].piece;
  free(found);
  jigsaw_drop_SpriteList(&near);
  return count;
}

// A pair may name a joined piece. That's left out, or it would bring her whole picture along.
static jigsaw_NothingOrProblem gather_suggested(jigsaw_Table *table) {
  jigsaw_SuggestionList open = jigsaw_Table_suggestions(table);
  int64_t *pieces = new_array(2 * open.size, sizeof *pieces);
  size_t count = 0;
  for (size_t i = 0; i < open.size; i++) {
    jigsaw_Called first = open.data[i].first;
    jigsaw_CalledOrNone second = open.data[i].second;
    if (is_loose(table, first.piece)) pieces[count++] = first.piece;
    if (second.is_some && is_loose(table, second.value.piece)) pieces[count++] = second.value.piece;
  }

  // The row would cover what's in the tray, so that joins it. A piece that's listed twice keeps its
  // first place.
  if (count > 0) count = add_tray_pieces(table, &pieces, count);
  jigsaw_NothingOrProblem result =
    jigsaw_Table_gather(table, (jigsaw_IntSlice){pieces, count}, &tray, TRAY_WIDTH);
  free(pieces);
  jigsaw_drop_SuggestionList(&open);
  return result;
}
