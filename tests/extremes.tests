// Whatever the mouse and the chat send, no call panics and no piece is lost.

import ../jigsaw { Table }
import ../src/chat { ValidRules }
import ../src/geometry { Point, Rect, table_reach }
import ../src/layout { Deal }
import ../src/puzzle { Puzzle, ValidPuzzle }
import ./helpers { carry, corner_of, everywhere, expect_each_piece_once, put, rules, upright_table }

type TinyPuzzle = ValidPuzzle where it.columns <= 3 and it.rows <= 3

type Event =
  | lift(Int, Point)
  | lift_by_corner(u8)
  | drag(Point)
  | turn(Int)
  | drop
  | gather(List<Int>, Point, Int)
  | hover(Point)
  | show(Rect, Int)
  | suggest_piece(u64, Int, Int)
  | suggest_pair(u64, Int, Int, Int)
  | dismiss(Int, Int?)
  | expire(Int)
  | resume(Int, Int)

fn send(edit game: Table, event: Event) {
  match event {
    :lift(piece, pointer) => game.lift(piece, pointer)
    :lift_by_corner(piece) => game.lift(piece % 9, corner_of(game, piece % 9))
    :drag(pointer) => game.drag(pointer)
    :turn(quarters) => game.turn(quarters)
    :drop => _ = game.drop()
    :gather(pieces, corner, width) => game.gather(pieces, corner, width)
    :hover(pointer) => _ = (game.piece_at(pointer), game.piece_at_shape(pointer, (_, _) => false))
    :show(view, now) => _ = (game.pieces_in_view(view), game.show_callouts(view, now))
    :suggest_piece(viewer, callout, now) => game.suggest_piece(viewer, callout, now)
    :suggest_pair(viewer, a, b, now) => game.suggest_pair(viewer, a, b, now)
    :dismiss(piece, other) => game.dismiss(piece, other)
    :expire(time) => game.expire(time)
    :resume(saved_at, now) => {
      game = Table.resume(game.save(saved_at), now) catch _ { panic("a real save was refused") }
    }
  }
}

test "any event either is refused and changes nothing, or leaves each piece on the table" (
  puzzle: TinyPuzzle,
  deal: Deal,
  chat_rules: ValidRules,
  events: List<Event>,
) {
  var game = Table.new(puzzle, deal, chat_rules)
  _ = game.show_callouts(everywhere, 0)
  for event in events {
    before = (game.pieces_in_view(everywhere), game.held_piece(), game.suggestions())
    send(edit game, event) catch _ {
      expect (game.pieces_in_view(everywhere), game.held_piece(), game.suggestions()) == before
    }

    expect_each_piece_once(game, puzzle)
  }
}

test "the longest cluster can hang over a corner of the table, and be gathered back" {
  length = 65_535
  puzzle = Puzzle {
    columns: 1000,
    rows: 1,
    piece_width: length,
    piece_height: length,
    tab: length,
    snap_distance: length,
  }

  var game = Table.new(puzzle, Deal { seed: 1, turns_pieces: false }, rules)
  for piece in 0..1000 { put(edit game, piece, piece * length, 0) }
  expect game.cluster_count() == 1

  edge = each(-table_reach, table_reach)
  carry(edit game, each(0, 999), edge, edge)
  game.turn(each(0..4))
  _ = game.drop()
  if each(false, true) { game = Table.resume(game.save(0), 0) }
  for end in [0, 999] {
    corner = corner_of(game, end)
    tip = Point { x: corner.x - length, y: corner.y - length }
    expect game.piece_at(corner) == end
    expect game.piece_at_shape(tip, (piece, _) => piece == end) == end
  }

  game.gather([0], Point { x: 0, y: 0 }, 0)
  home = Rect { left: 0, top: 0, right: 1000 * length, bottom: 1000 * length }
  expect game.pieces_in_view(home).size == 1000
}

test "a piece is resumed even if only the tip of its tab is on the table" {
  var game = upright_table()
  Rect { left, top, right, bottom } = game.sprite(0).body
  tab = game.puzzle().tab
  (tip, edge) = each(
    (Point { x: left - tab, y: top - tab }, table_reach),
    (Point { x: right + tab - 1, y: bottom + tab - 1 }, -table_reach),
  )

  game.lift(0, tip)
  game.drag(Point { x: edge, y: edge })
  game.turn(each(0..4))
  var resumed = Table.resume(game.save(0), 0)
  expect resumed.lift(0, Point { x: edge, y: edge }) succeeds
}
