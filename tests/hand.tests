import ../src/geometry { Point, Rect, table_reach }
import ./helpers { carry, corner_of, everywhere, put, upright_table }

test "a lifted piece comes to the top, and keeps its place under the pointer" {
  var game = upright_table()
  before = game.sprite(4)
  game.lift(4, Point { x: before.body.left + 7, y: before.body.top + 3 })
  expect game.held_piece() == 4 and game.pieces_in_view(everywhere).last() == before

  game.drag(Point { x: 507, y: 503 })
  expect game.drop() == []
  expect game.held_piece() is none and corner_of(game, 4) == Point { x: 500, y: 500 }
}

test "a piece turns about the pointer, and four turns bring it back" {
  var game = upright_table()
  carry(edit game, 4, 500, 500)
  before = game.sprite(4)
  game.turn(1)
  expect game.sprite(4).turn == :quarter
  expect game.sprite(4).body == Rect { left: 481, top: 500, right: 501, bottom: 530 }

  for _ in 0..3 { game.turn(1) }
  expect game.sprite(4) == before
}

test "the pointer finds the piece that was put down last" {
  var game = upright_table()
  put(edit game, 8, 500, 500)
  put(edit game, 0, 510, 500)
  pointer = Point { x: 515, y: 505 }
  expect game.piece_at(pointer) == 0 and game.piece_at(Point { x: 505, y: 505 }) == 8
  expect game.piece_at_shape(pointer, (_, _) => true) == 0
  expect game.piece_at_shape(pointer, (piece, _) => piece != 0) == 8

  put(edit game, 8, 500, 500)
  expect game.piece_at(pointer) == 8
}

test "a piece can be lifted by a tab, but not from farther away" {
  var game = upright_table()
  corner = corner_of(game, 4)
  expect game.lift(4, Point { ..corner, x: corner.x - 5 }) fails :not_on_piece
  expect game.lift(4, Point { ..corner, x: corner.x - 4 }) succeeds
}

test "a call that's refused changes nothing" {
  var game = upright_table()
  before = game.pieces_in_view(everywhere)
  expect game.drag(Point { x: 0, y: 0 }) fails :hand_is_empty
  expect game.turn(1) fails :hand_is_empty
  expect game.drop() fails :hand_is_empty
  expect game.lift(9, Point { x: 0, y: 0 }) fails :no_such_piece
  expect game.lift(0, Point { x: Int.min_value(), y: 0 }) fails :off_table
  expect game.pieces_in_view(everywhere) == before and game.held_piece() is none

  carry(edit game, 4, table_reach, -table_reach)
  held = game.pieces_in_view(everywhere)
  expect game.lift(0, corner_of(game, 0)) fails :hand_is_full
  expect game.drag(Point { x: table_reach + 1, y: 0 }) fails :off_table
  expect game.pieces_in_view(everywhere) == held and game.held_piece() == 4
}
