import ../jigsaw { Table }
import ../src/geometry { Point }
import ../src/layout { Deal }
import ./helpers { nine_small, rules, upright_table }

test "a body has its left and top edges, and not its right and bottom ones" {
  game = upright_table()
  body = game.sprite(4).body
  expect game.piece_at(Point { x: body.left, y: body.top }) == 4
  expect game.piece_at(Point { x: body.right - 1, y: body.bottom - 1 }) == 4
  expect game.piece_at(Point { x: body.right, y: body.top }) is none
  expect game.piece_at(Point { x: body.left, y: body.bottom }) is none
}

test "a shape is asked about in the piece's upright picture" {
  game = Table.new(nine_small, Deal { seed: u64(each(0..4)), turns_pieces: true }, rules)
  sprite = game.sprite(each(0..9))
  body = sprite.body

  // This is on the tab that's on the left when the piece is upright, level with its top edge.
  pointer = match sprite.turn {
    :upright => Point { x: body.left - 4, y: body.top }
    :quarter => Point { x: body.right - 1, y: body.top - 4 }
    :half => Point { x: body.right + 3, y: body.bottom - 1 }
    :three_quarters => Point { x: body.left, y: body.bottom + 3 }
  }

  expect game.piece_at_shape(pointer, (_, at) => at == Point { x: -4, y: 0 }) == sprite.piece
  expect game.piece_at_shape(pointer, (_, _) => false) is none
}

test "nothing is under a pointer that's far away" {
  pointer = Point { x: each(Int.min_value(), Int.max_value()), y: Int.max_value() }
  expect upright_table().piece_at(pointer) is none
  expect upright_table().piece_at_shape(pointer, (_, _) => true) is none
}
