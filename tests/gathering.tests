import ../src/geometry { Point, table_reach }
import ./helpers { carry, corner_of, everywhere, put, upright_table }

const corner = Point { x: 500, y: 500 }

test "gathered pieces fill rows in the order given, and come to the top" {
  var game = upright_table()
  game.gather([7, 2, 7, 4], corner, 74)
  expect [7, 2, 4].map(piece => corner_of(game, piece))
    == [corner, Point { x: 544, y: 500 }, Point { x: 500, y: 534 }]
  expect game.pieces_in_view(everywhere)[6..].map(sprite => sprite.piece) == [7, 2, 4]
}

test "a row that's too narrow still takes one piece" {
  var game = upright_table()
  game.gather([0, 1], corner, each(73, 0, Int.min_value()))
  expect corner_of(game, 0) == corner and corner_of(game, 1) == Point { x: 500, y: 534 }
}

test "a joined piece brings its cluster, as it's turned" {
  var game = upright_table()
  put(edit game, 0, 900, 900)
  put(edit game, 1, 930, 900)
  carry(edit game, 0, 900, 900)
  game.turn(1)
  _ = game.drop()

  game.gather([1, 5, 0, 8], corner, 64)
  expect [0, 1, 5, 8].map(piece => corner_of(game, piece))
    == [corner, Point { x: 500, y: 530 }, Point { x: 534, y: 500 }, Point { x: 500, y: 574 }]
}

test "gathering joins nothing, even where a drop would" {
  var game = upright_table()
  put(edit game, 0, 470, 500)
  game.gather([1], corner, 100)
  expect game.cluster_count() == 9
  expect put(edit game, 1, 500, 500).size == 1
}

test "a gathering that's refused moves nothing" {
  var game = upright_table()
  before = game.pieces_in_view(everywhere)
  expect game.gather([0, 9], corner, 100) fails :no_such_piece
  expect game.gather([0, 1], Point { x: 0, y: table_reach - 40 }, 0) fails :off_table
  expect game.gather([0], Point { x: Int.max_value(), y: 0 }, 0) fails :off_table
  expect game.pieces_in_view(everywhere) == before

  carry(edit game, 4, 0, 0)
  expect game.gather([0], corner, 100) fails :hand_is_full
}
