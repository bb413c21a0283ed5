import ../src/geometry { Point }
import ../src/snapping { Join }
import ./helpers { carry, corner_of, put, upright_table }

fn pairs(joins: [Join]) -> List<(Int, Int)> {
  joins.map(join => (Int(join.piece), Int(join.neighbor)))
}

test "a piece snaps into its exact place when it's dropped, and not before" {
  var game = upright_table()
  put(edit game, 0, 500, 500)
  carry(edit game, 1, 533, 496)
  expect game.cluster_count() == 9

  expect pairs(game.drop()) == [(1, 0)]
  expect corner_of(game, 1) == Point { x: 530, y: 500 } and game.cluster_count() == 8
  expect game.sprite(0).cluster == game.sprite(1).cluster
}

test "a stranger, a neighbor on the wrong side and one that's too far don't snap" {
  var game = upright_table()
  put(edit game, 2, 500, 500)
  (piece, x, y) = each((3, 530, 500), (1, 530, 500), (1, 464, 500))
  expect put(edit game, piece, x, y) == []
  expect corner_of(game, piece) == Point { x, y }
}

test "pieces that are both turned snap along the turned side" {
  var game = upright_table()
  for (piece, y) in [(0, 500), (1, 532)] {
    carry(edit game, piece, 500, y)
    game.turn(1)
    _ = game.drop()
  }

  expect game.cluster_count() == 8 and corner_of(game, 1) == Point { x: 481, y: 530 }
}

test "a cluster moves and turns as one" {
  var game = upright_table()
  put(edit game, 0, 500, 500)
  put(edit game, 1, 530, 500)
  put(edit game, 3, 500, 520)
  carry(edit game, 0, 900, 900)
  game.turn(2)
  expect [0, 1, 3].map(piece => corner_of(game, piece))
    == [Point { x: 871, y: 881 }, Point { x: 841, y: 881 }, Point { x: 871, y: 861 }]
}

test "a piece that fills a gap joins each side, nearest first" {
  var game = upright_table()
  put(edit game, 3, 500, 500)
  put(edit game, 5, 563, 500)
  expect pairs(put(edit game, 4, 532, 500)) == [(4, 5), (4, 3)]
  expect corner_of(game, 3) == Point { x: 503, y: 500 }
}

test "a side that's out of reach after the first snap isn't joined" {
  var game = upright_table()
  put(edit game, 3, 500, 500)
  put(edit game, 5, 569, 500)
  expect pairs(put(edit game, 4, 534, 500)) == [(4, 3)]
  expect corner_of(game, 5) == Point { x: 569, y: 500 }
}

test "adding to a cluster doesn't bury the pieces that lie on it" {
  var game = upright_table()
  put(edit game, 0, 500, 500)
  put(edit game, 1, 530, 500)
  put(edit game, 8, 500, 500)
  put(edit game, 2, 560, 500)
  expect game.cluster_count() == 7 and game.piece_at(Point { x: 505, y: 505 }) == 8
}

test "a drop doesn't join pieces that it left where they were" {
  var game = upright_table()
  put(edit game, 1, 530, 500)
  game.gather([2], Point { x: 560, y: 500 }, 0)
  expect pairs(put(edit game, 0, 500, 500)) == [(0, 1)]
  expect pairs(put(edit game, 0, 500, 500)) == [(1, 2)]
}
