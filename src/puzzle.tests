// 0 1 2
// 3 4 5
const small: ValidPuzzle = Puzzle {
  columns: 3,
  rows: 2,
  piece_width: 30,
  piece_height: 20,
  tab: 5,
  snap_distance: 5,
}

test "the end of a row isn't next to the start of the next, and corners don't count" {
  expect small.are_neighbors(1, 2) and small.are_neighbors(4, 1)
  expect not small.are_neighbors(2, 3) and not small.are_neighbors(0, 4)
  expect not small.are_neighbors(1, 1)
}

test "a piece's list of neighbors has all of them and no others" {
  puzzle: ValidPuzzle = Puzzle { ..small, columns: each(1..5), rows: each(1..5) }
  for a in 0..puzzle.piece_count() {
    for b in 0..puzzle.piece_count() {
      expect puzzle.neighbors(a).any(neighbor => neighbor == b) == puzzle.are_neighbors(a, b)
    }
  }
}

test "a body is a cell of the picture, and an outline adds the tabs" {
  expect small.body(4) == Area { first: Point { x: 30, y: 20 }, last: Point { x: 59, y: 39 } }
  expect small.outline(0) == Area { first: Point { x: -5, y: -5 }, last: Point { x: 34, y: 24 } }
}
