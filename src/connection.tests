import ./puzzle { Puzzle }

// 0 1 2
// 3 4 5
const six = Puzzle {
  columns: 3,
  rows: 2,
  piece_width: 1,
  piece_height: 1,
  tab: 0,
  snap_distance: 0,
}

test "loose pieces hold together, and so does a cluster that winds around another" {
  expect holds_together(six, [0, 1, 2, 3, 4, 5])
  expect holds_together(six, [2, 1, 2, 2, 2, 2])
}

test "pieces don't hold together by a corner, past a row's end, or through another cluster" {
  expect not holds_together(six, [0, 1, 2, 3, 0, 5])
  expect not holds_together(six, [0, 1, 2, 2, 4, 5])
  expect not holds_together(six, [0, 1, 0, 3, 4, 5])
  expect not holds_together(six, [0, 1, 0, 0, 4, 0])
}

test "each piece needs a leader, which is in its own cluster" {
  expect not holds_together(six, [0, 1, 2, 3, 4])
  expect not holds_together(six, [0, 1, 2, 3, 4, 5, 6])
  expect not holds_together(six, [0, 1, 2, 3, 4, 6])
  expect not holds_together(six, [1, 0, 2, 3, 4, 5])
}
