import ./geometry { Point, Pose }
import ./puzzle { Puzzle }

test "one drop runs through a whole picture whose pieces are all in place" {
  puzzle = Puzzle {
    columns: 40,
    rows: 25,
    piece_width: 9,
    piece_height: 9,
    tab: 0,
    snap_distance: 0,
  }

  var clusters = Clusters.new(puzzle, Pose { origin: Point { x: 0, y: 0 }, turn: :half })
  var joins = 0
  snap(edit clusters, each(0, 517, 999), (_, _) => { joins += 1 })
  expect joins == 999 and clusters.count() == 1
}
