import ./geometry { Turn }
import ./puzzle { Puzzle }

// 0 1 2
// 3 4 5
const six = Puzzle {
  columns: 3,
  rows: 2,
  piece_width: 30,
  piece_height: 20,
  tab: 4,
  snap_distance: 5,
}

fn pose_at(x: Int, y: Int, turn: Turn = :upright) -> Pose { Pose { origin: Point { x, y }, turn } }

test "only true neighbors fit, even when every piece is in its place" {
  clusters = Clusters.new(six, pose_at(0, 0))
  expect clusters.misfit(Seam { piece: 1, neighbor: each(0, 2, 4) }) == 0
  expect clusters.misfit(Seam { piece: 2, neighbor: each(0, 2, 3, 4, 6) }) is none
}

test "the snapping distance is a circle, which includes its edge" {
  var clusters = Clusters.new(six, pose_at(0, 0))
  (x, y, misfit) = each((3, -4, some(25)), (-5, 0, some(25)), (4, 4, none), (0, 6, none))
  clusters.put_on_top(0, pose_at(x, y))
  expect clusters.misfit(Seam { piece: 0, neighbor: 1 }) == misfit
}

test "pieces that are turned differently don't fit" {
  var clusters = Clusters.new(six, pose_at(0, 0))
  clusters.put_on_top(0, pose_at(0, 0, each(Turn.quarter, :half, :three_quarters)))
  expect clusters.misfit(Seam { piece: 0, neighbor: 1 }) is none
}

test "the larger cluster stays put, or in a tie the neighbor" {
  var clusters = Clusters.new(six, pose_at(0, 0))
  clusters.put_on_top(0, pose_at(1, 1))
  clusters.join(Seam { piece: 0, neighbor: 1 })
  expect clusters.pose(0) == pose_at(0, 0) and clusters.layer(0) == 1

  clusters.put_on_top(0, pose_at(2, 2))
  clusters.join(Seam { piece: 1, neighbor: 2 })
  expect clusters.pose(2) == pose_at(2, 2) and clusters.members(2) == [1, 0, 2]
  expect clusters.misfit(Seam { piece: 1, neighbor: 2 }) is none
}
