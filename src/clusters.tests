import ./geometry { Turn, table_reach }
import ./puzzle { Puzzle }

// 0 1 2
// 3 4 5
const six = Puzzle {
  columns: 3,
  rows: 2,
  piece_width: 30,
  piece_height: 20,
  tab: 4,
  snap_distance: 5,
}

fn pose_at(x: Int, y: Int, turn: Turn = :upright) -> Pose { Pose { origin: Point { x, y }, turn } }

test "only true neighbors fit, even when every piece is in its place" {
  clusters = Clusters.new(six, pose_at(0, 0))
  expect clusters.misfit(Seam { piece: 1, neighbor: each(0, 2, 4) }) == 0
  expect clusters.misfit(Seam { piece: 2, neighbor: each(0, 2, 3, 4, 6) }) is none
}

test "the snapping distance is a circle, which includes its edge" {
  var clusters = Clusters.new(six, pose_at(0, 0))
  (x, y, misfit) = each((3, -4, some(25)), (-5, 0, some(25)), (4, 4, none), (0, 6, none))
  clusters.put_on_top(0, pose_at(x, y))
  expect clusters.misfit(Seam { piece: 0, neighbor: 1 }) == misfit
}

test "pieces that are turned differently don't fit" {
  var clusters = Clusters.new(six, pose_at(0, 0))
  clusters.put_on_top(0, pose_at(0, 0, each(Turn.quarter, :half, :three_quarters)))
  expect clusters.misfit(Seam { piece: 0, neighbor: 1 }) is none
}

test "the larger cluster stays put, or in a tie the neighbor" {
  var clusters = Clusters.new(six, pose_at(0, 0))
  clusters.put_on_top(0, pose_at(1, 1))
  clusters.join(Seam { piece: 0, neighbor: 1 })
  expect clusters.pose(0) == pose_at(0, 0) and clusters.layer(0) == 1

  clusters.put_on_top(0, pose_at(2, 2))
  clusters.join(Seam { piece: 1, neighbor: 2 })
  expect clusters.pose(2) == pose_at(2, 2) and clusters.members(2) == [1, 0, 2]
  expect clusters.misfit(Seam { piece: 1, neighbor: 2 }) is none
}

// Piece 1 leads piece 0, and they lie on top.
fn pair_on_top() -> Clusters {
  var clusters = Clusters.new(six, pose_at(0, 0))
  clusters.join(Seam { piece: 0, neighbor: 1 })
  clusters.put_on_top(0, pose_at(7, 8, :half))
  clusters
}

test "clusters are saved from the bottom up, and resume as they were" {
  saved = pair_on_top().save()
  expect saved.leaders == [1, 1, 2, 3, 4, 5]
  expect saved.stack.map(each => each.leader) == [2, 3, 4, 5, 1]

  resumed = Clusters.resume(saved) else panic("it was refused")
  expect resumed.save() == saved and resumed.count() == 5
  expect resumed.members(0) == [0, 1] and resumed.pose(0) == pose_at(7, 8, :half)
}

test "a stack has to list each cluster once, by its leader" {
  var saved = pair_on_top().save()
  leaders: List<Piece> = each([2, 3, 4, 5], [2, 3, 4, 4, 1], [2, 3, 4, 5, 0], [2, 3, 4, 5, 6])
  extra: List<Piece> = each([], [0], [1, 1], [999_999])
  saved.stack = (leaders + extra).map(leader => Stacked { leader, pose: pose_at(0, 0) })
  expect Clusters.resume(saved) is none
}

test "a cluster resumes only if the pointer can reach a tab of one of its pieces" {
  // The pair's outline runs from -4 to 63 across, and from -4 to 23 down.
  var saved = pair_on_top().save()
  beyond = each(0, 1)
  edge = table_reach + beyond
  saved.stack[4].pose =
    each(pose_at(edge + 4, 0), pose_at(-edge - 63, 0), pose_at(0, edge + 4), pose_at(0, -edge - 23))
  expect (Clusters.resume(saved) is none) == (beyond == 1)
}
