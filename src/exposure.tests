import ./clusters { Seam }
import ./geometry { Pose }
import ./puzzle { Puzzle }

const strip = Puzzle {
  columns: 3,
  rows: 1,
  piece_width: 30,
  piece_height: 20,
  tab: 4,
  snap_distance: 5,
}

const view = Rect { left: -100, top: -100, right: 100, bottom: 100 }

// Every piece is in its place, so their centers are at x = 15, 45 and 75.
fn laid_out() -> Clusters {
  var clusters = Clusters.new(strip, pose_at(0))
  for piece in 0..3 { clusters.put_on_top(piece, pose_at(0)) }
  clusters
}

fn pose_at(x: Int) -> Pose { Pose { origin: Point { x, y: 0 }, turn: :upright } }

fn pieces(clusters: Clusters, within_view: Rect) -> List<Piece> {
  exposed_pieces(clusters, within_view).map(each => each.piece)
}

test "a piece is exposed until a body covers its center" {
  var clusters = laid_out()
  expect exposed_pieces(clusters, view).last()
    == Exposed { piece: 0, center: Point { x: 15, y: 10 } }

  clusters.put_on_top(1, pose_at(-14))
  expect pieces(clusters, view) == [1, 2, 0]
  clusters.put_on_top(1, pose_at(-15))
  expect pieces(clusters, view) == [1, 2]
}

test "joined pieces aren't exposed, but still cover others" {
  var clusters = laid_out()
  clusters.join(Seam { piece: 0, neighbor: 1 })
  expect pieces(clusters, view) == [2]
  clusters.put_on_top(0, pose_at(30))
  expect pieces(clusters, view) == []
}

test "the center has to be in view" {
  expect pieces(laid_out(), Rect { ..view, left: 15, right: 75 }) == [1, 0]
  expect pieces(laid_out(), Rect { ..view, left: 16, right: 76 }) == [2, 1]
}
