// Finds the loose pieces that can carry a callout, which is drawn at the center of a piece.

import ./clusters { Clusters }
import ./geometry { Point, Rect }
import ./puzzle { Piece }

pub data Exposed { piece: Piece, center: Point }

pub spec fn all_loose(clusters: Clusters, exposed: [Exposed]) -> Bool {
  every each in exposed { clusters.has(each.piece) and clusters.is_loose(each.piece) }
}

// Returns each loose piece whose center is in view and under no other body, from the top one down.
pub fn exposed_pieces(clusters: Clusters, view: Rect) -> List<Exposed> {
  claim all_loose(clusters, result)

  // The pieces are laid down from the bottom up, and each removes the centers that it covers. Those
  // that are left can't be close together, so a cell has only a few, however deep the heap is.
  var cells = Map<(Int, Int), List<Exposed>>()
  side = max(clusters.puzzle.piece_width, clusters.puzzle.piece_height)
  for piece in clusters.in_view(view) {
    invariant every _, cell in cells { all_loose(clusters, cell) }

    body = clusters.body(piece)
    for row in body.top.floor_div(side)..=(body.bottom - 1).floor_div(side) {
      invariant every _, cell in cells { all_loose(clusters, cell) }

      for column in body.left.floor_div(side)..=(body.right - 1).floor_div(side) {
        invariant every _, cell in cells { all_loose(clusters, cell) }

        if edit cells.get((column, row)) is some(cell) {
          cell.retain(below => not body.has(below.center))
        }
      }
    }

    center = Point {
      x: (body.left + body.right).floor_div(2),
      y: (body.top + body.bottom).floor_div(2),
    }

    if clusters.is_loose(piece) and view.has(center) {
      cell = (center.x.floor_div(side), center.y.floor_div(side))
      cells.get_or_insert(cell, []).push(Exposed { piece, center })
    }
  }

  var exposed = List<Exposed>()
  for _, cell in cells {
    invariant all_loose(clusters, exposed)

    exposed.extend(cell)
  }

  exposed.sort_by_int(each => -clusters.layer(each.piece))
  exposed
}
