// Finds the loose pieces that can carry a callout, which is drawn at the center of a piece.

part proofs/exposure

import ./clusters { Clusters }
import ./geometry { Point, Rect }
import ./puzzle { Piece }

pub data Exposed { piece: Piece, center: Point }

// The centers that nothing covers so far, by the square of the table that they're in.
type Cells = Map<(Int, Int), List<Exposed>>

pub spec fn center_of(clusters: Clusters, piece: Piece) -> Point {
  require clusters.has(piece)

  claim clusters.body(piece).has(result)

  body = clusters.body(piece)
  Point { x: body.left + body.width() / 2, y: body.top + body.height() / 2 }
}

// The rule for exposure: it's loose, and its center is in view and under no other body.
pub spec fn is_exposed(clusters: Clusters, view: Rect, piece: Piece) -> Bool {
  is_loose_in_view(clusters, view, piece)
    and every other in 0..clusters.puzzle.piece_count() { not covers(clusters, other, piece) }
}

pub spec fn Exposed.is_true(self, clusters: Clusters, view: Rect) -> Bool {
  is_exposed(clusters, view, @piece) and @center == center_of(clusters, @piece)
}

spec fn is_loose_in_view(clusters: Clusters, view: Rect, piece: Piece) -> Bool {
  clusters.is_alone(piece) and view.has(center_of(clusters, piece))
}

spec fn covers(clusters: Clusters, upper: Piece, lower: Piece) -> Bool {
  clusters.has(upper)
    and clusters.has(lower)
    and clusters.layer(upper) > clusters.layer(lower)
    and clusters.body(upper).has(center_of(clusters, lower))
}

// Returns each loose piece whose center is in view and under no other body, from the top one down.
pub fn exposed_pieces(clusters: Clusters, view: Rect) -> List<Exposed> {
  claim every each in result { each.is_true(clusters, view) }
  claim every piece in 0..clusters.puzzle.piece_count() {
    if is_exposed(clusters, view, piece) {
      any each in result { each.piece == piece }
    }
  }

  // The pieces are laid down from the bottom up, and each removes the centers that it covers. Those
  // that are left can't be close together, so a cell has only a few, however deep the heap is.
  // Long, thin pieces are the exception: a cell has about as many as fit in it side by side.
  var cells: Cells = Map()
  side = max(clusters.puzzle.piece_width, clusters.puzzle.piece_height)
  stack = clusters.in_view(view)
  for at, piece in stack {
    invariant every each: Exposed {
      holds(cells, side, each) == each.survives(clusters, view, stack[..at])
    }

    body = clusters.body(piece)
    cover(edit cells, side, body)
    center = Point {
      x: (body.left + body.right).floor_div(2),
      y: (body.top + body.bottom).floor_div(2),
    }

    if clusters.is_loose(piece) and view.has(center) {
      add(edit cells, side, Exposed { piece, center })
    }
  }

  var exposed = contents(cells, side)
  prove every each: Exposed { exposed.has(each) == each.is_true(clusters, view) } by {
    survivors_are_exposed(clusters, view, stack, each)
  }

  prove every piece in 0..clusters.puzzle.piece_count() {
    if is_exposed(clusters, view, piece) {
      exposed.has(Exposed { piece, center: center_of(clusters, piece) })
    }
  }

  exposed.sort_by_int(each => -clusters.layer(each.piece))
  exposed
}

// Removes the centers that are under `body`.
fn cover(edit cells: Cells, side: Size, body: Rect) {
  require side > 0, body.left < body.right, body.top < body.bottom
  proved require is_filed(cells, side)

  claim is_filed(cells, side)
  claim every each: Exposed {
    holds(cells, side, each) == (holds(old cells, side, each) and not body.has(each.center))
  }

  for row in body.top.floor_div(side)..(body.bottom - 1).floor_div(side) + 1 {
    invariant is_covered_up_to(cells, old cells, side, body, row, body.left.floor_div(side))

    for column in body.left.floor_div(side)..(body.right - 1).floor_div(side) + 1 {
      invariant is_covered_up_to(cells, old cells, side, body, row, column)

      if edit cells.get((column, row)) is some(cell) {
        cell.retain(below => not body.has(below.center))
      }
    }
  }
}

fn add(edit cells: Cells, side: Size, exposed: Exposed) {
  require side > 0
  proved require is_filed(cells, side)

  claim is_filed(cells, side)
  claim every each: Exposed {
    holds(cells, side, each) == (holds(old cells, side, each) or each == exposed)
  }

  cells.get_or_insert(cell_of(exposed.center, side), []).push(exposed)
}

fn contents(cells: Cells, side: Size) -> List<Exposed> {
  proved require is_filed(cells, side)

  claim every each: Exposed { result.has(each) == holds(cells, side, each) }

  var exposed = List<Exposed>()
  for _, cell in cells {
    invariant every each: Exposed {
      exposed.has(each) == (holds(cells, side, each) and not _rest.has(cell_of(each.center, side)))
    }

    exposed.extend(cell)
  }

  exposed
}

fn cell_of(point: Point, side: Size) -> (Int, Int) {
  require side > 0

  (point.x.floor_div(side), point.y.floor_div(side))
}
