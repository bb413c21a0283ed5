// The invariants of `exposed_pieces`, and why the centers that it keeps are the exposed ones.

part of exposure

// Whether each center is in the cell for its square.
spec fn is_filed(cells: Cells, side: Size) -> Bool {
  side > 0 and every key, cell in cells {
    every each in cell { cell_of(each.center, side) == key }
  }
}

spec fn holds(cells: Cells, side: Size, each: Exposed) -> Bool {
  side > 0 and cells.get(cell_of(each.center, side)) is some(cell) and cell.has(each)
}

// Whether the centers under `body` are gone from just the cells before this row and column.
spec fn is_covered_up_to(
  cells: Cells,
  before: Cells,
  side: Size,
  body: Rect,
  row: Int,
  column: Int,
) -> Bool {
  is_filed(cells, side) and every each: Exposed {
    (x, y) = cell_of(each.center, side)
    is_gone = body.has(each.center) and (y < row or (y == row and x < column))
    holds(cells, side, each) == (holds(before, side, each) and not is_gone)
  }
}

// Whether a center is left after these pieces are laid down in order.
spec fn Exposed.survives(self, clusters: Clusters, view: Rect, stack: [Piece]) -> Bool {
  claim result
    == (is_loose_in_view(clusters, view, @piece)
      and @center == center_of(clusters, @piece)
      and any at in 0..stack.size {
        stack[at] == @piece and every later in at + 1..stack.size {
          clusters.has(stack[later]) and not clusters.body(stack[later]).has(@center)
        }
      })

  top = stack.last() else return false
  if top == @piece
      and is_loose_in_view(clusters, view, top)
      and @center == center_of(clusters, top) {
    return true
  }

  clusters.has(top)
    and not clusters.body(top).has(@center)
    and @survives(clusters, view, stack[..stack.size - 1])
}

proof fn survivors_are_exposed(clusters: Clusters, view: Rect, stack: [Piece], each: Exposed) {
  require every piece in stack { clusters.has(piece) }
  require every piece in 0..clusters.puzzle.piece_count() {
    stack.count_of(piece) == if clusters.outline(piece).overlaps(view) { 1 } else { 0 }
  }

  require every j in 0..stack.size {
    every i in 0..j { clusters.layer(stack[i]) <= clusters.layer(stack[j]) }
  }

  claim each.survives(clusters, view, stack) == each.is_true(clusters, view)

  if not is_loose_in_view(clusters, view, each.piece)
      or each.center != center_of(clusters, each.piece) {
    return
  }

  prove every piece in 0..clusters.puzzle.piece_count() {
    if clusters.body(piece).has(each.center) { stack.has(piece) }
  } by {
    prove clusters.outline(piece).has(each.center)
  }

  prove every other in 0..clusters.puzzle.piece_count() {
    other == each.piece or clusters.layer(other) != clusters.layer(each.piece)
  }

  if stack.find(each.piece) is some(at) {
    prove every later in at + 1..stack.size {
      clusters.layer(stack[later]) > clusters.layer(each.piece)
    }
  }
}
