// Where every piece lies, and what lies on top of what.
//
// A piece has no position of its own. It's always worked out from its cluster's pose, so the pieces
// of a cluster can't drift apart.

import ./geometry { Point, Pose, Rect }
import ./puzzle { Piece, Puzzle }

// A cluster with a higher layer lies on top of one with a lower layer.
type Cluster { pose: Pose, layer: Size, members: List<Piece> }

// Each cluster is led by one of its pieces, and is kept at that piece's index. A loose piece is a
// cluster of one.
pub type Clusters {
  pub readonly puzzle: Puzzle,
  leaders: List<Piece>,
  clusters: List<Cluster>,
  top_layer: Size = 0,
}
  claim @leaders.size == @puzzle.piece_count() and @clusters.size == @leaders.size
  claim every leader in @leaders { leader < @leaders.size }
  claim every cluster in @clusters { cluster.layer <= @top_layer }

// Starts with every piece loose, and all of them in one heap at `pose`.
pub fn Clusters.new(puzzle: Puzzle, pose: Pose) -> Clusters {
  claim result.puzzle == puzzle

  count = puzzle.piece_count()
  Clusters {
    puzzle,
    leaders: List.filled_by(count, piece => Piece(piece)),
    clusters: List.filled_by(count, piece => Cluster { pose, layer: 0, members: [Piece(piece)] }),
  }
}

pub fn Clusters.has(self, piece: Int) -> Bool { 0 <= piece < @puzzle.piece_count() }

pub fn Clusters.leader(self, piece: Piece) -> Piece {
  require @has(piece)

  @leaders[piece]
}

pub fn Clusters.pose(self, piece: Piece) -> Pose {
  require @has(piece)

  @clusters[@leaders[piece]].pose
}

pub fn Clusters.layer(self, piece: Piece) -> Size {
  require @has(piece)

  @clusters[@leaders[piece]].layer
}

// Returns the part of the table that a piece's body covers.
pub fn Clusters.body(self, piece: Piece) -> Rect {
  require @has(piece)

  @pose(piece).place(@puzzle.body(piece))
}

// Returns the same with room for the tabs.
pub fn Clusters.outline(self, piece: Piece) -> Rect {
  require @has(piece)

  @pose(piece).place(@puzzle.outline(piece))
}

// Returns the pieces whose outlines reach into `view`, from the bottom one up.
pub fn Clusters.in_view(self, view: Rect) -> List<Piece> {
  claim every piece in result { @has(piece) }
  claim every piece in 0..@puzzle.piece_count() {
    result.count_of(piece) == if @outline(piece).overlaps(view) { 1 } else { 0 }
  }

  claim every j in 0..result.size {
    every i in 0..j { @layer(result[i]) <= @layer(result[j]) }
  }

  var pieces = List<Piece>()
  for piece in 0..@puzzle.piece_count() {
    invariant every other in 0..@puzzle.piece_count() {
      pieces.count_of(other) == if other < piece and @outline(other).overlaps(view) { 1 } else { 0 }
    }

    if @outline(piece).overlaps(view) { pieces.push(piece) }
  }

  pieces.sort_by_int(piece => @layer(piece))
  pieces
}

// Returns the topmost piece whose body has `point`.
pub fn Clusters.top_at(self, point: Point) -> Piece? {
  claim if result is some(top) { @has(top) and @body(top).has(point) }
  claim every piece in 0..@puzzle.piece_count() {
    if @body(piece).has(point) { result is some(top) and @layer(piece) <= @layer(top) }
  }

  var found: Piece? = none
  for piece in 0..@puzzle.piece_count() {
    if not @body(piece).has(point) { continue }
    if found is some(top) and @layer(top) >= @layer(piece) { continue }
    found = piece
  }

  found
}

// Puts a piece's whole cluster at `pose`, on top of everything else.
pub fn Clusters.put_on_top(edit self, piece: Piece, pose: Pose) {
  require @has(piece)

  claim @puzzle == old @puzzle and @leaders == old @leaders
  claim every other in 0..@puzzle.piece_count() {
    if @leader(other) == @leader(piece) {
      @pose(other) == pose
    } else {
      @pose(other) == (old self).pose(other)
        and @layer(other) == (old self).layer(other)
        and @layer(other) < @layer(piece)
    }
  }

  @top_layer = Size.of(@top_layer + 1) else panic("nobody makes 2^56 moves")
  edit cluster = @clusters[@leaders[piece]]
  cluster.pose = pose
  cluster.layer = @top_layer
}
