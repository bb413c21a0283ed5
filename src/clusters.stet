// Where every piece lies, which pieces are joined, and what lies on top of what.
//
// A piece has no position of its own. It's always worked out from its cluster's pose, so the pieces
// of a cluster can't drift apart.

import ./connection
import ./geometry { Area, Point, Pose, Rect, whole_table }
import ./lists { has_no_repeats }
import ./puzzle { Piece, ValidPuzzle }

// A cluster with a higher layer lies on top of one with a lower layer.
type Cluster { pose: Pose, layer: Size, members: List<Piece> }

// Two pieces that might join.
pub data Seam { piece: Piece, neighbor: Piece }

// A save has each piece's leader, and the clusters from the bottom up. It leaves out their layers,
// or a made-up one could use up the count of moves.
pub data SavedClusters { puzzle: ValidPuzzle, leaders: List<Piece>, stack: List<Stacked> }
pub data Stacked { leader: Piece, pose: Pose }

// Each cluster is led by one of its pieces, and is kept at that piece's index. A loose piece is a
// cluster of one.
pub type Clusters {
  pub readonly puzzle: ValidPuzzle,
  leaders: List<Piece>,
  clusters: List<Cluster>,
  top_layer: Size,
}
  claim @leaders.size == @puzzle.piece_count() and @clusters.size == @leaders.size
  claim every leader in @leaders { leader < @leaders.size }
  claim every cluster in @clusters { cluster.layer <= @top_layer }
  // No two clusters lie at the same height.
  claim every j in 0..@clusters.size {
    every i in 0..j { @clusters[i].layer != @clusters[j].layer }
  }
  // Each piece is listed once in its own cluster, and in no other.
  claim every piece, leader in @leaders { @clusters[leader].members.has(piece) }
  claim every leader, cluster in @clusters {
    every member in cluster.members { member < @leaders.size and @leaders[member] == leader }
  }
  claim every cluster in @clusters { has_no_repeats(cluster.members) }
  // Each cluster has its leader in it, and its pieces are connected by true neighbors.
  claim every leader in @leaders { @leaders[leader] == leader }
  claim connection.is_connected(@puzzle, @leaders)
  // Nothing but `join` joins pieces, and nothing parts them.
  claim every method except [join] { @leaders == old @leaders }
  claim every method { @keeps_joins_of(old self) }

// What it means to be loose.
pub spec fn Clusters.is_alone(self, piece: Piece) -> Bool {
  @has(piece)
    and every other in 0..@puzzle.piece_count() { other == piece or not @are_joined(other, piece) }
}

pub spec fn Clusters.keeps_joins_of(self, before: Clusters) -> Bool {
  @puzzle == before.puzzle and every a in 0..@puzzle.piece_count() {
    every b in 0..@puzzle.piece_count() {
      if before.are_joined(a, b) { @are_joined(a, b) }
    }
  }
}

pub spec fn Clusters.keeps_turns_of(self, before: Clusters) -> Bool {
  @puzzle == before.puzzle
    and every piece in 0..@puzzle.piece_count() { @pose(piece).turn == before.pose(piece).turn }
}

// Whether the two clusters at a seam have become one, and no others have.
pub spec fn Clusters.has_closed(self, seam: Seam, before: Clusters) -> Bool {
  @puzzle == before.puzzle
    and @has(seam.piece)
    and @has(seam.neighbor)
    and every other in 0..@puzzle.piece_count() {
      if before.are_joined(other, seam.piece) or before.are_joined(other, seam.neighbor) {
        @are_joined(other, seam.piece)
      } else {
        not @are_joined(other, seam.piece) and @leader(other) == before.leader(other)
      }
    }
}

// Whether `moved` was the cluster on one side of a seam, and only its pieces have a new leader or
// pose.
pub spec fn Clusters.has_moved_only(self, moved: [Piece], seam: Seam, before: Clusters) -> Bool {
  @puzzle == before.puzzle
    and @has(seam.piece)
    and @has(seam.neighbor)
    and (moved == before.members(seam.piece) or moved == before.members(seam.neighbor))
    and every piece in 0..@puzzle.piece_count() {
      if moved.has(piece) {
        @leader(piece) != before.leader(piece)
      } else {
        @leader(piece) == before.leader(piece) and @lies_as_in(before, piece)
      }
    }
}

pub spec fn Clusters.is_on_top(self, piece: Piece) -> Bool {
  @has(piece) and every other in 0..@puzzle.piece_count() {
    @are_joined(other, piece) or @layer(other) < @layer(piece)
  }
}

pub spec fn Clusters.is_uncovered(self, piece: Int) -> Bool {
  @has(piece) and every other in 0..@puzzle.piece_count() {
    if @layer(other) > @layer(piece) { not @outline(other).overlaps(@outline(piece)) }
  }
}

// Whether the pointer can reach a piece, if only by a tab, or else one that's joined to it.
pub spec fn Clusters.is_in_reach(self, piece: Piece) -> Bool {
  @has(piece) and any other in 0..@puzzle.piece_count() {
    @are_joined(other, piece) and @outline(other).overlaps(whole_table)
  }
}

pub spec fn Clusters.are_all_in_reach(self) -> Bool {
  opaque

  every piece in 0..@puzzle.piece_count() { @is_in_reach(piece) }
}

// Whether a piece has kept its place, its turn and its height in the stack.
pub spec fn Clusters.lies_as_in(self, before: Clusters, piece: Piece) -> Bool {
  @has(piece)
    and before.has(piece)
    and @pose(piece) == before.pose(piece)
    and @layer(piece) == before.layer(piece)
}

// Whether everything outside a piece's cluster lies as it did.
pub spec fn Clusters.disturbs_only(self, piece: Piece, before: Clusters) -> Bool {
  @has(piece) and every other in 0..@puzzle.piece_count() {
    @are_joined(other, piece) or @lies_as_in(before, other)
  }
}

// Whether a piece's cluster has the place and the height that one of its members had.
pub spec fn Clusters.is_anchored(self, piece: Piece, before: Clusters) -> Bool {
  @has(piece) and any other in 0..@puzzle.piece_count() {
    @are_joined(other, piece) and @lies_as_in(before, other)
  }
}

// The rule for snapping. The distance is between where the neighbor's corner is, and where it would
// be if it fitted the piece perfectly.
pub spec fn Clusters.may_join(self, piece: Piece, neighbor: Piece) -> Bool {
  if not @has(piece) or not @has(neighbor) or @are_joined(piece, neighbor) { return false }

  corner = @puzzle.body(neighbor).first
  actual = @pose(neighbor).to_table(corner)
  perfect = @pose(piece).to_table(corner)
  across = actual.x - perfect.x
  down = actual.y - perfect.y
  @puzzle.share_a_side(piece, neighbor)
    and @pose(piece).turn == @pose(neighbor).turn
    and across * across + down * down <= @puzzle.snap_distance * @puzzle.snap_distance
}

pub spec fn Clusters.has_a_fit(self, piece: Piece) -> Bool {
  any neighbor in 0..@puzzle.piece_count() { @may_join(piece, neighbor) }
}

// Starts with every piece loose, and all of them in one heap at `pose`.
pub fn Clusters.new(puzzle: ValidPuzzle, pose: Pose) -> Clusters {
  claim result.puzzle == puzzle

  count = puzzle.piece_count()
  Clusters {
    puzzle,
    leaders: List.filled_by(count, piece => Piece(piece)),
    clusters: List.filled_by(count, piece => Cluster {
      pose,
      layer: piece,
      members: [Piece(piece)],
    }),
    top_layer: count,
  }
}

pub fn Clusters.has(self, piece: Int) -> Bool { 0 <= piece < @puzzle.piece_count() }

pub fn Clusters.count(self) -> Size {
  claim (result == 1) == every piece in 0..@puzzle.piece_count() { @are_joined(piece, 0) }

  @clusters.count(cluster => not cluster.members.is_empty())
}

pub fn Clusters.leader(self, piece: Piece) -> Piece {
  require @has(piece)

  @leaders[piece]
}

pub fn Clusters.are_joined(self, a: Piece, b: Piece) -> Bool {
  require @has(a), @has(b)

  @leaders[a] == @leaders[b]
}

// Returns the pieces of a piece's cluster.
pub fn Clusters.members(self, piece: Piece) -> [Piece] {
  require @has(piece)

  claim every member in result { @has(member) }
  claim every other in 0..@puzzle.piece_count() { result.has(other) == @are_joined(other, piece) }

  @clusters[@leaders[piece]].members
}

pub fn Clusters.is_loose(self, piece: Piece) -> Bool {
  require @has(piece)

  claim result == @is_alone(piece)

  @members(piece).size == 1
}

pub fn Clusters.pose(self, piece: Piece) -> Pose {
  require @has(piece)

  @clusters[@leaders[piece]].pose
}

pub fn Clusters.layer(self, piece: Piece) -> Size {
  require @has(piece)

  @clusters[@leaders[piece]].layer
}

// Returns the part of the table that a piece's body covers.
pub fn Clusters.body(self, piece: Piece) -> Rect {
  require @has(piece)

  // It covers just the points where the piece's own pixels lie.
  claim every point: Point {
    result.has(point)
      == (@pose(piece).to_picture(point) is some(pixel) and @puzzle.is_part_of(pixel, piece))
  }

  claim if @pose(piece).turn is :upright | :half {
    result.width() == @puzzle.piece_width and result.height() == @puzzle.piece_height
  } else {
    result.width() == @puzzle.piece_height and result.height() == @puzzle.piece_width
  }

  @pose(piece).place(@puzzle.body(piece))
}

// Returns the same with room for the tabs.
pub fn Clusters.outline(self, piece: Piece) -> Rect {
  require @has(piece)

  spec body = @body(piece)

  claim result.left == body.left - @puzzle.tab and result.right == body.right + @puzzle.tab
  claim result.top == body.top - @puzzle.tab and result.bottom == body.bottom + @puzzle.tab

  @pose(piece).place(@puzzle.outline(piece))
}

// Returns the smallest area of the picture that has all the bodies in a piece's cluster.
pub fn Clusters.extent(self, piece: Piece) -> Area {
  require @has(piece)

  claim @puzzle.is_extent(result, @members(piece))

  var extent = @puzzle.body(piece)
  for at, member in @members(piece) {
    invariant @puzzle.is_extent(extent, [piece] + @members(piece)[..at])

    extent = extent.including(@puzzle.body(member))
  }

  extent
}

// The smallest rectangle of the table that has all the bodies in a piece's cluster.
pub spec fn Clusters.bounds(self, piece: Piece) -> Rect {
  require @has(piece)

  claim every other in 0..@puzzle.piece_count() {
    if @are_joined(other, piece) { result.encloses(@body(other)) }
  }

  claim result.width() > 0 and result.height() > 0

  @pose(piece).place(@extent(piece))
}

// Returns the pieces whose outlines reach into `view`, from the bottom one up.
pub fn Clusters.in_view(self, view: Rect) -> List<Piece> {
  claim every piece in result { @has(piece) }
  claim every piece in 0..@puzzle.piece_count() {
    result.count_of(piece) == if @outline(piece).overlaps(view) { 1 } else { 0 }
  }

  claim every j in 0..result.size {
    every i in 0..j { @layer(result[i]) <= @layer(result[j]) }
  }

  var pieces = List<Piece>()
  for piece in 0..@puzzle.piece_count() {
    invariant every other in 0..@puzzle.piece_count() {
      pieces.count_of(other) == if other < piece and @outline(other).overlaps(view) { 1 } else { 0 }
    }

    if @outline(piece).overlaps(view) { pieces.push(piece) }
  }

  pieces.sort_by_int(piece => @layer(piece))
  pieces
}

// Returns the topmost piece whose body has `point`.
pub fn Clusters.top_at(self, point: Point) -> Piece? {
  claim if result is some(top) { @has(top) and @body(top).has(point) }
  claim every piece in 0..@puzzle.piece_count() {
    if @body(piece).has(point) { result is some(top) and @layer(piece) <= @layer(top) }
  }

  var found: Piece? = none
  for piece in 0..@puzzle.piece_count() {
    if not @body(piece).has(point) { continue }
    if found is some(top) and @layer(top) >= @layer(piece) { continue }
    found = piece
  }

  found
}

// Puts a piece's whole cluster at `pose`, on top of everything else.
pub fn Clusters.put_on_top(edit self, piece: Piece, pose: Pose) {
  require @has(piece)

  claim @puzzle == old @puzzle and @leaders == old @leaders
  claim every other in 0..@puzzle.piece_count() { @extent(other) == (old self).extent(other) }
  claim every other in 0..@puzzle.piece_count() {
    if @leader(other) == @leader(piece) {
      @pose(other) == pose
    } else {
      @pose(other) == (old self).pose(other)
        and @layer(other) == (old self).layer(other)
        and @layer(other) < @layer(piece)
    }
  }

  @top_layer = Size.of(@top_layer + 1) else panic("nobody makes 2^56 moves")
  edit cluster = @clusters[@leaders[piece]]
  cluster.pose = pose
  cluster.layer = @top_layer
}

// If the two pieces may snap together, returns the square of their distance from a perfect fit.
pub fn Clusters.misfit(self, seam: Seam) -> Int? {
  claim (result is not none) == @may_join(seam.piece, seam.neighbor)

  Seam { piece, neighbor } = seam
  if not @has(piece) or not @has(neighbor) or @are_joined(piece, neighbor) { return none }
  if not @puzzle.are_neighbors(piece, neighbor) { return none }

  a = @pose(piece)
  b = @pose(neighbor)
  offset = Point { x: b.origin.x - a.origin.x, y: b.origin.y - a.origin.y }
  if a.turn == b.turn { offset.squared_length_within(@puzzle.snap_distance) } else { none }
}

// Joins two clusters. The larger keeps its place and its layer, so that adding a piece neither
// nudges the picture nor lifts it over the pieces that lie on it. In a tie, the neighbor's does.
// Returns the pieces of the other.
pub fn Clusters.join(edit self, seam: Seam) -> ignorable List<Piece> {
  require @has(seam.piece), @has(seam.neighbor)
  proved require @may_join(seam.piece, seam.neighbor)

  spec before = old self

  // The two clusters become one, at the pose of one of them. No other piece is joined or moved.
  claim @keeps_joins_of(before) and @keeps_turns_of(before)
  claim @count() == before.count() - 1
  claim @pose(seam.piece) == before.pose(seam.piece)
    or @pose(seam.piece) == before.pose(seam.neighbor)
  claim @has_closed(seam, before) and @disturbs_only(seam.piece, before)
  claim @has_moved_only(result, seam, before)

  // The smaller side is the one that moves.
  spec own = before.members(seam.piece)
  spec other = before.members(seam.neighbor)

  claim result == if own.size <= other.size { own } else { other }

  var staying = @leaders[seam.neighbor], moving = @leaders[seam.piece]
  if @members(seam.piece).size > @members(seam.neighbor).size { swap(edit staying, edit moving) }

  moved = @clusters[moving].members.take()
  for at, member in moved {
    invariant every piece, leader in @leaders {
      leader == if moved[..at].has(piece) { staying } else { before.leaders[piece] }
    }

    @leaders[member] = staying
  }

  @clusters[staying].members.extend(moved)
  spec (mover, stayer) = if before.leaders[seam.piece] == moving {
    (seam.piece, seam.neighbor)
  } else {
    (seam.neighbor, seam.piece)
  }

  proof connection.joining_keeps_them_connected(@puzzle, before.leaders, @leaders, mover, stayer)
  moved
}

// Whether each piece has the same place, turn and leader, and lies over the same others.
pub spec fn Clusters.carries_on_from(self, before: Clusters) -> Bool {
  @puzzle == before.puzzle and every piece in 0..@puzzle.piece_count() {
    @pose(piece) == before.pose(piece)
      and @leader(piece) == before.leader(piece)
      and every other in 0..@puzzle.piece_count() {
        (@layer(other) < @layer(piece)) == (before.layer(other) < before.layer(piece))
      }
  }
}

pub spec fn Clusters.is_saved_as(self, saved: SavedClusters) -> Bool {
  saved.puzzle == @puzzle
    and saved.leaders == @leaders
    and (every each in saved.stack {
      @has(each.leader) and @leader(each.leader) == each.leader and @pose(each.leader) == each.pose
    })
    and (every leader in @leaders {
      any each in saved.stack { each.leader == leader }
    })
    and every j in 0..saved.stack.size {
      every i in 0..j {
        @layer(saved.stack[i].leader) < @layer(saved.stack[j].leader)
      }
    }
}

pub fn Clusters.save(self) -> SavedClusters {
  claim @is_saved_as(result)

  var stack = List<Stacked>()
  for piece, leader in @leaders {
    invariant every each in stack {
      each.leader < piece
        and @leaders[each.leader] == each.leader
        and @pose(each.leader) == each.pose
    }

    invariant every earlier in 0..piece {
      if @leaders[earlier] == earlier {
        any each in stack { each.leader == earlier }
      }
    }

    invariant every j in 0..stack.size {
      every i in 0..j { stack[i].leader != stack[j].leader }
    }

    if piece == leader { stack.push(Stacked { leader, pose: @pose(leader) }) }
  }

  stack.sort_by_int(each => @layer(each.leader))
  SavedClusters { puzzle: @puzzle, leaders: @leaders, stack }
}

// Returns none unless each cluster holds together, is in the stack once, and can be picked up.
pub fn Clusters.resume(saved: SavedClusters) -> Clusters? {
  claim if result is some(resumed) { resumed.is_saved_as(saved) and resumed.are_all_in_reach() }
  claim every original: Clusters {
    if original.is_saved_as(saved) and original.are_all_in_reach() { result is not none }
  }

  SavedClusters { puzzle, leaders, stack } = saved
  if not connection.holds_together(puzzle, leaders) { return none }

  // A layer below `count` marks a cluster that hasn't been stacked.
  count = leaders.size
  var clusters = List.filled_by(count, piece => Cluster {
    pose: Pose { origin: Point { x: 0, y: 0 }, turn: :upright },
    layer: piece,
    members: [],
  })

  for piece, leader in leaders {
    invariant every at, cluster in clusters {
      cluster.layer == at
        and has_no_repeats(cluster.members)
        and every member in cluster.members { member < piece and leaders[member] == at }
    }

    invariant every earlier in 0..piece { clusters[leaders[earlier]].members.has(earlier) }

    clusters[leader].members.push(piece)
  }

  spec unstacked = clusters
  for height, Stacked { leader, pose } in stack {
    invariant clusters.size == count
    invariant every at, cluster in clusters {
      cluster.members == unstacked[at].members
        and (cluster.layer == at
          or (count <= cluster.layer < count + height
            and stack[cluster.layer - count].leader == at))
    }

    invariant every at, each in stack[..height] {
      each.leader < count
        and leaders[each.leader] == each.leader
        and clusters[each.leader].pose == each.pose
        and clusters[each.leader].layer == count + at
    }

    if leaders.get(leader) != leader or clusters[leader].layer >= count { return none }
    clusters[leader].pose = pose
    clusters[leader].layer = count + height
  }

  if leaders.any(leader => clusters[leader].layer < count) { return none }

  resumed = Clusters { puzzle, leaders, clusters, top_layer: count + stack.size }
  if stack.all(each => resumed.can_be_lifted(each.leader)) { resumed } else { none }
}

// Whether the pointer can reach some piece of this one's cluster, if only by a tab.
fn Clusters.can_be_lifted(self, piece: Piece) -> Bool {
  require @has(piece)

  claim result == @is_in_reach(piece)

  @members(piece).any(member => @outline(member).overlaps(whole_table))
}
