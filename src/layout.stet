// Lays pieces out so that they neither overlap nor fit together.

import random
import ./clusters { Clusters }
import ./geometry { Point, Pose, Rect, TablePoint, Turn, table_reach }
import ./puzzle { Piece, ValidPuzzle }

// The same seed always gives the same deal.
pub data Deal {
  seed: u64,
  // Whether each piece is turned at random. Otherwise they're all upright.
  turns_pieces: Bool,
}

// The space between two bodies, which clears their tabs and is too wide to snap across.
fn gap(puzzle: ValidPuzzle) -> Int { 2 * puzzle.tab + puzzle.snap_distance + 1 }

// Shuffles the pieces into rings around an empty space for the picture, which starts at (0, 0).
pub fn deal_out(puzzle: ValidPuzzle, deal: Deal) -> Clusters {
  claim result.puzzle == puzzle and result.are_all_in_reach()
  claim every piece in 0..puzzle.piece_count() { result.leader(piece) == piece }

  var rng = random.new(deal.seed)
  var pieces = List.filled_by(puzzle.piece_count(), piece => Piece(piece))

  // The stacking order is shuffled too, or it would give the solution away.
  rng.shuffle(edit pieces)

  var clusters = Clusters.new(puzzle, Pose { origin: Point { x: 0, y: 0 }, turn: :upright })
  spots = spots_around_picture(puzzle)
  for at, piece in pieces {
    invariant clusters.are_all_in_reach()

    turn = if deal.turns_pieces { Turn.all[rng.below(4)] } else { Turn.upright }
    clusters.put_on_top(piece, Pose.cornering(puzzle.body(piece), spots[at], turn))
  }

  clusters
}

// Returns a top left corner for each piece, and perhaps more, with the innermost ring first.
fn spots_around_picture(puzzle: ValidPuzzle) -> List<TablePoint> {
  claim result.size >= puzzle.piece_count()

  pitch = max(puzzle.piece_width, puzzle.piece_height) + gap(puzzle)
  columns = (puzzle.columns * puzzle.piece_width + gap(puzzle)).ceil_div(pitch)
  rows = (puzzle.rows * puzzle.piece_height + gap(puzzle)).ceil_div(pitch)

  // Ring n has at least 8n spots, so 500 rings hold the largest puzzle.
  var spots = List<TablePoint>()
  for ring in 1..501 {
    invariant 4 * ring * (ring - 1) <= spots.size < puzzle.piece_count()

    for column in -ring..columns + ring {
      spots.push(spot(column, -ring, pitch))
      spots.push(spot(column, rows + ring - 1, pitch))
    }

    for row in 1 - ring..rows + ring - 1 {
      spots.push(spot(-ring, row, pitch))
      spots.push(spot(columns + ring - 1, row, pitch))
    }

    if spots.size >= puzzle.piece_count() { return spots }
  }

  panic("500 rings hold a million pieces")
}

fn spot(column: Int, row: Int, pitch: Int) -> TablePoint {
  require -2000 <= column <= 2000, -2000 <= row <= 2000, 0 <= pitch <= 300_000

  Point { x: column * pitch, y: row * pitch }
}

// Where a piece's cluster should go.
pub data Move { piece: Piece, pose: Pose }

// The rectangle that gathering gives to a piece's cluster. It may be far past the table's edge.
pub spec data Place { piece: Piece, left: Int, top: Int, right: Int, bottom: Int }

pub spec fn Place.is_filled_by(self, bounds: Rect) -> Bool {
  bounds.left == @left
    and bounds.top == @top
    and bounds.right == @right
    and bounds.bottom == @bottom
}

pub spec fn Place.is_on_table(self) -> Bool {
  -table_reach <= @left
    and -table_reach <= @top
    and @right - 1 <= table_reach
    and @bottom - 1 <= table_reach
}

// The rule for gathering. Each cluster goes beside the one before it, or if that would make the row
// too wide, starts a row below all the others.
pub spec fn in_rows(clusters: Clusters, pieces: [Int], start: Point, width: Int) -> [Place] {
  claim every place in result { clusters.has(place.piece) and pieces.has(place.piece) }
  claim every piece in pieces {
    if clusters.has(piece) {
      any place in result { clusters.are_joined(place.piece, piece) }
    }
  }

  claim every place in result {
    start.x <= place.left < place.right and start.y <= place.top < place.bottom
  }

  claim every j in 0..result.size {
    every i in 0..j { not clusters.are_joined(result[i].piece, result[j].piece) }
  }

  claim every j in 0..result.size {
    every i in 0..j { result[j].follows(result[i], gap(clusters.puzzle)) }
  }

  piece = pieces.last() else return []
  earlier = in_rows(clusters, pieces[..pieces.size - 1], start, width)
  if not clusters.has(piece) or any place in earlier {
    clusters.has(place.piece) and clusters.are_joined(place.piece, piece)
  } {
    return earlier
  }

  bounds = clusters.bounds(piece)
  space = gap(clusters.puzzle)
  (left, top) = match earlier.last() {
    none => (start.x, start.y)
    some(last) if last.right + space + bounds.width() <= start.x + width =>
      (last.right + space, last.top)
    else => (start.x, bottom_of(earlier, start.y) + space)
  }

  earlier
    + [Place { piece, left, top, right: left + bounds.width(), bottom: top + bounds.height() }]
}

// Whether it's later in the same row, or in a later row, with that much space between them.
spec fn Place.follows(self, earlier: Place, space: Int) -> Bool {
  (@top == earlier.top and @left >= earlier.right + space) or @top >= earlier.bottom + space
}

spec fn bottom_of(places: [Place], top: Int) -> Int {
  claim result >= top and every place in places { place.bottom <= result }

  last = places.last() else return top
  max(bottom_of(places[..places.size - 1], top), last.bottom)
}

// Whether these clusters are in their places, unturned and stacked in that order above the rest,
// which lie as they did.
pub spec fn is_gathered(before: Clusters, after: Clusters, places: [Place]) -> Bool {
  after.keeps_turns_of(before)
    and (every place in places {
      after.has(place.piece) and place.is_filled_by(after.bounds(place.piece))
    })
    and (every j in 0..places.size {
      every i in 0..j { after.layer(places[i].piece) < after.layer(places[j].piece) }
    })
    and every other in 0..after.puzzle.piece_count() {
      if every place in places { not after.are_joined(place.piece, other) } {
        after.lies_as_in(before, other)
          and every place in places { after.layer(other) < after.layer(place.piece) }
      }
    }
}

// Whether each move takes its cluster to its place, without turning it.
pub spec fn carries_out(clusters: Clusters, moves: [Move], places: [Place]) -> Bool {
  moves.size == places.size and every at, move in moves {
    move.piece == places[at].piece
      and clusters.has(move.piece)
      and move.pose.turn == clusters.pose(move.piece).turn
      and places[at].is_filled_by(move.pose.place(clusters.extent(move.piece)))
  }
}

// Plans rows of these pieces' clusters, or returns none if one would go past the table's edge.
pub fn plan_rows(clusters: Clusters, pieces: [Int], start: TablePoint, width: Int) -> List<Move>? {
  proved require every piece in pieces { clusters.has(piece) }

  spec places = in_rows(clusters, pieces, start, width)

  claim (result is not none) == every place in places { place.is_on_table() }
  claim if result is some(moves) { carries_out(clusters, moves, places) }

  var moves = List<Move>(), planned = Set<Piece>()
  var x: Int = start.x, y: Int = start.y, next_row: Int = start.y
  for at, piece in pieces {
    spec done = in_rows(clusters, pieces[..at], start, width)

    invariant Point { x, y }.is_within(2 * table_reach) and next_row.abs() <= 2 * table_reach
    invariant carries_out(clusters, moves, done)
    invariant every place in done { place.is_on_table() }
    invariant every leader: Piece {
      planned.has(leader) == any place in done { clusters.leader(place.piece) == leader }
    }

    invariant match done.last() {
      none => x == start.x and y == start.y and next_row == start.y
      some(last) => x == last.right + gap(clusters.puzzle)
        and y == last.top
        and next_row == bottom_of(done, start.y) + gap(clusters.puzzle)
    }

    proof rows_only_grow(clusters, pieces, start, width, at + 1)

    if not planned.add(clusters.leader(piece)) { continue }

    extent = clusters.extent(piece)
    pose = clusters.pose(piece)
    bounds = pose.place(extent)
    if x > start.x and x - start.x + (bounds.right - bounds.left) > width {
      (x, y) = (start.x, next_row)
    }

    corner = try TablePoint.of(Point { x, y })
    last = try TablePoint.of(Point {
      x: x + (bounds.right - bounds.left) - 1,
      y: y + (bounds.bottom - bounds.top) - 1,
    })

    moves.push(Move { piece, pose: Pose.cornering(extent, corner, pose.turn) })
    x = last.x + 1 + gap(clusters.puzzle)
    next_row = max(next_row, last.y + 1 + gap(clusters.puzzle))
  }

  moves
}

proof fn rows_only_grow(clusters: Clusters, pieces: [Int], start: Point, width: Int, count: Int) {
  require 0 <= count <= pieces.size

  claim in_rows(clusters, pieces[..count], start, width)
    .is_prefix_of(in_rows(clusters, pieces, start, width))
}

pub proof fn gathering_covers_nothing(before: Clusters, after: Clusters, places: [Place]) {
  require is_gathered(before, after, places)
  require every j in 0..places.size {
    every i in 0..j { places[j].follows(places[i], gap(after.puzzle)) }
  }

  claim every place in places {
    every piece in 0..after.puzzle.piece_count() {
      if after.are_joined(place.piece, piece) { after.is_uncovered(piece) }
    }
  }

  prove every j in 0..places.size {
    every i in 0..j { are_apart(after, places[i].piece, places[j].piece) }
  } by {
    tabs_are_clear(after, places[i], places[j])
  }
}

spec fn are_apart(clusters: Clusters, a: Piece, b: Piece) -> Bool {
  clusters.has(a) and clusters.has(b) and every one in 0..clusters.puzzle.piece_count() {
    every other in 0..clusters.puzzle.piece_count() {
      if clusters.are_joined(one, a) and clusters.are_joined(other, b) {
        not clusters.outline(other).overlaps(clusters.outline(one))
      }
    }
  }
}

proof fn tabs_are_clear(clusters: Clusters, earlier: Place, later: Place) {
  require clusters.has(earlier.piece), earlier.is_filled_by(clusters.bounds(earlier.piece))
  require clusters.has(later.piece), later.is_filled_by(clusters.bounds(later.piece))
  require later.follows(earlier, gap(clusters.puzzle))

  claim are_apart(clusters, earlier.piece, later.piece)
}
