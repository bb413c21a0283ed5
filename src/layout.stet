// Lays pieces out so that they neither overlap nor fit together.

import random
import ./clusters { Clusters }
import ./geometry { Point, Pose, TablePoint, Turn, table_reach }
import ./puzzle { Piece, Puzzle }

// The same seed always gives the same deal.
pub data Deal {
  seed: u64,
  // Whether each piece is turned at random. Otherwise they're all upright.
  turns_pieces: Bool,
}

// The space between two bodies, which clears their tabs and is too wide to snap across.
fn gap(puzzle: Puzzle) -> Int { 2 * puzzle.tab + puzzle.snap_distance + 1 }

// Shuffles the pieces into rings around an empty space for the picture, which starts at (0, 0).
pub fn deal_out(puzzle: Puzzle, deal: Deal) -> Clusters {
  claim result.puzzle == puzzle

  var rng = random.new(deal.seed)
  var pieces = List.filled_by(puzzle.piece_count(), piece => Piece(piece))

  // The stacking order is shuffled too, or it would give the solution away.
  rng.shuffle(edit pieces)

  var clusters = Clusters.new(puzzle, Pose { origin: Point { x: 0, y: 0 }, turn: :upright })
  spots = spots_around_picture(puzzle)
  for at, piece in pieces {
    turn = if deal.turns_pieces { Turn.all[rng.below(4)] } else { Turn.upright }
    clusters.put_on_top(piece, Pose.cornering(puzzle.body(piece), spots[at], turn))
  }

  clusters
}

// Returns a top left corner for each piece, and perhaps more, with the innermost ring first.
fn spots_around_picture(puzzle: Puzzle) -> List<TablePoint> {
  claim result.size >= puzzle.piece_count()

  pitch = max(puzzle.piece_width, puzzle.piece_height) + gap(puzzle)
  columns = (puzzle.columns * puzzle.piece_width + gap(puzzle)).ceil_div(pitch)
  rows = (puzzle.rows * puzzle.piece_height + gap(puzzle)).ceil_div(pitch)

  // Ring n has at least 8n spots, so 500 rings hold the largest puzzle.
  var spots = List<TablePoint>()
  for ring in 1..=500 {
    for column in -ring..columns + ring {
      spots.push(spot(column, -ring, pitch))
      spots.push(spot(column, rows + ring - 1, pitch))
    }

    for row in 1 - ring..rows + ring - 1 {
      spots.push(spot(-ring, row, pitch))
      spots.push(spot(columns + ring - 1, row, pitch))
    }

    if spots.size >= puzzle.piece_count() { return spots }
  }

  panic("500 rings hold a million pieces")
}

fn spot(column: Int, row: Int, pitch: Int) -> TablePoint {
  require -2000 <= column <= 2000, -2000 <= row <= 2000, 0 <= pitch <= 300_000

  Point { x: column * pitch, y: row * pitch }
}

// Where a piece's cluster should go.
pub data Move { piece: Piece, pose: Pose }

// Plans rows of these pieces' clusters, or returns none if one would go past the table's edge.
pub fn plan_rows(clusters: Clusters, pieces: [Int], start: TablePoint, width: Int) -> List<Move>? {
  proved require every piece in pieces { clusters.has(piece) }

  claim if result is some(moves) {
    every move in moves { clusters.has(move.piece) }
  }

  var moves = List<Move>(), planned = Set<Piece>()
  var x: Int = start.x, y: Int = start.y, next_row: Int = start.y
  for piece in pieces {
    invariant Point { x, y }.is_within(2 * table_reach) and next_row.abs() <= 2 * table_reach

    if not planned.add(clusters.leader(piece)) { continue }

    extent = clusters.extent(piece)
    pose = clusters.pose(piece)
    bounds = pose.place(extent)
    if x > start.x and x - start.x + (bounds.right - bounds.left) > width {
      (x, y) = (start.x, next_row)
    }

    corner = try TablePoint.of(Point { x, y })
    last = try TablePoint.of(Point {
      x: x + (bounds.right - bounds.left) - 1,
      y: y + (bounds.bottom - bounds.top) - 1,
    })

    moves.push(Move { piece, pose: Pose.cornering(extent, corner, pose.turn) })
    x = last.x + 1 + gap(clusters.puzzle)
    next_row = max(next_row, last.y + 1 + gap(clusters.puzzle))
  }

  moves
}
