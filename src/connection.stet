// Checks that each cluster of a save holds together.

import ./puzzle { Piece, ValidPuzzle }

// `leaders` has the leader of each piece's cluster. Returns whether each leader is in its own
// cluster, and can reach the rest of it by steps between true neighbors there.
pub fn holds_together(puzzle: ValidPuzzle, leaders: [Piece]) -> Bool {
  if leaders.size != puzzle.piece_count() { return false }

  var is_reached = List.filled_by(leaders.size, piece => leaders[piece] == piece)
  var waiting =
    List.filled_by(leaders.size, piece => Piece(piece)).filter(piece => is_reached[piece])
  while waiting.pop() is some(piece) {
    for side in puzzle.neighbors(piece) {
      neighbor = side else continue
      if leaders[neighbor] != leaders[piece] or is_reached[neighbor] { continue }
      is_reached[neighbor] = true
      waiting.push(neighbor)
    }
  }

  not is_reached.has(false)
}
