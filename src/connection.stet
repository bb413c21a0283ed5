// What it means for clusters to hold together, and how that's checked in a save. Here `leaders` has
// the leader of each piece's cluster.

import ./puzzle { Piece, ValidPuzzle }

// Whether each cluster has its own leader in it, and is connected by true neighbors. That's so if
// there's no way to mark just a part of it, without marking one of two neighbors and not the other.
pub spec fn is_connected(puzzle: ValidPuzzle, leaders: [Piece]) -> Bool {
  opaque

  has_leaders(puzzle, leaders) and every marks: List<Bool> {
    if parts_no_neighbors(puzzle, leaders, marks) {
      every piece, leader in leaders { marks[piece] == marks[leader] }
    }
  }
}

pub spec fn has_leaders(puzzle: ValidPuzzle, leaders: [Piece]) -> Bool {
  leaders.size == puzzle.piece_count()
    and every leader in leaders { leader < leaders.size and leaders[leader] == leader }
}

spec fn parts_no_neighbors(puzzle: ValidPuzzle, leaders: [Piece], marks: [Bool]) -> Bool {
  marks.size == leaders.size and every a in 0..leaders.size {
    every b in 0..leaders.size {
      if leaders[a] == leaders[b] and puzzle.share_a_side(a, b) { marks[a] == marks[b] }
    }
  }
}

// Spreads out from each leader through its cluster, and returns whether that reaches every piece.
pub fn holds_together(puzzle: ValidPuzzle, leaders: [Piece]) -> Bool {
  claim result == is_connected(puzzle, leaders)
  claim if result { has_leaders(puzzle, leaders) }
  claim terminates

  if leaders.size != puzzle.piece_count() { return false }

  var is_reached = List.filled_by(leaders.size, piece => leaders[piece] == piece)
  var waiting =
    List.filled_by(leaders.size, piece => Piece(piece)).filter(piece => is_reached[piece])
  while waiting.pop() is some(piece) {
    invariant is_sound(puzzle, leaders, is_reached, waiting)
    invariant every done in 0..leaders.size {
      if is_reached[done] and not waiting.has(done) {
        has_spread(puzzle, leaders, is_reached, done)
      }
    }

    decreases is_reached.count(each => not each) + waiting.size

    spec left = is_reached.count(each => not each) + waiting.size
    sides = puzzle.neighbors(piece)
    for tried, side in sides {
      invariant is_sound(puzzle, leaders, is_reached, waiting) and is_reached[piece]
      invariant every done in 0..leaders.size {
        if is_reached[done] and not waiting.has(done) and done != piece {
          has_spread(puzzle, leaders, is_reached, done)
        }
      }

      invariant every earlier in sides[..tried] {
        if earlier is some(other) and leaders[other] == leaders[piece] { is_reached[other] }
      }

      invariant is_reached.count(each => not each) + waiting.size == left

      neighbor = side else continue
      if leaders[neighbor] != leaders[piece] or is_reached[neighbor] { continue }
      is_reached[neighbor] = true
      waiting.push(neighbor)
    }
  }

  prove parts_no_neighbors(puzzle, leaders, is_reached)
  not is_reached.has(false)
}

// The leaders have been reached, and so has nothing that isn't connected to its own.
spec fn is_sound(
  puzzle: ValidPuzzle,
  leaders: [Piece],
  is_reached: [Bool],
  waiting: [Piece],
) -> Bool {
  is_reached.size == leaders.size
    and (every piece in waiting { piece < leaders.size and is_reached[piece] })
    and (every piece, leader in leaders {
      if is_reached[piece] {
        leader < leaders.size and leaders[leader] == leader
      } else {
        leader != piece
      }
    })
    and every marks: List<Bool> {
      if parts_no_neighbors(puzzle, leaders, marks) {
        every piece, leader in leaders {
          if is_reached[piece] { marks[piece] == marks[leader] }
        }
      }
    }
}

spec fn has_spread(puzzle: ValidPuzzle, leaders: [Piece], is_reached: [Bool], piece: Int) -> Bool {
  0 <= piece < leaders.size and is_reached.size == leaders.size and every other in 0..leaders.size {
    if leaders[other] == leaders[piece] and puzzle.share_a_side(piece, other) { is_reached[other] }
  }
}

// The cluster of `moving` has joined that of its neighbor `staying`.
pub proof fn joining_keeps_them_connected(
  puzzle: ValidPuzzle,
  before: [Piece],
  after: [Piece],
  moving: Piece,
  staying: Piece,
) {
  require is_connected(puzzle, before), after.size == before.size
  require moving < before.size, staying < before.size, puzzle.share_a_side(moving, staying)
  require every piece, leader in before {
    after[piece] == if leader == before[moving] { before[staying] } else { leader }
  }

  claim is_connected(puzzle, after)

  // Marks that part no neighbors now parted none before, and are the same across the new seam.
  prove every marks: List<Bool> {
    if parts_no_neighbors(puzzle, after, marks) {
      every piece, leader in after { marks[piece] == marks[leader] }
    }
  } by {
    prove parts_no_neighbors(puzzle, before, marks)
    prove marks[moving] == marks[staying]
  }
}
