// How the picture is cut: where each piece belongs, and which pieces are true neighbors.

import ./geometry { Area, Point }

// Pieces are numbered from 0, a row at a time, as they lie in the finished picture.
pub type Piece = Int where 0 <= it < 1_000_000

pub data Puzzle {
  // Each of these two is from 1 to 1,000.
  columns: Int,
  rows: Int,
  // The size of a piece's body, which is its rectangle without tabs or sockets. Each is from 1 to
  // 65,535.
  piece_width: Int,
  piece_height: Int,
  // How far a tab may stick out of the body, from 0 to 65,535.
  tab: Int,
  // How far a piece may be from a perfect fit, in a straight line, and still snap. It's from 0 to
  // 65,535.
  snap_distance: Int,
}

// These limits keep every coordinate of a piece within 32 bits.
pub type ValidPuzzle = Puzzle
  where 1 <= it.columns <= 1000
    and 1 <= it.rows <= 1000
    and 1 <= it.piece_width <= 65_535
    and 1 <= it.piece_height <= 65_535
    and 0 <= it.tab <= 65_535
    and 0 <= it.snap_distance <= 65_535

pub fn ValidPuzzle.piece_count(self) -> Size { @columns * @rows }

// Whether the cut puts a pixel of the picture in this piece's body.
pub spec fn ValidPuzzle.is_part_of(self, pixel: Point, piece: Piece) -> Bool {
  pixel.x >= 0
    and pixel.y >= 0
    and pixel.x / @piece_width < @columns
    and piece == pixel.y / @piece_height * @columns + pixel.x / @piece_width
}

pub fn ValidPuzzle.body(self, piece: Piece) -> Area {
  require piece < @piece_count()

  claim every pixel: Point { result.has(pixel) == @is_part_of(pixel, piece) }

  first = Point { x: piece % @columns * @piece_width, y: piece / @columns * @piece_height }
  Area { first, last: Point { x: first.x + @piece_width - 1, y: first.y + @piece_height - 1 } }
}

// Whether `area` has the bodies of all these pieces, and one of them touches each of its sides.
pub spec fn ValidPuzzle.is_extent(self, area: Area, pieces: [Piece]) -> Bool {
  (every piece in pieces {
    piece < @piece_count() and area.has(@body(piece).first) and area.has(@body(piece).last)
  })
    and (any piece in pieces { @body(piece).first.x == area.first.x })
    and (any piece in pieces { @body(piece).first.y == area.first.y })
    and (any piece in pieces { @body(piece).last.x == area.last.x })
    and (any piece in pieces { @body(piece).last.y == area.last.y })
}

// Returns the body with room for a tab on each side.
pub fn ValidPuzzle.outline(self, piece: Piece) -> Area {
  require piece < @piece_count()

  Area { first, last } = @body(piece)
  Area {
    first: Point { x: first.x - @tab, y: first.y - @tab },
    last: Point { x: last.x + @tab, y: last.y + @tab },
  }
}

fn ValidPuzzle.piece_in(self, column: Int, row: Int) -> Piece? {
  claim if result is some(piece) { piece < @piece_count() }

  if 0 <= column < @columns and 0 <= row < @rows { row * @columns + column } else { none }
}

// Returns the pieces above, to the left, to the right and below.
pub fn ValidPuzzle.neighbors(self, piece: Piece) -> [Piece?; 4] {
  claim every other in 0..@piece_count() {
    result.has(some(Piece(other))) == @share_a_side(piece, other)
  }

  column = piece % @columns
  row = piece / @columns
  [
    @piece_in(column, row - 1),
    @piece_in(column - 1, row),
    @piece_in(column + 1, row),
    @piece_in(column, row + 1),
  ]
}

// True neighbors share a side in the finished picture: one comes right after the other in the same
// row, or a whole row after it.
pub spec fn ValidPuzzle.share_a_side(self, a: Int, b: Int) -> Bool {
  (first, second) = (min(a, b), max(a, b))
  (second == first + 1 and second % @columns != 0) or second == first + @columns
}

pub fn ValidPuzzle.are_neighbors(self, a: Piece, b: Piece) -> Bool {
  claim result == @share_a_side(a, b)

  (a % @columns - b % @columns).abs() + (a / @columns - b / @columns).abs() == 1
}
