// A slow, plain table to compare the real one with. Here each piece has its own rectangle, and the
// stacking order is the order of a list. It shares only data types with the library.

import ../src/geometry { Point, Rect }
import ../src/puzzle { Puzzle }

pub data Tile { piece: Int, body: Rect, quarters: Int, group: Int }

// The tiles are listed from the bottom up.
pub data PlainTable { puzzle: Puzzle, tiles: List<Tile> }

pub fn PlainTable.tile(self, piece: Int) -> Tile {
  @tiles.first_where(tile => tile.piece == piece) else panic("each piece has a tile")
}

pub fn PlainTable.group(self, piece: Int) -> List<Tile> {
  @tiles.filter(tile => tile.group == @tile(piece).group)
}

pub fn covers(body: Rect, point: Point) -> Bool {
  body.left <= point.x < body.right and body.top <= point.y < body.bottom
}

pub fn PlainTable.piece_at(self, point: Point) -> Int? {
  @tiles.last_where(tile => covers(tile.body, point))?.piece
}

pub fn PlainTable.in_view(self, view: Rect) -> List<Tile> {
  tab = @puzzle.tab
  @tiles.filter(tile => {
    Rect { left, top, right, bottom } = tile.body
    left - tab < view.right
      and view.left < right + tab
      and top - tab < view.bottom
      and view.top < bottom + tab
  })
}

// Returns each piece that could be under a point, from the top down, and where the point is in its
// upright picture.
pub fn PlainTable.shapes_at(self, point: Point) -> List<(Int, Point)> {
  pixel = Rect { left: point.x, top: point.y, right: point.x + 1, bottom: point.y + 1 }
  @in_view(pixel).reversed().map(tile => {
    Rect { left, top, right, bottom } = tile.body
    (x, y) = match tile.quarters {
      0 => (point.x - left, point.y - top)
      1 => (point.y - top, right - 1 - point.x)
      2 => (right - 1 - point.x, bottom - 1 - point.y)
      else => (bottom - 1 - point.y, point.x - left)
    }

    (tile.piece, Point { x, y })
  })
}

pub fn PlainTable.raise(edit self, piece: Int) {
  group = @group(piece)
  @tiles.retain(tile => not group.has(tile))
  @tiles.extend(group)
}

pub fn PlainTable.shift(edit self, piece: Int, x: Int, y: Int) {
  group = @tile(piece).group
  for edit tile in @tiles {
    if tile.group != group { continue }
    Rect { left, top, right, bottom } = tile.body
    tile.body = Rect { left: left + x, top: top + y, right: right + x, bottom: bottom + y }
  }
}

pub fn PlainTable.turn_once(edit self, piece: Int, pivot: Point) {
  group = @tile(piece).group
  for edit tile in @tiles {
    if tile.group != group { continue }
    Rect { left, top, right, bottom } = tile.body
    tile.quarters = (tile.quarters + 1) % 4
    tile.body = Rect {
      left: pivot.x - (bottom - 1 - pivot.y),
      top: pivot.y + (left - pivot.x),
      right: pivot.x - (top - pivot.y) + 1,
      bottom: pivot.y + (right - pivot.x),
    }
  }
}

// Returns how many columns and rows `b` is from `a` in the picture.
fn PlainTable.steps(self, a: Int, b: Int) -> (Int, Int) {
  (b % @puzzle.columns - a % @puzzle.columns, b / @puzzle.columns - a / @puzzle.columns)
}

pub fn PlainTable.are_neighbors(self, a: Int, b: Int) -> Bool {
  @steps(a, b) is (0, 1) | (0, -1) | (1, 0) | (-1, 0)
}

pub fn PlainTable.neighbors(self, piece: Int) -> List<Tile> {
  @tiles.filter(tile => @are_neighbors(piece, tile.piece))
}

// Returns how far `a` would have to move to be in its place relative to `b`, if they're equally
// turned.
pub fn PlainTable.miss(self, a: Tile, b: Tile) -> (Int, Int) {
  (columns, rows) = @steps(a.piece, b.piece)
  var x = columns * @puzzle.piece_width, y = rows * @puzzle.piece_height
  for _ in 0..a.quarters { (x, y) = (-y, x) }
  (b.body.left - x - a.body.left, b.body.top - y - a.body.top)
}

// Returns the nearest pair that may snap, of which the first is one of the pieces that have moved.
pub fn PlainTable.best_fit(self, moved: [Int]) -> (Int, Int)? {
  var fits = List<(Int, Int, Int)>()
  for a in moved.map(piece => @tile(piece)) {
    for b in @tiles {
      if a.group == b.group or a.quarters != b.quarters { continue }
      (x, y) = @miss(a, b)
      if @are_neighbors(a.piece, b.piece) and x * x + y * y <= @puzzle.snap_distance.pow(2) {
        fits.push((x * x + y * y, a.piece, b.piece))
      }
    }
  }

  (_, piece, neighbor) = try fits.min()
  (piece, neighbor)
}

// Returns the pieces that moved.
pub fn PlainTable.join(edit self, piece: Int, neighbor: Int) -> List<Int> {
  is_larger = @group(piece).size > @group(neighbor).size
  (moving, staying) = if is_larger { (neighbor, piece) } else { (piece, neighbor) }
  (x, y) = @miss(@tile(moving), @tile(staying))
  @shift(moving, x, y)
  moved = @group(moving).map(tile => tile.piece)

  group = @tile(staying).group
  joined = (@group(moving) + @group(staying)).map(tile => Tile { ..tile, group })
  @tiles = @tiles.flat_map(tile => {
    if tile.piece == staying {
      joined.sorted_by(member => member.piece)
    } else if joined.any(member => member.piece == tile.piece) {
      []
    } else {
      [tile]
    }
  })

  moved
}

pub fn PlainTable.gather(edit self, pieces: [Int], corner: Point, width: Int) {
  gap = 2 * @puzzle.tab + @puzzle.snap_distance + 1
  var x = corner.x, y = corner.y, row_height = 0
  for at, piece in pieces {
    if pieces[..at].any(earlier => @tile(earlier).group == @tile(piece).group) { continue }

    var Rect { left, top, right, bottom } = @tile(piece).body
    for tile in @group(piece) {
      (left, top) = (min(left, tile.body.left), min(top, tile.body.top))
      (right, bottom) = (max(right, tile.body.right), max(bottom, tile.body.bottom))
    }

    if row_height > 0 and x + right - left > corner.x + width {
      (x, y, row_height) = (corner.x, y + row_height + gap, 0)
    }

    @shift(piece, x - left, y - top)
    @raise(piece)
    x += right - left + gap
    row_height = max(row_height, bottom - top)
  }
}
