// A table of jigsaw pieces for a streamed game. The game keeps the pictures, the mouse and the
// chat.

// A panic would end the game, so a release has to prove each index and sum.
must only panic explicitly

import ./src/clusters { Clusters }
import ./src/geometry { PiecePoint, Point, Rect, Turn }
import ./src/layout { Deal }
import ./src/puzzle { Piece, Puzzle }

// Why a call did nothing.
pub type Problem = no_such_piece

// What the game needs to draw a piece: turn its picture by `turn`, and put its body on `body`.
pub data Sprite {
  piece: Piece,
  body: Rect,
  turn: Turn,
  // Joined pieces have the same number here. It may change when their cluster grows.
  cluster: Piece,
}

pub type Table { clusters: Clusters }

// Deals the pieces around an empty space for the picture, whose top left corner is at (0, 0).
export fn Table.new(puzzle: Puzzle, deal: Deal) -> Table {
  Table { clusters: layout.deal_out(puzzle, deal) }
}

// Says where one piece lies.
export fn Table.sprite(self, piece: Int) -> Sprite fails Problem {
  if not @clusters.has(piece) { fail :no_such_piece }
  sprite_of(@clusters, piece)
}

// Returns each piece whose body or tabs may reach into `view`, in the order to draw them.
export fn Table.pieces_in_view(self, view: Rect) -> List<Sprite> {
  @clusters.in_view(view).map(piece => sprite_of(@clusters, piece))
}

// Returns the topmost piece whose body is under the pointer. This ignores tabs and sockets.
export fn Table.piece_at(self, pointer: Point) -> Piece? { @clusters.top_at(pointer) }

// The same, by the pieces' real shapes. It asks `is_solid` about each piece that could be under the
// pointer, from the top down, until that says yes. The point that it passes is in the piece's
// upright picture, measured from its body's top left corner, so it's negative in a top or left tab.
export fn Table.piece_at_shape(self, pointer: Point, is_solid: fn(Piece, Point) -> Bool) -> Piece? {
  Point { x, y } = try PiecePoint.of(pointer)
  for piece in reverse @clusters.in_view(Rect { left: x, top: y, right: x + 1, bottom: y + 1 }) {
    pixel = @clusters.pose(piece).to_picture(pointer) else panic("an outline is near its picture")
    corner = @clusters.puzzle.body(piece).first
    if is_solid(piece, Point { x: pixel.x - corner.x, y: pixel.y - corner.y }) { return piece }
  }

  none
}

fn sprite_of(clusters: Clusters, piece: Piece) -> Sprite {
  require clusters.has(piece)

  Sprite {
    piece,
    body: clusters.body(piece),
    turn: clusters.pose(piece).turn,
    cluster: clusters.leader(piece),
  }
}
