// A table of jigsaw pieces for a streamed game. The game keeps the pictures, the mouse and the
// chat.

// A panic would end the game, so a release has to prove each index and sum.
must only panic explicitly

import ./src/clusters { Clusters }
import ./src/geometry { Rect, Turn }
import ./src/layout { Deal }
import ./src/puzzle { Piece, Puzzle }

// Why a call did nothing.
pub type Problem = no_such_piece

// What the game needs to draw a piece: turn its picture by `turn`, and put its body on `body`.
pub data Sprite {
  piece: Piece,
  body: Rect,
  turn: Turn,
  // Joined pieces have the same number here. It may change when their cluster grows.
  cluster: Piece,
}

pub type Table { clusters: Clusters }

// Deals the pieces around an empty space for the picture, whose top left corner is at (0, 0).
export fn Table.new(puzzle: Puzzle, deal: Deal) -> Table {
  Table { clusters: layout.deal_out(puzzle, deal) }
}

// Says where one piece lies.
export fn Table.sprite(self, piece: Int) -> Sprite fails Problem {
  if not @clusters.has(piece) { fail :no_such_piece }
  sprite_of(@clusters, piece)
}

// Returns each piece whose body or tabs may reach into `view`, in the order to draw them.
export fn Table.pieces_in_view(self, view: Rect) -> List<Sprite> {
  @clusters.in_view(view).map(piece => sprite_of(@clusters, piece))
}

fn sprite_of(clusters: Clusters, piece: Piece) -> Sprite {
  require clusters.has(piece)

  Sprite {
    piece,
    body: clusters.body(piece),
    turn: clusters.pose(piece).turn,
    cluster: clusters.leader(piece),
  }
}
