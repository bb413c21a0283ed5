// The viewers, puzzles and moves that the tests in this folder share.

import ../jigsaw { Table }
import ../src/chat { ChatRules, Viewer }
import ../src/geometry { Point, Rect }
import ../src/layout { Deal }
import ../src/puzzle { Puzzle }
import ../src/snapping { Join }

pub const ann: Viewer = 1
pub const bob: Viewer = 2
pub const cy: Viewer = 3

// Each puzzle is named for the number and the size of its pieces.
// 0 1 2
// 3 4 5
// 6 7 8
pub const nine_small = Puzzle {
  columns: 3,
  rows: 3,
  piece_width: 30,
  piece_height: 20,
  tab: 4,
  snap_distance: 5,
}

// 0 1 2
// 3 4 5
pub const six_small = Puzzle { ..nine_small, rows: 2 }

pub const six_large = Puzzle {
  columns: 3,
  rows: 2,
  piece_width: 60,
  piece_height: 50,
  tab: 12,
  snap_distance: 15,
}

pub const rules = ChatRules { highest_callout: 99, callout_rest_ms: 100, suggestions_per_viewer: 3 }

// These are like a real stream's, with a rest of 30 seconds.
pub const stream_rules = ChatRules {
  highest_callout: 999,
  callout_rest_ms: 30_000,
  suggestions_per_viewer: 3,
}

pub const everywhere = Rect {
  left: Int.min_value(),
  top: Int.min_value(),
  right: Int.max_value(),
  bottom: Int.max_value(),
}

pub fn upright_table(puzzle: Puzzle = nine_small, chat_rules: ChatRules = rules) -> Table {
  Table.new(puzzle, Deal { seed: 1, turns_pieces: false }, chat_rules)
}

pub fn corner_of(game: Table, piece: Int) -> Point {
  body = game.sprite(piece).body
  Point { x: body.left, y: body.top }
}

// Lifts a piece by its top left corner, and drags that to (x, y).
pub fn carry(edit game: Table, piece: Int, x: Int, y: Int) {
  game.lift(piece, corner_of(game, piece))
  game.drag(Point { x, y })
}

pub fn put(edit game: Table, piece: Int, x: Int, y: Int) -> ignorable List<Join> {
  carry(edit game, piece, x, y)
  game.drop()
}

// Returns a table with every callout shown, and a list of each piece's callout.
pub fn numbered_table(
  puzzle: Puzzle = nine_small,
  chat_rules: ChatRules = rules,
) -> (Table, List<Int>) {
  var game = upright_table(puzzle, chat_rules)
  labels = game.show_callouts(everywhere, 0).sorted_by(label => label.piece)
  (game, labels.map(label => Int(label.callout)))
}

// Joins piece 1 to piece 0, and returns who is credited for each join.
pub fn join_the_first_two(edit game: Table) -> List<u64?> {
  put(edit game, 0, 0, 0)
  put(edit game, 1, game.puzzle().piece_width, 0).map(join => join.viewer)
}

// Shows just one piece, and returns the callouts in that frame.
pub fn look_at(edit game: Table, piece: Int, now: Int) -> List<Int> {
  game.show_callouts(game.sprite(piece).body, now).map(label => Int(label.callout))
}

// Pieces 0 and 1 have the only two numbers, which left the screen at 0 and 1,000.
pub fn table_with_two_hidden_numbers() -> Table {
  var game = upright_table(six_large, ChatRules { ..stream_rules, highest_callout: 2 })
  expect look_at(edit game, 0, 0) == [1]
  expect look_at(edit game, 1, 0) == [2]
  expect look_at(edit game, 5, 1000) == []
  game
}

pub fn expect_each_piece_once(game: Table, puzzle: Puzzle) {
  expect game.pieces_in_view(everywhere).map(sprite => Int(sprite.piece)).sorted()
    == List.filled_by(puzzle.columns * puzzle.rows, piece => piece)
}
