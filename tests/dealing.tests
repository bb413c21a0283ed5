import ../jigsaw { Table }
import ../src/geometry { Rect, Turn }
import ../src/layout { Deal }
import ../src/puzzle { Puzzle, ValidPuzzle }
import ./helpers { everywhere, expect_each_piece_once, nine_small, rules, upright_table }

type SmallPuzzle = ValidPuzzle where it.columns <= 12 and it.rows <= 12

fn grown(rect: Rect, by: Int) -> Rect {
  Rect {
    left: rect.left - by,
    top: rect.top - by,
    right: rect.right + by,
    bottom: rect.bottom + by,
  }
}

test "a deal has each piece once, clear of the others and of the picture's space" (
  puzzle: SmallPuzzle,
  deal: Deal,
) {
  game = Table.new(puzzle, deal, rules)
  expect_each_piece_once(game, puzzle)

  sprites = game.pieces_in_view(everywhere)
  right = puzzle.columns * puzzle.piece_width
  picture = Rect { left: 0, top: 0, right, bottom: puzzle.rows * puzzle.piece_height }
  for at, sprite in sprites {
    clearance = grown(sprite.body, max(2 * puzzle.tab, puzzle.snap_distance + 1))
    expect not clearance.overlaps(picture)
    expect not sprites[..at].any(other => clearance.overlaps(other.body))
  }
}

test "the seed decides the order and the turns" {
  puzzle = Puzzle { ..nine_small, columns: 10, rows: 10 }
  deal = Deal { seed: 7, turns_pieces: true }
  sprites = Table.new(puzzle, deal, rules).pieces_in_view(everywhere)
  expect sprites == Table.new(puzzle, deal, rules).pieces_in_view(everywhere)
  expect sprites != Table.new(puzzle, Deal { ..deal, seed: 8 }, rules).pieces_in_view(everywhere)
  expect not sprites.map(sprite => sprite.piece).is_sorted()
  expect Turn.all.all(turn => sprites.any(sprite => sprite.turn == turn))
  expect upright_table().pieces_in_view(everywhere).all(sprite => sprite.turn is :upright)
}

test "a piece is in view as soon as a tab could be" {
  game = upright_table()
  sprite = game.sprite(4)
  tip = Rect { ..sprite.body, left: sprite.body.right + 3, right: sprite.body.right + 5 }
  expect game.pieces_in_view(tip) == [sprite]
  expect game.pieces_in_view(Rect { ..tip, left: tip.left + 1 }) == []
}

test "an unknown piece has no sprite" {
  expect upright_table().sprite(each(-1, 9, Int.max_value())) fails :no_such_piece
}
