// When numbers are short, chat can't keep the ones that have left the screen.

import ../jigsaw { Table }
import ../src/geometry { Point, Rect }
import ../src/puzzle { Puzzle }
import ./helpers { everywhere, six, stream_rules, upright_table }

// Shows the whole table at time 0, and then moves `count` pieces that got no number to a view of
// their own, which it returns.
fn turn_to_unnumbered(edit game: Table, count: Int) -> Rect {
  numbered = Set.of(game.show_callouts(everywhere, 0).map(label => label.piece))
  pieces = game.pieces_in_view(everywhere).filter(sprite => not numbered.has(sprite.piece))
  corner = Point { x: 100_000, y: 100_000 }
  game.gather(pieces[..count].map(sprite => Int(sprite.piece)), corner, 1000)
  Rect { ..everywhere, left: corner.x, top: corner.y }
}

test "167 viewers who keep naming all 999 numbers lose them when their first suggestions expire" {
  var game = upright_table(Puzzle { ..six, columns: 100, rows: 50 }, stream_rules)
  view = turn_to_unnumbered(edit game, 200)
  expect game.called_piece(999) is not none

  for now in 1000..=122_000 by 1000 {
    game.expire(now - 120_000)
    for pair in 0..500 {
      game.suggest_pair(u64(pair / 3), 2 * pair + 1, (2 * pair + 1) % 999 + 1, now) catch _ {}
    }

    expect game.show_callouts(view, now).size == if now <= 121_000 { 0 } else { 200 }
  }
}
