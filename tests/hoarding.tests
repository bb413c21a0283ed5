// When numbers are short, chat can't keep the ones that have left the screen.

import random
import ../jigsaw { Table }
import ../src/chat { ChatRules }
import ../src/geometry { Point, Rect }
import ../src/puzzle { Puzzle }
import ./helpers { everywhere, six, stream_rules, upright_table }

// Shows the whole table at time 0, and then moves `count` pieces that got no number to a view of
// their own, which it returns.
fn turn_to_unnumbered(edit game: Table, count: Int) -> Rect {
  numbered = Set.of(game.show_callouts(everywhere, 0).map(label => label.piece))
  pieces = game.pieces_in_view(everywhere).filter(sprite => not numbered.has(sprite.piece))
  corner = Point { x: 100_000, y: 100_000 }
  game.gather(pieces[..count].map(sprite => Int(sprite.piece)), corner, 1000)
  Rect { ..everywhere, left: corner.x, top: corner.y }
}

test "167 viewers who keep naming all 999 numbers lose them when their first suggestions expire" {
  var game = upright_table(Puzzle { ..six, columns: 100, rows: 50 }, stream_rules)
  view = turn_to_unnumbered(edit game, 200)
  expect game.called_piece(999) is not none

  for now in 1000..=122_000 by 1000 {
    game.expire(now - 120_000)
    for pair in 0..500 {
      game.suggest_pair(u64(pair / 3), 2 * pair + 1, (2 * pair + 1) % 999 + 1, now) catch _ {}
    }

    expect game.show_callouts(view, now).size == if now <= 121_000 { 0 } else { 200 }
  }
}

test "whatever chat names, a new view gets its numbers after one rest and one expiry" (seed: u64) {
  var rng = random.new(seed)
  puzzle = Puzzle { ..six, columns: 2 + rng.below(4), rows: 1 + rng.below(4) }
  count = puzzle.columns * puzzle.rows
  (highest, rest, life) = (1 + rng.below(count - 1), rng.below(6), rng.below(6))
  chat_rules = ChatRules { ..stream_rules, highest_callout: highest, callout_rest_ms: rest }
  var game = upright_table(puzzle, chat_rules)
  view = turn_to_unnumbered(edit game, count - highest)

  // The numbers leave the screen at 1, so the last chance to name one is at 1 or at `rest`.
  deadline = max(1, rest) + life + 1
  for now in 1..=deadline + 10 {
    game.expire(now - life)
    for callout in 1..=highest {
      (viewer, other) = (u64(rng.below(1000)), 1 + rng.below(highest))
      _ = match rng.below(3) {
        0 => game.suggest_piece(viewer, callout, now)
        1 => game.suggest_pair(viewer, callout, other, now)
        else => game.suggest_pair(viewer, other, callout, now)
      } catch _ {}
    }

    labels = game.show_callouts(view, now)
    if now >= deadline { expect labels.size == min(highest, count - highest) }
  }
}
