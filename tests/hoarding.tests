// When numbers are short, chat can't keep the ones that have left the screen.

import random
import ../jigsaw { Table }
import ../src/chat { ChatRules }
import ../src/geometry { Point, Rect }
import ../src/puzzle { Puzzle }
import ./helpers {
  ann, bob, carry, corner_of, cy, everywhere, join_the_first_two, look_at, put, six_large,
  six_small, stream_rules, upright_table,
}

// Shows the pieces from `first` to `last` in a row, and returns each label's callout and piece.
fn look_along(edit game: Table, first: Int, last: Int, now: Int) -> List<(Int, Int)> {
  view = Rect { ..game.sprite(first).body, right: game.sprite(last).body.right }
  game.show_callouts(view, now).map(label => (Int(label.callout), Int(label.piece))).sorted()
}

// Returns a table on which pieces 0 and 1 have the numbers 1 and 2, and are in the latest frame.
fn table_showing_two_numbers(highest_callout: Int, callout_rest_ms: Int = 30_000) -> Table {
  var game =
    upright_table(six_small, ChatRules { ..stream_rules, highest_callout, callout_rest_ms })
  game.gather([0, 1, 5], Point { x: 500, y: 500 }, 1000)
  expect look_along(edit game, 0, 0, 0) == [(1, 0)]
  expect look_along(edit game, 1, 1, 0) == [(2, 1)]
  expect look_along(edit game, 0, 1, 0) == [(1, 0), (2, 1)]
  game
}

test "a number that has rested is refused until it's shown again, but an open suggestion stands" {
  var game = table_showing_two_numbers(2)
  expect look_along(edit game, 5, 5, 1000) == []
  expect game.suggest_piece(ann, 1, 30_999) succeeds
  expect game.suggest_piece(bob, 1, 31_000) fails :stale_callout
  expect game.suggest_pair(bob, 1, 2, 31_000) fails :stale_callout
  expect game.suggest_piece(ann, 1, 31_000) fails :stale_callout
  expect game.suggest_pair(bob, 1, 1, 31_000) fails :same_piece
  expect game.suggest_pair(bob, 1, 3, 31_000) fails :unknown_callout
  expect game.suggestions().map(open => open.viewer) == [ann]

  expect look_along(edit game, 5, 5, 31_000) == [(2, 5)]
  expect game.suggest_piece(bob, 2, 31_000) succeeds
  expect game.suggestions()[1].first.piece == 5
  expect game.suggest_pair(bob, 2, 1, 31_000) fails :stale_callout
  expect look_along(edit game, 0, 0, 32_000) == [(1, 0)]
  expect game.suggest_piece(cy, 1, 500_000) succeeds

  put(edit game, 1, 930, 900)
  expect put(edit game, 0, 900, 900).map(join => join.viewer) == [ann]
}

test "a table with a number for every piece never calls one stale" {
  var enough = table_showing_two_numbers(6), short = table_showing_two_numbers(5)
  expect look_along(edit enough, 5, 5, 1000) == [(3, 5)]
  expect look_along(edit short, 5, 5, 1000) == [(3, 5)]
  expect enough.suggest_pair(bob, 1, 2, 3_600_000) succeeds
  expect short.suggest_pair(bob, 1, 2, 3_600_000) fails :stale_callout
}

test "with no rest, a number can be named until the first frame that doesn't show it" {
  var game = table_showing_two_numbers(2, callout_rest_ms: 0)
  expect game.suggest_piece(ann, 1, Int.max_value()) succeeds
  expect look_along(edit game, 1, 1, 1000) == [(2, 1)]
  expect game.suggest_piece(bob, 1, each(Int.min_value(), 999)) succeeds
  expect game.suggest_piece(cy, 1, each(1000, Int.max_value())) fails :stale_callout
}

test "a joined piece's number rests like any other" {
  var game = upright_table(six_large, ChatRules { ..stream_rules, highest_callout: 5 })
  for piece in 0..3 { expect look_at(edit game, piece, 0) == [piece + 1] }
  expect join_the_first_two(edit game) == [none]
  expect game.suggest_pair(ann, 2, 3, 29_999) succeeds
  expect game.suggest_pair(bob, 2, 3, 30_000) fails :stale_callout
  expect game.suggest_piece(bob, 2, 30_000) fails :already_joined
  expect put(edit game, 2, 120, 0).map(join => join.viewer) == [ann]
}

test "so does one that's under the piece that she's carrying" {
  var game = upright_table(six_large, ChatRules { ..stream_rules, highest_callout: 5 })
  expect look_at(edit game, 0, 0) == [1]
  Point { x, y } = corner_of(game, 0)
  carry(edit game, 5, x, y)
  expect look_at(edit game, 0, 1000) == [2]
  expect game.suggest_piece(ann, 1, 30_999) succeeds
  expect game.suggest_piece(bob, 1, 31_000) fails :stale_callout

  game.drag(Point { x: 900, y: 900 })
  expect look_at(edit game, 0, 32_000) == [1]
  expect game.suggest_piece(bob, 1, 32_000) succeeds
}

// Shows the whole table at time 0, and then moves `count` pieces that got no number to a view of
// their own, which it returns.
fn turn_to_unnumbered(edit game: Table, count: Int) -> Rect {
  numbered = Set.of(game.show_callouts(everywhere, 0).map(label => label.piece))
  pieces = game.pieces_in_view(everywhere).filter(sprite => not numbered.has(sprite.piece))
  corner = Point { x: 100_000, y: 100_000 }
  game.gather(pieces[..count].map(sprite => Int(sprite.piece)), corner, 1000)
  Rect { ..everywhere, left: corner.x, top: corner.y }
}

test "167 viewers who keep naming all 999 numbers lose them when their first suggestions expire" {
  var game = upright_table(Puzzle { ..six_small, columns: 100, rows: 50 }, stream_rules)
  view = turn_to_unnumbered(edit game, 200)
  expect game.called_piece(999) is not none

  for now in 1000..=122_000 by 1000 {
    game.expire(now - 120_000)
    for pair in 0..500 {
      game.suggest_pair(u64(pair / 3), 2 * pair + 1, (2 * pair + 1) % 999 + 1, now) catch _ {}
    }

    expect game.show_callouts(view, now).size == if now <= 121_000 { 0 } else { 200 }
  }
}

test "whatever chat names, a new view gets its numbers after one rest and one expiry" (seed: u64) {
  var rng = random.new(seed)
  puzzle = Puzzle { ..six_small, columns: 2 + rng.below(4), rows: 1 + rng.below(4) }
  count = puzzle.columns * puzzle.rows
  (highest, rest, life) = (1 + rng.below(count - 1), rng.below(6), rng.below(6))
  chat_rules = ChatRules { ..stream_rules, highest_callout: highest, callout_rest_ms: rest }
  var game = upright_table(puzzle, chat_rules)
  view = turn_to_unnumbered(edit game, count - highest)

  // The numbers leave the screen at 1, so the last chance to name one is at 1 or at `rest`.
  deadline = max(1, rest) + life + 1
  for now in 1..=deadline + 10 {
    game.expire(now - life)
    for callout in 1..=highest {
      (viewer, other) = (u64(rng.below(1000)), 1 + rng.below(highest))
      _ = match rng.below(3) {
        0 => game.suggest_piece(viewer, callout, now)
        1 => game.suggest_pair(viewer, callout, other, now)
        else => game.suggest_pair(viewer, other, callout, now)
      } catch _ {}
    }

    labels = game.show_callouts(view, now)
    if now >= deadline { expect labels.size == min(highest, count - highest) }
  }
}
