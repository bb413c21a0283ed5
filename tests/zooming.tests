// A view that's too wide to read uses up the numbers, and an empty one in its place doesn't.

import ../jigsaw { Table }
import ../src/geometry { Rect }
import ../src/puzzle { Puzzle }
import ./helpers { everywhere, six_large, stream_rules, upright_table }

const screen = Rect { left: -1920, top: 0, right: 0, bottom: 1080 }
const nowhere = Rect { left: 0, top: 0, right: 0, bottom: 0 }

fn large_table() -> Table {
  upright_table(Puzzle { ..six_large, columns: 100, rows: 50 }, stream_rules)
}

test "one frame of the whole table leaves the screen short of numbers for a whole rest" {
  var game = large_table()
  expect game.show_callouts(everywhere, 0).size == 999
  expect game.show_callouts(screen, 1000).size == 33
  expect game.show_callouts(screen, 30_999).size == 33
  expect game.show_callouts(screen, 31_000).size == 209
}

test "an empty view in place of that frame leaves a number for each piece on the screen" {
  var game = large_table()
  expect game.show_callouts(nowhere, 0).is_empty()
  expect game.show_callouts(screen, 1000).size == 209
}

test "numbers rest while the view is empty, and come back on the same pieces" {
  var game = large_table()
  labels = game.show_callouts(screen, 0)
  expect game.show_callouts(nowhere, 1000).is_empty()
  expect game.suggest_piece(1, 1, 30_999) succeeds
  expect game.suggest_piece(1, 2, 31_000) fails :stale_callout
  expect game.show_callouts(screen, 60_000) == labels
}
