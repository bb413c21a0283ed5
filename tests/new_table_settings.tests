// The settings that `Table.new` takes and refuses.

import ../jigsaw { Table }
import ../src/chat { ChatRules, ValidRules }
import ../src/puzzle { Puzzle }
import ../src/settings { BadSetting }
import ./helpers { numbered_table, six_small, stream_rules, upright_table }

// Each setting's lowest and highest value, in the header's order.
const ranges: List<(BadSetting, Int, Int)> = [
  (:columns, 1, 1000),
  (:rows, 1, 1000),
  (:piece_width, 1, 65_535),
  (:piece_height, 1, 65_535),
  (:tab, 0, 65_535),
  (:snap_distance, 0, 65_535),
  (:highest_callout, 1, 1_000_000),
  (:callout_rest_ms, 0, Int.max_value()),
  (:suggestions_per_viewer, 0, Int.max_value()),
]

fn lowest_values() -> List<Int> { ranges.map(range => range.1) }

fn table_with(values: [Int]) -> Table {
  puzzle = Puzzle {
    columns: values[0],
    rows: values[1],
    piece_width: values[2],
    piece_height: values[3],
    tab: values[4],
    snap_distance: values[5],
  }

  rules = ChatRules {
    highest_callout: values[6],
    callout_rest_ms: values[7],
    suggestions_per_viewer: values[8],
  }

  upright_table(puzzle, rules)
}

test "each setting is taken to the ends of its range, and named if it's past them" {
  at = each(0..ranges.size)
  (setting, lowest, highest) = ranges[at]
  var values = lowest_values()
  for value in [
    Int.min_value(),
    lowest - 1,
    lowest,
    highest,
    highest.saturating_add(1),
    Int.max_value(),
  ] {
    values[at] = value
    if lowest <= value <= highest {
      expect table_with(values) succeeds
    } else {
      expect table_with(values) fails bad and bad == setting
    }
  }
}

test "of two bad settings, the first is named" {
  first = each(0..ranges.size)
  for second in first + 1..ranges.size {
    var values = lowest_values()
    values[first] -= 1
    values[second] -= 1
    expect table_with(values) fails bad and bad == ranges[first].0
  }
}

test "with no limit, one viewer can open every pair" {
  most = Int.max_value()
  rules = ChatRules { ..stream_rules, callout_rest_ms: most, suggestions_per_viewer: most }
  var (game, _) = numbered_table(six_small, rules)
  for a in 1..=6 {
    for b in 1..a { game.suggest_pair(1, a, b, 0) }
  }

  expect game.suggestions().size == 15
}

test "the longest rest is counted exactly" {
  most = Int.max_value()
  var game = upright_table(six_small, ChatRules {
    ..stream_rules,
    highest_callout: 1,
    callout_rest_ms: most,
  })

  expect game.show_callouts(game.sprite(0).body, -1).size == 1
  expect game.show_callouts(game.sprite(1).body, -1) == []
  expect game.suggest_piece(1, 1, most - 2) succeeds
  expect game.suggest_piece(2, 1, most - 1) fails :stale_callout
  game.withdraw(1)
  expect game.show_callouts(game.sprite(1).body, most - 2) == []
  expect game.show_callouts(game.sprite(1).body, most - 1).size == 1
}

test "a table gives back the settings that it was made with" (chat_rules: ValidRules) {
  game = upright_table(six_small, chat_rules)
  expect game.puzzle() == six_small and game.chat_rules() == chat_rules
}
