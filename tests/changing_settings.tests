// `Table.set_chat_rules` changes the chat's settings in the middle of a puzzle.

import ../jigsaw { Table }
import ../src/chat { Called, ChatRules }
import ../src/settings { BadSetting }
import ./helpers {
  ann, bob, carry, everywhere, join_the_first_two, look_at, numbered_table, put, six_large,
  stream_rules, table_with_two_hidden_numbers, upright_table,
}

fn rules_of(
  highest_callout: Int,
  callout_rest_ms: Int = 30_000,
  suggestions_per_viewer: Int = 3,
) -> ChatRules {
  ChatRules { highest_callout, callout_rest_ms, suggestions_per_viewer }
}

// Each piece in turn gets the next number, a second after the one before.
fn table_with_six_numbers() -> Table {
  var game = upright_table(six_large, stream_rules)
  for piece in 0..6 {
    expect look_at(edit game, piece, 1000 * piece) == [piece + 1]
  }

  game
}

test "a higher highest callout adds numbers for the next frame" {
  var game = table_with_two_hidden_numbers()
  game.set_chat_rules(rules_of(3))
  expect game.chat_rules() == rules_of(3)
  expect look_at(edit game, 5, 1000) == [3]
  expect game.called_piece(1) == 0 and game.called_piece(2) == 1
}

test "a lower one retires the numbers above it, and is saved" {
  var game = table_with_six_numbers()
  game.set_chat_rules(rules_of(4))
  if each(false, true) { game = Table.resume(game.save(5000), 5000) }

  expect game.chat_rules() == rules_of(4)
  for piece in 0..4 { expect game.called_piece(piece + 1) == piece }
  expect game.suggest_piece(ann, 5, 5000) fails :unknown_callout
  expect look_at(edit game, 5, 30_999) == []
  expect look_at(edit game, 5, 31_000) == [1]
  expect game.suggest_piece(ann, 2, 32_000) fails :stale_callout
}

test "a rest that has begun is measured by a shorter length" {
  var game = table_with_two_hidden_numbers()
  game.set_chat_rules(rules_of(2, 5000))
  expect look_at(edit game, 5, 4999) == []
  expect look_at(edit game, 5, 5000) == [1]
  expect game.suggest_piece(ann, 2, 5999) succeeds
  expect game.suggest_piece(bob, 2, 6000) fails :stale_callout
}

test "or by a longer one" {
  var game = table_with_two_hidden_numbers()
  game.set_chat_rules(rules_of(2, 60_000))
  expect game.suggest_piece(ann, 2, 59_000) succeeds
  expect look_at(edit game, 5, 59_999) == []
  expect look_at(edit game, 5, 60_000) == [1]
}

test "a viewer who is over a new limit keeps their suggestions, and waits until they're below it" {
  var (game, callouts) = numbered_table(six_large, stream_rules)
  for piece in [0, 2, 4] { game.suggest_piece(ann, callouts[piece], 0) }
  game.set_chat_rules(rules_of(999, 30_000, 1))
  expect game.suggestions().map(open => Int(open.first.piece)) == [0, 2, 4]
  expect game.suggest_piece(ann, callouts[5], 0) fails :too_many
  expect game.suggest_piece(bob, callouts[5], 0) succeeds
  expect game.suggest_piece(bob, callouts[3], 0) fails :too_many

  expect join_the_first_two(edit game) == [ann]
  game.dismiss(2)
  expect game.suggest_piece(ann, callouts[5], 0) fails :too_many
  game.dismiss(4)
  expect game.suggest_piece(ann, callouts[5], 0) succeeds
}

test "the first setting that's out of range is named, and nothing changes" {
  var (game, _) = numbered_table(six_large, stream_rules)
  labels = game.show_callouts(everywhere, 0)
  for (bad, setting) in [
    (rules_of(0, -1, -1), BadSetting.highest_callout),
    (rules_of(1_000_001, 0, 0), BadSetting.highest_callout),
    (rules_of(4, -1, -1), BadSetting.callout_rest_ms),
    (rules_of(4, 0, -1), BadSetting.suggestions_per_viewer),
  ] {
    expect game.set_chat_rules(bad) fails named and named == setting
    expect game.chat_rules() == stream_rules
    expect labels.size == 6 and game.show_callouts(everywhere, 0) == labels
  }

  expect game.set_chat_rules(rules_of(1_000_000, Int.max_value(), Int.max_value())) succeeds
}

test "a change in the middle of a drag leaves her hand and the pieces alone" {
  var (game, callouts) = numbered_table(six_large, stream_rules)
  put(edit game, 0, 0, 0)
  game.suggest_piece(ann, callouts[1], 0)
  carry(edit game, 1, 60, 0)
  view = each(everywhere, game.sprite(1).body)
  before = game.pieces_in_view(view)

  game.set_chat_rules(rules_of(99, 10_000, 5))
  expect game.held_piece() == 1 and game.cluster_count() == 6
  expect game.pieces_in_view(view) == before
  expect game.drop().map(join => join.viewer) == [ann]
}

test "a suggestion whose number is retired stays open, and still earns its join" {
  var game = table_with_six_numbers()
  game.suggest_pair(ann, 1, 2, 5000)
  open = game.suggestions()
  game.set_chat_rules(rules_of(1))
  if each(false, true) { game = Table.resume(game.save(5000), 5000) }

  expect game.suggestions() == open and game.called_piece(2) is none
  expect game.suggest_pair(bob, 1, 2, 5000) fails :unknown_callout
  expect join_the_first_two(edit game) == [ann]
}

test "a suggested number that's retired and added again goes to no other piece until that ends" {
  var game = table_with_six_numbers()
  game.suggest_piece(ann, 5, 5000)
  game.set_chat_rules(rules_of(4))
  expect look_at(edit game, 4, 31_000) == [1]
  expect game.suggest_piece(ann, 1, 31_000) fails :repeated
  if each(false, true) { game = Table.resume(game.save(31_000), 31_000) }

  game.set_chat_rules(rules_of(999))
  expect look_at(edit game, 0, 90_000) == [6]
  expect game.suggest_piece(bob, 5, 90_000) fails :unknown_callout

  if each(false, true) {
    expect look_at(edit game, 5, 90_000) == [7]
  } else {
    game.withdraw(ann)
    expect look_at(edit game, 5, 90_000) == [5]
  }
}

test "a late viewer's number doesn't mean another piece because the highest went down and up" {
  var game = table_with_six_numbers()
  game.set_chat_rules(rules_of(4))
  game.set_chat_rules(rules_of(5))
  if each(false, true) { game = Table.resume(game.save(5000), 5000) }

  // Number 5 left the screen at 5,000. Number 1 has rested by now, but it's in a suggestion.
  for callout in 1..=4 { game.suggest_piece(u64(callout), callout, 5000) }
  expect look_at(edit game, 5, 34_999) == []
  expect look_at(edit game, 5, 35_000) == [5]
}

test "if the highest is put back at once, the pieces on the screen get their numbers back" {
  var (game, _) = numbered_table(six_large, stream_rules)
  labels = game.show_callouts(everywhere, 0)
  game.set_chat_rules(rules_of(1))
  expect game.show_callouts(everywhere, 16).size == 1
  game.set_chat_rules(stream_rules)
  expect game.show_callouts(everywhere, 32) == labels
}

test "the last piece of two retired numbers gets the lower one back" {
  var game = upright_table(six_large, rules_of(3))
  for piece in 0..3 { expect look_at(edit game, piece, 0) == [piece + 1] }
  game.suggest_piece(ann, 3, 0)
  expect look_at(edit game, 0, 1000) == [1]
  game.set_chat_rules(rules_of(2))
  expect look_at(edit game, 2, 30_000) == [2]

  game.set_chat_rules(rules_of(1))
  game.set_chat_rules(rules_of(3))
  expect look_at(edit game, 2, 30_000) == [2]
  expect game.called_piece(3) is none
  expect game.suggestions().map(open => open.first) == [Called { callout: 3, piece: 2 }]
}
