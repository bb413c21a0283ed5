// A resumed table carries on just where she was.

import random
import ../jigsaw { Table }
import ../src/chat { ChatRules }
import ../src/geometry { Point, Rect }
import ../src/puzzle { Puzzle }
import ./helpers {
  ann, bob, carry, corner_of, cy, everywhere, join_the_first_two, look_at, numbered_table, put,
  six_large, stream_rules, table_with_two_hidden_numbers, upright_table,
}

fn viewers_and_times(game: Table) -> List<(u64, Int)> {
  game.suggestions().map(open => (open.viewer, open.made_at))
}

test "every piece, label and setting is resumed as it was" {
  var (game, _) = numbered_table(six_large, stream_rules)
  expect join_the_first_two(edit game) == [none]
  carry(edit game, 0, 0, 0)
  game.turn(1)
  _ = game.drop()
  put(edit game, 5, -40, 20)

  var resumed = Table.resume(game.save(5000), 5000)
  view = each(everywhere, Rect { left: -45, top: 0, right: -44, bottom: 200 }, game.sprite(3).body)
  expect resumed.pieces_in_view(view) == game.pieces_in_view(view)
  expect resumed.cluster_count() == 5

  pointer = Point { x: -10, y: 30 }
  expect resumed.sprite(0).body.has(pointer) and resumed.piece_at(pointer) == 5
  expect resumed.show_callouts(view, 5000) == game.show_callouts(view, 5000)
  expect resumed.puzzle() == six_large and resumed.chat_rules() == stream_rules
}

test "a piece that she held over its place is resumed there, on top and still loose" {
  var (game, callouts) = numbered_table(six_large, stream_rules)
  put(edit game, 0, 0, 0)
  game.suggest_piece(ann, callouts[1], 0)
  carry(edit game, 1, 60, 0)
  var resumed = Table.resume(game.save(0), 0)
  expect game.held_piece() == 1
  expect game.drop().map(join => join.viewer) == [ann]

  expect resumed.held_piece() is none
  expect resumed.drop() fails :hand_is_empty
  expect resumed.cluster_count() == 6
  expect resumed.pieces_in_view(everywhere).last()?.piece == 1
  expect corner_of(resumed, 1) == Point { x: 60, y: 0 }
  expect viewers_and_times(resumed) == [(ann, 0)]

  resumed.lift(1, Point { x: 60, y: 0 })
  expect resumed.drop().map(join => join.viewer) == [ann]
}

// Returns a save with two suggestions, and each piece's callout.
fn save_after_an_hour() -> (List<u8>, List<Int>) {
  var (game, callouts) = numbered_table(six_large, stream_rules)
  game.suggest_pair(ann, callouts[0], callouts[1], 3_500_000)
  game.suggest_piece(bob, callouts[4], 3_590_000)
  (game.save(3_600_000), callouts)
}

test "saved suggestions are as old as they were, and come before later ones" {
  (save, callouts) = save_after_an_hour()
  var game = Table.resume(save, 2000)
  expect viewers_and_times(game) == [(ann, -98_000), (bob, -8000)]
  expect game.suggest_pair(ann, callouts[1], callouts[0], 2000) fails :repeated

  game.suggest_pair(cy, callouts[0], callouts[1], 2000)
  (made_before, left, winner) = each((-98_000, 3, ann), (-97_999, 2, cy))
  game.expire(made_before)
  expect game.suggestions().size == left
  expect join_the_first_two(edit game) == [winner]
}

test "a rest has as long left as it had" {
  var game = table_with_two_hidden_numbers()
  game.suggest_piece(ann, 1, 2000)

  game = Table.resume(game.save(11_000), 0)
  expect game.suggest_piece(bob, 1, 18_999) succeeds
  expect game.suggest_piece(cy, 1, 19_000) fails :stale_callout
  expect look_at(edit game, 5, 19_999) == []
  expect look_at(edit game, 5, 20_000) == [2]
  expect game.called_piece(1) == 0
}

test "a time stops at the end of the clock's range" {
  var (game, callouts) = numbered_table(six_large, stream_rules)
  game.suggest_piece(ann, callouts[0], -5)
  game.suggest_piece(u64.max_value(), callouts[1], 5)

  (least, most) = (Int.min_value(), Int.max_value())
  (saved_at, resumed_at, first, second) =
    each((0, most, most - 5, most), (0, least, least, least + 5), (least, most, most, most))
  expect viewers_and_times(Table.resume(game.save(saved_at), resumed_at))
    == [(ann, first), (u64.max_value(), second)]
}

test "so does a rest's start, so a number that had rested may rest again" {
  var game = upright_table(six_large, ChatRules { ..stream_rules, highest_callout: 1 })
  expect look_at(edit game, 0, 0) == [1]
  expect look_at(edit game, 1, 0) == []
  game = Table.resume(game.save(90_000), Int.min_value())
  expect game.suggest_piece(ann, 1, Int.min_value() + 29_999) succeeds
  expect game.suggest_piece(bob, 1, Int.min_value() + 30_000) fails :stale_callout
}

test "a suggestion is resumed even if it was stamped long after its number was hidden" {
  var game = upright_table(six_large, ChatRules { ..stream_rules, highest_callout: 1 })
  expect look_at(edit game, 0, 0) == [1]
  game.suggest_piece(ann, 1, 500_000)
  expect look_at(edit game, 1, 1000) == []
  expect Table.resume(game.save(1000), 1000).suggestions() == game.suggestions()
}

test "other bytes aren't a save, and one that's cut, added to or changed is refused" {
  (save, _) = save_after_an_hour()
  expect Table.resume(each("", "hello, chat"), 0) fails :not_a_save
  expect Table.resume(save[..save.size - 1], 0) fails :damaged
  expect Table.resume(save + [0], 0) fails :damaged
  for at in 0..save.size {
    expect Table.resume(save[..at], 0) fails
    var changed = copy save
    for flipped in 1..256 {
      changed[at] = save[at] ^ u8(flipped)
      expect Table.resume(changed, 0) fails
    }
  }

  expect Table.resume(save, 0) succeeds
}

test "10,000 pieces make the same joins if the table is saved and resumed after every 500" {
  var plain = upright_table(Puzzle { ..six_large, columns: 100, rows: 100 }, stream_rules)
  var game = copy plain, rng = random.new(7), joins = 0
  var pieces = List.filled_by(10_000, piece => piece)
  rng.shuffle(edit pieces)
  for at, piece in pieces {
    (x, y) = (piece % 100 * 60, piece / 100 * 50)
    made = put(edit game, piece, x, y)
    expect made == put(edit plain, piece, x, y)
    joins += made.size
    if at % 500 == 499 { game = Table.resume(game.save(at), 0) }
  }

  expect joins == 9999
  expect Table.resume(game.save(0), 0).cluster_count() == 1
}
