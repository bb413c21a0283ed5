import ../jigsaw { Table }
import ../src/chat { ChatRules }
import ./helpers {
  carry, look_at, nine_small, numbered_table, put, rules, six_small, stream_rules, upright_table,
}

fn viewers(game: Table) -> List<u64> { game.suggestions().map(open => open.viewer) }

test "a suggestion holds both of its callouts until it ends" {
  var game = upright_table(nine_small, ChatRules { ..rules, highest_callout: 2 })
  expect look_at(edit game, 0, 0) == [1] and look_at(edit game, 8, 10) == [2]
  game.suggest_pair(7, 1, 2, 20)
  expect look_at(edit game, 4, 30) == [] and look_at(edit game, 4, 1_000_000) == []
  expect game.called_piece(1) == 0 and game.called_piece(2) == 8

  match each("dismiss", "withdraw", "expire") {
    "dismiss" => game.dismiss(0, 8)
    "withdraw" => game.withdraw(7)
    else => game.expire(21)
  }

  expect look_at(edit game, 4, 1_000_001) == [1] and game.called_piece(1) == 4
}

test "each way of ending suggestions leaves the others open" {
  var (game, _) = numbered_table()
  game.suggest_pair(1, 1, 2, 10)
  game.suggest_pair(2, 2, 1, 20)
  game.suggest_pair(3, 1, 3, 30)
  game.suggest_piece(4, 1, 40)
  game.suggest_piece(5, 2, 50)

  pair = game.suggestions()[0]
  game.dismiss(pair.first.piece, pair.second?.piece)
  expect viewers(game) == [3, 4, 5]
  game.expire(40)
  expect viewers(game) == [4, 5]
  game.withdraw(5)
  expect viewers(game) == [4]
}

test "dismissing goes by just the piece or the pair, and takes any numbers" {
  var (game, callout) = numbered_table(six_small, stream_rules)
  game.suggest_piece(1, callout[4], 0)
  game.suggest_piece(2, callout[4], 0)
  game.suggest_pair(3, callout[4], callout[3], 0)

  unknown = each(Int.min_value(), -1, 6, Int.max_value())
  game.dismiss(unknown)
  game.dismiss(4, unknown)
  game.dismiss(unknown, 4)
  game.dismiss(3)
  game.dismiss(4, 4)
  expect viewers(game) == [1, 2, 3]
  game.dismiss(4)
  expect viewers(game) == [3]
  game.dismiss(3, 4)
  expect viewers(game) == []
}

test "nonsense from chat is refused" {
  var (game, _) = numbered_table()
  unknown = each(Int.min_value(), 0, 10, Int.max_value())
  expect game.suggest_piece(1, unknown, 0) fails :unknown_callout
  expect game.suggest_pair(1, unknown, 1, 0) fails :unknown_callout
  expect game.suggest_pair(1, 1, unknown, 0) fails :unknown_callout
  expect game.suggest_pair(1, 1, 1, 0) fails :same_piece
  expect viewers(game) == []
}

test "it's too late to suggest what she has done, but not what she's doing" {
  var (game, callout) = numbered_table()
  put(edit game, 0, 500, 500)
  put(edit game, 1, 530, 500)
  carry(edit game, 2, 900, 900)
  expect game.suggest_piece(1, callout[0], 0) fails :already_joined
  expect game.suggest_pair(1, callout[0], callout[1], 0) fails :already_joined
  expect game.suggest_piece(1, callout[2], 0) succeeds
  expect game.suggest_pair(1, callout[2], callout[1], 0) succeeds
}

test "a viewer can't repeat a suggestion, or shout every number" {
  var (game, _) = numbered_table()
  game.suggest_pair(1, 1, 2, 0)
  expect game.suggest_pair(1, 2, 1, 0) fails :repeated
  game.suggest_piece(1, 1, 0)
  expect game.suggest_piece(1, 1, 0) fails :repeated
  game.suggest_piece(1, 2, 0)
  expect game.suggest_piece(1, 3, 0) fails :too_many
  expect game.suggest_piece(2, 3, 0) succeeds
}
