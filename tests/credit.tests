import ../jigsaw { Table }
import ./helpers { ann, bob, carry, numbered_table, put, six_small, stream_rules }

// Puts a piece in its place in a picture at (500, 500), and returns each join's credit.
fn place(edit game: Table, piece: Int) -> ignorable List<u64?> {
  put(edit game, piece, 500 + piece % 3 * 30, 500 + piece / 3 * 20).map(join => join.viewer)
}

test "the first viewer to arrive gets the credit, whatever the times say" {
  var (game, callout) = numbered_table()
  game.suggest_pair(1, callout[0], callout[4], 5)
  game.suggest_pair(2, callout[1], callout[0], 5)
  game.suggest_pair(3, callout[0], callout[1], each(0, 5))
  game.suggest_piece(4, callout[1], 5)
  place(edit game, 0)
  expect place(edit game, 1) == [2]
  expect game.suggestions().map(open => open.viewer) == [1]
}

test "a wrong pair earns nothing, and ends when its pieces are in one cluster" {
  var (game, callout) = numbered_table()
  game.suggest_pair(1, callout[0], callout[2], 0)
  place(edit game, 0)
  expect place(edit game, 1) == [none] and place(edit game, 2) == [none]
  expect game.suggestions() == []
}

test "a piece that's suggested alone earns its first join only, whichever side she moves" {
  var (game, callout) = numbered_table()
  game.suggest_piece(1, callout[each(3, 4)], 0)
  place(edit game, 3)
  place(edit game, 5)
  expect place(edit game, 4) == [1, none]
}

test "one drop credits each of its joins separately" {
  var (game, callout) = numbered_table()
  game.suggest_pair(1, callout[4], callout[5], 0)
  game.suggest_pair(2, callout[4], callout[3], 0)
  place(edit game, 3)
  place(edit game, 5)
  expect place(edit game, 4) == [2, 1]
}

test "a pair waits while its pieces join others, and counts on any seam of the join" {
  var (game, callout) = numbered_table()
  game.suggest_pair(1, callout[3], callout[4], 0)
  game.suggest_pair(2, callout[1], callout[4], 0)
  for piece in [0, 1, 3] { expect place(edit game, piece).all(viewer => viewer is none) }
  expect place(edit game, 4) == [1] and game.suggestions() == []
}

test "a suggestion that has ended earns nothing" {
  var (game, callout) = numbered_table()
  game.suggest_pair(1, callout[0], callout[1], 0)
  game.suggest_pair(2, callout[0], callout[1], 0)
  game.withdraw(1)
  place(edit game, 0)
  expect place(edit game, 1) == [2]
}

test "the first viewer gets the credit, even if she had already lifted the piece" {
  var (game, callout) = numbered_table(six_small, stream_rules)
  place(edit game, 0)
  carry(edit game, 1, 530, 500)
  expect game.suggest_piece(ann, callout[1], 0) succeeds
  expect game.suggest_pair(bob, callout[1], callout[0], 0) succeeds
  expect game.drop().map(join => join.viewer) == [ann]
  expect game.suggestions() == []
}
