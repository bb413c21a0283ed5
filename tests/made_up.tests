// Bytes that are made up to pass for a save, checksum and all, give a sound table or none.

import ../jigsaw { Sprite, Table }
import ../src/callouts { Slot }
import ../src/chat { Called, ChatRules }
import ../src/envelope
import ../src/geometry { Point, table_reach }
import ../src/saves
import ./helpers { everywhere, expect_each_piece_once, nine_small, numbered_table, put, rules }

// Returns the body of a save that has two joined clusters, and each kind of callout and suggestion.
fn real_body() -> List<u8> {
  var (game, callouts) = numbered_table(nine_small, ChatRules { ..rules, highest_callout: 9 })
  for piece in [0, 1, 4] { put(edit game, piece, piece % 3 * 30, piece / 3 * 20) }
  for piece in [6, 7] { put(edit game, piece, piece % 3 * 30, table_reach) }
  game.suggest_pair(1, callouts[1], callouts[2], 5)
  game.suggest_piece(2, callouts[8], 6)
  _ = game.show_callouts(everywhere, 7)
  copy envelope.open(game.save(8))
}

fn cluster_of(game: Table, piece: Int) -> List<Sprite> {
  game.pieces_in_view(everywhere).filter(sprite => sprite.cluster == game.sprite(piece).cluster)
}

fn is_connected(pieces: [Int], columns: Int) -> Bool {
  var reached: List<Int> = [pieces[0]]
  for _ in pieces {
    reached = pieces.filter(a => {
      reached.any(b => (a % columns - b % columns).abs() + (a / columns - b / columns).abs() <= 1)
    })
  }

  reached == pieces
}

// Tries the point of the table that's nearest to each piece.
fn lift_any(edit game: Table, cluster: [Sprite]) -> Bool {
  for Sprite { piece, body, .. } in cluster {
    (x, y) = (body.left.clamp(-table_reach, table_reach), body.top.clamp(-table_reach, table_reach))
    game.lift(piece, Point { x, y }) catch _ { continue }
    return true
  }

  false
}

fn check_soundness(take game: Table) {
  count = game.puzzle().columns * game.puzzle().rows
  expect_each_piece_once(game, game.puzzle())

  slots = saves.decode(game.save(0)).chat.slots
  for open in game.suggestions() {
    second = open.second else open.first
    for Called { callout, piece } in [open.first, second] {
      Slot { piece: last, is_retired, .. } = slots[callout - 1]
      expect last == piece and game.called_piece(callout) == if is_retired { none } else { piece }
    }

    others = cluster_of(game, open.first.piece).map(sprite => sprite.piece)
    expect if open.second is none { others.size == 1 } else { not others.has(second.piece) }
  }

  called =
    List.filled_by(count + 1, callout => game.called_piece(callout)).filter_map(piece => piece)
  expect Set.of(called).size == called.size and called.size <= game.chat_rules().highest_callout

  for piece in 0..count {
    cluster = cluster_of(game, piece)
    expect is_connected(cluster.map(sprite => Int(sprite.piece)), game.puzzle().columns)
    expect lift_any(edit game, cluster)
    _ = game.drop()
  }

  _ = game.show_callouts(everywhere, 0)
  expect Table.resume(game.save(0), 0) succeeds
}

// Returns whether it was resumed.
fn try_body(body: [u8], now: Int) -> Bool {
  check_soundness(Table.resume(envelope.seal(body), now) catch :damaged { return false })
  true
}

test "a save with one byte changed, and a checksum to match, gives a sound table or none" {
  set_time_limit(120s)
  body = real_body()
  var resumed = 0
  for at in 0..body.size {
    var changed = copy body
    for flipped in 1..256 {
      changed[at] = body[at] ^ u8(flipped)
      if try_body(changed, 0) { resumed += 1 }
    }
  }

  expect resumed >= 1000
}

test "so does one with any runs of bytes replaced" (edits: List<(u16, u8, List<u8>)>, now: Int) {
  var body = real_body()
  for (place, length, run) in edits {
    start = place % (body.size + 1)
    body = body[..start] + run + body[min(start + length % 8, body.size)..]
    _ = try_body(body, now)
  }
}
