// Saves that earlier versions wrote. Games have kept ones like these, so never change their bytes.

import codec
import ../jigsaw { Sprite, Table }
import ../src/chat { Called, ChatRules, Suggestion }
import ../src/geometry { Rect, Turn }
import ../src/puzzle { Piece }
import ./helpers { everywhere, look_at, six_small, stream_rules }

// This was saved at 5,000, while she held piece 5 over piece 4. The last frame was at 4,500.
const first_version: List<Text> = [
  "4a4947534156450ae800000000000000712e2c2b833114d93de05b19881383ae0155b193f2a502313863a700",
  "8230433143828badf8b2186418aac02593038230433143828badf8b2392b01183cc01a1e028230433143828b",
  "adf8b21a7011011837c0d24d048230433143828badf8b219d60119e001c07e92058230433143828badf8b219",
  "c20119e501c07e92861543cb668f90af99bbb6e0b7181e140302040546000002030405832f271d49d8f48357",
  "1a802883290305193075a204ba76257fc0902aa71fffffffffffffffff824006939c0202824006939c010424",
  "07e0824006939c050319a00fa50240066cd30419941102e005e00119941103e0",
]

fn sprite(piece: Piece, cluster: Piece, left: Int, top: Int, turn: Turn) -> Sprite {
  (width, height) = if turn is :upright | :half { (30, 20) } else { (20, 30) }
  Sprite {
    piece,
    body: Rect { left, top, right: left + width, bottom: top + height },
    turn,
    cluster,
  }
}

test "a save from the first version still opens" {
  save = codec.from_hex(first_version.join("")) else panic("it's in hex")
  var game = Table.resume(save, 0)
  expect game.puzzle() == six_small
  expect game.chat_rules() == ChatRules { ..stream_rules, highest_callout: 5 }
  expect game.pieces_in_view(everywhere) == [
    sprite(0, 0, 81, 170, :quarter),
    sprite(1, 0, 81, 200, :quarter),
    sprite(3, 3, -329, 21, :half),
    sprite(2, 2, 70_000, -34, :three_quarters),
    sprite(4, 4, 500, 500, :upright),
    sprite(5, 5, 510, 505, :upright),
  ]

  for at, piece in [4, 2, 5, 1, 3] { expect game.called_piece(at + 1) == piece }
  expect game.suggestions() == [
    Suggestion {
      viewer: u64.max_value(),
      first: Called { callout: 4, piece: 1 },
      second: Called { callout: 2, piece: 2 },
      made_at: -5005,
    },
    Suggestion { viewer: 7, first: Called { callout: 3, piece: 5 }, second: none, made_at: -1000 },
  ]

  // Number 1 had rested for 500 ms, and number 2 was on the screen.
  expect game.suggest_piece(1, 1, 29_499) succeeds
  expect game.suggest_piece(2, 1, 29_500) fails :stale_callout
  expect game.suggest_piece(2, 2, Int.max_value()) succeeds
}

// This was saved at 32,000. The numbers 4 to 6 had been retired, and then the highest became 5.
const with_retired_numbers: List<Text> = [
  "4a4947534156450ae9000000000000004f0cbb55833114d93de05b19007d83ae0155b193f2a602313863a700",
  "8230433143828badf8b2382b382bc07e92038230433143828badf8b2382b1844c07e92018230433143828bad",
  "f8b2381d382bc07e92058230433143828badf8b2383b1844c07e92028230433143828badf8b22f382bc07e92",
  "048230433143828badf8b20e1844c07e92861543cb668f90af99bbb6e0b7181e140302040546000102030405",
  "832f271d49d8f483571a802883290305193075a104ba76257fc0902aa707e0824006939c0405198813a60340",
  "063e3f6cd30400e0010019d007020019b80b030119a00f04011988130501191879",
]

test "a save with retired numbers still opens" {
  save = codec.from_hex(with_retired_numbers.join("")) else panic("it's in hex")
  var game = Table.resume(save, 32_000)
  expect game.chat_rules() == ChatRules { ..stream_rules, highest_callout: 5 }
  for at, piece in [4, 1, 2] { expect game.called_piece(at + 1) == piece }
  for callout in 4..=6 { expect game.called_piece(callout) is none }
  expect game.suggestions().map(open => open.first) == [Called { callout: 5, piece: 4 }]

  // Number 4 left the screen at 4,000, and number 5 is in that suggestion.
  expect look_at(edit game, 0, 33_999) == [2]
  expect look_at(edit game, 1, 34_000) == [4]
  expect look_at(edit game, 5, 90_000) == [3]
}
