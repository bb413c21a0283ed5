import ./geometry { Point, Pose }
import ./puzzle { Puzzle }

const pause = Break { saved_at: 1000, resumed_at: 0 }

// There are four pieces in a row, and 0 and 1 are joined.
fn row_of_four() -> Clusters {
  puzzle = Puzzle { columns: 4, rows: 1, piece_width: 1, piece_height: 1, tab: 0, snap_distance: 0 }
  var clusters = Clusters.new(puzzle, Pose { origin: Point { x: 0, y: 0 }, turn: :upright })
  clusters.join(Seam { piece: 0, neighbor: 1 })
  clusters
}

// Takes each callout with its piece.
fn naming(first: (Callout, Piece), second: (Callout, Piece)? = none) -> Suggestion {
  Suggestion {
    viewer: 7,
    first: Called { callout: first.0, piece: first.1 },
    second: second.map(((callout, piece)) => Called { callout, piece }),
    made_at: 950,
  }
}

// Pieces 0, 1 and 2 have the callouts 1, 2 and 3.
fn saved_chat() -> SavedChat {
  SavedChat {
    rules: ChatRules { highest_callout: 3, callout_rest_ms: 500, suggestions_per_viewer: 3 },
    slots: [Slot { piece: 0, hidden_since: 900 }, Slot { piece: 1 }, Slot { piece: 2 }],
    suggestions: [naming((3, 2)), naming((1, 0), (3, 2))],
  }
}

test "a chat resumes with only its times moved" {
  var expected = saved_chat()
  expected.slots[0].hidden_since = -100
  for edit open in expected.suggestions { open.made_at = -50 }
  expect Chat.resume(saved_chat(), row_of_four(), pause)?.save() == expected
}

test "a retired number is resumed with its rest and its suggestions" {
  var chat = Chat.resume(saved_chat(), row_of_four(), pause) else panic("it's a good save")
  chat.set_rules(ChatRules { ..chat.rules(), highest_callout: 1 })
  saved = chat.save()
  expect saved.slots.map(slot => slot.is_retired) == [false, true, true]
  expect Chat.resume(saved, row_of_four(), Break { saved_at: 0, resumed_at: 0 })?.save() == saved
}

test "a retired number may be too high or share its piece, but the piece has to be known" {
  var saved = saved_chat()
  piece: Piece = each(2, 3, 4)
  saved.slots.push(Slot { piece, is_retired: true })
  expect (Chat.resume(saved, row_of_four(), pause) is none) == (piece == 4)
}

test "even a retired number is refused if no table could have had it" {
  var saved = saved_chat()
  saved.slots.grow_to(1_000_000, Slot { piece: 3, is_retired: true })
  expect Chat.resume(saved, row_of_four(), pause) is not none
  saved.slots.push(Slot { piece: 3, is_retired: true })
  expect Chat.resume(saved, row_of_four(), pause) is none
}

test "a callout is refused if it's too high, or its piece is unknown or has another" {
  var saved = SavedChat { ..saved_chat(), suggestions: [] }
  saved.slots.push(Slot { piece: 3 })
  expect Chat.resume(saved, row_of_four(), pause) is none

  _ = saved.slots.pop()
  saved.slots[0].piece = each(1, 4, 999_999)
  expect Chat.resume(saved, row_of_four(), pause) is none
}

test "a suggestion is refused if a callout isn't its piece's, or a join has settled it" {
  var saved = saved_chat()
  saved.suggestions.push(
    each(
      naming((3, 3)),
      naming((4, 3)),
      naming((3, 4)),
      naming((1, 0), (3, 3)),
      naming((1, 0), (3, 4)),
      naming((1, 0)),
      naming((1, 0), (2, 1)),
      naming((3, 2), (3, 2)),
    )
  )

  expect Chat.resume(saved, row_of_four(), pause) is none
}
