import ./chat { ChatRules }
import ./geometry { Point, Pose }
import ./puzzle { Puzzle }

test "one drop runs through a whole picture whose pieces are all in place" {
  puzzle = Puzzle {
    columns: 40,
    rows: 25,
    piece_width: 9,
    piece_height: 9,
    tab: 0,
    snap_distance: 0,
  }

  var clusters = Clusters.new(puzzle, Pose { origin: Point { x: 0, y: 0 }, turn: :half })
  rules = ChatRules { highest_callout: 1, callout_rest_ms: 0, suggestions_per_viewer: 0 }
  var chat = Chat.new(1000, rules)
  expect snap(edit clusters, edit chat, each(0, 517, 999)).size == 999 and clusters.count() == 1
}
