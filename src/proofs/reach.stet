// Why no move leaves a cluster where the pointer can't reach it.

import ../clusters { Clusters }
import ../geometry { whole_table }
import ../layout { Place }
import ../puzzle { Piece }

// A cluster stays in reach if one of its pieces lies as it did, since they all do then.
proof fn kept_by_staying(before: Clusters, after: Clusters, piece: Piece) {
  require before.is_in_reach(piece), after.keeps_joins_of(before), after.lies_as_in(before, piece)

  claim after.is_in_reach(piece)
}

// Only the cluster of `moved` has changed, and that's in reach.
pub proof fn kept_by_a_move(before: Clusters, after: Clusters, moved: Piece) {
  require before.are_all_in_reach(), after.keeps_joins_of(before)
  require after.disturbs_only(moved, before), after.is_in_reach(moved)

  claim after.are_all_in_reach()

  prove every piece in 0..after.puzzle.piece_count() { after.is_in_reach(piece) } by {
    if not after.are_joined(piece, moved) { kept_by_staying(before, after, piece) }
  }
}

pub proof fn kept_by_a_drop(before: Clusters, after: Clusters, dropped: Piece) {
  require before.are_all_in_reach(), after.keeps_joins_of(before)
  require after.disturbs_only(dropped, before), after.is_anchored(dropped, before)

  claim after.are_all_in_reach()

  prove every anchor in 0..after.puzzle.piece_count() {
    if after.are_joined(anchor, dropped) and after.lies_as_in(before, anchor) {
      after.is_in_reach(dropped)
    }
  } by {
    kept_by_staying(before, after, anchor)
  }
}

pub proof fn kept_by_gathering(before: Clusters, after: Clusters, places: [Place]) {
  require before.are_all_in_reach(), after.keeps_joins_of(before)
  require layout.is_gathered(before, after, places), every place in places { place.is_on_table() }

  claim after.are_all_in_reach()

  prove every place in places { after.outline(place.piece).overlaps(whole_table) }

  prove every piece in 0..after.puzzle.piece_count() { after.is_in_reach(piece) } by {
    if every place in places { not after.are_joined(place.piece, piece) } {
      kept_by_staying(before, after, piece)
    }
  }
}
