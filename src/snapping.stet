// Decides which joins a drop makes, and in what order.

part proofs/snapping

import ./chat { Chat, Suggestion, Viewer }
import ./clusters { Clusters, Seam }
import ./puzzle { Piece }

// Two clusters that became one. `piece` was on the dropped side, and `neighbor` is the piece that
// it snapped to.
pub data Join {
  piece: Piece,
  neighbor: Piece,
  // Who suggested it first, if anyone did.
  viewer: Viewer?,
}

// Whether a join is of two true neighbors that were apart and equally turned, and are now joined.
pub spec fn Join.is_true(self, before: Clusters, after: Clusters) -> Bool {
  after.puzzle == before.puzzle
    and before.has(@piece)
    and before.has(@neighbor)
    and before.puzzle.share_a_side(@piece, @neighbor)
    and before.pose(@piece).turn == before.pose(@neighbor).turn
    and not before.are_joined(@piece, @neighbor)
    and after.are_joined(@piece, @neighbor)
}

// Names the cluster that a piece would be in after just these joins.
spec fn cluster_after(before: Clusters, joins: [Join], piece: Piece) -> Int {
  last = joins.last() else return if before.has(piece) { before.leader(piece) } else { piece }
  earlier = joins[..joins.size - 1]
  own = cluster_after(before, earlier, piece)
  if own == cluster_after(before, earlier, last.piece) {
    cluster_after(before, earlier, last.neighbor)
  } else {
    own
  }
}

spec fn are_joined_after(before: Clusters, joins: [Join], a: Piece, b: Piece) -> Bool {
  cluster_after(before, joins, a) == cluster_after(before, joins, b)
}

// Whether a game that replays these joins ends up with the very clusters that the table has.
pub spec fn is_full_report(joins: [Join], before: Clusters, after: Clusters) -> Bool {
  every a in 0..after.puzzle.piece_count() {
    every b in 0..after.puzzle.piece_count() {
      after.are_joined(a, b) == are_joined_after(before, joins, a, b)
    }
  }
}

// Whether each join is of two clusters that the earlier ones had left apart.
pub spec fn repeats_no_join(joins: [Join], before: Clusters) -> Bool {
  every at, join in joins {
    not are_joined_after(before, joins[..at], join.piece, join.neighbor)
  }
}

spec fn Join.names(self, piece: Piece) -> Bool { @piece == piece or @neighbor == piece }

// Whether a suggestion was of this join, which came after the `earlier` ones in its drop. One piece
// stands for its first join, and two true neighbors for the join that brings them together.
spec fn Join.fulfills(self, open: Suggestion, before: Clusters, earlier: [Join]) -> Bool {
  a = open.first.piece
  match open.second?.piece {
    none => @names(a) and before.is_alone(a) and every other in earlier { not other.names(a) }
    some(b) => before.puzzle.share_a_side(a, b)
      and not are_joined_after(before, earlier, a, b)
      and are_joined_after(before, earlier + [self], a, b)
  }
}

// The viewer who suggested it first, if any did.
spec fn Join.rightful_viewer(
  self,
  suggestions: [Suggestion],
  before: Clusters,
  earlier: [Join],
) -> Viewer? {
  at = try suggestions.find_where(open => @fulfills(open, before, earlier))
  suggestions[at].viewer
}

pub spec fn credits_are_right(joins: [Join], suggestions: [Suggestion], before: Clusters) -> Bool {
  every at, join in joins {
    join.viewer == join.rightful_viewer(suggestions, before, joins[..at])
  }
}

pub spec fn still_pending(suggestions: [Suggestion], clusters: Clusters) -> [Suggestion] {
  suggestions.filter(open => open.is_pending(clusters))
}

// Whether the first join, if there is one, was a fit just as she left the pieces.
pub spec fn starts_with_a_fit(joins: [Join], before: Clusters, dropped: Piece) -> Bool {
  first = joins.first() else return true
  before.may_join(first.piece, first.neighbor)
    and before.has(dropped)
    and before.are_joined(first.piece, dropped)
}

// Whether none of the pieces that she dropped, or that a snap has moved, is left with a fit.
pub spec fn leaves_no_fit(before: Clusters, after: Clusters, dropped: Piece) -> Bool {
  every piece in 0..after.puzzle.piece_count() {
    if has_moved(before, after, dropped, piece) { not after.has_a_fit(piece) }
  }
}

spec fn has_moved(before: Clusters, after: Clusters, dropped: Piece, piece: Piece) -> Bool {
  before.has(dropped)
    and before.has(piece)
    and after.has(piece)
    and (before.are_joined(piece, dropped) or after.pose(piece) != before.pose(piece))
}

type Candidate { misfit: Int, seam: Seam }

// Joins the cluster of `dropped` to the neighbor that fits it best, and goes on from where that
// leaves it until none fits. Only pieces that have moved look for a fit, so a drop at one edge of
// the picture neither searches the rest nor joins anything there.
pub fn snap(edit clusters: Clusters, edit chat: Chat, dropped: Piece) -> List<Join> {
  require clusters.has(dropped)
  proved require chat.callouts.piece_count() == clusters.puzzle.piece_count()
  proved require every open in chat.suggestions { open.is_pending(clusters) }

  claim clusters.keeps_joins_of(old clusters)
  claim clusters.keeps_turns_of(old clusters)
  claim every join in result { join.is_true(old clusters, clusters) }
  claim starts_with_a_fit(result, old clusters, dropped)
  claim clusters.is_anchored(dropped, old clusters)
  claim if result.is_empty() { identical(clusters, old clusters) }
  claim is_full_report(result, old clusters, clusters) and repeats_no_join(result, old clusters)
  claim clusters.count() == (old clusters).count() - result.size
  claim leaves_no_fit(old clusters, clusters, dropped)
  claim clusters.disturbs_only(dropped, old clusters)
  claim terminates

  claim identical(chat.callouts, old chat.callouts)
  claim credits_are_right(result, old chat.suggestions, old clusters)
  claim chat.suggestions == still_pending(old chat.suggestions, clusters)

  var joins = List<Join>(), candidates = Heap<Candidate>()
  add_candidates(edit candidates, clusters, clusters.members(dropped))
  while candidates.pop(is_better) is some(Candidate { seam, .. }) {
    invariant clusters.keeps_joins_of(old clusters)

    // The joins so far account for the clusters as they are now.
    invariant is_reported(joins, old clusters, clusters)

    // Each went to the right viewer, and the suggestions that none has settled are still open.
    invariant is_credited(joins, old chat.suggestions, chat.suggestions, old clusters, clusters)

    // This shows that when the candidates run out, no fit is left.
    invariant lists_every_fit(candidates.items(), old clusters, clusters, dropped)
    decreases (clusters.count(), candidates.size)

    // An earlier join may have closed this seam too.
    if clusters.misfit(seam) is none { continue }

    spec step = Step { start: old clusters, joins, clusters, seam }
    spec open = chat.suggestions
    spec waiting = candidates.items()
    leader = clusters.leader(dropped)
    viewer = chat.credit(clusters, seam)
    moved = clusters.join(seam)
    joins.push(Join { piece: seam.piece, neighbor: seam.neighbor, viewer })
    proof step.keeps_report(clusters, viewer)
    proof step.keeps_credit(clusters, viewer, old chat.suggestions, open, chat.suggestions)

    // If it was the dropped side that moved, all the distances so far are out of date.
    if clusters.leader(dropped) != leader { candidates.clear() }
    spec kept = candidates.items()
    add_candidates(edit candidates, clusters, moved)
    proof step.keeps_fits(clusters, dropped, moved, waiting, kept, candidates.items())
  }

  joins
}

fn add_candidates(edit candidates: Heap<Candidate>, clusters: Clusters, pieces: [Piece]) {
  claim adds_fits(old candidates.items(), candidates.items(), clusters, pieces)

  for at, piece in pieces {
    invariant adds_fits(old candidates.items(), candidates.items(), clusters, pieces[..at])

    spec earlier = candidates.items()
    sides = clusters.puzzle.neighbors(piece)
    for tried, side in sides {
      invariant every each in earlier { candidates.items().has(each) }
      invariant every each in candidates.items() { earlier.has(each) or each.seam.piece == piece }
      invariant every done in sides[..tried] {
        if done is some(neighbor) and clusters.may_join(piece, neighbor) {
          lists(candidates.items(), piece, neighbor)
        }
      }

      seam = Seam { piece, neighbor: side else continue }
      misfit = clusters.misfit(seam) else continue
      candidates.push(Candidate { misfit, seam }, is_better)
    }
  }
}

fn is_better(a: Candidate, b: Candidate) -> Bool {
  (a.misfit, a.seam.piece, a.seam.neighbor) < (b.misfit, b.seam.piece, b.seam.neighbor)
}
