// The invariants of `snap`, and why each join keeps them.

part of snapping

// A drop that began at `start` has made `joins`, which led to `clusters`, and will now close
// `seam`.
spec data Step { start: Clusters, joins: List<Join>, clusters: Clusters, seam: Seam }

spec fn Step.join(self, viewer: Viewer?) -> Join {
  Join { piece: @seam.piece, neighbor: @seam.neighbor, viewer }
}

spec fn Step.leads_to(self, after: Clusters) -> Bool {
  is_reported(@joins, @start, @clusters)
    and after.has_closed(@seam, @clusters)
    and not @clusters.are_joined(@seam.piece, @seam.neighbor)
}

spec fn is_reported(joins: [Join], before: Clusters, after: Clusters) -> Bool {
  opaque

  after.puzzle == before.puzzle
    and is_full_report(joins, before, after)
    and repeats_no_join(joins, before)
    and tells_what_is_loose(joins, before, after)
}

// A piece is loose until a join names it.
spec fn tells_what_is_loose(joins: [Join], before: Clusters, after: Clusters) -> Bool {
  every piece in 0..after.puzzle.piece_count() {
    after.is_alone(piece)
      == (before.is_alone(piece) and every join in joins { not join.names(piece) })
  }
}

// `all` were open when the drop began, and `open` still are.
spec fn is_credited(
  joins: [Join],
  all: [Suggestion],
  open: [Suggestion],
  before: Clusters,
  after: Clusters,
) -> Bool {
  opaque

  credits_are_right(joins, all, before) and open == still_pending(all, after)
}

proof fn Step.keeps_report(self, after: Clusters, viewer: Viewer?) {
  require @leads_to(after)

  spec joins = @joins + [@join(viewer)]

  claim is_reported(joins, @start, after)

  only_the_seam_stops_being_loose(@clusters, after, @seam)
  prove joins[..@joins.size] == @joins
  prove every at in 0..@joins.size { joins[..at] == @joins[..at] }
}

proof fn only_the_seam_stops_being_loose(before: Clusters, after: Clusters, seam: Seam) {
  require after.has_closed(seam, before), seam.piece != seam.neighbor

  claim every piece in 0..after.puzzle.piece_count() {
    after.is_alone(piece)
      == (before.is_alone(piece) and piece != seam.piece and piece != seam.neighbor)
  }
}

// `viewer` and `left` are what `Chat.credit` makes of `open`.
proof fn Step.keeps_credit(
  self,
  after: Clusters,
  viewer: Viewer?,
  all: [Suggestion],
  open: [Suggestion],
  left: [Suggestion],
) {
  require @leads_to(after), is_credited(@joins, all, open, @start, @clusters)
  require every each in all { each.is_pending(@start) }
  require left == open.filter(each => each.outlasts(@clusters, @seam))
  require match open.find_where(each => each.proposes(@clusters, @seam)) {
    some(at) => viewer == open[at].viewer
    none => viewer is none
  }

  spec join = @join(viewer)

  claim is_credited(@joins + [join], all, left, @start, after)

  prove every each in all { @sorts(each, after, viewer) } by {
    @sorts_suggestion(each, after, viewer)
  }

  filter_twice(
    all,
    each => each.is_pending(@clusters),
    each => each.outlasts(@clusters, @seam),
    each => each.is_pending(after),
  )
  find_in_filtered(
    all,
    each => each.is_pending(@clusters),
    each => each.proposes(@clusters, @seam),
    each => join.fulfills(each, @start, @joins),
  )
  prove viewer == join.rightful_viewer(all, @start, @joins)
}

// What the chat can tell before a join agrees with what the claims say after it.
spec fn Step.sorts(self, open: Suggestion, after: Clusters, viewer: Viewer?) -> Bool {
  open.is_pending(after) == (open.is_pending(@clusters) and open.outlasts(@clusters, @seam))
    and @join(viewer).fulfills(open, @start, @joins)
      == (open.is_pending(@clusters) and open.proposes(@clusters, @seam))
}

proof fn Step.sorts_suggestion(self, open: Suggestion, after: Clusters, viewer: Viewer?) {
  require @leads_to(after), open.is_pending(@start)

  claim @sorts(open, after, viewer)
}

spec fn lists(candidates: [Candidate], piece: Piece, neighbor: Piece) -> Bool {
  any each in candidates { each.seam.piece == piece and each.seam.neighbor == neighbor }
}

spec fn lists_fits_of(candidates: [Candidate], clusters: Clusters, piece: Piece) -> Bool {
  every neighbor in 0..clusters.puzzle.piece_count() {
    if clusters.may_join(piece, neighbor) { lists(candidates, piece, neighbor) }
  }
}

spec fn adds_fits(
  before: [Candidate],
  after: [Candidate],
  clusters: Clusters,
  pieces: [Piece],
) -> Bool {
  (every each in before { after.has(each) })
    and (every each in after { before.has(each) or pieces.has(each.seam.piece) })
    and every piece in pieces { lists_fits_of(after, clusters, piece) }
}

// Each fit of a piece that has moved is a candidate, and the drop has kept to its own cluster.
spec fn lists_every_fit(
  candidates: [Candidate],
  before: Clusters,
  after: Clusters,
  dropped: Piece,
) -> Bool {
  after.disturbs_only(dropped, before)
    and (every each in candidates {
      after.has(each.seam.piece) and after.are_joined(each.seam.piece, dropped)
    })
    and every piece in 0..after.puzzle.piece_count() {
      if has_moved(before, after, dropped, piece) {
        after.are_joined(piece, dropped) and lists_fits_of(candidates, after, piece)
      }
    }
}

// `waiting` were the other candidates before the join, `kept` survived it, and `next` has the new
// ones too.
proof fn Step.keeps_fits(
  self,
  after: Clusters,
  dropped: Piece,
  moved: [Piece],
  waiting: [Candidate],
  kept: [Candidate],
  next: [Candidate],
) {
  require after.has_closed(@seam, @clusters), after.has_moved_only(moved, @seam, @clusters)
  require lists_every_fit(
    waiting + [Candidate { misfit: 0, seam: @seam }],
    @start,
    @clusters,
    dropped,
  )
  require kept == if after.leader(dropped) == @clusters.leader(dropped) { waiting } else { [] }
  require adds_fits(kept, next, after, moved)

  claim lists_every_fit(next, @start, after, dropped)

  prove every piece in 0..after.puzzle.piece_count() {
    if has_moved(@start, after, dropped, piece) and not moved.has(piece) {
      lists_fits_of(next, after, piece)
    }
  } by {
    prove has_moved(@start, @clusters, dropped, piece)
    prove not moved.has(dropped)
    prove every neighbor in 0..after.puzzle.piece_count() {
      if after.may_join(piece, neighbor) { lists(waiting, piece, neighbor) }
    }
  }
}

proof fn filter_twice(
  all: [Suggestion],
  first: fn(Suggestion) -> Bool,
  second: fn(Suggestion) -> Bool,
  both: fn(Suggestion) -> Bool,
) {
  require every each in all { both(each) == (first(each) and second(each)) }

  claim all.filter(first).filter(second) == all.filter(both)
}

proof fn find_in_filtered(
  all: [Suggestion],
  first: fn(Suggestion) -> Bool,
  second: fn(Suggestion) -> Bool,
  both: fn(Suggestion) -> Bool,
) {
  require every each in all { both(each) == (first(each) and second(each)) }

  spec kept = all.filter(first)

  claim match all.find_where(both) {
    some(at) => kept.find_where(second) is some(found) and kept[found] == all[at]
    none => kept.find_where(second) is none
  }
}
