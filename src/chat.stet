// Keeps the viewers' open suggestions, holds their callouts in place, and credits joins.

import ./callouts { Break, Callout, Callouts, Millis, Slot }
import ./clusters { Clusters, Seam }
import ./puzzle { Piece }

// The game's own id for a viewer.
pub type Viewer = u64

pub data ChatRules {
  // Callouts run from 1 up to this, which is from 1 to 1,000,000.
  highest_callout: Int,
  // How long a callout is off the screen before it may go to another piece, from 0 to INT64_MAX. If
  // there are more pieces than callouts, viewers can't name it after that. Make this at least the
  // stream's delay, plus the time that it takes to type.
  callout_rest_ms: Int,
  // How many suggestions one viewer may have open, so that nobody wins by shouting every number.
  // It's from 0 to INT64_MAX.
  suggestions_per_viewer: Int,
}

pub type ValidRules = ChatRules
  where 1 <= it.highest_callout <= 1_000_000
    and it.callout_rest_ms >= 0
    and it.suggestions_per_viewer >= 0

// A callout, and the piece that it stood for when a viewer used it.
pub data Called { callout: Callout, piece: Piece }

// That two pieces fit each other, or if there's no `second`, that `first` fits somewhere.
pub data Suggestion { viewer: Viewer, first: Called, second: Called?, made_at: Millis }

// Why a suggestion wasn't taken. None of these says whether it was right.
pub type Refusal =
  | unknown_callout
  | same_piece
  // The two pieces are in one cluster, or the one piece is no longer loose.
  | already_joined
  // There are more pieces than callouts, and one that it names has been off the screen for
  // `callout_rest_ms`.
  | stale_callout
  // This viewer has the same suggestion open.
  | repeated
  | too_many

pub data SavedChat { rules: ValidRules, slots: List<Slot>, suggestions: List<Suggestion> }

pub type Chat {
  suggestions_per_viewer: Int,
  pub readonly callouts: Callouts,
  // These are in the order that they arrived.
  pub readonly suggestions: List<Suggestion> = [],
}
  claim @suggestions_per_viewer >= 0 and @callouts.rest_ms >= 0
  // A callout never switches to another piece while a suggestion uses it.
  claim every suggestion in @suggestions { suggestion.is_current(@callouts) }

pub fn Chat.rules(self) -> ChatRules {
  ChatRules {
    highest_callout: @callouts.highest,
    callout_rest_ms: @callouts.rest_ms,
    suggestions_per_viewer: @suggestions_per_viewer,
  }
}

// Whether its callouts have gone to no other piece. They may have been retired.
pub spec fn Suggestion.is_current(self, callouts: Callouts) -> Bool {
  callouts.last_piece(@first.callout) == @first.piece
    and (if @second is some(second) { callouts.last_piece(second.callout) == second.piece })
}

spec fn Suggestion.uses_a_retired_callout(self, callouts: Callouts) -> Bool {
  callouts.piece(@first.callout) is none
    or (@second is some(second) and callouts.piece(second.callout) is none)
}

// Whether no join has settled it: its one piece is still loose, or its two are still apart.
pub spec fn Suggestion.is_pending(self, clusters: Clusters) -> Bool {
  second = @second else return clusters.is_alone(@first.piece)
  @is_about(clusters) and not clusters.are_joined(@first.piece, second.piece)
}

// Whether it named a number that a frame at that time could otherwise have given to another piece.
pub spec fn Suggestion.hoards(self, callouts: Callouts) -> Bool {
  any callout: Int {
    @uses_callout(callout) and callouts.has_rested(callout, @made_at)
  }
}

pub spec fn Chat.adds_nothing_to(self, before: Chat) -> Bool {
  every open in @suggestions { before.suggestions.has(open) }
}

// Why a suggestion may not be made, even though its pieces are still to be joined.
pub spec fn Chat.objection_to(self, suggestion: Suggestion) -> Refusal? {
  if @callouts.piece_count() > @callouts.highest and suggestion.hoards(@callouts) {
    :stale_callout
  } else if any open in @suggestions {
    open.viewer == suggestion.viewer and open.has_pieces_of(suggestion)
  } {
    :repeated
  } else if @suggestions.count(open => open.viewer == suggestion.viewer)
      >= @suggestions_per_viewer {
    :too_many
  } else {
    none
  }
}

pub spec fn Chat.is_in_use(self, callout: Int) -> Bool {
  any open in @suggestions { open.uses_callout(callout) }
}

spec fn Suggestion.uses_callout(self, callout: Int) -> Bool {
  @first.callout == callout or (@second is some(second) and second.callout == callout)
}

spec fn Suggestion.names(self, piece: Int) -> Bool {
  @first.piece == piece or @second?.piece == piece
}

pub fn Chat.new(piece_count: Size, rules: ValidRules) -> Chat {
  claim result.callouts.piece_count() == piece_count
  claim result.suggestions == [] and result.rules() == rules

  Chat {
    suggestions_per_viewer: rules.suggestions_per_viewer,
    callouts: Callouts.new(piece_count, rules.highest_callout, rules.callout_rest_ms),
  }
}

pub fn Chat.set_rules(edit self, rules: ValidRules) {
  claim @rules() == rules and @suggestions == old @suggestions
  claim @callouts.only_retires_from(old @callouts)
  claim @callouts.piece_count() == (old @callouts).piece_count()
  claim if rules == (old self).rules() { identical(self, old self) }

  @suggestions_per_viewer = rules.suggestions_per_viewer
  @callouts.set_rules(rules.highest_callout, rules.callout_rest_ms)
}

pub spec fn Chat.carries_on_from(self, before: Chat, pause: Break) -> Bool {
  @rules() == before.rules()
    and @callouts.carries_on_from(before.callouts, pause)
    and @suggestions.size == before.suggestions.size
    and every at, open in before.suggestions {
      @suggestions[at] == Suggestion { ..open, made_at: pause.carry_over(open.made_at) }
    }
}

pub spec fn Chat.is_saved_as(self, saved: SavedChat) -> Bool {
  saved.rules == @rules() and saved.slots == @callouts.slots and saved.suggestions == @suggestions
}

pub fn Chat.save(self) -> SavedChat {
  claim @is_saved_as(result)

  SavedChat { rules: @rules(), slots: @callouts.slots, suggestions: @suggestions }
}

// Returns none unless the callouts fit these clusters, and each suggestion could still be open.
pub fn Chat.resume(saved: SavedChat, clusters: Clusters, pause: Break) -> Chat? {
  claim if result is some(chat) {
    chat.callouts.piece_count() == clusters.puzzle.piece_count()
      and every open in chat.suggestions { open.is_pending(clusters) }
  }

  claim every before: Chat {
    if before.is_saved_as(saved)
        and before.callouts.piece_count() == clusters.puzzle.piece_count()
        and every open in before.suggestions { open.is_pending(clusters) } {
      result is some(chat) and chat.carries_on_from(before, pause)
    }
  }

  SavedChat { rules, slots, suggestions } = saved
  callouts = try Callouts.resume(
    clusters.puzzle.piece_count(),
    rules.highest_callout,
    rules.callout_rest_ms,
    slots,
    pause,
  )

  // Their times aren't tested against the rests. A number on the screen can be named with any time,
  // so a real table can have any pair of those.
  if not suggestions.all(open => open.may_be_open(callouts, clusters)) { return none }

  Chat {
    suggestions_per_viewer: rules.suggestions_per_viewer,
    callouts,
    suggestions: suggestions.map(open => Suggestion {
      ..open,
      made_at: pause.carry_over(open.made_at),
    }),
  }
}

// Whether its callouts were last given to its pieces, and no join has settled it.
fn Suggestion.may_be_open(self, callouts: Callouts, clusters: Clusters) -> Bool {
  claim result == (@is_current(callouts) and @is_pending(clusters))

  if not @is_about(clusters) or callouts.last_piece(@first.callout) != @first.piece { return false }
  second = @second else return clusters.is_loose(@first.piece)
  callouts.last_piece(second.callout) == second.piece
    and not clusters.are_joined(@first.piece, second.piece)
}

// Gives callouts to the pieces on the screen, without taking any that a suggestion uses.
pub fn Chat.show(edit self, clusters: Clusters, pieces: [Piece], now: Millis) {
  proved require @callouts.piece_count() == clusters.puzzle.piece_count()
  proved require every piece in pieces { clusters.has(piece) }

  claim @suggestions == old @suggestions
  claim @callouts.respects_rests(
    old @callouts,
    now,
    piece => pieces.has(piece),
    callout => @is_in_use(callout),
  )
  claim if any piece in pieces { @callouts.number(piece) is none } {
    every callout in 1..=@callouts.highest {
      (@callouts.piece(callout) is some(owner) and pieces.has(owner))
        or @is_in_use(callout)
        or @callouts.is_resting(callout, now)
    }
  }

  var in_use = Set<Callout>()
  for at, suggestion in @suggestions {
    invariant every earlier in @suggestions[..at] {
      in_use.has(earlier.first.callout)
        and (if earlier.second is some(second) { in_use.has(second.callout) })
    }

    invariant every callout in in_use { @is_in_use(callout) }

    _ = in_use.add(suggestion.first.callout)
    if suggestion.second is some(second) { _ = in_use.add(second.callout) }
  }

  @callouts.show(pieces, in_use, now, piece => clusters.is_loose(piece))
}

pub fn Chat.look_up(self, callout: Int) -> Called fails Refusal {
  claim fails == (@callouts.piece(callout) is none)
  claim if succeeds {
    result.callout == callout and @callouts.piece(callout) == result.piece
  }

  piece = @callouts.piece(callout) else fail :unknown_callout
  Called { callout, piece }
}

pub fn Chat.add(edit self, suggestion: Suggestion) fails Refusal {
  proved require suggestion.is_current(@callouts)
    and not suggestion.uses_a_retired_callout(@callouts)

  claim @suggestions == if succeeds { old @suggestions + [suggestion] } else { old @suggestions }
  claim match (old self).objection_to(suggestion) {
    some(reason) => fails refusal and refusal == reason
    none => succeeds
  }

  Suggestion { first, second, made_at, .. } = suggestion
  if @callouts.is_stale(first.callout, made_at)
      or (second is some(other) and @callouts.is_stale(other.callout, made_at)) {
    fail :stale_callout
  }

  own = @suggestions.filter(open => open.viewer == suggestion.viewer)
  if own.any(open => open.has_pieces_of(suggestion)) { fail :repeated }
  if own.size >= @suggestions_per_viewer { fail :too_many }
  @suggestions.push(suggestion)
}

pub fn Chat.end_where(edit self, should_end: pure fn(Suggestion) -> Bool) {
  claim @suggestions == (old @suggestions).filter(open => not should_end(open))

  @suggestions.retain(open => not should_end(open))
}

// Call this just before a join. It returns the viewer who suggested it first, and ends the
// suggestions that it settles, whether they were right or wrong.
pub fn Chat.credit(edit self, clusters: Clusters, seam: Seam) -> Viewer? {
  proved require @callouts.piece_count() == clusters.puzzle.piece_count()
  proved require clusters.may_join(seam.piece, seam.neighbor)

  spec before = old @suggestions

  claim match before.find_where(open => open.proposes(clusters, seam)) {
    some(at) => result == before[at].viewer
    none => result is none
  }

  claim @suggestions == before.filter(open => open.outlasts(clusters, seam))

  // No suggestion is left to earn this credit again, and none about other pieces is lost.
  claim every open in @suggestions { not open.proposes(clusters, seam) }
  claim every open in before {
    if not is_touched(clusters, seam, open.first.piece) { @suggestions.has(open) }
  }

  viewer = @suggestions.first_where(open => open.is_borne_out(clusters, seam))?.viewer
  @suggestions.retain(open => not open.is_settled(clusters, seam))
  viewer
}

// What it means to have suggested a join: to have named a loose piece that it joins, or two true
// neighbors that it brings together.
pub spec fn Suggestion.proposes(self, clusters: Clusters, seam: Seam) -> Bool {
  if not @is_about(clusters) or not clusters.has(seam.piece) or not clusters.has(seam.neighbor) {
    return false
  }

  a = @first.piece
  match @second?.piece {
    none => clusters.is_loose(a) and (a == seam.piece or a == seam.neighbor)
    some(b) => clusters.puzzle.share_a_side(a, b)
      and ((clusters.are_joined(a, seam.piece) and clusters.are_joined(b, seam.neighbor))
        or (clusters.are_joined(b, seam.piece) and clusters.are_joined(a, seam.neighbor)))
  }
}

// Whether it names a piece that's outside the cluster that the join makes.
pub spec fn Suggestion.outlasts(self, clusters: Clusters, seam: Seam) -> Bool {
  @is_about(clusters)
    and clusters.has(seam.piece)
    and clusters.has(seam.neighbor)
    and not @is_settled(clusters, seam)
}

fn Suggestion.is_borne_out(self, clusters: Clusters, seam: Seam) -> Bool {
  require @is_about(clusters), clusters.has(seam.piece), clusters.has(seam.neighbor)

  if not @is_settled(clusters, seam) { return false }
  second = @second else return clusters.is_loose(@first.piece)
  clusters.puzzle.are_neighbors(@first.piece, second.piece)
    and not clusters.are_joined(@first.piece, second.piece)
}

// Whether all of its pieces will be in the cluster that the join makes.
fn Suggestion.is_settled(self, clusters: Clusters, seam: Seam) -> Bool {
  require @is_about(clusters), clusters.has(seam.piece), clusters.has(seam.neighbor)

  is_touched(clusters, seam, @first.piece)
    and (@second is not some(second) or is_touched(clusters, seam, second.piece))
}

fn Suggestion.is_about(self, clusters: Clusters) -> Bool {
  clusters.has(@first.piece) and (@second is not some(second) or clusters.has(second.piece))
}

fn is_touched(clusters: Clusters, seam: Seam, piece: Piece) -> Bool {
  require clusters.has(piece), clusters.has(seam.piece), clusters.has(seam.neighbor)

  clusters.are_joined(piece, seam.piece) or clusters.are_joined(piece, seam.neighbor)
}

// Whether it names just this piece, or just these two in either order. They may be any numbers.
pub fn Suggestion.has_pieces(self, a: Int, b: Int?) -> Bool {
  claim result
    == ((@second is none) == (b is none)
      and @names(a)
      and (if b is some(other) { @names(other) })
      and every piece: Piece {
        if @names(piece) { a == piece or b == piece }
      })

  (@first.piece == a and @second?.piece == b) or (@second?.piece == a and b == @first.piece)
}

// Whether both name the same pieces, in either order.
fn Suggestion.has_pieces_of(self, other: Suggestion) -> Bool {
  claim result
    == ((@second is none) == (other.second is none)
      and every piece: Piece { @names(piece) == other.names(piece) })

  @has_pieces(other.first.piece, other.second?.piece)
}
