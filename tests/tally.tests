// Counts what comes up in random sessions, so that a test can tell if they've become too tame. It
// checks nothing itself.

import ../src/chat { Refusal, Suggestion }
import ../src/snapping { Join }
import ./plain_chat { PlainChat }
import ./plain_table { PlainTable }

// The kinds of join at which credit could go astray.
pub type Occasion =
  | credited
  | won_by_a_piece
  | won_by_a_pair
  | won_on_another_seam
  | won_later_in_a_drop
  // Another viewer was right too, but later.
  | contested
  | wrong_pair_came_first
  | only_wrong_pairs

// What a frame did with a retired number that was in range again.
pub type Comeback = given_back | given_to_another | kept_for_a_suggestion | kept_for_its_rest

pub data Tally {
  joins: Int = 0,
  reuses: Int = 0,
  refusals: List<Refusal> = [],
  occasions: List<Occasion> = [],
  comebacks: List<Comeback> = [],
}

pub fn Tally.add(edit self, other: Tally) {
  @joins += other.joins
  @reuses += other.reuses
  @refusals.extend(other.refusals)
  @occasions.extend(other.occasions)
  @comebacks.extend(other.comebacks)
}

// `settled` has the suggestions that the join ended, and `at` is its position in its drop.
pub fn Tally.note_join(edit self, plain: PlainTable, join: Join, at: Int, settled: [Suggestion]) {
  @joins += 1
  earliest = settled.first() else return
  right = settled.filter(open => {
    open.second is not some(second) or plain.are_neighbors(open.first.piece, second.piece)
  })

  winner = right.first() else return @occasions.push(:only_wrong_pairs)
  @occasions.push(:credited)
  @occasions.push(if winner.second is none { :won_by_a_piece } else { :won_by_a_pair })
  if not [join.piece, join.neighbor].has(winner.first.piece) {
    @occasions.push(:won_on_another_seam)
  }

  if at > 0 { @occasions.push(:won_later_in_a_drop) }
  if right.any(open => open.viewer != winner.viewer) { @occasions.push(:contested) }
  if earliest.viewer != winner.viewer { @occasions.push(:wrong_pair_came_first) }
}

pub fn Tally.note_frame(edit self, before: PlainChat, after: PlainChat) {
  @reuses += before.tags.count(tag => after.called_piece(tag.callout) != tag.piece)

  // A retired number only counts as kept if the frame gave out a higher one.
  newest = after.tags.filter(given => not before.tags.any(tag => tag.piece == given.piece))
  for tag in before.retired.filter(tag => tag.callout <= before.rules.highest_callout) {
    if after.called_piece(tag.callout) is some(piece) {
      @comebacks.push(if piece == tag.piece { :given_back } else { :given_to_another })
    } else if newest.any(given => given.callout > tag.callout) {
      is_suggested = after.is_suggested(tag.callout)
      @comebacks.push(if is_suggested { :kept_for_a_suggestion } else { :kept_for_its_rest })
    }
  }
}
