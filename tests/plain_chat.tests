// A slow, plain version of callouts and suggestions, to go with the plain table.

import ../src/chat { Called, ChatRules, Refusal, Suggestion }
import ../src/geometry { Point, Rect }
import ./plain_table { PlainTable, covers }

pub data Tag { callout: Int, piece: Int, hidden_since: Int? }

pub data PlainChat {
  rules: ChatRules,
  tags: List<Tag> = [],
  retired: List<Tag> = [],
  open: List<Suggestion> = [],
}

fn center(body: Rect) -> Point {
  Point { x: body.left + (body.right - body.left) / 2, y: body.top + (body.bottom - body.top) / 2 }
}

fn pieces_of(suggestion: Suggestion) -> List<Int> {
  var pieces: List<Int> = [suggestion.first.piece]
  if suggestion.second is some(second) { pieces.push(second.piece) }
  pieces.sorted()
}

fn is_settled(pieces: [Int], plain: PlainTable) -> Bool {
  group = plain.group(pieces[0])
  if pieces.size == 1 { group.size > 1 } else { group.any(tile => tile.piece == pieces[1]) }
}

// Returns each label's callout, piece and center.
pub fn PlainChat.show(
  edit self,
  plain: PlainTable,
  view: Rect,
  now: Int,
) -> List<(Int, Int, Point)> {
  exposed = plain.tiles.reversed().filter(tile => {
    plain.group(tile.piece).size == 1
      and covers(view, center(tile.body))
      and plain.piece_at(center(tile.body)) == tile.piece
  })

  for edit tag in @tags {
    is_shown = exposed.any(tile => tile.piece == tag.piece)
    tag.hidden_since = if is_shown { none } else { tag.hidden_since else now }
  }

  for edit tag in @retired { tag.hidden_since = tag.hidden_since else now }

  var labels = List<(Int, Int, Point)>()
  for tile in exposed {
    own = @tags.first_where(tag => tag.piece == tile.piece)?.callout
    callout = own else @spare(plain, tile.piece, now) else continue
    @retired.retain(tag => tag.callout != callout)
    @tags.retain(tag => tag.callout != callout)
    @tags.push(Tag { callout, piece: tile.piece, hidden_since: none })
    labels.push((callout, tile.piece, center(tile.body)))
  }

  labels
}

fn PlainChat.has_rested(self, tag: Tag, now: Int) -> Bool {
  tag.hidden_since is some(since) and since + @rules.callout_rest_ms <= now
}

fn PlainChat.rested(self, now: Int) -> List<Tag> { @tags.filter(tag => @has_rested(tag, now)) }

pub fn PlainChat.called_piece(self, callout: Int) -> Int? {
  @tags.first_where(tag => tag.callout == callout)?.piece
}

pub fn PlainChat.is_suggested(self, callout: Int) -> Bool {
  @open.any(other => other.first.callout == callout or other.second?.callout == callout)
}

fn PlainChat.spare(self, plain: PlainTable, piece: Int, now: Int) -> Int? {
  held = @retired.filter(tag => @is_suggested(tag.callout) or not @has_rested(tag, now))
  own = held.filter(tag => tag.piece == piece and tag.callout <= @rules.highest_callout)
  if own.map(tag => tag.callout).min() is some(callout) { return callout }

  for callout in 1..=@rules.highest_callout {
    if not (@tags + held).any(tag => tag.callout == callout) { return callout }
  }

  rested = @rested(now).filter(tag => not @is_suggested(tag.callout))
  rested.min_by(
    tag => (plain.group(tag.piece).size == 1, tag.hidden_since else 0, tag.callout)
  )?.callout
}

// Returns why the suggestion was refused, or none if it was taken.
pub fn PlainChat.suggest(
  edit self,
  plain: PlainTable,
  viewer: u64,
  callouts: [Int],
  now: Int,
) -> Refusal? {
  var called = List<Called>()
  for callout in callouts {
    tag = @tags.first_where(tag => tag.callout == callout) else return :unknown_callout
    called.push(Called { callout, piece: tag.piece })
  }

  suggestion = Suggestion { viewer, first: called[0], second: called.get(1), made_at: now }
  pieces = pieces_of(suggestion)
  own = @open.filter(other => other.viewer == viewer).map(pieces_of)
  if pieces is [a, b] and a == b { return :same_piece }
  if is_settled(pieces, plain) { return :already_joined }
  is_short = plain.tiles.size > @rules.highest_callout
  if is_short and @rested(now).any(tag => callouts.has(tag.callout)) { return :stale_callout }
  if own.has(pieces) { return :repeated }
  if own.size >= @rules.suggestions_per_viewer { return :too_many }
  @open.push(suggestion)
  none
}

pub fn PlainChat.set_rules(edit self, rules: ChatRules) {
  @rules = rules
  @retired.extend(@tags.filter(tag => tag.callout > rules.highest_callout))
  @tags.retain(tag => tag.callout <= rules.highest_callout)
}

// The sessions' clocks stay far from the ends of their range.
pub fn PlainChat.move_times(edit self, by_ms: Int) {
  for edit tag in @tags {
    tag.hidden_since = tag.hidden_since.map(since => since + by_ms)
  }

  for edit tag in @retired {
    tag.hidden_since = tag.hidden_since.map(since => since + by_ms)
  }

  for edit suggestion in @open { suggestion.made_at += by_ms }
}

pub fn PlainChat.dismiss(edit self, suggestion: Suggestion) {
  @open.retain(other => pieces_of(other) != pieces_of(suggestion))
}

pub fn PlainChat.settled(self, plain: PlainTable) -> List<Suggestion> {
  @open.filter(suggestion => is_settled(pieces_of(suggestion), plain))
}

// Unlike the library, this looks at the table after the join, for suggestions that have come true.
pub fn PlainChat.credit(edit self, plain: PlainTable) -> u64? {
  right = @open.filter(suggestion => {
    pieces = pieces_of(suggestion)
    is_settled(pieces, plain) and (pieces.size == 1 or plain.are_neighbors(pieces[0], pieces[1]))
  })

  @open.retain(suggestion => not is_settled(pieces_of(suggestion), plain))
  right.first()?.viewer
}
