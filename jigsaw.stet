// A table of jigsaw pieces for a streamed game. The game keeps the pictures, the mouse and the
// chat.

// A panic would end the game, so a release has to prove each index and sum.
must only panic explicitly

import ./src/callouts { Break, Callout, Millis }
import ./src/chat { Called, Chat, ChatRules, Refusal, Suggestion, ValidRules, Viewer }
import ./src/clusters { Clusters }
import ./src/envelope { BadSave }
import ./src/exposure
import ./src/geometry { PiecePoint, Pixel, Point, Pose, Rect, TablePoint, Turn, table_reach }
import ./src/layout { Deal }
import ./src/proofs/reach
import ./src/puzzle { Piece, Puzzle, ValidPuzzle }
import ./src/saves { Save }
import ./src/settings { BadSetting }
import ./src/snapping { Join }

// Why a call did nothing.
pub type Problem =
  | no_such_piece
  | hand_is_full
  | hand_is_empty
  // The pointer isn't on the piece's body, or within a tab's length of it.
  | not_on_piece
  // A point is beyond `table_reach`.
  | off_table

// What the game needs to draw a piece: turn its picture by `turn`, and put its body on `body`.
pub data Sprite {
  piece: Piece,
  body: Rect,
  turn: Turn,
  // Joined pieces have the same number here. It may change when their cluster grows.
  cluster: Piece,
}

// A callout to draw, at the center of its piece.
pub data Label { callout: Callout, piece: Piece, center: Point }

// The lifted piece, and the pixel of the picture that stays under the pointer.
type Hand { piece: Piece, grip: Pixel, pointer: TablePoint }

pub type Table { clusters: Clusters, chat: Chat, hand: Hand? = none }
  // ---- Her hand ----
  // She holds a real piece, by its body or a tab.
  claim if @hand is some(hand) { @clusters.has(hand.piece) }
  claim if @hand is some(hand) { @clusters.puzzle.outline(hand.piece).has(hand.grip) }
  // What she holds is on top, with the pixel that she took it by under the pointer.
  claim if @hand is some(hand) {
    @clusters.is_on_top(hand.piece)
      and @clusters.pose(hand.piece).to_table(hand.grip) == hand.pointer
  }

  // ---- The pieces and their joins ----
  // No piece is lost beyond the table's edge.
  claim @clusters.are_all_in_reach()
  // Neither a frame nor the chat moves a piece, or changes what she holds.
  claim every method except [lift, drag, turn, hold, drop, gather] {
    identical(@clusters, old @clusters) and @hand == old @hand
  }
  // Joined pieces never come apart, and only a drop joins any.
  claim every method { @clusters.keeps_joins_of(old @clusters) }
  claim every method except [drop] { (old @clusters).keeps_joins_of(@clusters) }

  // ---- Suggestions ----
  // Nothing rewrites a suggestion, or makes one up.
  claim every method except [suggest_piece, suggest_pair] { @chat.adds_nothing_to(old @chat) }
  // A suggestion stays open, and keeps its place in line, until a drop or the game ends it.
  claim every method except [drop, dismiss, withdraw, expire] {
    (old @chat.suggestions).is_prefix_of(@chat.suggestions)
  }
  // No suggestion stays open once a join has settled it, so none can earn a later one.
  claim every open in @chat.suggestions { open.is_pending(@clusters) }

  // ---- Callouts ----
  claim @chat.callouts.piece_count() == @clusters.puzzle.piece_count()
  // Only a frame hands out callouts, and only the game changes its rules.
  claim every method except [show_callouts, set_chat_rules] {
    identical(@chat.callouts, old @chat.callouts)
  }
  claim every method except [set_chat_rules] { @chat.rules() == (old @chat).rules() }
  // No call gives another piece the callout of a suggestion that was open when the call began.
  claim every method {
    every open in old @chat.suggestions { open.is_current(@chat.callouts) }
  }
  // Only new settings can leave such a callout without its piece.
  claim every method except [set_chat_rules] {
    every callout: Int {
      if (old @chat).is_in_use(callout) and (old self).called_piece(callout) is some(piece) {
        @called_piece(callout) == piece
      }
    }
  }
  // When numbers are short, no call lets chat hold on to one by naming it after it has rested.
  claim every method {
    if @clusters.puzzle.piece_count() > @chat.rules().highest_callout {
      every open in @chat.suggestions {
        (old @chat.suggestions).has(open) or not open.hoards(old @chat.callouts)
      }
    }
  }

// Deals the pieces around an empty space for the picture, whose top left corner is at (0, 0).
// If a setting is outside its range, this says which, and there's no table to free.
export fn Table.new(puzzle: Puzzle, deal: Deal, rules: ChatRules) -> Table fails BadSetting {
  claim succeeds == (ValidPuzzle.of(puzzle) is not none and ValidRules.of(rules) is not none)
  claim if succeeds { result.puzzle() == puzzle and result.chat_rules() == rules }

  claim if succeeds {
    every piece in 0..puzzle.columns * puzzle.rows { result.clusters.leader(piece) == piece }
  }

  claim if succeeds { result.cluster_count() == puzzle.columns * puzzle.rows }
  claim if succeeds { result.suggestions() == [] and result.held_piece() is none }
  claim if succeeds {
    every callout: Int { result.called_piece(callout) is none }
  }

  claim never panics

  (valid_puzzle, valid_rules) = settings.check(puzzle, rules)
  Table {
    clusters: layout.deal_out(valid_puzzle, deal),
    chat: Chat.new(valid_puzzle.piece_count(), valid_rules),
  }
}

// Returns bytes for the game to store, which `resume` takes on any machine. This works at any
// moment, even in the middle of a drag.
export fn Table.save(self, now: Millis) -> List<u8> {
  claim envelope.is_intact(result)
  claim never panics
  claim terminates

  saves.encode(Save { saved_at: now, clusters: @clusters.save(), chat: @chat.save() })
}

// Makes a table that carries on from a save, with nothing in her hand. Each time that it remembers
// moves by `now` minus the time of saving, so the break doesn't count. These may be any bytes. If
// they're refused, there's no table to free.
export fn Table.resume(bytes: [u8], now: Millis) -> Table fails BadSave {
  claim if succeeds { result.held_piece() is none and envelope.is_intact(bytes) }
  claim if fails reason { (reason is :damaged) == envelope.is_signed(bytes) }
  claim never panics
  claim terminates

  saved = saves.decode(bytes)
  clusters = Clusters.resume(saved.clusters) else fail :damaged
  pause = Break { saved_at: saved.saved_at, resumed_at: now }
  chat = Chat.resume(saved.chat, clusters, pause) else fail :damaged
  Table { clusters, chat }
}

// Returns how the picture is cut.
export fn Table.puzzle(self) -> Puzzle { @clusters.puzzle }

export fn Table.chat_rules(self) -> ChatRules { @chat.rules() }

// Changes the chat's settings, at any moment. If one is outside its range, this says which, and
// changes nothing. Open suggestions stay open, and rests keep their starts. Numbers above the new
// highest are retired. If it goes up again, one of those goes to another piece only once it has
// rested and no suggestion uses it.
export fn Table.set_chat_rules(edit self, rules: ChatRules) fails BadSetting {
  claim succeeds == (ValidRules.of(rules) is not none)
  claim if fails setting {
    setting
      == if not (1 <= rules.highest_callout <= 1_000_000) {
        :highest_callout
      } else if rules.callout_rest_ms < 0 {
        :callout_rest_ms
      } else {
        :suggestions_per_viewer
      }
  }

  claim if fails or rules == (old self).chat_rules() { identical(self, old self) }
  claim if succeeds { @chat_rules() == rules }
  claim @suggestions() == (old self).suggestions()
  claim @chat.callouts.only_retires_from(old @chat.callouts)
  claim never panics

  @chat.set_rules(settings.check_rules(rules))
}

// Says where one piece lies.
export fn Table.sprite(self, piece: Int) -> Sprite fails Problem {
  claim if @clusters.has(piece) {
    succeeds and result == sprite_of(@clusters, piece)
  } else {
    fails :no_such_piece
  }

  if not @clusters.has(piece) { fail :no_such_piece }
  sprite_of(@clusters, piece)
}

// Returns how many separate clusters and loose pieces there are. The puzzle is finished at 1.
export fn Table.cluster_count(self) -> Size {
  claim (result == 1)
    == every piece in 0..@clusters.puzzle.piece_count() { @clusters.are_joined(piece, 0) }

  @clusters.count()
}

// Returns each piece whose body or tabs may reach into `view`, in the order to draw them.
export fn Table.pieces_in_view(self, view: Rect) -> List<Sprite> {
  claim every sprite in result {
    @clusters.has(sprite.piece) and sprite == sprite_of(@clusters, sprite.piece)
  }

  claim result.map(sprite => sprite.piece) == @clusters.in_view(view)

  @clusters.in_view(view).map(piece => sprite_of(@clusters, piece))
}

// Returns the topmost piece whose body is under the pointer. This ignores tabs and sockets.
export fn Table.piece_at(self, pointer: Point) -> Piece? {
  claim if result is some(top) { @clusters.has(top) and @clusters.body(top).has(pointer) }
  claim every piece in 0..@clusters.puzzle.piece_count() {
    if @clusters.body(piece).has(pointer) {
      result is some(top) and (piece == top or @clusters.layer(piece) < @clusters.layer(top))
    }
  }

  @clusters.top_at(pointer)
}

// The same, by the pieces' real shapes. It asks `is_solid` about each piece that could be under the
// pointer, from the top down, until that says yes. The point that it passes is in the piece's
// upright picture, measured from its body's top left corner, so it's negative in a top or left tab.
export fn Table.piece_at_shape(self, pointer: Point, is_solid: fn(Piece, Point) -> Bool) -> Piece? {
  claim never panics

  Point { x, y } = try PiecePoint.of(pointer)
  for piece in reverse @clusters.in_view(Rect { left: x, top: y, right: x + 1, bottom: y + 1 }) {
    pixel = @clusters.pose(piece).to_picture(pointer) else panic("an outline is near its picture")
    corner = @clusters.puzzle.body(piece).first
    if is_solid(piece, Point { x: pixel.x - corner.x, y: pixel.y - corner.y }) { return piece }
  }

  none
}

// Returns the piece that was lifted, until it's dropped.
export fn Table.held_piece(self) -> Piece? { @hand?.piece }

// Picks a piece up where the pointer touches it. Its whole cluster comes to the top.
export fn Table.lift(edit self, piece: Int, pointer: Point) fails Problem {
  spec before = old @clusters

  claim succeeds
    == (old @hand is none
      and before.has(piece)
      and pointer.is_within(table_reach)
      and before.outline(piece).has(pointer))
  claim if fails problem {
    match problem {
      :hand_is_full => old @hand is not none
      :no_such_piece => not before.has(piece)
      :off_table => not pointer.is_within(table_reach)
      :not_on_piece => before.has(piece) and not before.outline(piece).has(pointer)
      :hand_is_empty => false
    }
  }

  claim if fails { identical(self, old self) }
  claim if succeeds { @held_piece() == piece and @hand?.pointer == pointer }
  claim if succeeds {
    @clusters.pose(piece) == before.pose(piece) and @clusters.disturbs_only(piece, before)
  }

  // Only the count of moves could run out.
  claim never panics except [Clusters.put_on_top]

  if @hand is not none { fail :hand_is_full }
  if not @clusters.has(piece) { fail :no_such_piece }
  at = TablePoint.of(pointer) else fail :off_table
  if not @clusters.outline(piece).has(at) { fail :not_on_piece }

  pose = @clusters.pose(piece)
  grip = pose.to_picture(at) else panic("an outline is near its picture")
  @hold(Hand { piece, grip, pointer: at }, pose.turn)
}

// Moves the lifted cluster along with the pointer. Nothing snaps until it's dropped.
export fn Table.drag(edit self, pointer: Point) fails Problem {
  spec before = old @clusters

  claim succeeds == (old @hand is not none and pointer.is_within(table_reach))
  claim if fails problem {
    problem == if old @hand is none { :hand_is_empty } else { :off_table }
  }

  claim if fails { identical(self, old self) }
  claim if succeeds and old @hand is some(held) {
    @hand == Hand { ..held, pointer }
      and @clusters.pose(held.piece).is_dragged(before.pose(held.piece), held.pointer, pointer)
      and @clusters.disturbs_only(held.piece, before)
  }

  hand = @hand else fail :hand_is_empty
  at = TablePoint.of(pointer) else fail :off_table
  @hold(Hand { ..hand, pointer: at }, @clusters.pose(hand.piece).turn)
}

// Turns the lifted cluster about the pointer: clockwise, or the other way if `quarters` is
// negative.
export fn Table.turn(edit self, quarters: Int) fails Problem {
  spec before = old @clusters

  claim succeeds == (old @hand is not none)
  claim if fails { fails :hand_is_empty and identical(self, old self) }
  claim if old @hand is some(held) {
    @hand == held
      and @clusters.pose(held.piece).is_turned(before.pose(held.piece), held.pointer, quarters)
      and @clusters.disturbs_only(held.piece, before)
  }

  hand = @hand else fail :hand_is_empty
  proof geometry.pinning_turns_about_the_pin(
    before.pose(hand.piece),
    hand.grip,
    hand.pointer,
    quarters,
  )
  @hold(hand, @clusters.pose(hand.piece).turn.plus(quarters))
}

// Lets go of the lifted cluster, and returns the joins that this makes, in order.
export fn Table.drop(edit self) -> List<Join> fails Problem {
  claim if old @hand is none { fails :hand_is_empty } else { succeeds }
  claim if fails { identical(self, old self) } else { @held_piece() is none }
  claim if succeeds {
    every join in result { join.is_true(old @clusters, @clusters) }
  }

  // Nothing joins from afar. It takes a fit to start snapping, and then only snaps move pieces.
  claim if succeeds and old @hand is some(held) {
    snapping.starts_with_a_fit(result, old @clusters, held.piece)
      and @clusters.is_anchored(held.piece, old @clusters)
  }

  claim Clusters.put_on_top never called

  // It snaps if any piece that she held has a fit, and goes on until no piece that moved has one.
  claim if old @hand is some(held) {
    every piece in (old @clusters).members(held.piece) {
      if (old @clusters).has_a_fit(piece) { succeeds and not result.is_empty() }
    }
  }

  claim if old @hand is some(held) {
    snapping.leaves_no_fit(old @clusters, @clusters, held.piece)
      and @clusters.disturbs_only(held.piece, old @clusters)
      and @clusters.keeps_turns_of(old @clusters)
  }

  // Each join that it makes is reported, once.
  claim if succeeds {
    snapping.is_full_report(result, old @clusters, @clusters)
      and snapping.repeats_no_join(result, old @clusters)
      and @cluster_count() == (old self).cluster_count() - result.size
  }

  // Each join credits the viewer who suggested it first, or nobody if nobody did.
  claim if succeeds {
    snapping.credits_are_right(result, old @chat.suggestions, old @clusters)
  }

  // It ends the suggestions that its joins settle, and leaves the others in their order.
  claim @suggestions() == snapping.still_pending(old @chat.suggestions, @clusters)

  claim if succeeds and result.is_empty() { identical(@clusters, old @clusters) }

  hand = @hand.take() else fail :hand_is_empty
  joins = snapping.snap(edit @clusters, edit @chat, hand.piece)
  proof reach.kept_by_a_drop(old @clusters, @clusters, hand.piece)
  joins
}

// Lays these pieces out in rows from `corner`, in the order given and on top of everything else. A
// joined piece brings its whole cluster. Rows are at most `width` wide, but always take one
// cluster. Nothing is turned or joined.
export fn Table.gather(edit self, pieces: [Int], corner: Point, width: Int) fails Problem {
  spec before = old @clusters
  spec places = layout.in_rows(before, pieces, corner, width)

  claim succeeds
    == (old @hand is none
      and corner.is_within(table_reach)
      and (every piece in pieces { before.has(piece) })
      and every place in places { place.is_on_table() })
  claim if fails problem {
    match problem {
      :hand_is_full => old @hand is not none
      :no_such_piece => any piece in pieces { not before.has(piece) }
      :off_table => not corner.is_within(table_reach)
        or any place in places { not place.is_on_table() }
      :hand_is_empty | :not_on_piece => false
    }
  }

  claim if fails { identical(self, old self) }
  claim if succeeds { layout.is_gathered(before, @clusters, places) }

  // No piece that she asked for is left under another cluster, or even under one of its tabs.
  claim if succeeds {
    every piece in pieces { @clusters.is_uncovered(piece) }
  }

  if @hand is not none { fail :hand_is_full }
  if not pieces.all(piece => @clusters.has(piece)) { fail :no_such_piece }
  start = TablePoint.of(corner) else fail :off_table
  moves = layout.plan_rows(@clusters, pieces, start, width) else fail :off_table
  for at, move in moves {
    invariant layout.is_gathered(before, @clusters, places[..at])
    invariant every piece in 0..before.puzzle.piece_count() {
      @clusters.extent(piece) == before.extent(piece)
    }

    @clusters.put_on_top(move.piece, move.pose)
  }

  proof layout.gathering_covers_nothing(before, @clusters, places)
  proof reach.kept_by_gathering(before, @clusters, places)
}

// Numbers the exposed loose pieces in `view`, and returns their labels. Call this for each frame,
// with the view that's streamed. If numbers run short, the topmost pieces get the spare ones.
// This can't know when numbers are too small to read. So even one frame of a wide view can take
// them all, and leave other pieces without until `callout_rest_ms` after it. While she's zoomed out
// too far to read numbers, draw none, and call this with an empty view, such as one of all zeros.
export fn Table.show_callouts(edit self, view: Rect, now: Millis) -> List<Label> {
  claim every label in result {
    @clusters.has(label.piece)
      and @clusters.is_loose(label.piece)
      and @called_piece(label.callout) == label.piece
      and exposure.is_exposed(@clusters, view, label.piece)
      and label.center == exposure.center_of(@clusters, label.piece)
  }

  // Each exposed piece gets a label, unless every number is on the screen, in use or resting.
  claim every piece in 0..@clusters.puzzle.piece_count() {
    if exposure.is_exposed(@clusters, view, piece)
        and every label in result { label.piece != piece } {
      every callout in 1..=@chat.rules().highest_callout {
        (any label in result { label.callout == callout })
          or @chat.is_in_use(callout)
          or @chat.callouts.is_resting(callout, now)
      }
    }
  }

  // An empty view shows no number, hands none out and takes none from its piece.
  claim if view.width() <= 0 or view.height() <= 0 {
    result.is_empty()
      and every callout: Int { @called_piece(callout) == (old self).called_piece(callout) }
  }

  // A viewer who sees the table late can still rely on a number.
  claim @chat.callouts.respects_rests(
    old @chat.callouts,
    now,
    piece => exposure.is_exposed(@clusters, view, piece),
    callout => @chat.is_in_use(callout),
  )

  exposed = exposure.exposed_pieces(@clusters, view)
  @chat.show(@clusters, exposed.map(each => each.piece), now)
  exposed.filter_map(each => {
    Label { callout: try @chat.callouts.number(each.piece), piece: each.piece, center: each.center }
  })
}

// Returns the piece that has this callout, even if it's now hidden or joined. A retired number has
// none.
export fn Table.called_piece(self, callout: Int) -> Piece? { @chat.callouts.piece(callout) }

// Records that a viewer said to try the piece with this callout.
export fn Table.suggest_piece(edit self, viewer: Viewer, callout: Int, now: Millis) fails Refusal {
  spec verdict = (old self).judge_piece(viewer, callout, now)

  claim if verdict returns taken {
    succeeds and @suggestions() == old @chat.suggestions + [taken]
  }

  claim if verdict fails reason { fails reason and identical(self, old self) }

  first = @chat.look_up(callout)
  if not @clusters.is_loose(first.piece) { fail :already_joined }
  @chat.add(Suggestion { viewer, first, second: none, made_at: now })
}

// Records that a viewer said that the pieces with these two callouts fit each other.
export fn Table.suggest_pair(edit self, viewer: Viewer, a: Int, b: Int, now: Millis) fails Refusal {
  spec verdict = (old self).judge_pair(viewer, a, b, now)

  claim if verdict returns taken {
    succeeds and @suggestions() == old @chat.suggestions + [taken]
  }

  claim if verdict fails reason { fails reason and identical(self, old self) }

  first = @chat.look_up(a)
  second = @chat.look_up(b)
  if a == b { fail :same_piece }
  if @clusters.are_joined(first.piece, second.piece) { fail :already_joined }
  @chat.add(Suggestion { viewer, first, second, made_at: now })
}

// What should be recorded for "try 12", or why it's refused.
spec fn Table.judge_piece(self, viewer: Viewer, callout: Int, now: Millis) -> Suggestion
    fails Refusal {
  piece = @called_piece(callout) else fail :unknown_callout
  if not @clusters.is_alone(piece) { fail :already_joined }

  suggestion = Suggestion { viewer, first: Called { callout, piece }, second: none, made_at: now }
  if @chat.objection_to(suggestion) is some(reason) { fail reason }
  suggestion
}

// The same for "12 fits 47". It never asks whether the pieces are neighbors.
spec fn Table.judge_pair(self, viewer: Viewer, a: Int, b: Int, now: Millis) -> Suggestion
    fails Refusal {
  one = @called_piece(a) else fail :unknown_callout
  other = @called_piece(b) else fail :unknown_callout
  if one == other { fail :same_piece }
  if @clusters.are_joined(one, other) { fail :already_joined }

  (first, second) = (Called { callout: a, piece: one }, Called { callout: b, piece: other })
  suggestion = Suggestion { viewer, first, second, made_at: now }
  if @chat.objection_to(suggestion) is some(reason) { fail reason }
  suggestion
}

// Returns the open suggestions, in the order that they arrived. Each has the callouts that the
// viewer used, even if those have been retired since.
export fn Table.suggestions(self) -> List<Suggestion> { @chat.suggestions }

// Ends every viewer's suggestion of just this piece, or with `other`, of just this pair in either
// order, as when it's been tried in vain. These are pieces, not callouts, and may be any numbers.
export fn Table.dismiss(edit self, piece: Int, other: Int? = none) {
  claim @suggestions() == (old @chat.suggestions).filter(open => not open.has_pieces(piece, other))

  @chat.end_where(open => open.has_pieces(piece, other))
}

// Ends all of one viewer's suggestions.
export fn Table.withdraw(edit self, viewer: Viewer) {
  claim @suggestions() == (old @chat.suggestions).filter(open => open.viewer != viewer)

  @chat.end_where(open => open.viewer == viewer)
}

// Ends the suggestions that were made before a time. Call this now and then, since a wrong
// suggestion holds its callouts until it ends.
export fn Table.expire(edit self, made_before: Millis) {
  claim @suggestions() == (old @chat.suggestions).filter(open => open.made_at >= made_before)

  @chat.end_where(open => open.made_at < made_before)
}

fn Table.hold(edit self, hand: Hand, turn: Turn) {
  require @clusters.has(hand.piece)
  proved require @clusters.puzzle.outline(hand.piece).has(hand.grip)

  @clusters.put_on_top(hand.piece, Pose.pinning(hand.grip, hand.pointer, turn))
  @hand = hand
  prove @clusters.outline(hand.piece).has(hand.pointer)
  proof reach.kept_by_a_move(old @clusters, @clusters, hand.piece)
}

fn sprite_of(clusters: Clusters, piece: Piece) -> Sprite {
  require clusters.has(piece)

  // What's drawn is the rectangle and the turn that the other claims are about.
  claim result.piece == piece and result.body == clusters.body(piece)
  claim result.turn == clusters.pose(piece).turn and result.cluster == clusters.leader(piece)

  Sprite {
    piece,
    body: clusters.body(piece),
    turn: clusters.pose(piece).turn,
    cluster: clusters.leader(piece),
  }
}

// Whatever has been done to them, two joined pieces are drawn equally turned, and exactly as far
// apart as they are in the picture.
pub proof fn joined_pieces_keep_their_places(clusters: Clusters, a: Piece, b: Piece) {
  require clusters.has(a), clusters.has(b), clusters.are_joined(a, b)

  spec puzzle = clusters.puzzle
  spec first = sprite_of(clusters, a)
  spec second = sprite_of(clusters, b)
  spec in_picture = Point {
    x: b % puzzle.columns * puzzle.piece_width - a % puzzle.columns * puzzle.piece_width,
    y: b / puzzle.columns * puzzle.piece_height - a / puzzle.columns * puzzle.piece_height,
  }

  claim second.turn == first.turn
  claim second.body.left - first.body.left == first.turn.apply(in_picture).x
  claim second.body.top - first.body.top == first.turn.apply(in_picture).y
}

// Any table's save resumes, with its settings, pieces, callouts and suggestions as they were.
pub proof fn a_save_carries_on(game: Table, saved_at: Millis, now: Millis) {
  claim Table.resume(game.save(saved_at), now) returns resumed
    and resumed.clusters.carries_on_from(game.clusters)
    and resumed.chat.carries_on_from(game.chat, Break { saved_at, resumed_at: now })
}

// The piece under the pointer is the one that she sees there: the last whose body is drawn over it.
pub proof fn she_points_at_what_she_sees(game: Table, view: Rect, pointer: Point) {
  require view.has(pointer)

  claim game.piece_at(pointer)
    == game.pieces_in_view(view).last_where(sprite => sprite.body.has(pointer))?.piece
}

// Whatever has been done to the settings, an open suggestion's number never means another piece.
pub proof fn a_suggested_number_means_no_other_piece(game: Table, open: Suggestion) {
  require game.suggestions().has(open)

  claim if game.called_piece(open.first.callout) is some(piece) { piece == open.first.piece }
  claim if open.second is some(second) and game.called_piece(second.callout) is some(piece) {
    piece == second.piece
  }
}

// A suggestion gets the same answer on two tables that differ only in what she holds, and in where
// the pieces lie. So a viewer who sees the stream late can still name what she has picked up.
pub proof fn her_hand_changes_no_answer(
  game: Table,
  other: Table,
  viewer: Viewer,
  a: Int,
  b: Int,
  now: Millis,
) {
  require identical(game.chat, other.chat)
  require game.clusters.keeps_joins_of(other.clusters), other.clusters.keeps_joins_of(game.clusters)

  spec piece_here = game.judge_piece(viewer, a, now)
  spec piece_there = other.judge_piece(viewer, a, now)
  spec pair_here = game.judge_pair(viewer, a, b, now)
  spec pair_there = other.judge_pair(viewer, a, b, now)

  claim if piece_here returns taken { piece_there returns same and same == taken }
  claim if piece_here fails reason { piece_there fails same and same == reason }
  claim if pair_here returns taken { pair_there returns same and same == taken }
  claim if pair_here fails reason { pair_there fails same and same == reason }
}
