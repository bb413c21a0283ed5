// Draws random sessions. `Twins` checks each action against the plain model, and `Tally` counts
// what came up.

import random { Rng }
import ../src/chat { ChatRules, Refusal }
import ../src/geometry { Point, Rect }
import ../src/layout { Deal }
import ../src/puzzle { Puzzle }
import ./helpers { everywhere }
import ./tally { Comeback, Occasion, Tally }
import ./twins { Twins }

type Session {
  rng: Rng,
  twins: Twins,
  viewers: Int,
  changes_settings: Bool,
  tally: Tally = Tally {},
}

// Returns a number from 1 to `most`, and more often a high one.
fn leaning_high(edit rng: Rng, most: Int) -> Int { 1 + max(rng.below(most), rng.below(most)) }

fn any_rules(edit rng: Rng, count: Int) -> ChatRules {
  ChatRules {
    highest_callout: if rng.chance(0.3) { count } else { leaning_high(edit rng, count) },
    callout_rest_ms: rng.below(4),
    suggestions_per_viewer: leaning_high(edit rng, 5) - 1,
  }
}

// The pieces are tiny, so that edges and ties come up often. Credit can only go astray with several
// pieces, callouts and suggestions, so those settings lean high.
fn Session.new(seed: u64, changes_settings: Bool) -> Session {
  var rng = random.new(seed)
  puzzle = Puzzle {
    columns: leaning_high(edit rng, 7),
    rows: leaning_high(edit rng, 5),
    piece_width: 1 + rng.below(9),
    piece_height: 1 + rng.below(9),
    tab: rng.below(3),
    snap_distance: rng.below(4),
  }

  rules = any_rules(edit rng, puzzle.columns * puzzle.rows)
  deal = Deal { seed, turns_pieces: rng.chance(0.5) }
  viewers = if rng.chance(0.3) { 4 } else { 16 }
  Session { rng, twins: Twins.new(puzzle, deal, rules), viewers, changes_settings }
}

fn Session.any_piece(edit self) -> Int { @rng.below(@twins.plain.tiles.size) }

fn Session.point_on(edit self, piece: Int, margin: Int) -> Point {
  Rect { left, top, right, bottom } = @twins.plain.tile(piece).body
  Point {
    x: left - margin + @rng.below(right - left + 2 * margin),
    y: top - margin + @rng.below(bottom - top + 2 * margin),
  }
}

fn Session.point_near_a_piece(edit self) -> Point { @point_on(@any_piece(), 3) }

fn Session.any_view(edit self) -> Rect {
  if @rng.chance(0.3) { return everywhere }
  Point { x, y } = @point_near_a_piece()
  Rect { left: x, top: y, right: x + 1 + @rng.below(40), bottom: y + 1 + @rng.below(40) }
}

// Returns an error of aim, which may be just over the snapping distance.
fn Session.slip(edit self) -> Int {
  reach = @twins.plain.puzzle.snap_distance + 1
  if @rng.chance(0.5) { 0 } else { @rng.below(2 * reach + 1) - reach }
}

// Lifts a piece, and drops it either near its place relative to another, or on top of one.
fn Session.move_a_piece(edit self) {
  piece = @any_piece()
  neighbors = @twins.plain.neighbors(piece)
  target = @rng.choice(neighbors + [@twins.plain.tile(@any_piece())]) else panic("there's a choice")
  pointer = @point_on(piece, @twins.plain.puzzle.tab)
  @twins.lift(piece, pointer)

  quarters = if @rng.chance(0.8) { target.quarters - @twins.plain.tile(piece).quarters } else { 1 }
  @twins.turn(piece, pointer, quarters)

  (x, y) = @twins.plain.miss(@twins.plain.tile(piece), target)
  goal = if @rng.chance(0.7) {
    Point { x: pointer.x + x + @slip(), y: pointer.y + y + @slip() }
  } else {
    @point_near_a_piece()
  }

  @twins.drag(piece, pointer, goal)
  @shout()
  @guess(piece, target.piece)
  @vary_settings()
  @look_around()
  if @rng.chance(0.1) {
    @resume()
    @look_around()
    @twins.lift(piece, goal)
  }

  @drop(piece)
}

fn Session.resume(edit self) { @twins.resume(@rng.below(2000) - 1000) }

fn Session.vary_settings(edit self) {
  @twins.repeat_rules()
  while @changes_settings and @rng.chance(0.3) {
    @twins.set_rules(any_rules(edit @rng, @twins.plain.tiles.size + 1))
  }
}

// Gathers a piece's loose neighbors around it, which joins nothing, and then lifts and drops it.
// That often makes several joins at once.
fn Session.fill_a_gap(edit self) {
  piece = @any_piece()
  for tile in @twins.plain.neighbors(piece) {
    @guess(piece, tile.piece)
    if @twins.plain.group(tile.piece).size > 1 { continue }
    (x, y) = @twins.plain.miss(tile, @twins.plain.tile(piece))
    corner = Point { x: tile.body.left + x + @slip(), y: tile.body.top + y + @slip() }
    @twins.gather([tile.piece], corner, 0)
  }

  @twins.lift(piece, @point_on(piece, 0))
  @drop(piece)
}

fn Session.drop(edit self, held: Int) {
  for at, (join, settled) in @twins.drop(held) { @tally.note_join(@twins.plain, join, at, settled) }
}

fn Session.gather(edit self) {
  pieces = List.filled_by(@rng.below(6), _ => @any_piece())
  corner = @point_near_a_piece()
  @twins.gather(pieces, corner, @rng.below(40))
}

// Numbers that are drawn blindly seldom fit, so half of these are aimed at a piece, and either a
// neighbor of it or a near miss.
fn Session.any_callouts(edit self) -> List<Int> {
  if @rng.chance(0.5) and @rng.choice(@twins.chat.tags) is some(tag) {
    var targets = @twins.plain.neighbors(tag.piece)
    if @rng.chance(0.3) {
      targets = targets.flat_map(tile => @twins.plain.neighbors(tile.piece))
    }

    others = @twins.chat.tags.filter(other => targets.any(tile => tile.piece == other.piece))
    if @rng.choice(others) is some(other) { return [tag.callout, other.callout] }
  }

  List.filled_by(1 + @rng.below(2), _ => @rng.below(@twins.chat.rules.highest_callout + 2))
}

fn Session.shout(edit self) { @say(@any_callouts()) }

// Viewers see which two clusters she's bringing together, and may name a piece of each.
fn Session.guess(edit self, piece: Int, other: Int) {
  for _ in 0..@rng.below(4) {
    if (@any_callout_in(piece), @any_callout_in(other)) is (some(a), some(b)) { @say([a, b]) }
  }
}

fn Session.any_callout_in(edit self, piece: Int) -> Int? {
  members = @twins.plain.group(piece).map(tile => tile.piece)
  @rng.choice(@twins.chat.tags.filter(tag => members.has(tag.piece)))?.callout
}

fn Session.say(edit self, callouts: [Int]) {
  viewer = u64(@rng.below(@viewers))
  if @twins.suggest(viewer, callouts) is some(reason) { @tally.refusals.push(reason) }
}

fn Session.moderate(edit self) {
  suggestion = @rng.choice(@twins.chat.open) else return
  match @rng.below(3) {
    0 => @twins.dismiss(suggestion)
    1 => @twins.withdraw(suggestion.viewer)
    else => @twins.expire(suggestion.made_at)
  }
}

fn Session.look_around(edit self) {
  view = @any_view()
  before = @twins.chat
  @twins.show_a_frame(view, after_ms: @rng.below(3))
  @tally.note_frame(before, @twins.chat)
  @twins.point_at(@point_near_a_piece())
}

fn Session.play(edit self, actions: Int) {
  // With a lax moderator, suggestions stay open for long enough to compete.
  strictness = if @rng.chance(0.3) { 0.5 } else { 0.1 }
  for _ in 0..actions {
    for _ in 0..@rng.below(8) { @shout() }
    if @rng.chance(strictness) { @moderate() }
    @vary_settings()
    if @rng.chance(0.1) { @resume() }
    match @rng.below(10) {
      0 => @gather()
      1 | 2 => @fill_a_gap()
      else => @move_a_piece()
    }

    @look_around()
  }
}

fn tally_of_sixty_sessions(changes_settings: Bool) -> Tally {
  var total = Tally {}
  for seed in 0..60 {
    var session = Session.new(u64(seed), changes_settings)
    session.play(60)
    total.add(session.tally)
  }

  total
}

test "the table agrees with a plain one" (seed: u64) {
  var session = Session.new(seed, changes_settings: false)
  session.play(60)
}

test "so does one whose settings keep changing" (seed: u64) {
  var session = Session.new(seed, changes_settings: true)
  session.play(60)
}

test "those sessions often hand out and keep back retired numbers, for each reason" {
  Tally { comebacks, .. } = tally_of_sixty_sessions(changes_settings: true)
  for comeback in Comeback.all { expect comebacks.count(seen => seen == comeback) >= 10 }
}

test "the sessions have plenty of joins, reuses of a callout, and each kind of credit and refusal" {
  Tally { joins, reuses, refusals, occasions, .. } =
    tally_of_sixty_sessions(changes_settings: false)
  expect joins >= 240 and reuses >= 50 and occasions.count(seen => seen is :credited) >= 150
  for occasion in Occasion.all { expect occasions.count(seen => seen == occasion) >= 10 }
  for reason in Refusal.all { expect refusals.count(seen => seen == reason) >= 20 }
}
