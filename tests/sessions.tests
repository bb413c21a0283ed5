// Plays random sessions on the real table and the plain one, and compares them after each action.

import random { Rng }
import ../jigsaw { Sprite, Table }
import ../src/chat { ChatRules, Refusal, Suggestion }
import ../src/geometry { Point, Rect }
import ../src/layout { Deal }
import ../src/puzzle { Puzzle }
import ../src/snapping { Join }
import ./helpers { everywhere }
import ./plain_chat { PlainChat }
import ./plain_table { PlainTable, Tile }

// The kinds of join at which credit could go astray.
type Occasion =
  | credited
  | won_by_a_piece
  | won_by_a_pair
  | won_on_another_seam
  | won_later_in_a_drop
  // Another viewer was right too, but later.
  | contested
  | wrong_pair_came_first
  | only_wrong_pairs

// What a frame did with a retired number that was in range again.
type Comeback = given_back | given_to_another | kept_for_a_suggestion | kept_for_its_rest

type Session {
  rng: Rng,
  real: Table,
  plain: PlainTable,
  chat: PlainChat,
  viewers: Int,
  changes_settings: Bool = false,
  now: Int = 0,
  joins: Int = 0,
  reuses: Int = 0,
  refusals: List<Refusal> = [],
  occasions: List<Occasion> = [],
  comebacks: List<Comeback> = [],
}

fn tile_of(sprite: Sprite) -> Tile {
  Tile { piece: sprite.piece, body: sprite.body, quarters: Int(sprite.turn), group: sprite.cluster }
}

// Returns a number from 1 to `most`, and more often a high one.
fn leaning_high(edit rng: Rng, most: Int) -> Int { 1 + max(rng.below(most), rng.below(most)) }

fn any_rules(edit rng: Rng, count: Int) -> ChatRules {
  ChatRules {
    highest_callout: if rng.chance(0.3) { count } else { leaning_high(edit rng, count) },
    callout_rest_ms: rng.below(4),
    suggestions_per_viewer: leaning_high(edit rng, 5) - 1,
  }
}

// The pieces are tiny, so that edges and ties come up often. Credit can only go astray with several
// pieces, callouts and suggestions, so those settings lean high.
fn Session.new(seed: u64) -> Session {
  var rng = random.new(seed)
  puzzle = Puzzle {
    columns: leaning_high(edit rng, 7),
    rows: leaning_high(edit rng, 5),
    piece_width: 1 + rng.below(9),
    piece_height: 1 + rng.below(9),
    tab: rng.below(3),
    snap_distance: rng.below(4),
  }

  rules = any_rules(edit rng, puzzle.columns * puzzle.rows)
  real = Table.new(puzzle, Deal { seed, turns_pieces: rng.chance(0.5) }, rules)
  plain = PlainTable { puzzle, tiles: real.pieces_in_view(everywhere).map(tile_of) }
  viewers = if rng.chance(0.3) { 4 } else { 16 }
  Session { rng, real, plain, chat: PlainChat { rules }, viewers }
}

fn Session.any_piece(edit self) -> Int { @rng.below(@plain.tiles.size) }

fn Session.point_on(edit self, piece: Int, margin: Int) -> Point {
  Rect { left, top, right, bottom } = @plain.tile(piece).body
  Point {
    x: left - margin + @rng.below(right - left + 2 * margin),
    y: top - margin + @rng.below(bottom - top + 2 * margin),
  }
}

fn Session.point_near_a_piece(edit self) -> Point { @point_on(@any_piece(), 3) }

fn Session.any_view(edit self) -> Rect {
  if @rng.chance(0.3) { return everywhere }
  Point { x, y } = @point_near_a_piece()
  Rect { left: x, top: y, right: x + 1 + @rng.below(40), bottom: y + 1 + @rng.below(40) }
}

// Returns an error of aim, which may be just over the snapping distance.
fn Session.slip(edit self) -> Int {
  reach = @plain.puzzle.snap_distance + 1
  if @rng.chance(0.5) { 0 } else { @rng.below(2 * reach + 1) - reach }
}

// Lifts a piece, and drops it either near its place relative to another, or on top of one.
fn Session.move_a_piece(edit self) {
  piece = @any_piece()
  neighbors = @plain.neighbors(piece)
  target = @rng.choice(neighbors + [@plain.tile(@any_piece())]) else panic("there's a choice")
  pointer = @point_on(piece, @plain.puzzle.tab)
  @real.lift(piece, pointer)
  @plain.raise(piece)

  quarters = if @rng.chance(0.8) { target.quarters - @plain.tile(piece).quarters } else { 1 }
  @real.turn(quarters)
  for _ in 0..quarters.floor_mod(4) { @plain.turn_once(piece, pointer) }

  (x, y) = @plain.miss(@plain.tile(piece), target)
  goal = if @rng.chance(0.7) {
    Point { x: pointer.x + x + @slip(), y: pointer.y + y + @slip() }
  } else {
    @point_near_a_piece()
  }

  @real.drag(goal)
  @plain.shift(piece, goal.x - pointer.x, goal.y - pointer.y)
  @shout()
  @guess(piece, target.piece)
  @vary_settings()
  @compare()
  if @rng.chance(0.1) {
    @resume()
    @compare()
    @real.lift(piece, goal)
  }

  @drop(piece)
}

// Saves the real table, and resumes it on a new clock. The plain one only has its times moved.
fn Session.resume(edit self) {
  now = @rng.below(2000) - 1000
  @real = Table.resume(@real.save(@now), now)
  expect @real.held_piece() is none
  @chat.move_times(now - @now)
  @now = now
}

// The real table is always given its own settings again, which the plain one never hears of.
fn Session.vary_settings(edit self) {
  @real.set_chat_rules(@chat.rules)
  while @changes_settings and @rng.chance(0.3) {
    rules = any_rules(edit @rng, @plain.tiles.size + 1)
    @real.set_chat_rules(rules)
    @chat.set_rules(rules)
  }

  expect @real.chat_rules() == @chat.rules
}

// Gathers a piece's loose neighbors around it, which joins nothing, and then lifts and drops it.
// That often makes several joins at once.
fn Session.fill_a_gap(edit self) {
  piece = @any_piece()
  for tile in @plain.neighbors(piece) {
    @guess(piece, tile.piece)
    if @plain.group(tile.piece).size > 1 { continue }
    (x, y) = @plain.miss(tile, @plain.tile(piece))
    corner = Point { x: tile.body.left + x + @slip(), y: tile.body.top + y + @slip() }
    @real.gather([tile.piece], corner, 0)
    @plain.gather([tile.piece], corner, 0)
  }

  @real.lift(piece, @point_on(piece, 0))
  @plain.raise(piece)
  @drop(piece)
}

fn Session.drop(edit self, dropped: Int) {
  var moved = @plain.group(dropped).map(tile => tile.piece)
  for at, join in @real.drop() {
    expect @plain.best_fit(moved) == (Int(join.piece), Int(join.neighbor))
    moved.append(@plain.join(join.piece, join.neighbor))
    open = copy @chat.open
    expect join.viewer == @chat.credit(@plain)
    @joins += 1
    @note_occasions(join, at, open.filter(suggestion => not @chat.open.has(suggestion)))
  }

  expect @plain.best_fit(moved) is none
}

// `settled` has the suggestions that the join ended, and `at` is its position in its drop.
fn Session.note_occasions(edit self, join: Join, at: Int, settled: [Suggestion]) {
  earliest = settled.first() else return
  right = settled.filter(open => {
    open.second is not some(second) or @plain.are_neighbors(open.first.piece, second.piece)
  })

  winner = right.first() else return @occasions.push(:only_wrong_pairs)
  @occasions.push(:credited)
  @occasions.push(if winner.second is none { :won_by_a_piece } else { :won_by_a_pair })
  if not [join.piece, join.neighbor].has(winner.first.piece) {
    @occasions.push(:won_on_another_seam)
  }

  if at > 0 { @occasions.push(:won_later_in_a_drop) }
  if right.any(open => open.viewer != winner.viewer) { @occasions.push(:contested) }
  if earliest.viewer != winner.viewer { @occasions.push(:wrong_pair_came_first) }
}

fn Session.gather(edit self) {
  pieces = List.filled_by(@rng.below(6), _ => @any_piece())
  corner = @point_near_a_piece()
  width = @rng.below(40)
  @real.gather(pieces, corner, width)
  @plain.gather(pieces, corner, width)
}

// Numbers that are drawn blindly seldom fit, so half of these are aimed at a piece, and either a
// neighbor of it or a near miss.
fn Session.any_callouts(edit self) -> List<Int> {
  if @rng.chance(0.5) and @rng.choice(@chat.tags) is some(tag) {
    var targets = @plain.neighbors(tag.piece)
    if @rng.chance(0.3) {
      targets = targets.flat_map(tile => @plain.neighbors(tile.piece))
    }

    others = @chat.tags.filter(other => targets.any(tile => tile.piece == other.piece))
    if @rng.choice(others) is some(other) { return [tag.callout, other.callout] }
  }

  List.filled_by(1 + @rng.below(2), _ => @rng.below(@chat.rules.highest_callout + 2))
}

fn Session.shout(edit self) { @say(@any_callouts()) }

// Viewers see which two clusters she's bringing together, and may name a piece of each.
fn Session.guess(edit self, piece: Int, other: Int) {
  for _ in 0..@rng.below(4) {
    if (@any_callout_in(piece), @any_callout_in(other)) is (some(a), some(b)) { @say([a, b]) }
  }
}

fn Session.any_callout_in(edit self, piece: Int) -> Int? {
  members = @plain.group(piece).map(tile => tile.piece)
  @rng.choice(@chat.tags.filter(tag => members.has(tag.piece)))?.callout
}

fn Session.say(edit self, callouts: [Int]) {
  viewer = u64(@rng.below(@viewers))
  refusal = @suggest(viewer, callouts)
  expect refusal == @chat.suggest(@plain, viewer, callouts, @now)
  expect @real.suggestions() == @chat.open
  if refusal is some(reason) { @refusals.push(reason) }
}

fn Session.suggest(edit self, viewer: u64, callouts: [Int]) -> Refusal? {
  if callouts is [a, b] {
    @real.suggest_pair(viewer, a, b, @now) catch reason { return reason }
  } else {
    @real.suggest_piece(viewer, callouts[0], @now) catch reason { return reason }
  }

  none
}

fn Session.moderate(edit self) {
  suggestion = @rng.choice(@chat.open) else return
  match @rng.below(3) {
    0 => {
      @real.dismiss(suggestion.first.piece, suggestion.second?.piece)
      @chat.dismiss(suggestion)
    }
    1 => {
      @real.withdraw(suggestion.viewer)
      @chat.open.retain(other => other.viewer != suggestion.viewer)
    }
    else => {
      @real.expire(suggestion.made_at)
      @chat.open.retain(other => other.made_at >= suggestion.made_at)
    }
  }
}

fn Session.show_a_frame(edit self, view: Rect) {
  @now += @rng.below(3)
  tags = copy @chat.tags
  retired = @chat.retired.filter(tag => tag.callout <= @chat.rules.highest_callout)
  labels = @real.show_callouts(view, @now)
  expect labels.map(label => (Int(label.callout), Int(label.piece), label.center))
    == @chat.show(@plain, view, @now)
  expect @real.suggestions() == @chat.open
  @reuses += tags.count(tag => @real.called_piece(tag.callout) != tag.piece)
  for callout in 0..@plain.tiles.size + 3 {
    expect @real.called_piece(callout).map(piece => Int(piece))
      == @chat.tags.first_where(tag => tag.callout == callout)?.piece
  }

  // A retired number only counts as kept if the frame gave out a higher one.
  newest = labels.filter(label => not tags.any(tag => tag.piece == label.piece))
  for tag in retired {
    if @real.called_piece(tag.callout) is some(piece) {
      @comebacks.push(if piece == tag.piece { :given_back } else { :given_to_another })
    } else if newest.any(label => label.callout > tag.callout) {
      is_suggested = @chat.is_suggested(tag.callout)
      @comebacks.push(if is_suggested { :kept_for_a_suggestion } else { :kept_for_its_rest })
    }
  }
}

fn Session.compare(edit self) {
  view = @any_view()
  @show_a_frame(view)
  expect @real.pieces_in_view(everywhere).map(tile_of) == @plain.tiles
  expect @real.pieces_in_view(view).map(tile_of) == @plain.in_view(view)
  expect @real.cluster_count() == @plain.tiles.size - @joins

  pointer = @point_near_a_piece()
  expect @real.piece_at(pointer).map(piece => Int(piece)) == @plain.piece_at(pointer)

  puzzle = @plain.puzzle
  body = Rect { left: 0, top: 0, right: puzzle.piece_width, bottom: puzzle.piece_height }
  expect @real.piece_at_shape(pointer, (_, at) => plain_table.covers(body, at))
    == @real.piece_at(pointer)

  var asked = List<(Int, Point)>()
  found = @real.piece_at_shape(pointer, (piece, at) => {
    asked.push((piece, at))
    false
  })

  expect found is none and asked == @plain.shapes_at(pointer)
}

fn Session.play(edit self, actions: Int) {
  // With a lax moderator, suggestions stay open for long enough to compete.
  strictness = if @rng.chance(0.3) { 0.5 } else { 0.1 }
  for _ in 0..actions {
    for _ in 0..@rng.below(8) { @shout() }
    if @rng.chance(strictness) { @moderate() }
    @vary_settings()
    if @rng.chance(0.1) { @resume() }
    match @rng.below(10) {
      0 => @gather()
      1 | 2 => @fill_a_gap()
      else => @move_a_piece()
    }

    @compare()
  }
}

test "the table agrees with a plain one" (seed: u64) {
  var session = Session.new(seed)
  session.play(60)
}

test "so does one whose settings keep changing" (seed: u64) {
  var session = Session { ..Session.new(seed), changes_settings: true }
  session.play(60)
}

test "those sessions often hand out and keep back retired numbers, for each reason" {
  var comebacks = List<Comeback>()
  for seed in 0..60 {
    var session = Session { ..Session.new(u64(seed)), changes_settings: true }
    session.play(60)
    comebacks.extend(session.comebacks)
  }

  for comeback in Comeback.all { expect comebacks.count(seen => seen == comeback) >= 10 }
}

test "the sessions have plenty of joins, reuses of a callout, and each kind of credit and refusal" {
  var joins = 0, reuses = 0, refusals = List<Refusal>(), occasions = List<Occasion>()
  for seed in 0..60 {
    var session = Session.new(u64(seed))
    session.play(60)
    joins += session.joins
    reuses += session.reuses
    refusals.extend(session.refusals)
    occasions.extend(session.occasions)
  }

  expect joins >= 240 and reuses >= 50 and occasions.count(seen => seen is :credited) >= 150
  for occasion in Occasion.all { expect occasions.count(seen => seen == occasion) >= 10 }
  for reason in Refusal.all { expect refusals.count(seen => seen == reason) >= 20 }
}
