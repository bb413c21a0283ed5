// Does each action on both the real table and the plain one, and checks that they agree. This has
// all the checks of a random session, and draws nothing at random itself.

import ../jigsaw { Sprite, Table }
import ../src/chat { ChatRules, Refusal, Suggestion }
import ../src/geometry { Point, Rect }
import ../src/layout { Deal }
import ../src/puzzle { Puzzle }
import ../src/snapping { Join }
import ./helpers { everywhere }
import ./plain_chat { PlainChat }
import ./plain_table { PlainTable, Tile }

pub type Twins {
  real: Table,
  pub readonly plain: PlainTable,
  pub readonly chat: PlainChat,
  now: Int = 0,
  joins: Int = 0,
}

fn tile_of(sprite: Sprite) -> Tile {
  Tile { piece: sprite.piece, body: sprite.body, quarters: Int(sprite.turn), group: sprite.cluster }
}

pub fn Twins.new(puzzle: Puzzle, deal: Deal, rules: ChatRules) -> Twins {
  real = Table.new(puzzle, deal, rules)
  plain = PlainTable { puzzle, tiles: real.pieces_in_view(everywhere).map(tile_of) }
  Twins { real, plain, chat: PlainChat { rules } }
}

pub fn Twins.lift(edit self, piece: Int, pointer: Point) {
  @real.lift(piece, pointer)
  @plain.raise(piece)
}

pub fn Twins.turn(edit self, held: Int, pointer: Point, quarters: Int) {
  @real.turn(quarters)
  for _ in 0..quarters.floor_mod(4) { @plain.turn_once(held, pointer) }
}

pub fn Twins.drag(edit self, held: Int, pointer: Point, goal: Point) {
  @real.drag(goal)
  @plain.shift(held, goal.x - pointer.x, goal.y - pointer.y)
}

// Returns each join, with the suggestions that it ended.
pub fn Twins.drop(edit self, held: Int) -> List<(Join, List<Suggestion>)> {
  var moved = @plain.group(held).map(tile => tile.piece)
  var made = List<(Join, List<Suggestion>)>()
  for join in @real.drop() {
    expect @plain.best_fit(moved) == (Int(join.piece), Int(join.neighbor))
    moved.append(@plain.join(join.piece, join.neighbor))
    made.push((join, @chat.settled(@plain)))
    expect join.viewer == @chat.credit(@plain)
  }

  expect @plain.best_fit(moved) is none
  @joins += made.size
  made
}

pub fn Twins.gather(edit self, pieces: [Int], corner: Point, width: Int) {
  @real.gather(pieces, corner, width)
  @plain.gather(pieces, corner, width)
}

// Returns why the suggestion was refused, or none if it was taken.
pub fn Twins.suggest(edit self, viewer: u64, callouts: [Int]) -> Refusal? {
  refusal = suggest_to(edit @real, viewer, callouts, @now)
  expect refusal == @chat.suggest(@plain, viewer, callouts, @now)
  expect @real.suggestions() == @chat.open
  refusal
}

fn suggest_to(edit real: Table, viewer: u64, callouts: [Int], now: Int) -> Refusal? {
  if callouts is [a, b] {
    real.suggest_pair(viewer, a, b, now) catch reason { return reason }
  } else {
    real.suggest_piece(viewer, callouts[0], now) catch reason { return reason }
  }

  none
}

pub fn Twins.dismiss(edit self, suggestion: Suggestion) {
  @real.dismiss(suggestion.first.piece, suggestion.second?.piece)
  @chat.dismiss(suggestion)
}

pub fn Twins.withdraw(edit self, viewer: u64) {
  @real.withdraw(viewer)
  @chat.open.retain(other => other.viewer != viewer)
}

pub fn Twins.expire(edit self, made_before: Int) {
  @real.expire(made_before)
  @chat.open.retain(other => other.made_at >= made_before)
}

pub fn Twins.set_rules(edit self, rules: ChatRules) {
  @real.set_chat_rules(rules)
  @chat.set_rules(rules)
  expect @real.chat_rules() == @chat.rules
}

// Gives the real table its own settings again, which the plain one never hears of.
pub fn Twins.repeat_rules(edit self) {
  @real.set_chat_rules(@chat.rules)
  expect @real.chat_rules() == @chat.rules
}

// Saves the real table, and resumes it on a new clock. The plain one only has its times moved.
pub fn Twins.resume(edit self, now: Int) {
  @real = Table.resume(@real.save(@now), now)
  expect @real.held_piece() is none
  @chat.move_times(now - @now)
  @now = now
}

pub fn Twins.show_a_frame(edit self, view: Rect, after_ms: Int) {
  @now += after_ms
  labels = @real.show_callouts(view, @now)
  expect labels.map(label => (Int(label.callout), Int(label.piece), label.center))
    == @chat.show(@plain, view, @now)
  expect @real.suggestions() == @chat.open
  for callout in 0..@plain.tiles.size + 3 {
    expect @real.called_piece(callout).map(piece => Int(piece)) == @chat.called_piece(callout)
  }

  expect @real.pieces_in_view(everywhere).map(tile_of) == @plain.tiles
  expect @real.pieces_in_view(view).map(tile_of) == @plain.in_view(view)
  expect @real.cluster_count() == @plain.tiles.size - @joins
}

pub fn Twins.point_at(self, pointer: Point) {
  expect @real.piece_at(pointer).map(piece => Int(piece)) == @plain.piece_at(pointer)

  puzzle = @plain.puzzle
  body = Rect { left: 0, top: 0, right: puzzle.piece_width, bottom: puzzle.piece_height }
  expect @real.piece_at_shape(pointer, (_, at) => plain_table.covers(body, at))
    == @real.piece_at(pointer)

  var asked = List<(Int, Point)>()
  found = @real.piece_at_shape(pointer, (piece, at) => {
    asked.push((piece, at))
    false
  })

  expect found is none and asked == @plain.shapes_at(pointer)
}
