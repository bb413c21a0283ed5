// Hands out the short numbers that viewers call pieces by.
//
// There may be fewer numbers than pieces, so they have to be reused. But viewers see the table
// late, so a number only becomes *available* to other pieces once it has *rested* off the screen
// for `rest_ms`, and no suggestion uses it.
//
// A piece loses its number in two ways. Another piece may take it while it's available, or the game
// may *retire* it by lowering the highest callout. If that goes up again, the number is *reserved*
// for its last piece until it's available. `hand_out` decides which number a piece gets.

import ./lists { has_no_repeats }
import ./puzzle { Piece }

pub type Callout = Int where 1 <= it <= 1_000_000

// No setting allows a higher callout.
const highest_possible = 1_000_000

// A time in milliseconds, by any clock of the game's that doesn't go back.
pub type Millis = Int

// The time between saving and resuming, which doesn't count. The clock may have started again.
pub data Break { saved_at: Millis, resumed_at: Millis }

// Moves a time from before the break, as far as the clock's range allows.
pub fn Break.carry_over(self, time: Millis) -> Millis {
  spec exact = time + (@resumed_at - @saved_at)

  claim result == max(Int.min_value(), min(exact, Int.max_value()))

  Int((i128(time) + @resumed_at - @saved_at).clamp(Int.min_value(), Int.max_value()))
}

// `hidden_since` is none while the number is on the screen. A retired number stands for no piece,
// but keeps its last one and its rest here, since the highest callout may go up again.
pub data Slot { piece: Piece, hidden_since: Millis? = none, is_retired: Bool = false }

type HiddenNumber { callout: Callout, is_loose: Bool, since: Millis }

// The slot for callout n is at n - 1, and `numbers` has an item for each piece.
pub type Callouts {
  pub readonly highest: Callout,
  pub readonly rest_ms: Int,
  pub readonly slots: List<Slot> = [],
  numbers: List<Callout?>,
}
  claim @slots.size <= highest_possible
  claim every at, slot in @slots {
    slot.piece < @numbers.size
      and (slot.is_retired or (at < @highest and @numbers[slot.piece] == at + 1))
  }
  claim every piece, number in @numbers {
    if number is some(callout) {
      callout <= @slots.size
        and @slots[callout - 1].piece == piece
        and not @slots[callout - 1].is_retired
    }
  }

// The time of the first frame that didn't show a number, unless one has shown it since.
spec fn Callouts.hidden_since(self, callout: Int) -> Millis? {
  if 1 <= callout <= @slots.size { @slots[callout - 1].hidden_since } else { none }
}

spec fn Callouts.time_hidden(self, callout: Int, now: Millis) -> Int {
  now - (@hidden_since(callout) else now)
}

pub spec fn Callouts.is_resting(self, callout: Int, now: Millis) -> Bool {
  @hidden_since(callout) is not none and @time_hidden(callout, now) < @rest_ms
}

pub spec fn Callouts.has_rested(self, callout: Int, now: Millis) -> Bool {
  @hidden_since(callout) is not none and @time_hidden(callout, now) >= @rest_ms
}

// The rules for one frame. It notes which numbers are hidden, and gives numbers only to pieces that
// it shows. Even a retired one goes to another piece only if it has rested. It takes one from its
// piece only if every other number is taken, or is retired but still resting or in use.
pub spec fn Callouts.respects_rests(
  self,
  before: Callouts,
  now: Millis,
  is_shown: fn(Piece) -> Bool,
  is_in_use: fn(Callout) -> Bool,
) -> Bool {
  every callout in 1..=highest_possible {
    match @piece(callout) {
      some(piece) if is_shown(piece) => @hidden_since(callout) is none
        and (if before.last_piece(callout) is some(last) and last != piece {
          before.time_hidden(callout, now) >= before.rest_ms
        })
        and (if before.piece(callout) is some(owner) and owner != piece {
          not is_shown(owner) and every other in 1..=@highest {
            @piece(other) is not none or is_in_use(other) or @is_resting(other, now)
          }
        })
      else => @piece(callout) == before.piece(callout)
        and @last_piece(callout) == before.last_piece(callout)
        and (if @last_piece(callout) is not none {
          @hidden_since(callout) == (before.hidden_since(callout) else now)
        })
    }
  }
}

pub fn Callouts.new(piece_count: Size, highest: Callout, rest_ms: Int) -> Callouts {
  claim result.piece_count() == piece_count
  claim result.highest == highest and result.rest_ms == rest_ms
  claim every callout: Int { result.piece(callout) is none }

  Callouts { highest, rest_ms, numbers: List.filled<Callout?>(piece_count, none) }
}

// Whether each number has the same piece, and its rest began at the same time but for the break.
pub spec fn Callouts.carries_on_from(self, before: Callouts, pause: Break) -> Bool {
  every callout: Int {
    @piece(callout) == before.piece(callout)
      and @last_piece(callout) == before.last_piece(callout)
      and @hidden_since(callout) == before.hidden_since(callout).map(time => pause.carry_over(time))
  }
}

// Returns none if a number is too high, or its piece is unknown or has another that isn't retired.
pub fn Callouts.resume(
  piece_count: Size,
  highest: Callout,
  rest_ms: Int,
  slots: [Slot],
  pause: Break,
) -> Callouts? {
  claim if result is some(resumed) {
    resumed.piece_count() == piece_count
      and resumed.highest == highest
      and resumed.rest_ms == rest_ms
  }

  claim every before: Callouts {
    if before.slots == slots and before.piece_count() == piece_count and before.highest == highest {
      result is some(resumed) and resumed.carries_on_from(before, pause)
    }
  }

  if slots.size > highest_possible { return none }

  var callouts = Callouts.new(piece_count, highest, rest_ms)
  for at, slot in slots {
    if slot.piece >= piece_count { return none }
    if not slot.is_retired {
      if at >= highest or callouts.numbers[slot.piece] is not none { return none }
      callouts.numbers[slot.piece] = Callout(at + 1)
    }

    callouts.slots.push(Slot {
      ..slot,
      hidden_since: slot.hidden_since.map(time => pause.carry_over(time)),
    })
  }

  callouts
}

// Whether the numbers above the highest are retired, and nothing else about any number has changed.
pub spec fn Callouts.only_retires_from(self, before: Callouts) -> Bool {
  every callout: Int {
    @piece(callout) == (if callout <= @highest { before.piece(callout) } else { none })
      and @last_piece(callout) == before.last_piece(callout)
      and @hidden_since(callout) == before.hidden_since(callout)
  }
}

pub fn Callouts.set_rules(edit self, highest: Callout, rest_ms: Int) {
  claim @highest == highest and @rest_ms == rest_ms and @piece_count() == (old self).piece_count()
  claim @only_retires_from(old self)
  claim if highest == old @highest and rest_ms == old @rest_ms { identical(self, old self) }

  for at in highest..@slots.size {
    edit slot = @slots[at]
    if not slot.is_retired { @numbers[slot.piece] = none }
    slot.is_retired = true
  }

  @highest = highest
  @rest_ms = rest_ms
}

pub fn Callouts.piece_count(self) -> Size { @numbers.size }

pub spec fn Callouts.knows(self, pieces: [Piece]) -> Bool {
  every piece in pieces { piece < @numbers.size }
}

// Returns the piece that a number stands for. The number may be anything that a viewer typed.
pub fn Callouts.piece(self, callout: Int) -> Piece? {
  claim if result is some(piece) { piece < @piece_count() and @number(piece) == callout }
  claim if result is not none { 1 <= callout <= @highest }

  claim if result is not none { result == @last_piece(callout) }

  if not (1 <= callout <= @slots.size) or @slots[callout - 1].is_retired { return none }
  @slots[callout - 1].piece
}

// Returns the piece that a number was last given to, even if it's been retired since.
pub fn Callouts.last_piece(self, callout: Int) -> Piece? {
  claim if result is some(piece) { piece < @piece_count() }

  if 1 <= callout <= @slots.size { @slots[callout - 1].piece } else { none }
}

pub fn Callouts.number(self, piece: Piece) -> Callout? {
  require piece < @piece_count()

  claim if result is some(callout) { @piece(callout) == piece }

  @numbers[piece]
}

// Whether it's too late to name a number. It never is if there's a number for every piece.
pub fn Callouts.is_stale(self, callout: Callout, now: Millis) -> Bool {
  require @piece(callout) is not none

  @piece_count() > @highest and @is_rest_over(callout, now)
}

// The claims check this against `has_rested`, so neither may call the other.
fn Callouts.is_rest_over(self, callout: Callout, now: Millis) -> Bool {
  require callout <= @slots.size

  @slots[callout - 1].hidden_since is some(since) and i128(now) - since >= @rest_ms
}

// Notes that just these pieces are on the screen, and numbers as many of them as it can, in order.
// The numbers that are `in_use` stay with their pieces.
pub fn Callouts.show(
  edit self,
  pieces: [Piece],
  in_use: Set<Callout>,
  now: Millis,
  is_loose: fn(Piece) -> Bool,
) {
  proved require @knows(pieces)

  claim @piece_count() == (old self).piece_count()

  claim every callout in in_use {
    (if (old self).piece(callout) is some(piece) { @piece(callout) == piece })
      and (if (old self).last_piece(callout) is some(piece) { @last_piece(callout) == piece })
  }

  // A piece on the screen keeps its number.
  claim every piece in pieces {
    if (old self).number(piece) is some(callout) { @number(piece) == callout }
  }

  claim @highest == old @highest and @rest_ms == old @rest_ms
  claim @respects_rests(old self, now, piece => pieces.has(piece), callout => in_use.has(callout))

  // A piece only goes without if every number is on the screen, in use or resting.
  claim if any piece in pieces { @number(piece) is none } {
    every callout in 1..=@highest {
      (@piece(callout) is some(owner) and pieces.has(owner))
        or in_use.has(callout)
        or @is_resting(callout, now)
    }
  }

  @note_hidden(pieces, now)
  if pieces.all(piece => @number(piece) is not none) { return }

  hidden = @hidden_numbers(in_use, now, is_loose)
  @hand_out(pieces, hidden, in_use, now)
}

// Whether its number stands for one of these pieces.
spec fn Slot.is_among(self, pieces: [Piece]) -> Bool { not @is_retired and pieces.has(@piece) }

fn Callouts.note_hidden(edit self, shown: [Piece], now: Millis) {
  proved require @knows(shown)

  claim @numbers == old @numbers and @slots.size == old @slots.size
  claim every at, slot in @slots {
    slot.piece == (old @slots)[at].piece
      and slot.is_retired == (old @slots)[at].is_retired
      and slot.hidden_since
        == if slot.is_among(shown) { none } else { some((old @slots)[at].hidden_since else now) }
  }

  var is_shown = List.filled(@slots.size, false)
  for done, piece in shown {
    invariant every at, slot in @slots { is_shown[at] == slot.is_among(shown[..done]) }

    if @number(piece) is some(callout) { is_shown[callout - 1] = true }
  }

  for at, edit slot in @slots {
    slot.hidden_since = if is_shown[at] { none } else { slot.hidden_since else now }
  }
}

// Gives each piece that has no number the first of these that there is:
// 1. the lowest that's reserved for it
// 2. the lowest that's retired and available
// 3. the lowest that no piece has ever had
// 4. the last in `hidden`, which it takes from a piece that's off the screen
fn Callouts.hand_out(
  edit self,
  pieces: [Piece],
  take hidden: List<Callout>,
  in_use: Set<Callout>,
  now: Millis,
) {
  proved require @knows(pieces) and has_no_repeats(hidden)
  proved require every callout in hidden {
    callout <= @slots.size and not @is_retired(callout) and not @slots[callout - 1].is_among(pieces)
  }

  claim @only_hands_out(old self, pieces, old hidden, in_use, now)
  claim if any piece in pieces { @numbers[piece] is none } {
    @has_only_hidden_numbers_left(in_use, now)
      and every callout in old hidden { @slots[callout - 1].is_among(pieces) }
  }

  var (reserved, retired) = @retired_numbers(in_use, now)
  for done, piece in pieces {
    invariant @only_hands_out(old self, pieces, old hidden, in_use, now)

    // Each list has just the numbers of its kind that haven't been given out.
    invariant has_no_repeats(retired)
    invariant every callout: Callout {
      retired.has(callout) == (@is_retired(callout) and @is_available(callout, in_use, now))
    }

    invariant hidden.is_prefix_of(old hidden)
    invariant every at, callout in old hidden {
      if at < hidden.size {
        @slots[callout - 1] == (old @slots)[callout - 1]
      } else {
        @slots[callout - 1].is_among(pieces)
      }
    }

    invariant every last, callout in reserved {
      @is_reserved_for(last, callout, in_use, now)
        or (pieces.has(last) and @numbers[last] is not none)
    }

    invariant if any earlier in pieces[..done] { @numbers[earlier] is none } {
      retired.is_empty() and @slots.size >= @highest and hidden.is_empty()
    }

    if @number(piece) is not none { continue }
    choice = reserved.get(piece) else retired.pop() else @new_number() else hidden.pop()
    if choice is some(callout) {
      @give(callout, piece)
    } else if reserved.is_empty() {
      break  // There's nothing for the later pieces either.
    }
  }
}

// Whether all that has changed is that those of these pieces that had no number got one that they
// may have. They only took one from another piece as a last resort.
spec fn Callouts.only_hands_out(
  self,
  before: Callouts,
  pieces: [Piece],
  hidden: [Callout],
  in_use: Set<Callout>,
  now: Millis,
) -> Bool {
  @highest == before.highest
    and @rest_ms == before.rest_ms
    and @numbers.size == before.numbers.size
    and @slots.size >= before.slots.size
    and (every piece in pieces {
      if before.numbers[piece] is not none { @numbers[piece] == before.numbers[piece] }
    })
    and every at, slot in @slots {
      (at < before.slots.size and slot == before.slots[at])
        or (slot.is_among(pieces)
          and slot.hidden_since is none
          and before.numbers[slot.piece] is none
          and (at >= before.slots.size
            or before.is_reserved_for(slot.piece, at + 1, in_use, now)
            or (before.is_retired(at + 1) and before.is_available(at + 1, in_use, now))
            or (hidden.has(at + 1) and @has_only_hidden_numbers_left(in_use, now))))
    }
}

spec fn Callouts.has_only_hidden_numbers_left(self, in_use: Set<Callout>, now: Millis) -> Bool {
  @slots.size >= @highest and every callout: Callout {
    if @is_available(callout, in_use, now) { not @is_retired(callout) }
  }
}

spec fn Callouts.is_retired(self, callout: Callout) -> Bool {
  callout <= @slots.size and @slots[callout - 1].is_retired
}

spec fn Callouts.is_available(self, callout: Callout, in_use: Set<Callout>, now: Millis) -> Bool {
  callout <= @highest and @has_rested(callout, now) and not in_use.has(callout)
}

spec fn Callouts.is_reserved_for(
  self,
  piece: Piece,
  callout: Callout,
  in_use: Set<Callout>,
  now: Millis,
) -> Bool {
  callout <= @highest
    and @is_retired(callout)
    and @last_piece(callout) == piece
    and not @is_available(callout, in_use, now)
}

// Gives a number to a piece on the screen. Any piece that had it is left without.
fn Callouts.give(edit self, callout: Callout, piece: Piece) {
  proved require piece < @numbers.size and @numbers[piece] is none
  proved require callout <= @highest and callout <= @slots.size + 1

  if callout > @slots.size {
    @slots.push(Slot { piece })
  } else {
    last = replace(edit @slots[callout - 1], Slot { piece })
    if not last.is_retired { @numbers[last.piece] = none }
  }

  @numbers[piece] = callout
}

// Sorts out the retired numbers that are in range again. Returns the lowest that's reserved for
// each piece, and the available ones, with the lowest last.
fn Callouts.retired_numbers(
  self,
  in_use: Set<Callout>,
  now: Millis,
) -> (Map<Piece, Callout>, List<Callout>) {
  claim every piece, callout in result.0 { @is_reserved_for(piece, callout, in_use, now) }
  claim has_no_repeats(result.1)
  claim every callout: Callout {
    result.1.has(callout) == (@is_retired(callout) and @is_available(callout, in_use, now))
  }

  var reserved = Map<Piece, Callout>(), available = List<Callout>()
  for at in reverse 0..min(@highest, @slots.size) {
    invariant every callout: Callout {
      available.has(callout)
        == (callout > at and @is_available(callout, in_use, now) and @is_retired(callout))
    }

    invariant has_no_repeats(available)

    if not @slots[at].is_retired { continue }
    callout = Callout(at + 1)
    if @may_switch(callout, in_use, now) {
      available.push(callout)
    } else {
      reserved[@slots[at].piece] = callout
    }
  }

  (reserved, available)
}

fn Callouts.new_number(self) -> Callout? {
  if @slots.size < @highest { Callout(@slots.size + 1) } else { none }
}

// Returns the available numbers that hidden pieces still have, with the best to take last. A joined
// piece's is best, since it will never be shown again, and then the one that's been hidden longest.
fn Callouts.hidden_numbers(
  self,
  in_use: Set<Callout>,
  now: Millis,
  is_loose: fn(Piece) -> Bool,
) -> List<Callout> {
  claim has_no_repeats(result)
  claim every callout: Callout {
    result.has(callout) == (@is_available(callout, in_use, now) and not @is_retired(callout))
  }

  var found = List<HiddenNumber>()
  for at, slot in @slots {
    invariant every each in found {
      each.callout <= at
        and @is_available(each.callout, in_use, now)
        and not @is_retired(each.callout)
    }

    invariant every earlier in 1..=at {
      if @is_available(earlier, in_use, now) and not @is_retired(earlier) {
        any each in found { each.callout == earlier }
      }
    }

    invariant every j in 0..found.size {
      every i in 0..j { found[i].callout != found[j].callout }
    }

    since = slot.hidden_since else continue
    callout = Callout(at + 1)
    if not slot.is_retired and @may_switch(callout, in_use, now) {
      found.push(HiddenNumber { callout, is_loose: is_loose(slot.piece), since })
    }
  }

  found.sort_by(each => (each.is_loose, each.since))
  found.map(each => each.callout).reversed()
}

// Whether a number that's in range is available.
fn Callouts.may_switch(self, callout: Callout, in_use: Set<Callout>, now: Millis) -> Bool {
  require callout <= @slots.size

  @is_rest_over(callout, now) and not in_use.has(callout)
}
