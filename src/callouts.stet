// Hands out the short numbers that viewers call pieces by.
//
// There are fewer numbers than pieces, so they have to be reused. But viewers see the table late,
// so a piece keeps its number, even out of sight, until another piece needs it.

import ./puzzle { Piece }

pub type Callout = Int where 1 <= it <= 1_000_000

// A time in milliseconds, by any clock of the game's that doesn't go back.
pub type Millis = Int

// `hidden_since` is none while the number is on the screen.
type Slot { piece: Piece, hidden_since: Millis? = none }

// The slot for callout n is at n - 1, and `numbers` has an item for each piece.
pub type Callouts {
  highest: Callout,
  rest_ms: Size,
  slots: List<Slot> = [],
  numbers: List<Callout?>,
}
  claim @slots.size <= @highest
  claim every at, slot in @slots {
    slot.piece < @numbers.size and @numbers[slot.piece] == at + 1
  }
  claim every piece, number in @numbers {
    if number is some(callout) {
      callout <= @slots.size and @slots[callout - 1].piece == piece
    }
  }

pub fn Callouts.new(piece_count: Size, highest: Callout, rest_ms: Size) -> Callouts {
  claim result.piece_count() == piece_count

  Callouts { highest, rest_ms, numbers: List.filled<Callout?>(piece_count, none) }
}

pub fn Callouts.piece_count(self) -> Size { @numbers.size }

// Returns the piece that a number stands for. The number may be anything that a viewer typed.
pub fn Callouts.piece(self, callout: Int) -> Piece? {
  claim if result is some(piece) { piece < @piece_count() and @number(piece) == callout }

  if 1 <= callout <= @slots.size { @slots[callout - 1].piece } else { none }
}

pub fn Callouts.number(self, piece: Piece) -> Callout? {
  require piece < @piece_count()

  claim if result is some(callout) { @piece(callout) == piece }

  @numbers[piece]
}

// Notes that just these pieces are on the screen, and numbers as many of them as it can, in order.
pub fn Callouts.show(edit self, pieces: [Piece], now: Millis, is_loose: fn(Piece) -> Bool) {
  proved require every piece in pieces { piece < @piece_count() }

  claim @piece_count() == (old self).piece_count()

  // A piece on the screen keeps its number.
  claim every piece in pieces {
    if (old self).number(piece) is some(callout) { @number(piece) == callout }
  }

  @note_hidden(pieces, now)
  if pieces.all(piece => @number(piece) is not none) { return }

  var spare = @spare_numbers(now, is_loose)
  for piece in pieces {
    invariant every shown in pieces {
      if (old self).numbers[shown] is some(callout) {
        @numbers[shown] == callout and not spare.has(callout)
      }
    }

    if @number(piece) is not none { continue }
    if @slots.size < @highest {
      @slots.push(Slot { piece })
      @numbers[piece] = Callout(@slots.size)
    } else {
      callout = spare.pop() else break
      @numbers[@slots[callout - 1].piece] = none
      @slots[callout - 1] = Slot { piece }
      @numbers[piece] = callout
    }
  }
}

fn Callouts.note_hidden(edit self, shown: [Piece], now: Millis) {
  proved require every piece in shown { piece < @piece_count() }

  claim @numbers == old @numbers and @slots.size == old @slots.size
  claim every piece in shown {
    if @number(piece) is some(callout) { @slots[callout - 1].hidden_since is none }
  }

  var is_shown = List.filled(@slots.size, false)
  for piece in shown {
    if @number(piece) is some(callout) { is_shown[callout - 1] = true }
  }

  for at, edit slot in @slots {
    slot.hidden_since = if is_shown[at] { none } else { slot.hidden_since else now }
  }
}

// Returns the numbers that may be reused, with the best last. A joined piece's number goes first,
// since it will never be shown again, and then the one that's been hidden longest.
fn Callouts.spare_numbers(self, now: Millis, is_loose: fn(Piece) -> Bool) -> List<Callout> {
  claim every callout in result {
    callout <= @slots.size and @slots[callout - 1].hidden_since is not none
  }

  var spare = List<(Bool, Millis, Callout)>()
  for at, slot in @slots {
    since = slot.hidden_since else continue
    if i128(now) - since >= @rest_ms { spare.push((is_loose(slot.piece), since, Callout(at + 1))) }
  }

  spare.sorted().reversed().map(((_, _, callout)) => callout)
}
