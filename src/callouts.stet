// Hands out the short numbers that viewers call pieces by.
//
// There are fewer numbers than pieces, so they have to be reused. But viewers see the table late,
// so a piece keeps its number, even out of sight, until another piece needs it.

import ./puzzle { Piece }

pub type Callout = Int where 1 <= it <= 1_000_000

// A time in milliseconds, by any clock of the game's that doesn't go back.
pub type Millis = Int

// `hidden_since` is none while the number is on the screen.
type Slot { piece: Piece, hidden_since: Millis? = none }

type Spare { callout: Callout, is_loose: Bool, since: Millis }

// The slot for callout n is at n - 1, and `numbers` has an item for each piece.
pub type Callouts {
  highest: Callout,
  rest_ms: Size,
  slots: List<Slot> = [],
  numbers: List<Callout?>,
}
  claim @slots.size <= @highest
  claim every at, slot in @slots {
    slot.piece < @numbers.size and @numbers[slot.piece] == at + 1
  }
  claim every piece, number in @numbers {
    if number is some(callout) {
      callout <= @slots.size and @slots[callout - 1].piece == piece
    }
  }

pub fn Callouts.new(piece_count: Size, highest: Callout, rest_ms: Size) -> Callouts {
  claim result.piece_count() == piece_count

  Callouts { highest, rest_ms, numbers: List.filled<Callout?>(piece_count, none) }
}

pub fn Callouts.piece_count(self) -> Size { @numbers.size }

// Returns the piece that a number stands for. The number may be anything that a viewer typed.
pub fn Callouts.piece(self, callout: Int) -> Piece? {
  claim if result is some(piece) { piece < @piece_count() and @number(piece) == callout }

  if 1 <= callout <= @slots.size { @slots[callout - 1].piece } else { none }
}

pub fn Callouts.number(self, piece: Piece) -> Callout? {
  require piece < @piece_count()

  claim if result is some(callout) { @piece(callout) == piece }

  @numbers[piece]
}

// Notes that just these pieces are on the screen, and numbers as many of them as it can, in order.
// The numbers that are `in_use` stay with their pieces.
pub fn Callouts.show(
  edit self,
  pieces: [Piece],
  in_use: Set<Callout>,
  now: Millis,
  is_loose: fn(Piece) -> Bool,
) {
  proved require every piece in pieces { piece < @piece_count() }

  claim @piece_count() == (old self).piece_count()

  claim every callout in in_use {
    if (old self).piece(callout) is some(piece) { @piece(callout) == piece }
  }

  // A piece on the screen keeps its number.
  claim every piece in pieces {
    if (old self).number(piece) is some(callout) { @number(piece) == callout }
  }

  @note_hidden(pieces, now)
  if pieces.all(piece => @number(piece) is not none) { return }

  var spare = @spare_numbers(in_use, now, is_loose).reversed()
  for piece in pieces {
    invariant every callout in in_use {
      not spare.has(callout)
        and (if (old self).piece(callout) is some(owner) { @piece(callout) == owner })
    }

    invariant every shown in pieces {
      if (old self).numbers[shown] is some(callout) {
        @numbers[shown] == callout and not spare.has(callout)
      }
    }

    if @number(piece) is not none { continue }
    if @slots.size < @highest {
      @slots.push(Slot { piece })
      @numbers[piece] = Callout(@slots.size)
    } else {
      callout = spare.pop() else break
      @numbers[@slots[callout - 1].piece] = none
      @slots[callout - 1] = Slot { piece }
      @numbers[piece] = callout
    }
  }
}

fn Callouts.note_hidden(edit self, shown: [Piece], now: Millis) {
  proved require every piece in shown { piece < @piece_count() }

  claim @numbers == old @numbers and @slots.size == old @slots.size
  claim every piece in shown {
    if @number(piece) is some(callout) { @slots[callout - 1].hidden_since is none }
  }

  var is_shown = List.filled(@slots.size, false)
  for piece in shown {
    if @number(piece) is some(callout) { is_shown[callout - 1] = true }
  }

  for at, edit slot in @slots {
    slot.hidden_since = if is_shown[at] { none } else { slot.hidden_since else now }
  }
}

// Returns the numbers that may be reused, with the best first. A joined piece's number goes first,
// since it will never be shown again, and then the one that's been hidden longest.
fn Callouts.spare_numbers(
  self,
  in_use: Set<Callout>,
  now: Millis,
  is_loose: fn(Piece) -> Bool,
) -> List<Callout> {
  claim every callout in result { @is_spare(callout, in_use) }

  var spare = List<Spare>()
  for at, slot in @slots {
    invariant every each in spare { @is_spare(each.callout, in_use) }

    since = slot.hidden_since else continue
    callout = Callout(at + 1)
    if i128(now) - since >= @rest_ms and not in_use.has(callout) {
      spare.push(Spare { callout, is_loose: is_loose(slot.piece), since })
    }
  }

  spare.sort_by(each => (each.is_loose, each.since))
  spare.map(each => each.callout)
}

spec fn Callouts.is_spare(self, callout: Callout, in_use: Set<Callout>) -> Bool {
  callout <= @slots.size
    and @slots[callout - 1].hidden_since is not none
    and not in_use.has(callout)
}
