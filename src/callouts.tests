// Shows these pieces, and returns their numbers, with 0 for none. Piece 9 counts as joined.
fn Callouts.frame(
  edit self,
  now: Millis,
  pieces: List<Piece>,
  in_use: List<Callout> = [],
) -> List<Int> {
  @show(pieces, Set.of(in_use), now, piece => piece != 9)
  pieces.map(piece => if @number(piece) is some(callout) { Int(callout) } else { 0 })
}

test "numbers start at 1, and stay with their pieces" {
  var callouts = Callouts.new(10, 99, 0)
  expect callouts.frame(0, [7, 2]) == [1, 2]
  expect callouts.frame(1, [5]) == [3]
  expect callouts.frame(2, [2, 5, 7]) == [2, 3, 1]
  expect callouts.piece(3) == 5
  expect callouts.piece(each(Int.min_value(), 0, 4, Int.max_value())) is none
}

test "a piece goes without when every number is on the screen" {
  var callouts = Callouts.new(10, 2, 0)
  expect callouts.frame(0, [7, 2, 5]) == [1, 2, 0]
  expect callouts.frame(9000, [5, 2, 7]) == [0, 2, 1]
}

test "a number rests from the first frame that doesn't show it" {
  var callouts = Callouts.new(10, 1, 100)
  expect callouts.frame(0, [7]) == [1]
  expect callouts.frame(5000, [2]) == [0]
  expect callouts.frame(5099, [2]) == [0] and callouts.piece(1) == 7
  expect callouts.frame(5100, [2]) == [1] and callouts.number(7) is none
}

test "showing a number again restarts its rest" {
  var callouts = Callouts.new(10, 1, 100)
  for (now, piece) in [(0, 7), (10, 2), (50, 7), (60, 2)] {
    _ = callouts.frame(now, [Piece(piece)])
  }

  expect callouts.frame(159, [2]) == [0]
}

test "a joined piece's number is reused first, and then the one that's been hidden longest" {
  var callouts = Callouts.new(10, 3, 0)
  expect callouts.frame(0, [0, 1, 9]) == [1, 2, 3]
  _ = callouts.frame(1, [0, 9])
  _ = callouts.frame(2, [9])
  expect callouts.frame(3, [4, 5, 6]) == [3, 2, 1]
}

test "a number above the highest is retired, and its piece waits for a spare one" {
  var callouts = Callouts.new(10, 3, 100)
  expect callouts.frame(0, [7, 2, 5]) == [1, 2, 3]
  callouts.set_rules(2, 100)
  expect callouts.piece(3) is none and callouts.last_piece(3) == 5
  expect callouts.frame(0, [2, 5]) == [2, 0]
  expect callouts.frame(100, [5, 6]) == [1, 0]

  // Piece 5 keeps its new number when its old one is passed again.
  callouts.set_rules(1, 100)
  expect callouts.number(5) == 1 and callouts.number(2) is none
}

// Pieces 0 to 3 had the numbers 1 to 4. All but 1 were retired, and left the screen at 0.
fn lowered_and_raised(highest: Callout) -> Callouts {
  var callouts = Callouts.new(10, 4, 100)
  expect callouts.frame(0, [0, 1, 2, 3]) == [1, 2, 3, 4]
  callouts.set_rules(1, 100)
  expect callouts.frame(0, [0, 1, 2, 3]) == [1, 0, 0, 0]
  callouts.set_rules(highest, 100)
  callouts
}

test "retired numbers that have rested are handed out like new ones, before any is reused" {
  var callouts = lowered_and_raised(5)
  expect callouts.frame(0, []) == [] and callouts.piece(2) is none
  expect callouts.frame(100, [3, 7, 1, 8, 6, 5]) == [2, 3, 4, 5, 1, 0]
}

test "a retired number that's resting only goes back to its last piece, and only if it's in range" {
  var callouts = lowered_and_raised(3)
  expect callouts.frame(99, [0, 7, 3, 2]) == [1, 0, 0, 3]
  expect callouts.frame(100, [0, 7, 3, 2]) == [1, 2, 0, 3]
}

test "so does one that's in use, however long it has rested" {
  var callouts = lowered_and_raised(5)
  expect callouts.frame(9000, [7, 3], in_use: [2, 4]) == [3, 4]
  expect callouts.frame(9000, [0, 8, 6], in_use: [2, 4]) == [1, 5, 0]
  expect callouts.frame(9000, [0, 8, 6]) == [1, 5, 2]
}

test "a clock that jumps doesn't overflow" {
  var callouts = Callouts.new(10, 1, 100)
  _ = callouts.frame(0, [7])
  expect callouts.frame(Int.max_value(), [2]) == [0]
  expect callouts.frame(Int.min_value(), [2]) == [0]
}

test "a break moves a time by its length, and stops it at the ends of the clock" {
  (least, most) = (Int.min_value(), Int.max_value())
  expect Break { saved_at: 100, resumed_at: 7 }.carry_over(90) == -3
  expect Break { saved_at: least, resumed_at: most }.carry_over(each(least, 0, most)) == most
  expect Break { saved_at: most, resumed_at: least }.carry_over(each(least, 0, most)) == least
  expect Break { saved_at: most, resumed_at: least + 5 }.carry_over(most - 2) == least + 3
}
