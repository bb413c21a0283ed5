const zero = Point { x: 0, y: 0 }

test "a quarter turn is clockwise on a screen" {
  expect Turn.quarter.apply(Point { x: 5, y: 0 }) == Point { x: 0, y: 5 }
  expect Turn.quarter.apply(Point { x: 0, y: 5 }) == Point { x: -5, y: 0 }
}

test "turns add up, in either direction" {
  expect Turn.upright.plus(1) == :quarter and Turn.upright.plus(-1) == :three_quarters
  expect Turn.half.plus(6) == :upright
  expect Turn.half.plus(Int.min_value()) == :half and Turn.half.plus(Int.max_value()) == :quarter
}

test "turning twice is the same as turning by the sum" (pixel: Pixel, a: Turn, b: Turn) {
  expect b.apply(a.apply(pixel)) == a.plus(Int(b)).apply(pixel)
}

test "a turned area swaps its width and height" {
  area = Area { first: Point { x: 30, y: 20 }, last: Point { x: 59, y: 39 } }
  pose = Pose.cornering(area, Point { x: 100, y: 200 }, :quarter)
  expect pose.place(area) == Rect { left: 100, top: 200, right: 120, bottom: 230 }
  expect pose.to_table(area.first) == Point { x: 119, y: 200 }
}

test "a point that's far from any picture has no pixel" {
  far = Point { x: each(Int.min_value(), table_reach, Int.max_value()), y: 0 }
  expect Pose.pinning(zero, zero, each(Turn.all)).to_picture(far) is none
}

test "rectangles that only touch, or are empty, don't overlap" {
  square = Rect { left: 0, top: 0, right: 10, bottom: 10 }
  expect square.overlaps(Rect { left: 9, top: 9, right: 20, bottom: 20 })
  expect not square.overlaps(Rect { left: 10, top: 0, right: 20, bottom: 10 })
  expect not square.overlaps(Rect { left: 5, top: 5, right: 5, bottom: 6 })
  expect not square.overlaps(Rect { left: 8, top: 8, right: 2, bottom: 2 })
}
