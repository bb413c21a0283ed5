// Exact geometry, in whole units. A point stands for one pixel, with x to the right and y down, so
// a quarter turn maps pixels onto pixels and nothing is ever rounded.

// The pointer can go this far from (0, 0), along each axis.
export const table_reach = 1_000_000_000

// No pixel of the largest picture is farther than this from the picture's top left corner.
const picture_reach = 100_000_000

// No piece is ever farther than this from (0, 0), even if its cluster hangs over the table's edge.
const piece_reach = table_reach + 2 * picture_reach

pub data Point { x: Int, y: Int }

// The points from (left, top) up to, but not including, the right column and the bottom row.
pub data Rect { left: Int, top: Int, right: Int, bottom: Int }

// Every point that the pointer can reach.
pub const whole_table = Rect {
  left: -table_reach,
  top: -table_reach,
  right: table_reach + 1,
  bottom: table_reach + 1,
}

// How far a piece is turned clockwise. The cases count quarter turns, from 0 to 3.
pub type Turn = upright | quarter | half | three_quarters

pub type TablePoint = Point where it.is_within(table_reach)
pub type PiecePoint = Point where it.is_within(piece_reach)

// A point of the finished picture.
pub type Pixel = Point where it.is_within(picture_reach)

// A rectangle of the finished picture, which includes both of these corners.
pub data Area { first: Pixel, last: Pixel }

// Where the whole picture would lie if it were finished around some piece: turned about its top
// left pixel, which is at `origin`. Pieces fit together exactly when they have the same pose.
pub data Pose { origin: Point, turn: Turn } where origin.is_within(table_reach + picture_reach)

pub fn Point.is_within(self, reach: Size) -> Bool {
  -reach <= @x <= reach and -reach <= @y <= reach
}

// Returns the square of the distance from (0, 0), unless that distance is over `limit`.
pub fn Point.squared_length_within(self, limit: Size) -> Int? {
  require limit <= picture_reach

  claim (result is not none) == (@x * @x + @y * @y <= limit * limit)

  if not @is_within(limit) { return none }

  squared = @x * @x + @y * @y
  if squared <= limit * limit { squared } else { none }
}

pub spec fn Rect.width(self) -> Int { @right - @left }

pub spec fn Rect.height(self) -> Int { @bottom - @top }

pub fn Rect.has(self, point: Point) -> Bool {
  // It has its left and top edges, and not its right and bottom ones.
  claim result == (0 <= point.x - @left < @width() and 0 <= point.y - @top < @height())

  @left <= point.x < @right and @top <= point.y < @bottom
}

pub fn Rect.overlaps(self, other: Rect) -> Bool {
  claim result == any point: Point { @has(point) and other.has(point) }

  spec corner = Point { x: max(@left, other.left), y: max(@top, other.top) }
  prove (@has(corner) and other.has(corner))
    == (corner.x < min(@right, other.right) and corner.y < min(@bottom, other.bottom))
  max(@left, other.left) < min(@right, other.right)
    and max(@top, other.top) < min(@bottom, other.bottom)
}

pub spec fn Rect.encloses(self, inner: Rect) -> Bool {
  @left <= inner.left and @top <= inner.top and inner.right <= @right and inner.bottom <= @bottom
}

pub spec fn Area.has(self, pixel: Point) -> Bool {
  @first.x <= pixel.x <= @last.x and @first.y <= pixel.y <= @last.y
}

pub fn Area.including(self, other: Area) -> Area {
  Area {
    first: Point { x: min(@first.x, other.first.x), y: min(@first.y, other.first.y) },
    last: Point { x: max(@last.x, other.last.x), y: max(@last.y, other.last.y) },
  }
}

// Turns further clockwise, or the other way if `quarters` is negative.
pub fn Turn.plus(self, quarters: Int) -> Turn {
  claim Int(result) == (Int(self) + quarters).floor_mod(4)

  Turn.all[(Int(self) + quarters.floor_mod(4)) % 4]
}

// With y down, each quarter turn clockwise takes right to down, and down to left.
pub spec fn clockwise(x: Int, y: Int, quarters: Int) -> (Int, Int) {
  if quarters <= 0 { (x, y) } else { clockwise(-y, x, quarters - 1) }
}

// Turns a point about (0, 0).
pub fn Turn.apply(self, point: Point) -> Point {
  require point.is_within(1 << 40)

  claim (result.x, result.y) == clockwise(point.x, point.y, Int(self))

  match self {
    :upright => point
    :quarter => Point { x: -point.y, y: point.x }
    :half => Point { x: -point.x, y: -point.y }
    :three_quarters => Point { x: point.y, y: -point.x }
  }
}

fn Turn.opposite(self) -> Turn {
  match self {
    :upright | :half => self
    :quarter => :three_quarters
    :three_quarters => :quarter
  }
}

// Whether every pixel has moved just as the pointer did, in going from `start` to `end`.
pub spec fn Pose.is_dragged(self, before: Pose, start: Point, end: Point) -> Bool {
  @turn == before.turn and every pixel: Pixel {
    @to_table(pixel).x - before.to_table(pixel).x == end.x - start.x
      and @to_table(pixel).y - before.to_table(pixel).y == end.y - start.y
  }
}

// Whether every pixel has gone around `pivot` by that many quarter turns.
pub spec fn Pose.is_turned(self, before: Pose, pivot: Point, quarters: Int) -> Bool {
  @turn == before.turn.plus(quarters) and every pixel: Pixel {
    (was, now) = (before.to_table(pixel), @to_table(pixel))
    (now.x - pivot.x, now.y - pivot.y)
      == clockwise(was.x - pivot.x, was.y - pivot.y, quarters.floor_mod(4))
  }
}

// Returns the pose that puts `pixel` at `point`.
pub fn Pose.pinning(pixel: Pixel, point: TablePoint, turn: Turn) -> Pose {
  claim result.turn == turn and result.to_table(pixel) == point

  offset = turn.apply(pixel)
  Pose { origin: Point { x: point.x - offset.x, y: point.y - offset.y }, turn }
}

pub proof fn pinning_turns_about_the_pin(
  before: Pose,
  pixel: Pixel,
  pin: TablePoint,
  quarters: Int,
) {
  require before.to_table(pixel) == pin

  claim Pose.pinning(pixel, pin, before.turn.plus(quarters)).is_turned(before, pin, quarters)
}

// Returns the pose that puts the top left corner of `area`, as it lies after the turn, at `corner`.
pub fn Pose.cornering(area: Area, corner: TablePoint, turn: Turn) -> Pose {
  claim result.turn == turn
  claim result.place(area).left == corner.x and result.place(area).top == corner.y

  turned = Pose { origin: Point { x: 0, y: 0 }, turn }.place(area)
  Pose { origin: Point { x: corner.x - turned.left, y: corner.y - turned.top }, turn }
}

pub fn Pose.to_table(self, pixel: Pixel) -> PiecePoint {
  offset = @turn.apply(pixel)
  Point { x: @origin.x + offset.x, y: @origin.y + offset.y }
}

// Returns the pixel that lies at `point`, or none if that's beyond any picture.
pub fn Pose.to_picture(self, point: Point) -> Pixel? {
  claim every pixel: Pixel { (result == pixel) == (@to_table(pixel) == point) }

  if not point.is_within(piece_reach) { return none }
  Pixel.of(@turn.opposite().apply(Point { x: point.x - @origin.x, y: point.y - @origin.y }))
}

// Returns the part of the table that an area of the picture covers.
pub fn Pose.place(self, area: Area) -> Rect {
  claim if area.has(area.first) {
    every point: Point {
      result.has(point) == (@to_picture(point) is some(pixel) and area.has(pixel))
    }
  }

  a = @to_table(area.first)
  b = @to_table(area.last)
  Rect {
    left: min(a.x, b.x),
    top: min(a.y, b.y),
    right: max(a.x, b.x) + 1,
    bottom: max(a.y, b.y) + 1,
  }
}
