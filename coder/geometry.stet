// Points and straight lines on a flat grid, in whole centimeters.
//
// Whatever the decoder computes is in integers, so that it gives the same answer on every machine.

// 10,000 km covers any UTM zone, and lets a squared distance fit in an Int.
pub const max_coordinate = 1_000_000_000

pub type Coordinate = i32 where -max_coordinate <= it <= max_coordinate

// How far a decoded position may be from the logged one, in centimeters.
pub type Tolerance = Int where 0 <= it <= max_coordinate

pub data Point { x: Coordinate, y: Coordinate }

// Returns none if either number is outside the grid.
pub fn Point.of(x: Int, y: Int) -> Point? {
  if not -max_coordinate <= x <= max_coordinate { return none }
  if not -max_coordinate <= y <= max_coordinate { return none }
  Point { x: i32(x), y: i32(y) }
}

pub fn Point.is_within(self, tolerance: Tolerance, other: Point) -> Bool {
  spec dx = Int(other.x) - Int(@x)
  spec dy = Int(other.y) - Int(@y)

  claim result == (dx * dx + dy * dy <= tolerance * tolerance)

  @squared_distance(other) <= tolerance * tolerance
}

pub fn Point.distance(self, other: Point) -> F64 { F64(@squared_distance(other)).sqrt() }

fn Point.squared_distance(self, other: Point) -> Int {
  (dx, dy) = @vector_to(other)
  dx * dx + dy * dy
}

fn Point.vector_to(self, other: Point) -> (Int, Int) { (Int(other.x) - @x, Int(other.y) - @y) }

// Returns the point that is `part / whole` of the way to `end`.
pub fn Point.toward(self, end: Point, part: Int, whole: Int) -> Point {
  Point { x: i32(between(@x, end.x, part, whole)), y: i32(between(@y, end.y, part, whole)) }
}

// Returns the whole number nearest to `part / whole` of the way from `start` to `end`.
pub fn between(start: Int, end: Int, part: Int, whole: Int) -> Int {
  require 0 <= part <= whole, whole > 0
  claim min(start, end) <= result <= max(start, end)

  start + ((end - start).mul_div(part, whole, :half_up) else panic("a part is no larger than all"))
}

// The whole numbers from `low` to `high`, including both.
pub data Span { low: Int, high: Int }

// Returns none if the two have no number in common.
pub fn Span.overlap(self, other: Span) -> Span? {
  low = max(@low, other.low)
  high = min(@high, other.high)
  if low <= high { Span { low, high } } else { none }
}

// An offset along a line goes from 0 at its start to `length` at its end.
pub type Line { pub readonly start: Point, pub readonly end: Point, pub readonly length: u32 }
  where length > 0

// Maps do have two nodes in one place, so the shortest line counts as a centimeter long.
pub fn Line.new(start: Point, end: Point) -> Line {
  Line { start, end, length: u32(max(start.squared_distance(end).isqrt(), 1)) }
}

pub fn Line.reversed(self) -> Line { Line { start: @end, end: @start, length: @length } }

pub fn Line.point_at(self, offset: Int) -> Point { @start.toward(@end, offset, @length) }

// Returns this line's length times the cosine of the turn onto `next`, so the straighter the
// turn, the larger the result.
pub fn Line.alignment(self, next: Line) -> Int {
  (dx, dy) = @start.vector_to(@end)
  (next_dx, next_dy) = next.start.vector_to(next.end)
  (dx * next_dx + dy * next_dy) / next.length
}

// Returns offsets whose points are all within `radius` of `center`, or none if there aren't any.
// It can leave out those that are within by less than a centimeter.
pub fn Line.offsets_near(self, center: Point, radius: Tolerance) -> Span? {
  if @start == @end {
    return if @start.is_within(radius, center) { Span { low: 0, high: @length } } else { none }
  }

  // Rounding moves a point by up to 0.71 cm, and the floats here err by far less than the rest.
  reach = F64(radius) - 0.75
  (along, across) = @project(center)
  squared_length = F64(@start.squared_distance(@end))
  slack = reach * reach * squared_length - across * across
  if radius == 0 or slack < 0.0 { return none }

  scale = F64(@length) / squared_length
  half_width = slack.sqrt()
  low = ((along - half_width) * scale).ceil().to_int_clamped(0, Int(@length) + 1)
  high = ((along + half_width) * scale).floor().to_int_clamped(-1, @length)
  if low <= high { Span { low, high } } else { none }
}

// Returns the offset up to `furthest` that's nearest to `point`, and how far it is from that.
pub fn Line.nearest(self, point: Point, furthest: Int) -> (Int, F64) {
  require furthest >= 0
  claim never panics

  offset = (@project(point).0 / F64(@length)).round().to_int_clamped(0, min(furthest, @length))
  (offset, @point_at(offset).distance(point))
}

// Returns how far `point` is to one side of the line, as if that had no ends.
pub fn Line.sideways_distance(self, point: Point) -> F64 { @project(point).1.abs() / F64(@length) }

// Returns how far `point` is along the line and to one side of it, both times the line's length.
fn Line.project(self, point: Point) -> (F64, F64) {
  (dx, dy) = @start.vector_to(@end)
  (px, py) = @start.vector_to(point)
  (F64(dx * px + dy * py), F64(dx * py - dy * px))
}
