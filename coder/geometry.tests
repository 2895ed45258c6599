const corner = Point { x: max_coordinate, y: max_coordinate }
const far_corner = Point { x: -max_coordinate, y: -max_coordinate }

test between {
  0, 10, 1, 4 => 3
  10, 0, 1, 4 => 7
  -5, 5, 0, 9 => -5
  -5, 5, 9, 9 => 5
}

test "a point has to be on the grid" {
  expect Point.of(max_coordinate, max_coordinate) == corner
  expect Point.of(max_coordinate + 1, 0) is none
  expect Point.of(0, -max_coordinate - 1) is none
}

test "a point exactly at the tolerance is within it" {
  origin = Point { x: 0, y: 0 }
  expect origin.is_within(5, Point { x: 3, y: -4 })
  expect not origin.is_within(4, Point { x: 3, y: -4 })
  expect not corner.is_within(max_coordinate, far_corner)
}

test "the longest line runs from corner to corner" {
  line = Line(far_corner, corner)
  expect line.length == 2_828_427_124
  expect line.point_at(0) == far_corner and line.point_at(line.length) == corner
  expect line.point_at(line.length / 2) == Point { x: 0, y: 0 }
}

test "the offsets near a point agree with trying every offset" (ends: [i8; 6], radius: u8) {
  line = Line(Point { x: ends[0], y: ends[1] }, Point { x: ends[2], y: ends[3] })
  center = Point { x: ends[4], y: ends[5] }
  near = line.offsets_near(center, radius)
  for offset in 0..=Int(line.length) {
    distance = line.point_at(offset).distance(center)
    if near is some(span) and span.low <= offset <= span.high {
      expect distance <= F64(radius)
    } else {
      expect distance > F64(radius) - 1.5
    }
  }
}

test "the offsets near a point hold at any scale" (
  line_ends: [Point; 2],
  center: Point,
  radius: Tolerance,
) {
  line = Line(line_ends[0], line_ends[1])
  if line.offsets_near(center, radius) is some(span) {
    expect line.point_at(span.low).is_within(radius, center)
    expect line.point_at(span.high).is_within(radius, center)
  }
}
