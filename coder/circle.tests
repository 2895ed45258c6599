type Small = Int where -12 <= it <= 12

test "no other place is a centimeter closer to the furthest point" (
  first: (Small, Small),
  others: List<(Small, Small)>,
) {
  scale = each(1, 80_000_000)
  points = (others + [first]).map(((x, y)) => Point { x: i32(scale * x), y: i32(scale * y) })
  center = center_of(points)
  radius = try points.map(point => point.distance(center)).max()
  for x in -12..=12 {
    for y in -12..=12 {
      rival = Point { x: i32(scale * x), y: i32(scale * y) }
      expect points.any(point => point.distance(rival) > radius - 1.0)
    }
  }
}

test "the center is set by three points, or by two if they're far enough apart" {
  (left, right) = (Point { x: -400, y: 0 }, Point { x: 400, y: 0 })
  expect center_of([left, right, Point { x: 0, y: 800 }]) == Point { x: 0, y: 300 }
  expect center_of([left, Point { x: 0, y: 200 }, right]) == Point { x: 0, y: 0 }
}
