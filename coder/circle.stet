// The smallest circle around some points. If any place is close enough to them all, its center is.

import ./geometry { Point, Tolerance, max_coordinate }

// Returns the center, to the nearest centimeter. The work can grow with the cube of the number of
// points, so pass only a few.
pub fn center_of(points: [Point]) -> Point {
  require points.size > 0

  // A point that's outside the circle of those before it is on the edge of the next circle.
  var circle = Circle.at(points[0])
  for first_index, first in points {
    if circle.has(first) { continue }
    circle = Circle.at(first)
    for second_index, second in points[..first_index] {
      if circle.has(second) { continue }
      circle = Circle.across(first, second)
      for third in points[..second_index] {
        if not circle.has(third) { circle = Circle.through(first, second, third) }
      }
    }
  }

  Point {
    x: i32(circle.x.round().to_int_clamped(-max_coordinate, max_coordinate)),
    y: i32(circle.y.round().to_int_clamped(-max_coordinate, max_coordinate)),
  }
}

pub type Circle { x: F64, y: F64, radius: F64 }

pub fn Circle.at(point: Point) -> Circle {
  Circle { x: F64(point.x), y: F64(point.y), radius: 0.0 }
}

pub fn Circle.widened_to(self, point: Point) -> Circle {
  Circle { ..self, radius: max(@radius, @center_distance(point)) }
}

// Whether all of the circle is within `distance` of the point.
pub fn Circle.is_within(self, distance: Tolerance, point: Point) -> Bool {
  furthest = @center_distance(point) + @radius
  furthest == 0.0 or furthest + rounding_margin <= F64(distance)
}

// In centimeters, and far more than the floats here can be out by.
const rounding_margin = 0.01

fn Circle.has(self, point: Point) -> Bool { @center_distance(point) <= @radius + rounding_margin }

fn Circle.center_distance(self, point: Point) -> F64 {
  (dx, dy) = (F64(point.x) - @x, F64(point.y) - @y)
  (dx * dx + dy * dy).sqrt()
}

fn Circle.across(a: Point, b: Point) -> Circle {
  Circle {
    x: (F64(a.x) + F64(b.x)) / 2.0,
    y: (F64(a.y) + F64(b.y)) / 2.0,
    radius: a.distance(b) / 2.0,
  }
}

fn Circle.through(a: Point, b: Point, c: Point) -> Circle {
  (b_x, b_y) = (F64(b.x) - F64(a.x), F64(b.y) - F64(a.y))
  (c_x, c_y) = (F64(c.x) - F64(a.x), F64(c.y) - F64(a.y))
  (b_squared, c_squared) = (b_x * b_x + b_y * b_y, c_x * c_x + c_y * c_y)
  divisor = 2.0 * (b_x * c_y - b_y * c_x)
  x = (c_y * b_squared - b_y * c_squared) / divisor
  y = (b_x * c_squared - c_x * b_squared) / divisor
  Circle { x: F64(a.x) + x, y: F64(a.y) + y, radius: (x * x + y * y).sqrt() }
}
