// Maps that the tests share. Their numbers are in meters.

import ../../coder/geometry { Line }
import ../../tripcoder { Point, RoadMap, Segment }

pub fn meters(x: Int, y: Int) -> Point { Point { x: i32(100 * x), y: i32(100 * y) } }

//               4
//               |
//              (3)
//               |
//   0 ---(0)--- 1 ---(1)--- 2 ---(2)--- 3
//               |           |
//              (4)         (6), one way up
//               |           |
//               5 ---(5)--- 6
pub const village_nodes = [
  meters(0, 0),
  meters(1000, 0),
  meters(2000, 0),
  meters(3000, 0),
  meters(1000, 1000),
  meters(1000, -1000),
  meters(2000, -1000),
]

pub const village_segments = [
  Segment { from: 0, to: 1 },
  Segment { from: 1, to: 2 },
  Segment { from: 2, to: 3 },
  Segment { from: 1, to: 4 },
  Segment { from: 1, to: 5 },
  Segment { from: 5, to: 6 },
  Segment { from: 6, to: 2, is_one_way: true },
]

pub fn village() -> RoadMap { RoadMap(village_nodes, village_segments) }

pub fn roundabout() -> RoadMap {
  nodes = [meters(0, 0), meters(10, 0), meters(0, 10)]
  RoadMap(nodes, List.filled_by(3, from => Segment { from: u32(from), to: u32((from + 1) % 3) }))
}

pub const straight_road = [meters(0, 0), meters(2000, 0)]

//               3
//               |
//              (2)
//               |
//   0 ---(0)--- 1 ---(1)--- 2
pub const junction_nodes = [meters(0, 0), meters(1000, 0), meters(2000, 0), meters(1000, 800)]

pub const junction_segments = [
  Segment { from: 0, to: 1 },
  Segment { from: 1, to: 2 },
  Segment { from: 1, to: 3 },
]

pub fn junction() -> RoadMap { RoadMap(junction_nodes, junction_segments) }

pub fn moved_junction() -> RoadMap {
  var nodes = junction_nodes
  nodes[2].x += 1
  RoadMap(nodes, junction_segments)
}

// Returns nodes along the x axis, one each `spacing` meters from 0 to `length`.
pub fn nodes_each(spacing: Int, length: Int) -> List<Point> {
  List.filled_by(length / spacing + 1, at => meters(at * spacing, 0))
}

// Joins each node to the next.
pub fn segments_through(nodes: [Point], is_one_way: Bool = false) -> List<Segment> {
  List.filled_by(nodes.size - 1, at => Segment { from: u32(at), to: u32(at + 1), is_one_way })
}

pub fn road_through(nodes: [Point], is_one_way: Bool = false) -> RoadMap {
  RoadMap(nodes, segments_through(nodes, is_one_way))
}

// Returns the map with a node at least each `spacing` meters along every segment, and for each of
// its segments, the one that it's a piece of.
pub fn with_close_nodes(
  nodes: [Point],
  segments: [Segment],
  spacing: Int,
) -> (RoadMap, List<Size>) {
  var all_nodes = copy nodes, pieces = List<Segment>(), roads = List<Size>()
  for road, segment in segments {
    (start, end) = (nodes[segment.from], nodes[segment.to])
    count = Int(Line(start, end).length).ceil_div(100 * spacing)
    var from = segment.from
    for piece in 1..=count {
      to = if piece == count { segment.to } else { u32(all_nodes.size) }
      all_nodes.push(start.toward(end, piece, count))
      pieces.push(Segment { ..segment, from, to })
      roads.push(road)
      from = to
    }
  }

  (RoadMap(all_nodes, pieces), roads)
}

// Returns the point that's this far along a line from the origin, and this far to its left.
pub fn beside_line(heading: F64, along: Int, aside: Int) -> Point {
  x = F64(along) * heading.cos() - F64(aside) * heading.sin()
  y = F64(along) * heading.sin() + F64(aside) * heading.cos()
  Point { x: centimeters(x), y: centimeters(y) }
}

fn centimeters(length: F64) -> i32 {
  i32(length.round().to_int() else panic("a length is finite"))
}

// Returns the point that's this far from `start`, at an angle from the east in degrees.
pub fn at_angle(start: Point, degrees: Int, distance: Int) -> Point {
  shift = beside_line(F64(degrees).to_radians(), distance, 0)
  Point { x: start.x + shift.x, y: start.y + shift.y }
}
