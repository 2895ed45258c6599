// Small maps and logs that the tests share. Their numbers are in meters and seconds.

import ./geometry { Point }
import ./road_map { RoadMap, Segment }

pub fn meters(x: Int, y: Int) -> Point { Point { x: i32(100 * x), y: i32(100 * y) } }

//               4
//               |
//              (3)
//               |
//   0 ---(0)--- 1 ---(1)--- 2 ---(2)--- 3
//               |           |
//              (4)         (6), one way up
//               |           |
//               5 ---(5)--- 6
pub const village_nodes = [
  meters(0, 0),
  meters(1000, 0),
  meters(2000, 0),
  meters(3000, 0),
  meters(1000, 1000),
  meters(1000, -1000),
  meters(2000, -1000),
]

pub const village_segments = [
  Segment { from: 0, to: 1 },
  Segment { from: 1, to: 2 },
  Segment { from: 2, to: 3 },
  Segment { from: 1, to: 4 },
  Segment { from: 1, to: 5 },
  Segment { from: 5, to: 6 },
  Segment { from: 6, to: 2, is_one_way: true },
]

pub fn village() -> RoadMap { RoadMap(village_nodes, village_segments) }
