// Small maps and logs that the tests share. Their numbers are in meters and seconds.

import random
import ./geometry { Point }
import ./log { Fix, Stop }
import ./road_map { RoadMap, Segment }
import ./trip { Trip }

pub fn meters(x: Int, y: Int) -> Point { Point { x: i32(100 * x), y: i32(100 * y) } }

//               4
//               |
//              (3)
//               |
//   0 ---(0)--- 1 ---(1)--- 2 ---(2)--- 3
//               |           |
//              (4)         (6), one way up
//               |           |
//               5 ---(5)--- 6
pub const village_nodes = [
  meters(0, 0),
  meters(1000, 0),
  meters(2000, 0),
  meters(3000, 0),
  meters(1000, 1000),
  meters(1000, -1000),
  meters(2000, -1000),
]

pub const village_segments = [
  Segment { from: 0, to: 1 },
  Segment { from: 1, to: 2 },
  Segment { from: 2, to: 3 },
  Segment { from: 1, to: 4 },
  Segment { from: 1, to: 5 },
  Segment { from: 5, to: 6 },
  Segment { from: 6, to: 2, is_one_way: true },
]

pub fn village() -> RoadMap { RoadMap(village_nodes, village_segments) }

pub fn roundabout() -> RoadMap {
  nodes = [meters(0, 0), meters(10, 0), meters(0, 10)]
  RoadMap(nodes, List.filled_by(3, from => Segment { from: u32(from), to: u32((from + 1) % 3) }))
}

pub fn second(seconds: Int) -> Moment { Moment.from_seconds(1_800_000_000 + seconds) }

pub fn stop(farm: u32, arrived: Int, departed: Int) -> Stop {
  Stop { farm, arrived: second(arrived), departed: second(departed) }
}

// Logs this many fixes a second, passing each `(second, x, y)` and moving steadily between them.
pub fn journey(waypoints: [(Int, Int, Int)], per_second: Int = 1) -> List<Fix> {
  (start, start_x, start_y) = waypoints[0]
  var fixes: List<Fix> = [Fix { time: second(start), position: meters(start_x, start_y) }]
  for index in 1..waypoints.size {
    (left, from_x, from_y) = waypoints[index - 1]
    (reached, to_x, to_y) = waypoints[index]
    count = (reached - left) * per_second
    for step in 1..=count {
      x = 100 * from_x + 100 * (to_x - from_x) * step / count
      y = 100 * from_y + 100 * (to_y - from_y) * step / count
      time = second(left) + 1s * step / per_second
      fixes.push(Fix { time, position: Point { x: i32(x), y: i32(y) } })
    }
  }

  fixes
}

// Moves each fix by up to four meters along each axis.
pub fn with_noise(fixes: [Fix], seed: Int) -> List<Fix> {
  var rng = random.new(seed), noisy = copy fixes
  for edit fix in noisy {
    fix.position.x += i32(rng.below(801) - 400)
    fix.position.y += i32(rng.below(801) - 400)
  }

  noisy
}

// Along the main road, into a farmyard for five minutes, back, and up the lane to turn around.
pub fn farm_visit(seed: Int) -> List<Fix> {
  waypoints = [
    (0, 100, 0),
    (40, 500, 0),
    (70, 500, 90),
    (370, 500, 90),
    (400, 500, 0),
    (450, 1000, 0),
    (490, 1000, 400),
    (530, 1000, 0),
    (580, 1500, 0),
  ]

  with_noise(journey(waypoints), seed)
}

// Whether each segment can be driven, in a direction that it allows, from where the last one ended.
pub fn can_be_driven(route: [Segment]) -> Bool {
  var possible_ends = Set.of([route[0].from, route[0].to])
  for segment in route {
    var ends = Set<u32>()
    if possible_ends.has(segment.from) { ends.add(segment.to) }
    if possible_ends.has(segment.to) and not segment.is_one_way { ends.add(segment.from) }
    possible_ends = ends
  }

  possible_ends.size > 0
}

pub const straight_road = [meters(0, 0), meters(2000, 0)]

// Drives east by `speed` each second, `aside` from the straight road, and waits 500 m along it from
// second 30 to second 120.
pub fn roadworks(speed: Int, aside: i32) -> List<Fix> {
  List.filled_by(151, now => Fix {
    time: second(now),
    position: Point { x: i32(50_000 + speed * (now - now.clamp(30, 120))), y: aside },
  })
}

pub fn stands_still(decoded: Trip, first_second: Int, last_second: Int) -> Bool {
  times = List.filled_by(last_second - first_second + 1, index => second(first_second + index))
  Set.of(times.map(time => decoded.position_at(time))).size == 1
}

// Returns how far the vehicle is from a wait after each second of leaving it, or before each second
// of reaching it. Half the time it creeps for a while, at about `slowest` centimeters a second.
fn pulling_away(edit rng: random.Rng, slowest: Int) -> List<Int> {
  (acceleration, cruise) = (rng.between(10, 300), rng.between(100, 1400))
  (creep, creeping_time) =
    (slowest + rng.below(30), if rng.chance(0.5) { rng.below(300) } else { 0 })
  var distances = List<Int>(), speed = 0, distance = 0
  while distances.size < creeping_time or distance < 30_000 {
    speed = if distances.size < creeping_time { creep } else { min(speed + acceleration, cruise) }
    distance += speed
    distances.push(distance)
  }

  distances
}

// Returns the point that's this far along a line from the origin, and this far to its left.
fn beside_line(heading: F64, along: Int, aside: Int) -> Point {
  x = F64(along) * heading.cos() - F64(aside) * heading.sin()
  y = F64(along) * heading.sin() + F64(aside) * heading.cos()
  Point { x: centimeters(x), y: centimeters(y) }
}

fn centimeters(length: F64) -> i32 {
  i32(length.round().to_int() else panic("a length is finite"))
}

// Returns the point that's this far from `start`, at an angle from the east in degrees.
pub fn at_angle(start: Point, degrees: Int, distance: Int) -> Point {
  shift = beside_line(F64(degrees).to_radians(), distance, 0)
  Point { x: start.x + shift.x, y: start.y + shift.y }
}

// A drive along one straight road through `nodes`, with a wait from one second to another.
pub data Approach { nodes: List<Point>, fixes: List<Fix>, arrived: Int, departed: Int }

pub fn Approach.new(edit rng: random.Rng, tolerance: Int) -> Approach {
  heading = 6.3 * rng.float()
  spacing = [200_000, 100_000, 1000][rng.below(3)]
  nodes = List.filled_by(200_000 / spacing + 1, at => beside_line(heading, at * spacing, 0))

  // Every fix is close enough to be on the road, though often only just.
  noise = rng.below(min(tolerance, 2000) / 20)
  room = min(tolerance, 10_000) - 3 * noise - 3
  aside = room - rng.below(if rng.chance(0.5) { room } else { room / 20 })

  // Anything slower would be a wait of its own, which may have to stand still off-road.
  slowest = (min(tolerance, 2000) + 2 * noise + 2) / 60 + 1
  before = pulling_away(edit rng, slowest).reversed().map(distance => -distance)
  (arrived, departed) = (before.size, before.size + 60 + rng.below(100))
  path = before + List.filled(departed - arrived + 1, 0) + pulling_away(edit rng, slowest)
  fixes = List.filled_by(path.size, now => {
    along = 100_000 + path[now] + rng.between(-noise, noise)
    Fix {
      time: second(now),
      position: beside_line(heading, along, aside + rng.between(-noise, noise)),
    }
  })

  Approach { nodes, fixes, arrived, departed }
}
