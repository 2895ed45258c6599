// Logs that the tests share. Their numbers are in meters and seconds.

import random
import ../../tripcoder { Fix, Point, Stop }
import ./maps { meters }

pub fn second(seconds: Int) -> Moment { Moment.from_seconds(1_800_000_000 + seconds) }

pub fn stop(farm: u32, arrived: Int, departed: Int) -> Stop {
  Stop { farm, arrived: second(arrived), departed: second(departed) }
}

// Logs this many fixes a second, passing each `(second, x, y)` and moving steadily between them.
pub fn journey(waypoints: [(Int, Int, Int)], per_second: Int = 1) -> List<Fix> {
  (start, start_x, start_y) = waypoints[0]
  var fixes: List<Fix> = [Fix { time: second(start), position: meters(start_x, start_y) }]
  for index in 1..waypoints.size {
    (left, from_x, from_y) = waypoints[index - 1]
    (reached, to_x, to_y) = waypoints[index]
    count = (reached - left) * per_second
    for step in 1..=count {
      x = 100 * from_x + 100 * (to_x - from_x) * step / count
      y = 100 * from_y + 100 * (to_y - from_y) * step / count
      time = second(left) + 1s * step / per_second
      fixes.push(Fix { time, position: Point { x: i32(x), y: i32(y) } })
    }
  }

  fixes
}

// Moves each fix by up to four meters along each axis.
pub fn with_noise(fixes: [Fix], seed: Int) -> List<Fix> {
  var rng = random.new(seed), noisy = copy fixes
  for edit fix in noisy {
    fix.position.x += i32(rng.below(801) - 400)
    fix.position.y += i32(rng.below(801) - 400)
  }

  noisy
}

// Along the main road, into a farmyard for five minutes, back, and up the lane to turn around.
pub fn farm_visit(seed: Int) -> List<Fix> {
  waypoints = [
    (0, 100, 0),
    (40, 500, 0),
    (70, 500, 90),
    (370, 500, 90),
    (400, 500, 0),
    (450, 1000, 0),
    (490, 1000, 400),
    (530, 1000, 0),
    (580, 1500, 0),
  ]

  with_noise(journey(waypoints), seed)
}

// Drives east by `speed` each second, `aside` from the straight road, and waits 500 m along it from
// second 30 to second 120.
pub fn roadworks(speed: Int, aside: i32) -> List<Fix> {
  List.filled_by(151, now => Fix {
    time: second(now),
    position: Point { x: i32(50_000 + speed * (now - now.clamp(30, 120))), y: aside },
  })
}

// East to the junction at second 90, and then north until second 150.
pub fn left_turn() -> List<Fix> { journey([(0, 100, 0), (90, 1000, 0), (150, 1000, 600)]) }

pub fn with_wild(fixes: [Fix], seconds: [Int], east: i32 = 4000, north: i32 = -4000) -> List<Fix> {
  var wild = copy fixes
  for now in seconds {
    wild[now].position.x += east
    wild[now].position.y += north
  }

  wild
}
