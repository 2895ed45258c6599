// Maps and logs that are drawn at random, for more than one test.

import random
import ../../tripcoder { Fix, Point }
import ./logs { second }
import ./maps { beside_line }

// A drive along one straight road through `nodes`, with a wait from one second to another.
pub data Approach { nodes: List<Point>, fixes: List<Fix>, arrived: Int, departed: Int }

pub fn Approach.new(edit rng: random.Rng, tolerance: Int) -> Approach {
  heading = 6.3 * rng.float()
  spacing = [200_000, 100_000, 1000][rng.below(3)]
  nodes = List.filled_by(200_000 / spacing + 1, at => beside_line(heading, at * spacing, 0))

  // Every fix is close enough to be on the road, though often only just.
  noise = rng.below(min(tolerance, 2000) / 20)
  room = min(tolerance, 10_000) - 3 * noise - 3
  aside = room - rng.below(if rng.chance(0.5) { room } else { room / 20 })

  // Anything slower would be a wait of its own, which may have to stand still off-road.
  slowest = (min(tolerance, 2000) + 2 * noise + 2) / 60 + 1
  before = pulling_away(edit rng, slowest).reversed().map(distance => -distance)
  (arrived, departed) = (before.size, before.size + 60 + rng.below(100))
  path = before + List.filled(departed - arrived + 1, 0) + pulling_away(edit rng, slowest)
  fixes = List.filled_by(path.size, now => {
    along = 100_000 + path[now] + rng.between(-noise, noise)
    Fix {
      time: second(now),
      position: beside_line(heading, along, aside + rng.between(-noise, noise)),
    }
  })

  Approach { nodes, fixes, arrived, departed }
}

// Returns how far the vehicle is from a wait after each second of leaving it, or before each second
// of reaching it. Half the time it creeps for a while, at about `slowest` centimeters a second.
fn pulling_away(edit rng: random.Rng, slowest: Int) -> List<Int> {
  (acceleration, cruise) = (rng.between(10, 300), rng.between(100, 1400))
  (creep, creeping_time) =
    (slowest + rng.below(30), if rng.chance(0.5) { rng.below(300) } else { 0 })
  var distances = List<Int>(), speed = 0, distance = 0
  while distances.size < creeping_time or distance < 30_000 {
    speed = if distances.size < creeping_time { creep } else { min(speed + acceleration, cruise) }
    distance += speed
    distances.push(distance)
  }

  distances
}
