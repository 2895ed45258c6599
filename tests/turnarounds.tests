// Where a turn in the middle of a road is stored.

import ../coder/fixtures { journey, meters }
import ./listings { road_through, uploaded }

test "a turn is near its furthest fix on a road with a node each 10 m" {
  map = road_through(List.filled_by(201, at => meters(10 * at, 0)))
  tolerance = each(1500, 5000, 10_000)
  trip = uploaded(map, journey([(0, 200, 0), (60, 500, 0), (120, 200, 0)]), tolerance)
  [leg] = trip.road_legs() else panic("the drive is broken")
  expect leg.segments.max() is some(49 | 50) and (leg.distance - 60_000).abs() <= 2 * tolerance
}
