// Where a turn in the middle of a road is stored.

import random
import ../coder/fixtures { at_angle, journey, meters, second }
import ../tripcoder { Fix, Segment }
import ./listings { road_through, roads_of, uploaded, with_close_nodes }

test "a turn is near its furthest fix on a road with a node each 10 m" {
  map = road_through(List.filled_by(201, at => meters(10 * at, 0)))
  tolerance = each(1500, 5000, 10_000)
  trip = uploaded(map, journey([(0, 200, 0), (60, 500, 0), (120, 200, 0)]), tolerance)
  [leg] = trip.road_legs() else panic("the drive is broken")
  expect leg.segments.max() is some(49 | 50) and (leg.distance - 60_000).abs() <= 2 * tolerance
}

fn expect_turn_at_furthest_fix(seed: Int) {
  var rng = random.new(seed)
  tolerance = [500, 1500, 5000, 10_000][rng.below(4)]

  // The road bends after 600 m. Half the time that's at a junction, which has a road to the right.
  corner = meters(600, 0)
  bend = rng.between(0, 90)
  nodes = [
    meters(0, 0),
    corner,
    at_angle(corner, bend, 60_000),
    at_angle(corner, bend - 90, 60_000),
  ]
  segments = [Segment { from: 0, to: 1 }, Segment { from: 1, to: 2 }, Segment { from: 1, to: 3 }]
  has_junction = rng.chance(0.5)
  (map, roads) =
    with_close_nodes(nodes, segments[..2 + Int(has_junction)], [1000, 70, 10, 2][rng.below(4)])

  // A turn that's only just past a junction could be noise, so none is drawn there.
  var past = rng.between(-tolerance, 3 * tolerance)
  if has_junction and past > 0 { past += min(tolerance / 2, 1000) + 10 }
  furthest = 60_000 + past
  (count, interval) = [(60, 1s), (600, 100ms), (6, 10s)][rng.below(3)]
  pause = [0, count / 2, 2 * count][rng.below(3)]
  fixes = List.filled_by(2 * count + pause + 1, at => {
    along = furthest - 45_000 * (at - at.clamp(count, count + pause)).abs() / count
    Fix {
      time: second(0) + interval * at,
      position: at_angle(corner, if along > 60_000 { bend } else { 0 }, along - 60_000),
    }
  })

  trip = uploaded(map, fixes, tolerance)
  [leg] = trip.road_legs() else panic("the drive is broken")
  if past.abs() > 100 {
    expect roads_of(leg, roads) == if past > 0 { [0, 1, 1, 0] } else { [0, 0] }
  }

  // The ends can be out by the tolerance, so the distance is from where they were stored.
  ends = [leg.start, leg.end].sum(time => Int((trip.position_at(time) else never).x))
  expect ((leg.distance + ends) / 2 - furthest).abs() <= 100
}

test "a turn is at its furthest fix, wherever the nodes, bends and junctions are" (seed: Int) {
  expect_turn_at_furthest_fix(seed)
}
