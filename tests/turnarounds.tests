// Where a turn in the middle of a road is stored.

import codec
import random
import ../demo/countryside { send }
import ../tripcoder { Fix, RoadLeg, RoadMap, Segment, Trip, decode, join }
import ./helpers/checks { expect_legs }
import ./helpers/logs { journey, second, with_noise }
import ./helpers/maps {
  at_angle, junction_nodes, junction_segments, meters, nodes_each, road_through, with_close_nodes,
}
import ./helpers/trips { cut, roads_of, uploaded }

test "a turn is near its furthest fix on a road with a node each 10 m" {
  map = road_through(nodes_each(10, 2000))
  tolerance = each(1500, 5000, 10_000)
  trip = uploaded(map, journey([(0, 200, 0), (60, 500, 0), (120, 200, 0)]), tolerance)
  [leg] = trip.road_legs() else panic("the drive is broken")
  expect leg.segments.max() is some(49 | 50) and (leg.distance - 60_000).abs() <= 2 * tolerance
}

// Returns how far from the origin a leg turned, if both its ends are on the x axis. They can be out
// by the tolerance, so this goes by where they were stored.
fn turn_of(trip: Trip, leg: RoadLeg) -> Int {
  (leg.distance + [leg.start, leg.end].sum(time => Int((trip.position_at(time) else never).x))) / 2
}

fn expect_turn_at_furthest_fix(seed: Int) {
  var rng = random.new(seed)
  tolerance = [500, 1500, 5000, 10_000][rng.below(4)]

  // The road bends after 600 m. Half the time that's at a junction, which has a road to the right.
  corner = meters(600, 0)
  bend = rng.between(0, 90)
  nodes = [
    meters(0, 0),
    corner,
    at_angle(corner, bend, 60_000),
    at_angle(corner, bend - 90, 60_000),
  ]
  segments = [Segment { from: 0, to: 1 }, Segment { from: 1, to: 2 }, Segment { from: 1, to: 3 }]
  has_junction = rng.chance(0.5)
  (map, roads) =
    with_close_nodes(nodes, segments[..2 + Int(has_junction)], [1000, 70, 10, 2][rng.below(4)])

  // A turn that's only just past a junction could be noise, so none is drawn there.
  var past = rng.between(-tolerance, 3 * tolerance)
  if has_junction and past > 0 { past += min(tolerance / 2, 1000) + 100 }
  furthest = 60_000 + past
  (count, interval) = [(60, 1s), (600, 100ms), (6, 10s)][rng.below(3)]
  pause = [0, count / 2, 2 * count][rng.below(3)]
  fixes = List.filled_by(2 * count + pause + 1, at => {
    along = furthest - 45_000 * (at - at.clamp(count, count + pause)).abs() / count
    Fix {
      time: second(0) + interval * at,
      position: at_angle(corner, if along > 60_000 { bend } else { 0 }, along - 60_000),
    }
  })

  trip = uploaded(map, fixes, tolerance)
  [leg] = trip.road_legs() else panic("the drive is broken")
  if past.abs() > 100 {
    expect roads_of(leg, roads) == if past > 0 { [0, 1, 1, 0] } else { [0, 0] }
  }

  // A segment's length is rounded down, which loses up to 150 cm past the bend.
  expect (turn_of(trip, leg) - furthest).abs() <= 200
}

test "a turn is at its furthest fix, wherever the nodes, bends and junctions are" (seed: Int) {
  expect_turn_at_furthest_fix(seed)
}

test "a wide tolerance doesn't end the leg at a turn that's just past a sharp bend" {
  expect_turn_at_furthest_fix(each(61, 3935))
}

test "noise doesn't take a turn at a junction up any of its roads" (seed: Int) {
  (map, roads) = with_close_nodes(junction_nodes, junction_segments, each(1000, 10))
  drive = journey([(0, 700, 0), (60, 1000, 0), (70, 1000, 0), (130, 700, 0)])
  expect uploaded(map, with_noise(drive, seed)).road_legs().map(leg => roads_of(leg, roads))
    == [[0, 0]]
}

test "a turn doesn't go on past a dead end, or along a one-way road" {
  nodes = [meters(0, 0), meters(500, 0), meters(600, 0)]
  segments = [Segment { from: 0, to: 1 }, Segment { from: 1, to: 2, is_one_way: true }]
  map = RoadMap(nodes, segments[..each(1, 2)])
  trip = uploaded(map, journey([(0, 200, 0), (60, 510, 0), (120, 200, 0)]))
  expect_legs(trip.road_legs(), [(0, 120, [0, 0], 600)])
}

test "close nodes don't move a turn that's beside a cut" {
  batches = cut(journey([(0, 200, 0), (60, 500, 0), (120, 200, 0)]), [], [each(50..=75)])
  tolerance = each(1500, 5000)
  turns = [2000, 10].map(spacing => {
    map = road_through(nodes_each(spacing, 2000))
    trip = join(map, send(map, batches, tolerance)).trip
    [leg] = trip.road_legs() else panic("the drive is broken")
    turn_of(trip, leg)
  })

  expect (turns[0] - turns[1]).abs() <= 1
}

test "a stored upload that has its turn early still decodes that way" {
  hex = "01747123f20b8b096e4ee4fd08ff9945ca26200010a95c8df411ec4011452891c90c8d660801809a5c8cd5"
  map = road_through(nodes_each(10, 2000))
  [leg] = decode(map, try codec.from_hex(hex)).road_legs() else panic("the drive is broken")
  expect leg.distance == 55_501 and leg.segments.size == 56 and leg.segments.max() == 48
}
