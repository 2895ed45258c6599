// Drives that go on from one part into the next.

import random
import ../demo/countryside { send }
import ../tripcoder { Fix, JoinError, Point, RoadMap, Segment, Trip, join }
import ./helpers/checks { joined_trip }
import ./helpers/logs { journey, left_turn, second, with_noise }
import ./helpers/maps {
  junction, junction_nodes, junction_segments, meters, nodes_each, road_through, segments_through,
  village_nodes, village_segments,
}
import ./helpers/trips { cut, cuts_each, drives, pick, three_parts }

fn expect_left_turn(trip: Trip) {
  expect drives(trip) == [(0, 150, [0, 2])]
  expect 147_000 <= trip.road_legs()[0].distance <= 153_000
}

fn at_junction(fixes: [Fix], cuts: [Int]) -> Trip {
  joined_trip(junction_nodes, junction_segments, cut(fixes, [], cuts))
}

fn in_village(fixes: [Fix], cuts: [Int]) -> Trip {
  joined_trip(village_nodes, village_segments, cut(fixes, [], cuts))
}

test "a drive in three parts is one road leg" {
  expect_left_turn(at_junction(left_turn(), [50, 100]))
}

test "a drive is one road leg wherever it's cut" {
  expect_left_turn(at_junction(left_turn(), [each(0..=151)]))
}

test "a drive goes on through empty parts" {
  expect_left_turn(at_junction(left_turn(), List.filled(each(2, 5), 50)))
}

test "a drive has the roads between two parts' fixes, but only if both have arrived" {
  fixes = [0, 30, 60, 120, 150].map(now => left_turn()[now]).list()
  trip = at_junction(fixes, [3])
  expect_left_turn(trip)
  middle = try trip.position_at(second(90))
  expect (middle.y == 0 and middle.x <= 100_000) or (middle.x == 100_000 and middle.y >= 0)

  alone = join(junction(), pick(send(junction(), cut(fixes, [], [3])), [1]), 1).trip
  expect drives(alone) == [(120, 150, [2])] and 27_000 <= alone.road_legs()[0].distance <= 33_000
}

test "the limit is on the segments of the joined trip" {
  expect_left_turn(join(junction(), three_parts(), 2).trip)
  expect join(junction(), three_parts(), 1) fails e
    and e == JoinError { index: 1, problem: :too_many_segments(1) }
  expect join(junction(), pick(three_parts(), [2, 0]), 1) fails e
    and e == JoinError { index: 0, problem: :too_many_segments(1) }
}

test "the roads between two parts count toward the limit" {
  map = road_through(nodes_each(100, 1000))
  fixes = [0, 1, 90].map(now => journey([(0, 50, 0), (90, 950, 0)])[now]).list()
  sent = send(map, cut(fixes, [], [2]))
  expect join(map, sent, 10).trip.road_legs()[0].segments.size == 10
  limit = each(1, 9)
  expect join(map, sent, limit) fails e and e.problem == :too_many_segments(limit)
}

test "no cut repeats a segment or a distance, however slow and noisy the drive" (seed: Int) {
  var rng = random.new(seed)
  (tolerance, spacing) = (each(500, 1500, 30_000), try rng.choice([1000, 10]))
  nodes = nodes_each(spacing, 4000)
  segments = segments_through(nodes)

  // It starts briskly, so that the first part knows which way it faces.
  (noise, speed) = (rng.below(min(tolerance, 10_000) - 1), rng.below(1000))
  fixes = List.filled_by(200, now => {
    x = 10_000 + 4000 * min(now, 10) + speed * now + rng.between(-noise, noise)
    Fix { time: second(2 * now), position: Point { x: i32(x), y: 0 } }
  })

  cuts = cuts_each(1 + rng.below(50), 11, fixes.size)
  [leg] = joined_trip(nodes, segments, cut(fixes, [], cuts), tolerance).road_legs()
    else panic("the drive is broken")
  expect leg.start == second(0) and leg.end == second(398) and leg.segments.is_sorted()
  expect Set.of(leg.segments).size == leg.segments.size
  expect (leg.distance - (fixes[199].position.x - fixes[0].position.x)).abs() <= 2 * tolerance
}

test "a turn in the road is one turn, wherever the cut is" (seed: Int) {
  waypoints = [(0, 500, 0), (50, 1000, 0), (90, 1000, 400), (180, 1000, -500)]
  trip = in_village(with_noise(journey(waypoints), seed), [each(85..=95)])
  expect drives(trip) == [(0, 180, [0, 3, 3, 4])]
}

test "one fix can leave a drive facing the wrong way, and it then turns back" {
  fixes = journey([(0, 900, 0), (80, 100, 0)])
  expect drives(in_village(fixes, [1])) == [(0, 80, [0, 0])]
  expect drives(in_village(fixes, [each(2..6)])) == [(0, 80, [0])]
}

test "a part that ended on the wrong road breaks the drive" {
  nodes = [meters(0, 0), meters(500, 0), meters(0, 8), meters(1000, 8)]
  segments = [Segment { from: 0, to: 1 }, Segment { from: 2, to: 3 }]
  batches = cut(journey([(0, 100, 0), (40, 500, 0), (41, 520, 8), (81, 920, 8)]), [], [41])
  expect drives(joined_trip(nodes, segments, batches)) == [(0, 40, [0]), (42, 81, [1])]
}

test "a wild fix just after a cut isn't driven to" {
  var fixes = journey([(0, 100, 0), (80, 900, 0)])
  fixes[40].position = meters(2500, 0)
  expect drives(in_village(fixes, [40])) == [(0, 39, [0]), (41, 80, [0])]
}

test "a part for each fix doesn't let a leg keep up more than 250 km/h" {
  speed = each(249, 260, 340)
  fixes = List.filled_by(30, now => Fix {
    time: second(now),
    position: Point { x: i32(10_000 + speed * 1000 * now / 36), y: 0 },
  })

  trip = in_village(fixes, cuts_each(1, 1, fixes.size))
  expect (drives(trip).size == 1 and drives(trip)[0].1 == 29) == (speed < 250)
}
