// Listing a drive as one leg across its breaks.

import random
import ../demo/countryside { Countryside, send }
import ../tripcoder { Fix, Point, RoadLeg, RoadMap, Segment, Tolerance, Trip, decode, encode, join }
import ./helpers/checks { expect_legs }
import ./helpers/logs { journey, left_turn, second, with_noise, with_wild }
import ./helpers/maps {
  junction, junction_nodes, junction_segments, meters, moved_junction, nodes_each, road_through,
  village,
}
import ./helpers/trips { cut, cuts_each, pick, uploaded }

fn expect_whole_drive(trip: Trip, longest_break: Duration) {
  expect_legs(trip.road_legs_across(junction(), longest_break), [(0, 150, [0, 2], 1500)])
}

test "a drive is one leg across a wild fix, if the break is short enough" {
  trip = uploaded(junction(), with_wild(left_turn(), [40]))
  expect_whole_drive(trip, 2s)
  expect_legs(trip.road_legs(), [(0, 39, [0], 390), (41, 150, [0, 2], 1090)])
  expect trip.road_legs_across(junction(), each(0s, -1s, 2s - 1us)) == trip.road_legs()
}

test "each break is judged alone" {
  trip = uploaded(junction(), with_wild(left_turn(), [20, 40, 41, 42, 120]))
  expect_whole_drive(trip, 4s)
  expect_legs(trip.road_legs_across(junction(), 3s), [(0, 39, [0], 390), (43, 150, [0, 2], 1070)])
}

test "a drive is one leg across a wild fix at a junction" {
  trip = uploaded(junction(), with_wild(left_turn(), [90]))
  expect_legs(trip.road_legs(), [(0, 89, [0], 890), (91, 150, [2], 590)])
  expect_whole_drive(trip, 5s)
}

test "off-road time before the first leg and after the last isn't added" {
  trip = uploaded(junction(), with_wild(left_turn(), [0, 40, 150]))
  expect_legs(trip.road_legs_across(junction(), 1h), [(1, 149, [0, 2], 1480)])
}

test "a log that's all wild, or empty, has no legs" {
  fixes = with_wild(left_turn(), List.filled_by(151, now => now))
  expect uploaded(junction(), fixes[..each(0, 151)]).road_legs_across(junction(), 1h) == []
}

test "a visit to a yard ends a leg, unless the longest break covers it" {
  fixes = List.filled_by(351, now => Fix {
    time: second(now),
    position: match now {
      0..=49 => left_turn()[now].position
      50..=250 => meters(600, 40)
      else => left_turn()[now - 200].position
    },
  })

  trip = uploaded(junction(), fixes)
  expect_legs(trip.road_legs(), [(0, 49, [0], 490), (251, 350, [0, 2], 990)])
  expect trip.road_legs_across(junction(), 5s) == trip.road_legs()
  expect_legs(trip.road_legs_across(junction(), 202s), [(0, 350, [0, 2], 1500)])
}

test "two wild fixes in one wait make a break of all the time between them" {
  drive = journey([(0, 100, 0), (40, 500, 0), (640, 500, 0), (680, 900, 0)])
  trip = uploaded(junction(), with_wild(drive, [200, 400]))
  expect_legs(trip.road_legs_across(junction(), 201s), [(0, 199, [0], 400), (401, 680, [0], 400)])
  expect_legs(trip.road_legs_across(junction(), 202s), [(0, 680, [0], 800)])
}

test "a wild fix that's taken for a drive there and back stays in the list" {
  trip = uploaded(junction(), with_wild(journey([(0, 100, 0), (80, 900, 0)]), [40], 4000, 0))
  expect_legs(trip.road_legs(), [(0, 80, [0, 0, 0], 860)])
  expect trip.road_legs_across(junction(), 1h) == trip.road_legs()
}

test "a drive in parts is one leg across a wild fix beside a cut" {
  sent = send(junction(), cut(with_wild(left_turn(), [each(49, 50, 51)]), [], [50, 100]))
  expect_whole_drive(join(junction(), sent).trip, 5s)
}

test "a missing part ends a leg, however short it was" {
  sent = send(junction(), cut(left_turn(), [], [40, 41]))
  trip = join(junction(), pick(sent, [0, 2])).trip
  expect_legs(trip.road_legs_across(junction(), 1h), [(0, 39, [0], 390), (41, 150, [0, 2], 1090)])
}

test "a missing part ends a leg even if it's empty, and among wild fixes" {
  at = each(40, 41, 42)
  sent = send(junction(), cut(with_wild(left_turn(), [20, 40, 41, 120]), [], [at, at]))
  expect_whole_drive(join(junction(), sent).trip, 1h)
  expect_legs(join(junction(), pick(sent, [0, 2])).trip.road_legs_across(junction(), 1h), [
    (0, 39, [0], 390),
    (42, 150, [0, 2], 1080),
  ])
}

test "listing refuses any other map" {
  trip = uploaded(junction(), with_wild(left_turn(), [40]))
  other = each(moved_junction(), RoadMap([], []))
  expect trip.road_legs_across(other, each(0s, 5s)) fails :wrong_map(needed)
    and needed == junction().fingerprint
}

test "parts for a map with a usual route are joined and listed with that map alone" {
  (plain, practiced) = (junction(), RoadMap(junction_nodes, junction_segments, [[0, 2]]))
  sent = send(practiced, cut(with_wild(left_turn(), [90]), [], cuts_each(50, 50, 151)))
  trip = join(practiced, sent).trip
  expect_legs(trip.road_legs_across(practiced, 2s), [(0, 150, [0, 2], 1500)])
  expect join(plain, sent) fails e and e.problem == :wrong_map(practiced.fingerprint)
  expect trip.road_legs_across(plain, 2s) fails :wrong_map(needed)
    and needed == practiced.fingerprint
}

// A break from 490 m to 550 m passes segments 1 and 2 altogether.
fn short_segments() -> RoadMap {
  road_through([0, 510, 520, 530, 1000].map(x => meters(x, 0)))
}

fn past_short_segments() -> Trip {
  uploaded(short_segments(), with_wild(journey([(0, 100, 0), (80, 900, 0)]), [40, 41, 42, 43, 44]))
}

test "a leg has the segments that were only passed during a break" {
  expect past_short_segments().road_legs().map(leg => leg.segments) == [[0], [3]]
  expect_legs(past_short_segments().road_legs_across(short_segments(), 6s), [
    (0, 80, [0, 1, 2, 3], 800),
  ])
}

test "the caller's limit is on the segments that breaks add" {
  trip = past_short_segments()
  expect trip.road_legs_across(short_segments(), 6s, 2).size == 1
  expect trip.road_legs_across(short_segments(), 6s, 1) fails :too_many_segments(1)
  expect trip.road_legs_across(short_segments(), 0s, 0) == trip.road_legs()
}

// Drives 400 m east to `x` on one side of a hairpin, is off-road, and drives back on the other.
fn across_hairpin(x: Int, seconds: Int) -> List<Fix> {
  journey([
    (0, x - 400, 0),
    (40, x, 0),
    (41, x, 50),
    (39 + seconds, x, 50),
    (40 + seconds, x, 100),
    (80 + seconds, x - 400, 100),
  ])
}

const hairpin = [meters(0, 0), meters(1000, 0), meters(1000, 100), meters(0, 100)]

test "a break ends a leg if the roads don't connect" {
  map = RoadMap(hairpin, [Segment { from: 0, to: 1 }, Segment { from: 2, to: 3 }])
  trip = uploaded(map, across_hairpin(900, 30))
  expect trip.road_legs().size == 2 and trip.road_legs_across(map, 1h) == trip.road_legs()
}

test "a break ends a leg if the roads are too far round, or there wasn't time for them" {
  (x, seconds, is_driven) = each((740, 30, true), (650, 30, false), (740, 9, true), (740, 6, false))
  map = road_through(hairpin)
  trip = uploaded(map, across_hairpin(x, seconds))
  expect trip.road_legs().size == 2
  if is_driven {
    expect_legs(trip.road_legs_across(map, 1h), [(0, 80 + seconds, [0, 1, 2], 2900 - 2 * x)])
  } else {
    expect trip.road_legs_across(map, 1h) == trip.road_legs()
  }
}

test "a run of wild fixes round a hairpin isn't taken for a short cut" {
  fixes = journey([(0, 100, 0), (90, 1000, 0), (100, 1000, 100), (190, 100, 100)])
  map = road_through(hairpin)
  trip = uploaded(map, with_wild(fixes, List.filled_by(110, index => 40 + index)))
  expect_legs(trip.road_legs_across(map, 2m), [(0, 190, [0, 1, 2], 1900)])
}

test "a turn during a break repeats its segment" {
  fixes = journey([(0, 100, 0), (50, 600, 0), (100, 100, 0)])
  wild: List<Int> = each([50], [50, 51, 52, 53, 54, 55], [45, 46, 47, 48, 49, 50])
  trip = uploaded(junction(), with_wild(fixes, wild))
  expect trip.road_legs().map(leg => leg.segments) == [[0], [0]]
  expect_legs(trip.road_legs_across(junction(), 7s), [(0, 100, [0, 0], 980)])
}

test "a turn during a break can be a segment away from the other leg" {
  fixes = journey([(0, 500, 0), (50, 1000, 0), (60, 1000, 200), (70, 1000, 0), (120, 1500, 0)])
  first = each(45, 60)
  trip = uploaded(junction(), with_wild(fixes, List.filled_by(16, index => first + index)))
  [leg] = trip.road_legs_across(junction(), 20s) else panic("the drive is broken")
  expect leg.segments == [0, 2, 2, 1]

  // The turn is at the furthest position on the lane, so any error in that counts twice.
  turn = try trip.position_at(second(if first == 45 { 61 } else { 59 }))
  (start, end) = (try trip.position_at(second(0)), try trip.position_at(second(120)))
  expect leg.distance == end.x - start.x + 2 * turn.y
}

test "a break doesn't lead the wrong way along a one-way lane" {
  // It leaves the lane 100 m from its end, and crosses a field to the road that it came by.
  fixes = journey([
    (0, 2000, -900),
    (80, 2000, -100),
    (81, 1950, -150),
    (600, 1950, -950),
    (601, 1900, -1000),
    (680, 1100, -1000),
  ])

  trip = uploaded(village(), fixes)
  expect trip.road_legs().map(leg => leg.segments) == [[6], [5]]
  expect trip.road_legs_across(village(), 1h).map(leg => leg.segments) == [[6, 1, 4, 5, 5]]
}

// A straight road of 2 km, with a node at each `spacing` meters.
fn straight(spacing: Int, is_one_way: Bool = false) -> RoadMap {
  road_through(nodes_each(spacing, 2000), is_one_way)
}

fn x_at(trip: Trip, time: Moment) -> Int {
  (trip.position_at(time) else panic("a leg has a position")).x
}

// It's one leg, with no segment repeated or left out. Its distance is from the back of the first
// road leg, which may have faced the wrong way, to the furthest that any got.
fn expect_straight_on(map: RoadMap, trip: Trip) {
  [leg] = trip.road_legs_across(map, 1h) else panic("the drive is broken")
  steps = List.filled_by(leg.segments.size - 1, at => leg.segments[at + 1] - leg.segments[at])
  expect steps.all(step => step == steps[0] and step.abs() == 1)

  forward = (x_at(trip, leg.end) - x_at(trip, leg.start)).sign()
  ends = trip.road_legs()
    .flat_map(each => [each.start, each.end])
    .map(time => forward * x_at(trip, time))
  expect ends.max() == min(ends[0], ends[1]) + leg.distance
}

// On a two-way road, the matcher would turn back from this fix, and not end the leg.
test "a wild fix that's taken for the end of a leg adds nothing" {
  map = straight(each(1000, 10, 1), is_one_way: true)
  east = each(7000, -7000)
  trip = uploaded(map, with_wild(journey([(0, 100, 0), (80, 900, 0)]), [40], i32(east), 0))
  [earlier, later] = trip.road_legs() else panic("the wild fix didn't end a leg")
  expect x_at(trip, later.start) < x_at(trip, earlier.end)
  expect_straight_on(map, trip)
}

test "noise at many breaks in a slow drive adds nothing" (seed: Int) {
  var rng = random.new(seed)
  map = straight(each(1000, 10, 1))
  crawl = 100 + 600 * rng.between(1, 3)
  fixes = journey([(0, 50, 0), (10, 100, 0), (610, crawl, 0), (620, crawl + 50, 0)])
  wild = List.filled_by(11, index => 50 + 50 * index + rng.below(5))
  trip = uploaded(map, with_wild(with_noise(fixes, seed), wild))
  expect trip.road_legs().size == 12
  expect_straight_on(map, trip)
}

test "a leg that starts far back along the one before has turned twice" {
  back = each(100, 160)
  fixes = journey([
    (0, 100, 0),
    (50, 600, 0),
    (51, 600, 40),
    (70, 600 - back, 40),
    (71, 600 - back, 0),
    (121, 1100 - back, 0),
  ])

  expect_legs(uploaded(straight(2000), fixes).road_legs_across(straight(2000), 1m), [
    if back == 100 { (0, 121, [0], 900) } else { (0, 121, [0, 0, 0], 1160) },
  ])
}

test "a pause beside a break doesn't turn the tanker round, whichever way it's going" (seed: Int) {
  map = straight(each(2000, 10))
  (start, middle, end) = each((500, 1000, 1500), (1500, 1000, 500))
  drive = journey([
    (0, start, 0),
    (40, start, 0),
    (90, middle, 0),
    (130, middle, 0),
    (180, end, 0),
    (220, end, 0),
  ])
  trip = uploaded(map, with_wild(with_noise(drive, seed), [39, 91, 129, 181]))
  expect trip.road_legs().size == 5
  expect_straight_on(map, trip)
}

test "a turn is still listed if the tanker paused there, between two breaks" (seed: Int) {
  (start, turn) = each((500, 1000), (1500, 1000))
  drive = journey([(0, start, 0), (50, turn, 0), (90, turn, 0), (140, start, 0)])
  trip = uploaded(straight(2000), with_wild(with_noise(drive, seed), [51, 89]))
  expect trip.road_legs().size == 3
  expect trip.road_legs_across(straight(2000), 2s).map(leg => leg.segments) == [[0, 0]]
}

test "a pause at a junction isn't a trip up the lane that it was matched to" {
  drive = journey([(0, 100, 0), (90, 1000, 0), (91, 1000, 5), (131, 1000, 5), (191, 1600, 0)])
  trip = uploaded(junction(), with_wild(drive, [91, 131]))
  expect trip.road_legs().map(leg => leg.segments) == [[0], [2], [1]]
  expect_legs(trip.road_legs_across(junction(), 2s), [(0, 191, [0, 1], 1500)])
}

test "a wild fix that takes the end of a leg up a side road adds nothing" {
  // The side road is one-way, so that the matcher can't turn back on it.
  (side, now) = each((Segment { from: 1, to: 3 }, 91), (Segment { from: 3, to: 1 }, 89))
  map = RoadMap(junction_nodes, junction_segments[..2] + [Segment { ..side, is_one_way: true }])
  var fixes = journey([(0, 100, 0), (150, 1600, 0)])
  fixes[now].position = meters(1000, 60)
  trip = uploaded(map, fixes)
  expect trip.road_legs().flat_map(leg => leg.segments) == [0, 2, 1]
  expect_legs(trip.road_legs_across(map, 2s), [(0, 150, [0, 1], 1500)])
}

test "a leg that ended on the wrong branch of a fork carries on along the right one" {
  nodes = [meters(0, 0), meters(1000, 0), meters(2000, 0), meters(2000, 100)]
  map = RoadMap(nodes, junction_segments)
  trip = uploaded(map, with_wild(journey([(0, 100, 0), (90, 1000, 0), (140, 1500, 50)]), [96]))
  expect trip.road_legs().map(leg => leg.segments) == [[0, 1], [2]]
  expect_legs(trip.road_legs_across(map, 2s), [(0, 140, [0, 2], 1402)])
}

test "a short trip up a lane is kept if both legs have it" {
  drive = journey([(0, 500, 0), (50, 1000, 0), (60, 1000, 50), (70, 1000, 0), (120, 1500, 0)])
  trip = uploaded(junction(), with_wild(drive, [60], 4000, 0))
  expect trip.road_legs().map(leg => leg.segments) == [[0, 2], [2, 1]]
  expect trip.road_legs_across(junction(), 2s).map(leg => leg.segments) == [[0, 2, 2, 1]]
}

// Moves one fix in 100 by 60 m, to a side where there's no road. It leaves each drive's first and
// last two minutes alone, since the matcher may take a wild fix and a wait there to be off-road.
fn with_wild_in_drives(map: RoadMap, fixes: [Fix], drives: [RoadLeg]) -> List<Fix> {
  var wild = copy fixes
  for at in 0..fixes.size by 100 {
    if not drives.any(leg => leg.start + 2m < fixes[at].time < leg.end - 2m) { continue }
    for (east, north) in [(6000, 0), (-6000, 0), (0, 6000), (0, -6000)] {
      moved = with_wild(fixes[at..at + 1], [0], i32(east), i32(north))
      if uploaded(map, moved, 3000).road_legs() == [] { wild[at] = moved[0] }
    }
  }

  wild
}

test "a milk round with wild fixes is listed as it is without them" {
  land = Countryside(8, 1)
  (map, day) = (RoadMap(land.nodes, land.segments), land.drive(60, round: 3, date: each(1..=20)))
  clean = uploaded(map, day.fixes).road_legs()
  trip = uploaded(map, with_wild_in_drives(map, day.fixes, clean))
  expect trip.road_legs().size > 4 * clean.size

  listed = trip.road_legs_across(map, 2m)
  expect listed.map(leg => (leg.start, leg.end, leg.segments))
    == clean.map(leg => (leg.start, leg.end, leg.segments))

  // Each end can be out by the tolerance, in each upload.
  for at, leg in listed { expect (leg.distance - clean[at].distance).abs() <= 4 * 1500 }
}
