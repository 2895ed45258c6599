// Stops and waits that go on from one part into the next.

import random
import ../demo/countryside { Countryside, Day, send }
import ../tripcoder {
  Fix, PartRange, Point, RoadMap, decode, encode, Segment, Stop, Tolerance, Trip, join,
}
import ./helpers/checks { joined_trip }
import ./helpers/drawn { Approach }
import ./helpers/logs { farm_visit, journey, left_turn, roadworks, second, stop, with_noise }
import ./helpers/maps { junction, segments_through, straight_road, village_nodes, village_segments }
import ./helpers/trips { cut, cuts_each, drives, pick, stands_still }

fn on_straight_road(fixes: [Fix], stops: [Stop], cuts: [Int], tolerance: Tolerance = 1500) -> Trip {
  joined_trip(straight_road, segments_through(straight_road), cut(fixes, stops, cuts), tolerance)
}

test "a stop in a yard stands still across a cut" {
  fixes = left_turn()[..50] + journey([(50, 600, 40), (250, 600, 40)])
  sent = send(junction(), [
    Day { fixes: fixes[..150] },
    Day { fixes: fixes[150..], stops: [stop(17, 50, 250)] },
    Day { stops: [stop(3, 10, 20)] },
  ])

  trip = join(junction(), pick(sent, [2, 1, 0])).trip
  expect trip.stops == [stop(17, 50, 250), stop(3, 10, 20)]
  expect stands_still(trip, 50, 250) and drives(trip) == [(0, 49, [0])]

  alone = join(junction(), pick(sent, [2]))
  expect alone.trip.stops == [stop(3, 10, 20)]
  expect alone.trip.start() is none and alone.trip.end() is none
  expect alone.missing == [PartRange { first: 0, last: 1 }]
}

test "a wait on the road stays where it was left, until it pulls away" {
  (at, speed) = (each(31, 45, 60, 100, 120), each(300, 500, 1400))
  stops: List<Stop> = each([], [stop(17, 30, 120)])
  trip = on_straight_road(roadworks(speed, 0), stops, List.filled(each(1, 2), at))
  expect drives(trip) == [(0, 150, [0])] and stands_still(trip, at - 1, 120)
}

fn expect_stays(seed: Int) {
  var rng = random.new(seed)
  (tolerance, aside) = (each(1000, 1500, 30_000), each(0, 40))
  path = [
    (0, 100, 0),
    (30, 500, 0),
    (40, 500, aside),
    (340, 500, aside),
    (350, 500, 0),
    (380, 900, 0),
  ]
  fixes = with_noise(journey(path), seed)
  cuts = cuts_each(1 + rng.below(150), rng.below(150), fixes.size)
  trip = on_straight_road(fixes, [stop(17, 40, 340)], cuts, tolerance)
  for index, at in cuts {
    if not 40 <= at <= 340 { continue }
    end = min(cuts.get(index + 1) else fixes.size, 341)
    left = trip.position_at(second(at - 1)) else panic("a logged moment has no position")
    (own, width) = (fixes[at..end], min(tolerance, 2000))
    is_wait = own.size > 60 and own.all(a => own.all(b => a.position.is_within(width, b.position)))

    // Until it's marked or has lasted a minute, the part can't tell a stop from a drive.
    is_known = is_wait or end == 341
    reach = if is_known { tolerance } else { min(tolerance, 12_000) }
    if own.all(fix => fix.position.is_within(reach - 1, left)) {
      expect stands_still(trip, at - 1, end - 1)
    } else if is_known {
      expect stands_still(trip, at, end - 1)
    }
  }
}

test "a stop stays where it was left for as long as that place suits it" (seed: Int) {
  expect_stays(seed)
}

test "a stop stays where it was left, even if it's too noisy for a wait or sent a fix at a time" {
  expect_stays(each(56, 5_656_452_197_041))
}

test "a wait that the place doesn't suit still stands still within its part" {
  (shifted, length) = (each(1, 70, 119), each(1, 120))
  var fixes = journey([(0, 100, 0), (20, 500, 0), (220, 500, 0), (230, 900, 0)])
  for now in 100 + shifted..min(100 + shifted + length, 220) { fixes[now].position.x += 1000 }
  trip = on_straight_road(fixes, [], [100, 220])
  expect drives(trip) == [(0, 230, [0])] and stands_still(trip, 100, 219)
}

test "a stop stays, even if the place doesn't suit the wait that goes on after it" {
  var fixes = journey([(0, 100, 0), (20, 500, 0), (220, 500, 0)])
  for now in 150..=220 { fixes[now].position.x += 1000 }
  departed = each(100, 110)
  trip = on_straight_road(fixes, [stop(17, 20, departed)], [100])
  expect stands_still(trip, 20, departed) and stands_still(trip, departed + 1, 220)
}

test "a marked stop isn't split, even if it has the fixes of pulling away" {
  trip = on_straight_road(roadworks(500, 0), [stop(17, 30, 123)], [60])
  expect drives(trip) == [(0, 150, [0])] and stands_still(trip, 60, 123)
}

test "a fix that falls back after the cut doesn't turn a stop around" {
  var fixes = roadworks(1400, 0)
  for now in 100..=120 { fixes[now].position.x -= 2900 }
  trip = on_straight_road(fixes, [stop(17, 30, 120)], [100])
  expect drives(trip) == [(0, 150, [0])] and stands_still(trip, 30, 120)
}

test "a wide tolerance holds a wait far from where it was left, but not a drive" {
  fixes =
    journey([(0, 100, 0), (10, 300, 0)]) + journey([(70, 900, 0), (140, 900, 0), (160, 1700, 0)])
  trip = on_straight_road(fixes, [], [11], 100_000)
  expect drives(trip) == [(0, 160, [0])] and stands_still(trip, 10, 140)

  batches = cut(farm_visit(1), [], cuts_each(20, 20, 581))
  driven = joined_trip(village_nodes, village_segments, batches, 1_000_000_000).road_legs()
  expect driven.any(leg => leg.segments.has(3)) and driven.any(leg => leg.segments.has(1))
}

test "a cut near either end of a wait doesn't take the tanker off the road" {
  (speed, aside) = each((1400, 600), (300, 1400), (100, 1400))
  stops: List<Stop> = each([], [stop(17, 30, 120)])
  trip = on_straight_road(roadworks(speed, i32(aside)), stops, [each(25..125)])
  expect drives(trip) == [(0, 150, [0])]
}

fn expect_one_drive(seed: Int, tolerance: Tolerance) {
  var rng = random.new(seed)
  Approach { nodes, fixes, arrived, departed } = Approach(edit rng, tolerance)
  segments = segments_through(nodes)
  stops: List<Stop> = each([], [stop(1, arrived, departed)], [stop(1, arrived + 20, arrived + 30)])

  // The first part has to go far enough to show which way the tanker faces.
  unsure = 2 * min(tolerance, 10_000) + 300
  sure = fixes.find_where(fix => not fix.position.is_within(unsure, fixes[0].position)) else never
  cuts = cuts_each(1 + rng.below(200), sure + 1 + rng.below(100), fixes.size)
  [(first, last, driven)] = drives(joined_trip(nodes, segments, cut(fixes, stops, cuts), tolerance))
    else panic("the drive is broken")
  expect first == 0 and last == fixes.size - 1 and Set.of(driven).size == driven.size
}

test "no cuts in slowing for a wait and pulling away take the tanker off the road" (seed: Int) {
  expect_one_drive(seed, each(500, 1500, 5000, 30_000))
}

test "a cut early in a wait, after over a minute of creeping, doesn't split the drive" {
  (seed, tolerance) = each((1605, 1500), (1626, 1500), (2498, 5000))
  expect_one_drive(seed, tolerance)
}

test "a wait that no point of the road suits still stands still, when it reaches a cut" {
  var fixes = roadworks(1400, 1400)
  for now in 30..=120 { fixes[now].position.x += i32([0, 900, 0, -900][now % 4]) }
  expect stands_still(on_straight_road(fixes, [], each([30, 121], [30, 151], [0, 121])), 30, 120)
}

test "a stop in a yard stands still from its first fix, even if a part ends soon after that" (
  seed: Int,
) {
  var rng = random.new(seed)
  var fixes = left_turn()[..50] + journey([(50, 600, 40), (250, 600, 40)])
  for edit fix in fixes { fix.position.x += i32(rng.between(-350, 350)) }
  trip = on_straight_road(fixes, [stop(17, 50, 250)], [each(51, 55, 80, 109)])
  expect stands_still(trip, 50, 250)
}

test "a milk round in parts has its drives, most of its stops still, and little more to send" {
  land = Countryside(8, each(1, 2))
  (map, day) = (RoadMap(land.nodes, land.segments), land.drive(100, round: 3, date: 4))
  batches = cut(day.fixes, day.stops, cuts_each(120, 120, day.fixes.size))
  trip = joined_trip(land.nodes, land.segments, batches)
  whole = decode(map, encode(map, day.fixes, day.stops, 1500))
  expect trip.road_legs().size == whole.road_legs().size

  moved = day.stops.count(each => trip.position_at(each.arrived) != trip.position_at(each.departed))
  expect 2 * moved < day.stops.size

  separate = batches.sum(batch => encode(map, batch.fixes, batch.stops, 1500).size)
  expect send(map, batches).sum(bytes => bytes.size) <= separate + 16 * batches.size
}
