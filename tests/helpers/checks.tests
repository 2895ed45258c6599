// What has to hold of any trip, and of its list across breaks.

import ../../coder/fitting
import ../../coder/handover { Handover }
import ../../coder/parts { Part }
import ../../demo/countryside { Day, send }
import ../../tripcoder { Point, RoadLeg, RoadMap, Segment, Tolerance, Trip, join }
import ./logs { second }

// Whether each segment can be driven, in a direction that it allows, from where the last one ended.
pub fn can_be_driven(route: [Segment]) -> Bool {
  var possible_ends = Set.of([route[0].from, route[0].to])
  for segment in route {
    var ends = Set<u32>()
    if possible_ends.has(segment.from) { ends.add(segment.to) }
    if possible_ends.has(segment.to) and not segment.is_one_way { ends.add(segment.from) }
    possible_ends = ends
  }

  possible_ends.size > 0
}

// Falling back to coordinates keeps the promises, but means that there's a bug.
fn expect_matched(map: RoadMap, batches: [Day], sent: [List<u8>], tolerance: Tolerance) {
  var left: Handover? = none
  for index, batch in batches {
    opened = Part.open(sent[index])
    is_last = opened.header.is_last
    if batch.fixes.size > 0 {
      fitted = fitting.fit_part(map, left, batch.fixes, batch.stops, tolerance, is_last)
      expect sent[index] == parts.write(map, opened.header, fitted)
    }

    if not is_last { left = parts.read(map, sent[index], 1 << 56).handover() }
  }
}

// Checks that a trip has just these batches' fixes and stops, and routes that never jump.
pub fn expect_holds(trip: Trip, segments: [Segment], batches: [Day], tolerance: Tolerance) {
  fixes = batches.flat_map(batch => batch.fixes)
  expect trip.stops == batches.flat_map(batch => batch.stops)
  expect trip.start() == fixes.first()?.time and trip.end() == fixes.last()?.time
  for fix in fixes {
    position = trip.position_at(fix.time) else panic("a logged moment has no position")
    (dx, dy) = (Int(position.x) - fix.position.x, Int(position.y) - fix.position.y)
    expect dx * dx + dy * dy <= tolerance * tolerance
  }

  for leg in trip.road_legs() {
    expect leg.distance >= 0 and can_be_driven(leg.segments.map(index => segments[index]))
  }
}

// Returns the trip that all the batches join into, once it's checked.
pub fn joined_trip(
  nodes: [Point],
  segments: [Segment],
  batches: [Day],
  tolerance: Tolerance = 1500,
) -> Trip {
  map = RoadMap(nodes, segments)
  sent = send(map, batches, tolerance)
  expect_matched(map, batches, sent, tolerance)
  trip = join(map, sent).trip
  expect_holds(trip, segments, batches, tolerance)
  trip
}

// Each leg has its first and last seconds, its segments and its meters, give or take `give`.
pub fn expect_legs(legs: [RoadLeg], expected: [(Int, Int, List<Size>, Int)], give: Int = 30) {
  expect legs.map(leg => (leg.start, leg.end, leg.segments))
    == expected.map(((start, end, segments, _)) => (second(start), second(end), segments))
  for at, leg in legs {
    expect (leg.distance - 100 * expected[at].3).abs() <= 100 * give
  }
}

pub fn expect_sound_listings(map: RoadMap, segments: [Segment], trip: Trip) {
  plain = trip.road_legs()
  expect trip.road_legs_across(map, 0s) == plain

  for longest_break in [5s, 5m, Duration.from_ms(Int.max_value())] {
    var done = 0
    for leg in trip.road_legs_across(map, longest_break) {
      count = plain[done..].partition_point(each => each.end <= leg.end)
      expect_made_of(leg, plain[done..done + count], trip, longest_break)
      expect can_be_driven(leg.segments.map(index => segments[index]))
      done += count
    }

    expect done == plain.size
  }
}

fn expect_made_of(leg: RoadLeg, pieces: [RoadLeg], trip: Trip, longest_break: Duration) {
  expect leg.start == pieces.first()?.start and leg.end == pieces.last()?.end
  if pieces.size == 1 { expect leg == pieces[0] }
  expect leg.segments.first() == pieces[0].segments.first()
  expect leg.segments.last() == pieces[pieces.size - 1].segments.last()

  // A break adds no more than 250 km/h, which is a centimeter in 144 us, and the allowances.
  var longest = pieces.sum(piece => piece.distance)
  for at in 1..pieces.size {
    pause = pieces[at].start - pieces[at - 1].end
    expect pause <= longest_break
    longest += pause.micros().ceil_div(144) + 10_000 + 2 * trip.tolerance
  }

  expect pieces[0].distance <= leg.distance <= longest
}
