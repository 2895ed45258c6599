// The map and the log that the tests of parts share, and ways to send a log in parts.

import ../coder/fitting
import ../coder/fixtures { can_be_driven, journey, meters, second }
import ../coder/handover { Handover }
import ../coder/parts { Part }
import ../tripcoder {
  Fix, RoadMap, Segment, Stop, Tolerance, Trip, Point, first_part, join, next_part,
}

//               3
//               |
//              (2)
//               |
//   0 ---(0)--- 1 ---(1)--- 2
pub const junction_nodes = [meters(0, 0), meters(1000, 0), meters(2000, 0), meters(1000, 800)]

pub const junction_segments = [
  Segment { from: 0, to: 1 },
  Segment { from: 1, to: 2 },
  Segment { from: 1, to: 3 },
]

pub fn junction() -> RoadMap { RoadMap(junction_nodes, junction_segments) }

pub fn moved_junction() -> RoadMap {
  var nodes = junction_nodes
  nodes[2].x += 1
  RoadMap(nodes, junction_segments)
}

// East to the junction at second 90, and then north until second 150.
pub fn left_turn() -> List<Fix> { journey([(0, 100, 0), (90, 1000, 0), (150, 1000, 600)]) }

// What the tanker hands over for one part.
pub data Batch { fixes: List<Fix> = [], stops: List<Stop> = [] }

// Starts a new batch at each of these indexes. A stop goes with the first fix that's not before its
// end, or else in the last batch.
pub fn cut(fixes: [Fix], stops: [Stop], cuts: [Int]) -> List<Batch> {
  var batches = List.filled(cuts.size + 1, Batch {})
  for index, fix in fixes {
    batches[cuts.partition_point(at => at <= index)].fixes.push(fix)
  }

  for stop in stops {
    index = fixes.partition_point(fix => fix.time < stop.departed)
    batches[cuts.partition_point(at => at <= index)].stops.push(stop)
  }

  batches
}

pub fn send(
  map: RoadMap,
  batches: [Batch],
  tolerance: Tolerance = 1500,
  round: u32 = 7,
) -> List<List<u8>> {
  var sent = List<List<u8>>()
  for index, batch in batches {
    is_last = index == batches.size - 1
    sent.push(match sent.last() {
      none => first_part(map, round, tolerance, batch.fixes, batch.stops, is_last)
      some(latest) => next_part(map, latest, batch.fixes, batch.stops, is_last)
    })
  }

  sent
}

// Seconds 0 to 49, 50 to 99 and 100 to 150 of the left turn.
pub fn three_parts() -> List<List<u8>> { send(junction(), cut(left_turn(), [], [50, 100])) }

pub fn pick(sent: [List<u8>], numbers: [Int]) -> List<List<u8>> {
  numbers.map(number => sent[number])
}

// Returns the position at each second from `first` to `last`.
pub fn positions(trip: Trip, first: Int, last: Int) -> List<Point?> {
  List.filled_by(last - first + 1, index => trip.position_at(second(first + index)))
}

// Returns each road leg's first and last seconds, and its segments.
pub fn drives(trip: Trip) -> List<(Int, Int, List<Size>)> {
  trip.road_legs().map(leg => {
    ((leg.start - second(0)).seconds(), (leg.end - second(0)).seconds(), leg.segments)
  })
}

// Returns the cuts that make parts of `size` fixes, after a first part of `first`.
pub fn cuts_each(size: Int, first: Int, count: Int) -> List<Int> {
  List.filled_by(max(count - first, 0).ceil_div(size), index => first + index * size)
}

// Falling back to coordinates keeps the promises, but means that there's a bug.
fn expect_matched(map: RoadMap, batches: [Batch], sent: [List<u8>], tolerance: Tolerance) {
  var left: Handover? = none
  for index, batch in batches {
    opened = Part.open(sent[index])
    is_last = opened.header.is_last
    if batch.fixes.size > 0 {
      fitted = fitting.fit_part(map, left, batch.fixes, batch.stops, tolerance, is_last)
      expect sent[index] == parts.write(map, opened.header, fitted)
    }

    if not is_last { left = parts.read(map, sent[index], 1 << 56).handover() }
  }
}

// Checks that a trip has just these batches' fixes and stops, and routes that never jump.
pub fn expect_holds(trip: Trip, segments: [Segment], batches: [Batch], tolerance: Tolerance) {
  fixes = batches.flat_map(batch => batch.fixes)
  expect trip.stops == batches.flat_map(batch => batch.stops)
  expect trip.start() == fixes.first()?.time and trip.end() == fixes.last()?.time
  for fix in fixes {
    position = trip.position_at(fix.time) else panic("a logged moment has no position")
    (dx, dy) = (Int(position.x) - fix.position.x, Int(position.y) - fix.position.y)
    expect dx * dx + dy * dy <= tolerance * tolerance
  }

  for leg in trip.road_legs() {
    expect leg.distance >= 0 and can_be_driven(leg.segments.map(index => segments[index]))
  }
}

// Returns the trip that all the batches join into, once it's checked.
pub fn joined_trip(
  nodes: [Point],
  segments: [Segment],
  batches: [Batch],
  tolerance: Tolerance = 1500,
) -> Trip {
  map = RoadMap(nodes, segments)
  sent = send(map, batches, tolerance)
  expect_matched(map, batches, sent, tolerance)
  trip = join(map, sent).trip
  expect_holds(trip, segments, batches, tolerance)
  trip
}
