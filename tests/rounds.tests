// The map and the log that the tests of parts share, and ways to send a log in parts.

import ../coder/fixtures { journey, meters, second }
import ../tripcoder { Fix, RoadMap, Segment, Stop, Tolerance, Trip, Point, first_part, next_part }

//               3
//               |
//              (2)
//               |
//   0 ---(0)--- 1 ---(1)--- 2
pub const junction_nodes = [meters(0, 0), meters(1000, 0), meters(2000, 0), meters(1000, 800)]

pub const junction_segments = [
  Segment { from: 0, to: 1 },
  Segment { from: 1, to: 2 },
  Segment { from: 1, to: 3 },
]

pub fn junction() -> RoadMap { RoadMap(junction_nodes, junction_segments) }

pub fn moved_junction() -> RoadMap {
  var nodes = junction_nodes
  nodes[2].x += 1
  RoadMap(nodes, junction_segments)
}

// East to the junction at second 90, and then north until second 150.
pub fn left_turn() -> List<Fix> { journey([(0, 100, 0), (90, 1000, 0), (150, 1000, 600)]) }

// What the tanker hands over for one part.
pub data Batch { fixes: List<Fix> = [], stops: List<Stop> = [] }

// Starts a new batch at each of these indexes. A stop goes with the first fix that's not before its
// end, or else in the last batch.
pub fn cut(fixes: [Fix], stops: [Stop], cuts: [Int]) -> List<Batch> {
  var batches = List.filled(cuts.size + 1, Batch {})
  for index, fix in fixes {
    batches[cuts.partition_point(at => at <= index)].fixes.push(fix)
  }

  for stop in stops {
    index = fixes.partition_point(fix => fix.time < stop.departed)
    batches[cuts.partition_point(at => at <= index)].stops.push(stop)
  }

  batches
}

pub fn send(
  map: RoadMap,
  batches: [Batch],
  tolerance: Tolerance = 1500,
  round: u32 = 7,
) -> List<List<u8>> {
  var sent = List<List<u8>>()
  for index, batch in batches {
    is_last = index == batches.size - 1
    sent.push(match sent.last() {
      none => first_part(map, round, tolerance, batch.fixes, batch.stops, is_last)
      some(latest) => next_part(map, latest, batch.fixes, batch.stops, is_last)
    })
  }

  sent
}

// Seconds 0 to 49, 50 to 99 and 100 to 150 of the left turn.
pub fn three_parts() -> List<List<u8>> { send(junction(), cut(left_turn(), [], [50, 100])) }

pub fn pick(sent: [List<u8>], numbers: [Int]) -> List<List<u8>> {
  numbers.map(number => sent[number])
}

// Returns the position at each second from `first` to `last`.
pub fn positions(trip: Trip, first: Int, last: Int) -> List<Point?> {
  List.filled_by(last - first + 1, index => trip.position_at(second(first + index)))
}

// Returns each road leg's first and last seconds, and its segments.
pub fn drives(trip: Trip) -> List<(Int, Int, List<Size>)> {
  trip.road_legs().map(leg => {
    ((leg.start - second(0)).seconds(), (leg.end - second(0)).seconds(), leg.segments)
  })
}
