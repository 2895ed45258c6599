// Ways to send a log, whole or in parts, and to read the trip that comes back.

import ../../demo/countryside { Day, send }
import ../../tripcoder { Fix, Point, RoadLeg, RoadMap, Stop, Tolerance, Trip, decode, encode }
import ./logs { left_turn, second }
import ./maps { junction }

pub fn uploaded(map: RoadMap, fixes: [Fix], tolerance: Tolerance = 1500) -> Trip {
  decode(map, encode(map, fixes, [], tolerance))
}

// Starts a new batch at each of these indexes. A stop goes with the first fix that's not before its
// end, or else in the last batch.
pub fn cut(fixes: [Fix], stops: [Stop], cuts: [Int]) -> List<Day> {
  var batches = List.filled(cuts.size + 1, Day {})
  for index, fix in fixes {
    batches[cuts.partition_point(at => at <= index)].fixes.push(fix)
  }

  for stop in stops {
    index = fixes.partition_point(fix => fix.time < stop.departed)
    batches[cuts.partition_point(at => at <= index)].stops.push(stop)
  }

  batches
}

// Returns the cuts that make parts of `size` fixes, after a first part of `first`.
pub fn cuts_each(size: Int, first: Int, count: Int) -> List<Int> {
  List.filled_by(max(count - first, 0).ceil_div(size), index => first + index * size)
}

// Seconds 0 to 49, 50 to 99 and 100 to 150 of the left turn.
pub fn three_parts() -> List<List<u8>> { send(junction(), cut(left_turn(), [], [50, 100])) }

pub fn pick(sent: [List<u8>], numbers: [Int]) -> List<List<u8>> {
  numbers.map(number => sent[number])
}

// Returns the position at each second from `first` to `last`.
pub fn positions(trip: Trip, first: Int, last: Int) -> List<Point?> {
  List.filled_by(last - first + 1, index => trip.position_at(second(first + index)))
}

// Returns each road leg's first and last seconds, and its segments.
pub fn drives(trip: Trip) -> List<(Int, Int, List<Size>)> {
  trip.road_legs().map(leg => {
    ((leg.start - second(0)).seconds(), (leg.end - second(0)).seconds(), leg.segments)
  })
}

// Returns a leg's segments as they'd be without those nodes, so a road is repeated for each turn.
pub fn roads_of(leg: RoadLeg, roads: [Size]) -> List<Size> {
  var driven: List<Size> = [roads[leg.segments[0]]]
  for at in 1..leg.segments.size {
    (before, segment) = (leg.segments[at - 1], leg.segments[at])
    if segment == before or roads[segment] != roads[before] { driven.push(roads[segment]) }
  }

  driven
}

pub fn stands_still(decoded: Trip, first_second: Int, last_second: Int) -> Bool {
  times = List.filled_by(last_second - first_second + 1, index => second(first_second + index))
  Set.of(times.map(time => decoded.position_at(time))).size == 1
}
