// Rules that take several of the package's calls, stated in terms of the caller's own lists.

import ./breaks
import ./parts
import ./road_map { Edge }
import ./route { Route }
import ./trip { are_one_after_another, has_no_holes }
import ./ways { are_connected }
import ../tripcoder {
  Fix, Point, RoadMap, Segment, Stop, Tolerance, Trip, decode, default_most_segments, encode,
  first_part, join, next_part, part_label,
}

pub proof fn uploads_are_faithful(map: RoadMap, fixes: [Fix], stops: [Stop], tolerance: Tolerance) {
  claim if encode(map, fixes, stops, tolerance) returns bytes { decode(map, bytes).stops == stops }
  claim if encode(map, fixes, stops, tolerance) returns bytes and decode(map, bytes) returns trip {
    every fix in fixes {
      trip.position_at(fix.time) is some(position)
        and squared_distance(fix.position, position) <= tolerance * tolerance
    }
  }
}

pub proof fn another_map_is_refused(
  map: RoadMap,
  other: RoadMap,
  fixes: [Fix],
  stops: [Stop],
  tolerance: Tolerance,
) {
  require other.fingerprint != map.fingerprint
  claim if encode(map, fixes, stops, tolerance) returns bytes {
    decode(other, bytes) fails :wrong_map(needed) and needed == map.fingerprint
  }
}

pub spec fn squared_distance(a: Point, b: Point) -> Int {
  (b.x - a.x) * (b.x - a.x) + (b.y - a.y) * (b.y - a.y)
}

// Whether there's a direction for each segment of `route` that the segment allows, and in which it
// starts at the node where the one before it ends.
pub spec fn can_be_driven(route: [Size], segments: [Segment]) -> Bool {
  any is_forward: List<Bool> { is_way_along(route, segments, is_forward) }
}

pub spec fn is_way_along(route: [Size], segments: [Segment], is_forward: [Bool]) -> Bool {
  is_forward.size == route.size
    and (every at, index in route {
      index < segments.size and (is_forward[at] or not segments[index].is_one_way)
    })
    and every at in 1..route.size {
      end_of(segments[route[at - 1]], is_forward[at - 1])
        == end_of(segments[route[at]], not is_forward[at])
    }
}

spec fn end_of(segment: Segment, is_forward: Bool) -> u32 {
  if is_forward { segment.to } else { segment.from }
}

// This holds for any bytes that are accepted, and not just those that `encode` wrote.
pub proof fn road_legs_connect(
  nodes: [Point],
  segments: [Segment],
  usual_routes: [List<Size>],
  bytes: [u8],
) {
  require segments.size < 1 << 31
  claim if RoadMap(nodes, segments, usual_routes) returns map and decode(map, bytes) returns trip {
    every leg in trip.road_legs() { can_be_driven(leg.segments, segments) }
  }

  if RoadMap(nodes, segments, usual_routes) returns map and decode(map, bytes) returns trip {
    trip_connects(map, segments, trip)
  }
}

proof fn trip_connects(map: RoadMap, segments: [Segment], trip: Trip) {
  require map.is_made_of(segments), every leg in trip.legs { leg.is_on(map) }
  claim every leg in trip.road_legs() { can_be_driven(leg.segments, segments) }

  prove every leg in trip.legs {
    if leg is :on_road(drive) {
      can_be_driven(drive.route.steps.map(step => step.edge.segment()), segments)
    }
  } by {
    if leg is :on_road(drive) {
      edges = drive.route.steps.map(step => step.edge)
      edges_connect(map, segments, edges)
      prove edges.map(edge => edge.segment()) == drive.route.steps.map(step => step.edge.segment())
    }
  }
}

proof fn edges_connect(map: RoadMap, segments: [Segment], edges: [Edge]) {
  require map.is_made_of(segments), are_connected(edges, map)

  spec indexes = edges.map(edge => edge.segment())
  claim can_be_driven(indexes, segments)

  prove is_way_along(indexes, segments, edges.map(edge => Int(edge) % 2 == 0))
}

// Sharing a node's number isn't enough. The lines that positions come from have to meet there.
pub proof fn routes_never_jump(map: RoadMap, nodes: [Point], route: Route) {
  require map.is_laid_on(nodes), route.is_on(map)
  claim every at in 1..route.steps.size {
    route.steps[at - 1].line.end == route.steps[at].line.start
  }
}

// This holds for any list that's accepted, whatever made its parts and whichever are missing.
pub proof fn joined_road_legs_connect(
  nodes: [Point],
  segments: [Segment],
  usual_routes: [List<Size>],
  arrived: [List<u8>],
) {
  require segments.size < 1 << 31
  claim if RoadMap(nodes, segments, usual_routes) returns map
      and join(map, arrived) returns joined {
    every leg in joined.trip.road_legs() { can_be_driven(leg.segments, segments) }
  }

  if RoadMap(nodes, segments, usual_routes) returns map and join(map, arrived) returns joined {
    trip_connects(map, segments, joined.trip)
  }
}

pub proof fn nothing_is_both_whole_and_part(
  map: RoadMap,
  bytes: List<u8>,
  fixes: [Fix],
  stops: [Stop],
  is_last: Bool,
) {
  claim if decode(map, bytes) returns _ { part_label(bytes) fails :whole_upload }
  claim if part_label(bytes) returns _ { decode(map, bytes) fails :unknown_version(_) }
  claim if decode(map, bytes) returns _ { next_part(map, bytes, fixes, stops, is_last) fails _ }
  claim every arrived: List<List<u8>> {
    if decode(map, bytes) returns _ and arrived.has(bytes) { join(map, arrived) fails _ }
  }
}

// Whether the trip has each of these stops, and a position within tolerance of each fix.
pub spec fn gives_back(trip: Trip, fixes: [Fix], stops: [Stop], tolerance: Tolerance) -> Bool {
  (every stop in stops { trip.stops.has(stop) }) and every fix in fixes {
    trip.position_at(fix.time) is some(position)
      and squared_distance(fix.position, position) <= tolerance * tolerance
  }
}

pub proof fn a_first_part_comes_back(
  map: RoadMap,
  round: u32,
  tolerance: Tolerance,
  fixes: [Fix],
  stops: [Stop],
  is_last: Bool,
  arrived: [List<u8>],
) {
  claim if first_part(map, round, tolerance, fixes, stops, is_last) returns bytes
      and arrived.has(bytes)
      and join(map, arrived) returns joined {
    parts.read(map, bytes, default_most_segments).trip.tolerance == tolerance
      and gives_back(joined.trip, fixes, stops, tolerance)
  }
}

pub proof fn a_later_part_comes_back(
  map: RoadMap,
  latest: [u8],
  fixes: [Fix],
  stops: [Stop],
  is_last: Bool,
  arrived: [List<u8>],
) {
  claim if next_part(map, latest, fixes, stops, is_last) returns bytes
      and parts.read(map, latest, default_most_segments) returns sent
      and arrived.has(bytes)
      and join(map, arrived) returns joined {
    parts.read(map, bytes, default_most_segments).trip.tolerance == sent.trip.tolerance
      and gives_back(joined.trip, fixes, stops, sent.trip.tolerance)
  }
}

// From a part's first fix to its last, it doesn't matter which other parts have arrived.
pub proof fn positions_in_a_part_never_change(
  map: RoadMap,
  bytes: List<u8>,
  early: [List<u8>],
  late: [List<u8>],
  time: Moment,
) {
  require early.has(bytes), late.has(bytes)
  claim if parts.read(map, bytes, default_most_segments) returns own
      and own.header.has_fixes
      and own.trip.start() is some(start)
      and own.trip.end() is some(end)
      and start <= time <= end
      and join(map, early) returns first
      and join(map, late) returns second {
    first.trip.position_at(time) is not none
      and first.trip.position_at(time) == second.trip.position_at(time)
  }

  if parts.read(map, bytes, default_most_segments) returns own
      and own.trip.start() is some(start)
      and own.trip.end() is some(end)
      and start <= time <= end {
    has_no_holes(own.trip, time)
  }
}

pub proof fn parts_for_another_map_are_refused(map: RoadMap, arrived: [List<u8>]) {
  claim if join(map, arrived) returns _ {
    every bytes in arrived { part_label(bytes).map_fingerprint == map.fingerprint }
  }
}

// Whether it's in order of time, and for this map. The rules of listing across breaks need that.
pub spec fn is_read_with(trip: Trip, map: RoadMap) -> Bool {
  trip.map_fingerprint == map.fingerprint
    and are_one_after_another(trip.legs)
    and every leg in trip.legs { leg.is_on(map) }
}

pub proof fn every_trip_can_be_listed(
  map: RoadMap,
  bytes: [u8],
  arrived: [List<u8>],
  most_segments: Size,
) {
  claim if decode(map, bytes, most_segments) returns trip { is_read_with(trip, map) }
  claim if join(map, arrived, most_segments) returns joined { is_read_with(joined.trip, map) }
}

pub proof fn each_road_leg_is_listed_once(
  map: RoadMap,
  trip: Trip,
  longest_break: Duration,
  most_segments: Size,
) {
  require is_read_with(trip, map)
  claim not (trip.road_legs_across(map, longest_break, most_segments) fails :wrong_map(_))
  claim if trip.road_legs_across(map, longest_break, most_segments) returns listed {
    every leg in trip.road_legs() {
      any whole in listed { whole.start <= leg.start and leg.end <= whole.end }
    }
  }

  // They're in order and don't overlap, so no road leg can be in two.
  claim if trip.road_legs_across(map, longest_break, most_segments) returns listed {
    every at, whole in listed {
      whole.start <= whole.end and every earlier in 0..at { listed[earlier].end < whole.start }
    }
  }

  // No off-road time is added before a drive or after it.
  claim if trip.road_legs_across(map, longest_break, most_segments) returns listed {
    every whole in listed {
      (any leg in trip.road_legs() { leg.start == whole.start })
        and any leg in trip.road_legs() { leg.end == whole.end }
    }
  }
}

// A drive starts a listed leg, unless another ended soon enough before it with no part missing
// since.
pub proof fn long_breaks_and_missing_parts_end_legs(
  map: RoadMap,
  trip: Trip,
  longest_break: Duration,
  most_segments: Size,
  at: Size,
) {
  require is_read_with(trip, map), at < trip.legs.size, trip.legs[at] is :on_road(_)
  require every before in 0..at {
    trip.legs[before] is :off_road(_)
      or trip.legs[at].start() - trip.legs[before].end() > longest_break
      or any index in before + 1..at + 1 { trip.has_gap_before(index) }
  }

  claim if trip.road_legs_across(map, longest_break, most_segments) returns listed {
    any whole in listed { whole.start == trip.legs[at].start() }
  }
}

// This holds for any trip at all.
pub proof fn listed_legs_connect(
  nodes: [Point],
  segments: [Segment],
  usual_routes: [List<Size>],
  trip: Trip,
  longest_break: Duration,
  most_segments: Size,
) {
  require segments.size < 1 << 31
  claim if RoadMap(nodes, segments, usual_routes) returns map
      and trip.road_legs_across(map, longest_break, most_segments) returns listed {
    every leg in listed { leg.distance >= 0 and can_be_driven(leg.segments, segments) }
  }

  if RoadMap(nodes, segments, usual_routes) returns map
      and breaks.list(trip, map, longest_break, most_segments) returns stretches {
    prove every stretch in stretches {
      can_be_driven(stretch.edges.map(edge => edge.segment()), segments)
    } by {
      edges_connect(map, segments, stretch.edges)
    }
  }
}
