// Rules that take several of the package's calls, stated in terms of the caller's own lists.

import ./route { Route }
import ../tripcoder {
  Fix, Point, RoadMap, Segment, Stop, Tolerance, decode, encode, join, part_label,
}

pub proof fn uploads_are_faithful(map: RoadMap, fixes: [Fix], stops: [Stop], tolerance: Tolerance) {
  claim if encode(map, fixes, stops, tolerance) returns bytes { decode(map, bytes).stops == stops }
  claim if encode(map, fixes, stops, tolerance) returns bytes and decode(map, bytes) returns trip {
    every fix in fixes {
      trip.position_at(fix.time) is some(position)
        and squared_distance(fix.position, position) <= tolerance * tolerance
    }
  }
}

pub proof fn another_map_is_refused(
  map: RoadMap,
  other: RoadMap,
  fixes: [Fix],
  stops: [Stop],
  tolerance: Tolerance,
) {
  require other.fingerprint != map.fingerprint
  claim if encode(map, fixes, stops, tolerance) returns bytes {
    decode(other, bytes) fails :wrong_map(needed) and needed == map.fingerprint
  }
}

pub spec fn squared_distance(a: Point, b: Point) -> Int {
  (b.x - a.x) * (b.x - a.x) + (b.y - a.y) * (b.y - a.y)
}

// Whether there's a direction for each segment of `route` that the segment allows, and in which it
// starts at the node where the one before it ends.
pub spec fn can_be_driven(route: [Size], segments: [Segment]) -> Bool {
  any is_forward: List<Bool> { is_way_along(route, segments, is_forward) }
}

pub spec fn is_way_along(route: [Size], segments: [Segment], is_forward: [Bool]) -> Bool {
  is_forward.size == route.size
    and (every at, index in route {
      index < segments.size and (is_forward[at] or not segments[index].is_one_way)
    })
    and every at in 1..route.size {
      end_of(segments[route[at - 1]], is_forward[at - 1])
        == end_of(segments[route[at]], not is_forward[at])
    }
}

spec fn end_of(segment: Segment, is_forward: Bool) -> u32 {
  if is_forward { segment.to } else { segment.from }
}

// This holds for any bytes that are accepted, and not just those that `encode` wrote.
pub proof fn road_legs_connect(
  nodes: [Point],
  segments: [Segment],
  usual_routes: [List<Size>],
  bytes: [u8],
) {
  require segments.size < 1 << 31
  claim if RoadMap(nodes, segments, usual_routes) returns map and decode(map, bytes) returns trip {
    every leg in trip.road_legs() { can_be_driven(leg.segments, segments) }
  }

  if RoadMap(nodes, segments, usual_routes) returns map and decode(map, bytes) returns trip {
    prove every leg in trip.legs {
      if leg is :on_road(drive) {
        can_be_driven(drive.route.steps.map(step => step.edge.segment()), segments)
      }
    } by {
      if leg is :on_road(drive) { route_connects(map, segments, drive.route) }
    }
  }
}

proof fn route_connects(map: RoadMap, segments: [Segment], route: Route) {
  require map.is_made_of(segments), route.is_on(map)

  spec indexes = route.steps.map(step => step.edge.segment())
  claim can_be_driven(indexes, segments)

  prove is_way_along(indexes, segments, route.steps.map(step => Int(step.edge) % 2 == 0))
}

// Sharing a node's number isn't enough. The lines that positions come from have to meet there.
pub proof fn routes_never_jump(map: RoadMap, nodes: [Point], route: Route) {
  require map.is_laid_on(nodes), route.is_on(map)
  claim every at in 1..route.steps.size {
    route.steps[at - 1].line.end == route.steps[at].line.start
  }
}

// This holds for any list that's accepted, whatever made its parts and whichever are missing.
pub proof fn joined_road_legs_connect(
  nodes: [Point],
  segments: [Segment],
  usual_routes: [List<Size>],
  arrived: [List<u8>],
) {
  require segments.size < 1 << 31
  claim if RoadMap(nodes, segments, usual_routes) returns map
      and join(map, arrived) returns joined {
    every leg in joined.trip.road_legs() { can_be_driven(leg.segments, segments) }
  }

  if RoadMap(nodes, segments, usual_routes) returns map and join(map, arrived) returns joined {
    prove every leg in joined.trip.legs {
      if leg is :on_road(drive) {
        can_be_driven(drive.route.steps.map(step => step.edge.segment()), segments)
      }
    } by {
      if leg is :on_road(drive) { route_connects(map, segments, drive.route) }
    }
  }
}

// Whatever `join` and `next_part` accept as a part, `part_label` does too.
pub proof fn nothing_is_both_whole_and_part(map: RoadMap, bytes: [u8]) {
  claim if decode(map, bytes) returns _ { part_label(bytes) fails :whole_upload }
  claim if part_label(bytes) returns _ { decode(map, bytes) fails :unknown_version(_) }
}
