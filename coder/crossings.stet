// Carries a stretch on across a break, reading the legs on each side in whichever way is likeliest.
//
// Each function here settles one doubt, by trying the function below it on both readings.

import ./break_limits { Limits, longest_false_start }
import ./bridges { Bridge }
import ./costs { turn_back_cost }
import ./road_map { RoadMap }
import ./stretches { Stretch }

// A bridge, and the stretch that it leads to, as that's likeliest to have been driven.
pub data Crossing { bridge: Bridge, later: Stretch }

spec fn Crossing.links(self, earlier: Stretch, next: Stretch, map: RoadMap) -> Bool {
  @later.is_on(map) and @later.end == next.end and @bridge.links(earlier, @later, map)
}

// Adds `next` and the roads that lead to it, with `earlier` facing whichever way suits them.
// Returns how many edges those roads are, or none if no roads are within the limits.
pub fn cross_facing_either_way(
  edit earlier: Stretch,
  map: RoadMap,
  next: Stretch,
  limits: Limits,
) -> Size? {
  proved require earlier.is_on(map), next.is_on(map)
  claim earlier.is_on(map) and earlier.start == old earlier.start
  claim earlier.end == if result is none { old earlier.end } else { next.end }
  claim never panics
  claim terminates

  var best = with_or_without_false_start(map, earlier, next, limits)
  if earlier.faced_about(map, limits.tolerance) is some(other)
      and with_or_without_false_start(map, other, next, limits) is some(crossing)
      and crossing.bridge.is_likelier_than(best?.bridge) {
    earlier = other
    best = crossing
  }

  Crossing { bridge, later } = try best
  earlier.cross(proof_only(map), bridge, later)
}

pub fn with_or_without_false_start(
  map: RoadMap,
  earlier: Stretch,
  next: Stretch,
  limits: Limits,
) -> Crossing? {
  proved require earlier.is_on(map), next.is_on(map)
  claim if result is some(crossing) { crossing.links(earlier, next, map) }

  var best = with_next_facing_either_way(map, earlier, next, limits)

  // Leaving out a false start is worth the road there and back, but not a trip round a block.
  worth = min(2 * longest_false_start(limits.tolerance), turn_back_cost)
  if next.without_false_start(proof_only(map)) is some(other)
      and with_next_facing_either_way(map, earlier, other, limits) is some(crossing)
      and not (best is some(found) and i128(found.bridge.cost) + worth < crossing.bridge.cost) {
    best = crossing
  }

  best
}

fn with_next_facing_either_way(
  map: RoadMap,
  earlier: Stretch,
  next: Stretch,
  limits: Limits,
) -> Crossing? {
  proved require earlier.is_on(map), next.is_on(map)
  claim if result is some(crossing) { crossing.links(earlier, next, map) }

  found = Bridge.find(map, earlier, next, limits)
  if next.faced_about(map, limits.tolerance) is some(other)
      and Bridge.find(map, earlier, other, limits) is some(bridge)
      and bridge.is_likelier_than(found) {
    return Crossing { bridge, later: other }
  }

  Crossing { bridge: try found, later: next }
}
