// Leaves out drives that are all a scrap of a one-way road, which the vehicle can't have reached.
// That's what a pause at a junction becomes, if it has a break on each side.

import ./break_limits { Limits }
import ./crossings { Crossing, with_or_without_false_start }
import ./road_map { RoadMap }
import ./stretches { Stretch }

// Whether `next` is such a scrap, and there's a likelier way to its junction.
pub fn is_bypassed(map: RoadMap, earlier: Stretch, next: Stretch, limits: Limits) -> Bool {
  proved require earlier.is_on(map), next.is_on(map)

  next.before_exits(map, limits.tolerance).any(other => {
    with_or_without_false_start(map, earlier, other, limits) is some(bypass)
      and bypass.bridge.is_likelier_than(
        with_or_without_false_start(map, earlier, next, limits)?.bridge
      )
  })
}

// Returns such a scrap as if it had gone through its junction and on along `next`, and how many
// edges that adds.
pub fn through_junction(
  map: RoadMap,
  scrap: Stretch,
  next: Stretch,
  limits: Limits,
) -> (Stretch, Size)? {
  proved require scrap.is_on(map), next.is_on(map)
  claim if result is some((onward, _)) { onward.is_on(map) }

  var onward = try scrap.before_exits(map, limits.tolerance).min_by(other => {
    with_or_without_false_start(map, other, next, limits)?.bridge.cost else Int.max_value()
  })

  Crossing { bridge, later } = try with_or_without_false_start(map, onward, next, limits)
  added = try onward.cross(proof_only(map), bridge, later)
  (onward, added)
}
