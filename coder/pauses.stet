// Leaves out drives that are all a scrap of a one-way road, which the vehicle can't have reached.
// That's what a pause at a junction becomes, if it has a break on each side.

import ./break_limits { Limits }
import ./crossings { Crossing, cross_facing_either_way, with_or_without_false_start }
import ./pieces { Piece, are_on }
import ./road_map { RoadMap }
import ./stretches { Stretch }

// Whether `next` is such a scrap, and `earlier` has a likelier way to its junction.
pub fn begins(map: RoadMap, earlier: Stretch, next: Piece) -> Bool {
  proved require earlier.is_on(map), next.stretch.is_on(map)

  limits = next.limits else return false
  next.stretch.before_exits(map, limits.tolerance).any(other => {
    with_or_without_false_start(map, earlier, other, limits) is some(bypass)
      and bypass.bridge.is_likelier_than(
        with_or_without_false_start(map, earlier, next.stretch, limits)?.bridge
      )
  })
}

// Whether `next` is one more scrap of a pause. With just one road ahead, it's likelier to lead away
// from the junction than to it.
pub fn goes_on(map: RoadMap, next: Piece) -> Bool {
  proved require next.stretch.is_on(map)

  next.limits is some(limits) and next.stretch.before_exits(map, limits.tolerance).size > 1
}

// Carries `earlier` on through the junctions of a pause, and along `next`. Returns how many edges
// that adds, or none if there's no way.
pub fn cross(edit earlier: Stretch, map: RoadMap, pause: [Piece], next: Piece) -> Int? {
  proved require earlier.is_on(map), are_on(pause, map), next.stretch.is_on(map)
  claim earlier.is_on(map) and earlier.start == old earlier.start
  claim earlier.end == if result is none { old earlier.end } else { next.stretch.end }
  claim if result is some(count) {
    count >= 0 and next.limits is not none and every scrap in pause { scrap.limits is not none }
  }

  // Which road leaves a junction depends on what comes after it, so this works backward.
  var onward = next.stretch, limits = try next.limits, added: Size = 0
  for scrap in reverse pause {
    (longer, count) = try through_junction(map, scrap.stretch, onward, limits)
    (onward, limits, added) = (longer, try scrap.limits, try Size.of(added + count))
  }

  added + try cross_facing_either_way(edit earlier, map, onward, limits)
}

// Returns a scrap as if it had gone through its junction and on along `next`, and how many
// edges that adds.
fn through_junction(
  map: RoadMap,
  scrap: Stretch,
  next: Stretch,
  limits: Limits,
) -> (Stretch, Size)? {
  proved require scrap.is_on(map), next.is_on(map)
  claim if result is some((onward, _)) { onward.is_on(map) and onward.end == next.end }

  var onward = try scrap.before_exits(map, limits.tolerance).min_by(other => {
    with_or_without_false_start(map, other, next, limits)?.bridge.cost else Int.max_value()
  })

  Crossing { bridge, later } = try with_or_without_false_start(map, onward, next, limits)
  added = try onward.cross(proof_only(map), bridge, later)
  (onward, added)
}
