// Decides how long a part's vehicle stays where the part before left it.

import ./cuts { Cuts }
import ./geometry { Point, Tolerance }
import ./halts { Halts, mean_position, widest_wait }
import ./log { Fix, Stop }
import ./matching { search_radius }
import ./road_map { RoadMap }

// Returns how many of a part's first fixes stay at `place`, where the part before left the vehicle.
pub fn count_staying(
  map: RoadMap,
  fixes: [Fix],
  stops: [Stop],
  tolerance: Tolerance,
  place: Point,
  cuts: Cuts,
) -> Size {
  claim result <= fixes.size
  claim never panics

  suited = count_within(fixes, tolerance, place)
  if suited == 0 { return 0 }

  // Any first fixes may be the end of a wait, or in a stop that isn't marked yet. But the whole of
  // a wide tolerance would swallow a drive, so only those that are known to be halted get that.
  var count = count_within(fixes, min(tolerance, search_radius(tolerance) + widest_wait), place)
  if count == fixes.size { return count }

  halts = Halts.find(fixes, stops, tolerance, map, cuts)
  stopped = opening_stop_size(halts, stops, suited)
  count = max(count, stopped)
  if 1 < halts.end_of(0) <= suited { count = max(count, halts.end_of(0)) }
  if count == 0 or halts.end_of(count - 1) == count { return count }

  // The place only suits the start of a halt.
  if not halts.is_stopped[count - 1] and is_pulling_away(halts, count, place) { return count }
  max(halts.start_of(count - 1), stopped)
}

fn count_within(fixes: [Fix], radius: Tolerance, place: Point) -> Size {
  fixes.find_where(fix => not fix.position.is_within(radius, place)) else fixes.size
}

// Counts the fixes of a stop that has the first fix, and of those that are joined to it. Returns 0
// if there's no such stop, or it has more than `most`.
fn opening_stop_size(halts: Halts, stops: [Stop], most: Size) -> Size {
  require 0 < most <= halts.fixes.size
  claim result <= most

  size = 1 + (halts.is_stopped.find(false) else halts.fixes.size - 1)
  if size > 1 {
    return if size <= most { size } else { 0 }
  }

  (first, next) = (halts.fixes[0].time, halts.fixes.get(1)?.time)
  Int(
    stops.any(
      stop => stop.arrived <= first <= stop.departed
        and not (next is some(time) and time <= stop.departed)
    )
  )
}

// Whether the rest of a halt, from fix `start`, is the vehicle steadily leaving `place`, and
// getting well beyond the noise in the halt's early fixes.
fn is_pulling_away(halts: Halts, start: Size, place: Point) -> Bool {
  require 0 < start < halts.fixes.size

  (first, end) = (halts.start_of(start - 1), halts.end_of(start))
  leaving =
    halts.fixes[start - 1..min(end + 1, halts.fixes.size)].map(fix => fix.position.distance(place))
  is_steady = leaving.size > 2 and every at in 1..leaving.size { leaving[at - 1] < leaving[at] }

  early = halts.fixes[first..(first + start + 1) / 2]
  center = mean_position(early)
  reached = halts.fixes[end - 1].position.distance(center)
  is_steady
    and not halts.is_long_enough(start, end - 1)
    and early.all(fix => 2.0 * fix.position.distance(center) < reached)
}
