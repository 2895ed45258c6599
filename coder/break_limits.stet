// How much road a break can have passed, and how much of the legs beside it is in doubt.

import ./costs { longest_detour }
import ./geometry { Tolerance }
import ./matching { longest_drive, search_radius }
import ./route { longest_route }
import ./trip { Leg }

pub type Distance = Int where 0 <= it <= longest_route

// A scrap is the road at the end of a leg that noise alone can have put there.
pub fn longest_scrap(tolerance: Tolerance) -> Int { 2 * tolerance }

// A leg that moves no further than this may be facing either way.
pub fn longest_unsure_leg(tolerance: Tolerance) -> Int { 2 * tolerance }

// How far a leg can go the wrong way, before each turn of a false start.
pub fn longest_false_start(tolerance: Tolerance) -> Int { 2 * tolerance }

// The matcher can take a wild fix for a drive if it's within about 100 m of the last one. So a leg
// may end or start at the wild fix, with the break at a good one beside it.
const wild_reach = 10_000

// How far noise and a wild fix can take the end of a leg from where the vehicle was.
pub fn most_astray(tolerance: Tolerance) -> Int { wild_reach + longest_scrap(tolerance) }

// `longest_way` is the most road that a break can have passed between the two legs' edges.
// `longest` is from where one ends to where the next starts.
pub data Limits { longest_way: Distance, longest: Int, tolerance: Tolerance }
  where longest <= 2 * longest_route

// The legs are two drives and whatever is between them.
pub fn Limits.new(legs: [Leg], tolerance: Tolerance) -> Limits {
  require legs.size > 0

  (left, reached) = (legs[0].last(), legs[legs.size - 1].first())
  var position = left.position, off_road = 0.0
  for leg in legs {
    :off_road(track) = leg else continue
    for waypoint in track.waypoints {
      off_road += position.distance(waypoint.position)
      position = waypoint.position
    }
  }

  off_road += position.distance(reached.position)
  longest_way = min(
    longest_drive(reached.time - left.time) + F64(wild_reach),
    longest_detour(off_road),
  ).to_int_clamped(0, longest_route)

  // Each of the two ends can be out by the tolerance.
  Limits { longest_way, longest: longest_way + 2 * tolerance, tolerance }
}

// Whether a break can have gone this far. It can go back by as much as a leg may have strayed, or
// by the length of the `scraps` that it leaves out.
pub fn Limits.allows(self, distance: Int, scraps: Int) -> Bool {
  -max(most_astray(@tolerance), scraps) <= distance <= @longest
}

// Returns the limits for a leg that strayed further than a scrap, which only a wild fix explains.
pub fn Limits.after_straying(self) -> Limits {
  Limits { ..self, longest_way: min(@longest_way, wild_reach) }
}

// Whether a leg may have strayed along whole edges of length `passed`, and `part` of one more.
// Edges are matched within the search radius, so a wider tolerance doesn't put more of them in
// doubt. If the vehicle stood `to_stand` from that end, only noise can have put it there.
pub fn Limits.may_stray(self, passed: Int, part: Int, to_stand: Distance) -> Bool {
  passed + part <= min(most_astray(@tolerance), to_stand + longest_scrap(@tolerance))
    and passed <= most_astray(search_radius(@tolerance))
}

// Whether that much road is only a scrap.
pub fn Limits.is_scrap(self, passed: Int, part: Int) -> Bool {
  passed + part <= longest_scrap(@tolerance) and passed <= longest_scrap(search_radius(@tolerance))
}
