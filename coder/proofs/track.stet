// Why a thinned track is within tolerance of every fix.

part of track

// Whether the fix is within tolerance on the way from one waypoint to the other.
spec fn is_near(from: Waypoint, to: Waypoint, fix: Fix, tolerance: Tolerance) -> Bool {
  if fix.time == from.time { return fix.position.is_within(tolerance, from.position) }
  if fix.time == to.time { return fix.position.is_within(tolerance, to.position) }
  from.time < fix.time < to.time and fix.position.is_within(tolerance, from.toward(to, fix.time))
}

spec fn is_near_all(
  from: Waypoint,
  to: Waypoint,
  sighting: Sighting,
  tolerance: Tolerance,
) -> Bool {
  every fix in sighting.fixes { is_near(from, to, fix, tolerance) }
}

// Unlike `Track.reproduces`, this plainly stays true when a waypoint is added.
spec fn pass(waypoints: [Waypoint], fix: Fix, tolerance: Tolerance) -> Bool {
  (any waypoint in waypoints { is_near(waypoint, waypoint, fix, tolerance) })
    or any at in 1..waypoints.size { is_near(waypoints[at - 1], waypoints[at], fix, tolerance) }
}

spec fn pass_all(waypoints: [Waypoint], sightings: [Sighting], tolerance: Tolerance) -> Bool {
  every sighting in sightings {
    every fix in sighting.fixes { pass(waypoints, fix, tolerance) }
  }
}

proof fn one_more(
  waypoints: [Waypoint],
  next: Waypoint,
  sightings: [Sighting],
  start: Int,
  end: Int,
  tolerance: Tolerance,
) {
  require waypoints.size > 0, 0 <= start <= end <= sightings.size
  require pass_all(waypoints, sightings[..start], tolerance)
  require every at in start..end {
    is_near_all(waypoints[waypoints.size - 1], next, sightings[at], tolerance)
  }

  claim pass_all(waypoints + [next], sightings[..end], tolerance)
}

proof fn is_reproduced(track: Track, fix: Fix, tolerance: Tolerance) {
  require are_in_order(track.waypoints), pass(track.waypoints, fix, tolerance)
  claim track.reproduces(fix, tolerance)
}
