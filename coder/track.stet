// Off-road travel, as straight lines at steady speeds between a few timed waypoints.

import ./geometry { Point, Tolerance }
import ./log { Fix, Sighting, are_usable, are_within }

part proofs/track

pub data Waypoint { time: Moment, position: Point }

// Returns the position at `time`, on the way to `next`.
pub fn Waypoint.toward(self, next: Waypoint, time: Moment) -> Point {
  @position.toward(next.position, (time - @time).micros(), (next.time - @time).micros())
}

// The waypoints are in order of time.
pub data Track { waypoints: List<Waypoint> } where waypoints.size > 0

pub fn Track.first(self) -> Waypoint { @waypoints[0] }

pub fn Track.last(self) -> Waypoint { @waypoints[@waypoints.size - 1] }

pub fn Track.position_at(self, time: Moment) -> Point {
  require @first().time <= time <= @last().time

  next = @waypoints.partition_point(waypoint => waypoint.time < time)
  if @waypoints[next].time == time { return @waypoints[next].position }
  @waypoints[next - 1].toward(@waypoints[next], time)
}

pub spec fn are_in_order(waypoints: [Waypoint]) -> Bool {
  every at, waypoint in waypoints {
    every earlier in 0..at { waypoints[earlier].time < waypoint.time }
  }
}

pub spec fn span_all(waypoints: [Waypoint], sightings: [Sighting]) -> Bool {
  waypoints.size > 0
    and sightings.size > 0
    and waypoints[0].time == sightings[0].arrived()
    and waypoints[waypoints.size - 1].time == sightings[sightings.size - 1].departed()
}

pub spec fn Track.reproduces(self, fix: Fix, tolerance: Tolerance) -> Bool {
  @first().time <= fix.time <= @last().time
    and fix.position.is_within(tolerance, @position_at(fix.time))
}

// Coordinates that are multiples of this take fewer bits. Rounding to them uses up about a third
// of the tolerance.
pub fn grid_step(tolerance: Tolerance) -> Int { max(tolerance / 2, 1) }

// Returns a track that's within tolerance of each fix, and stands still through each halt.
pub fn Track.fit(sightings: [Sighting], tolerance: Tolerance) -> Track {
  require sightings.size > 0
  proved require are_usable(sightings, tolerance)
  claim are_in_order(result.waypoints) and span_all(result.waypoints, sightings)
  claim every sighting in sightings {
    every fix in sighting.fixes { result.reproduces(fix, tolerance) }
  }

  claim never panics
  claim terminates

  track = Track { waypoints: thin(sightings, tolerance) }
  prove every sighting in sightings {
    every fix in sighting.fixes { track.reproduces(fix, tolerance) }
  } by {
    is_reproduced(track, fix, tolerance)
  }

  track
}

fn thin(sightings: [Sighting], tolerance: Tolerance) -> List<Waypoint> {
  require sightings.size > 0
  proved require are_usable(sightings, tolerance)
  claim span_all(result, sightings)
    and are_in_order(result)
    and pass_all(result, sightings, tolerance)

  arrivals =
    sightings.map(each => Waypoint { time: each.arrived(), position: rounded(each, tolerance) })
  var waypoints: List<Waypoint> = [arrivals[0]], at = 0
  loop {
    invariant 0 <= at < sightings.size and waypoints.last() == arrivals[at]
    invariant are_in_order(waypoints) and pass_all(waypoints, sightings[..at], tolerance)
    invariant waypoints[0] == arrivals[0]
    decreases sightings.size - at

    departure = Waypoint { ..arrivals[at], time: sightings[at].departed() }
    prove is_near_all(arrivals[at], departure, sightings[at], tolerance)
    if sightings[at].is_halt() {
      proof one_more(waypoints, departure, sightings, at, at + 1, tolerance)
      waypoints.push(departure)
    }

    prove pass_all(waypoints, sightings[..at + 1], tolerance)
    if at == sightings.size - 1 { return waypoints }

    next = furthest(
      at + 1,
      sightings.size,
      end => can_skip(sightings[at + 1..end], departure, arrivals[end], tolerance),
    )
    proof one_more(waypoints, arrivals[next], sightings, at + 1, next, tolerance)
    waypoints.push(arrivals[next])
    at = next
  }
}

fn can_skip(sightings: [Sighting], from: Waypoint, to: Waypoint, tolerance: Tolerance) -> Bool {
  sightings.all(skipped => {
    not skipped.is_halt()
      and skipped.position.is_within(tolerance, from.toward(to, skipped.arrived()))
  })
}

// Returns the nearest point of the grid if that's close enough, and otherwise the exact position.
fn rounded(sighting: Sighting, tolerance: Tolerance) -> Point {
  claim result == sighting.position or are_within(sighting.fixes, tolerance, result)

  step = grid_step(tolerance)
  x = (Int(sighting.position.x) + step / 2).round_down(step)
  y = (Int(sighting.position.y) + step / 2).round_down(step)
  if Point.of(x, y) is some(point) and are_within(sighting.fixes, tolerance, point) { return point }
  sighting.position
}

// Returns a number in `start..end` that `works`, given that `start` does. It doubles its stride and
// then bisects, so a long straight costs n log n. A later number may work too.
pub fn furthest(start: Int, end: Int, works: pure fn(Int) -> Bool) -> Int {
  require 0 <= start < end <= 1 << 56
  claim start <= result < end and (result == start or works(result))

  var good = start, stride = 1
  while good + stride < end and works(good + stride) {
    good += stride
    stride *= 2
  }

  var bad = min(good + stride, end)
  while bad - good > 1 {
    middle = good + (bad - good) / 2
    if works(middle) { good = middle } else { bad = middle }
  }

  good
}
