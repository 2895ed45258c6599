// Off-road travel, as straight lines at steady speeds between a few timed waypoints.

import ./geometry { Point, Tolerance }
import ./log { Sighting, are_within }

pub data Waypoint { time: Moment, position: Point }

// Returns the position at `time`, on the way to `next`.
pub fn Waypoint.toward(self, next: Waypoint, time: Moment) -> Point {
  @position.toward(next.position, (time - @time).micros(), (next.time - @time).micros())
}

// The waypoints are in order of time.
pub data Track { waypoints: List<Waypoint> } where waypoints.size > 0

pub fn Track.first(self) -> Waypoint { @waypoints[0] }

pub fn Track.last(self) -> Waypoint { @waypoints[@waypoints.size - 1] }

pub fn Track.position_at(self, time: Moment) -> Point {
  require @first().time <= time <= @last().time

  next = @waypoints.partition_point(waypoint => waypoint.time < time)
  if @waypoints[next].time == time { return @waypoints[next].position }
  @waypoints[next - 1].toward(@waypoints[next], time)
}

// Coordinates that are multiples of this take fewer bits. Rounding to them uses up about a third
// of the tolerance.
pub fn grid_step(tolerance: Tolerance) -> Int { max(tolerance / 2, 1) }

// Returns a track that's within tolerance of each fix, and stands still through each halt.
pub fn Track.fit(sightings: [Sighting], tolerance: Tolerance) -> Track {
  require sightings.size > 0

  arrivals =
    sightings.map(each => Waypoint { time: each.arrived(), position: rounded(each, tolerance) })
  var waypoints = List<Waypoint>(), at = 0
  loop {
    waypoints.push(arrivals[at])
    departure = Waypoint { ..arrivals[at], time: sightings[at].departed() }
    if sightings[at].is_halt() { waypoints.push(departure) }
    if at == sightings.size - 1 { return Track { waypoints } }

    at = furthest(at + 1, sightings.size, end => sightings[at + 1..end].all(skipped => {
      not skipped.is_halt()
        and skipped.position.is_within(
          tolerance,
          departure.toward(arrivals[end], skipped.arrived()),
        )
    }))
  }
}

// Returns the nearest point of the grid if that's close enough, and otherwise the exact position.
fn rounded(sighting: Sighting, tolerance: Tolerance) -> Point {
  step = grid_step(tolerance)
  x = (Int(sighting.position.x) + step / 2).round_down(step)
  y = (Int(sighting.position.y) + step / 2).round_down(step)
  if Point.of(x, y) is some(point) and are_within(sighting.fixes, tolerance, point) { return point }
  sighting.position
}

// Returns a number in `start..end` that `works`, given that `start` does. It doubles its stride and
// then bisects, so a long straight costs n log n. A later number may work too.
fn furthest(start: Int, end: Int, works: fn(Int) -> Bool) -> Int {
  var good = start, stride = 1
  while good + stride < end and works(good + stride) {
    good += stride
    stride *= 2
  }

  var bad = min(good + stride, end)
  while bad - good > 1 {
    middle = good + (bad - good) / 2
    if works(middle) { good = middle } else { bad = middle }
  }

  good
}
