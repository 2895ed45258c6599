// Finds where a drive has the vehicle standing. It was really there, however odd the road seems.

import ./geometry { Span }
import ./halts { shortest_wait }
import ./schedule { Knot }
import ./trip { Drive, Trip }

// `arrivals` and `departures` are those of the trip's stops.
pub type Stands { pub readonly trip: read Trip, arrivals: List<Moment>, departures: List<Moment> }
  claim @arrivals.is_sorted() and @departures.is_sorted()

pub fn Stands.new(trip: Trip) -> Stands {
  Stands {
    trip,
    arrivals: trip.stops.map(stop => stop.arrived).sorted(),
    departures: trip.stops.map(stop => stop.departed).sorted(),
  }
}

// Returns the distances at which one of the trip's drives first and last stands. It may miss a
// place that's over `reach` from both its ends.
pub fn Stands.of(self, drive: Drive, reach: Int) -> Span? {
  claim never panics
  claim if result is some(span) {
    drive.schedule.first().distance <= span.low <= span.high <= drive.schedule.last().distance
  }

  (knots, first, last) = (drive.schedule.knots, drive.schedule.first(), drive.schedule.last())
  var places = List<Int>()
  for time in between(@arrivals, first.time, last.time)
      + between(@departures, first.time, last.time) {
    places.push(drive.schedule.distance_at(time))
  }

  for at, knot in knots {
    if min(knot.distance - first.distance, last.distance - knot.distance) > reach { continue }
    if places.last() == knot.distance { continue }
    if @waits_at(drive, knot) or (knots.get(at + 1) is some(next) and @stops_for(knot, next)) {
      places.push(knot.distance)
    }
  }

  Span { low: try places.min(), high: try places.max() }
}

// A wait can edge forward at a cut, and can go on beyond the drive if a wild fix breaks it.
fn Stands.waits_at(self, drive: Drive, knot: Knot) -> Bool {
  place = drive.route.point_at(knot.distance)
  [shortest_wait, -shortest_wait].any(wait => {
    [knot.time + wait, knot.time + wait / 2].all(time => {
      @trip.position_at(time) is some(position) and position.is_within(@trip.tolerance, place)
    })
  })
}

// Whether the vehicle hardly moves from one knot to the next, during a marked stop.
fn Stands.stops_for(self, knot: Knot, next: Knot) -> Bool {
  begun = @arrivals.partition_point(time => time < next.time)
  ended = @departures.partition_point(time => time <= knot.time)
  begun > ended and next.distance - knot.distance <= @trip.tolerance
}

// Returns the times from `start` to `end`, including both.
fn between(times: [Moment], start: Moment, end: Moment) -> [Moment] {
  proved require times.is_sorted()
  claim every time in result { start <= time <= end }

  later = times[times.partition_point(time => time < start)..]
  later[..later.partition_point(time => time <= end)]
}
