// A trip as it's stored: legs on and off the roads, in turn, and the collection stops.

import ./breaks
import ./geometry { Point, Tolerance }
import ./log { Fix, Stop }
import ./road_map { RoadMap }
import ./route { CannotExtend, Route, Step, keeps_earlier_point, keeps_onward_point }
import ./schedule { Knot, Schedule, keeps_distance }
import ./track { Track, Waypoint, are_in_order }
import ./upload { DecodeError }
import ../tripcoder { default_most_segments }

part proofs/trip

pub data Drive { route: Route, schedule: Schedule }
  where 0 <= schedule.first().distance, schedule.last().distance <= route.length()

fn Drive.waypoint(self, knot: Knot) -> Waypoint {
  Waypoint { time: knot.time, position: @route.point_at(knot.distance) }
}

// Returns one drive that has this one's positions and then those of `next`. The `link` is the route
// from this one's last step to the first of `next`.
pub fn Drive.followed_by(take self, map: RoadMap, link: Route, next: Drive) -> Drive
    fails CannotExtend {
  proved require @route.is_on(map), link.is_on(map), next.route.is_on(map)
  claim if succeeds {
    result.route.is_on(map)
      and result.route.steps.size
        == old @route.steps.size + link.steps.size + next.route.steps.size - 2
  }

  claim if succeeds {
    result.schedule.first() == (old self).schedule.first()
      and result.schedule.last().time == next.schedule.last().time
  }

  claim if succeeds { result.keeps(old self) and result.keeps(next) }
  claim never panics

  spec earlier = self
  var route = take @route, schedule = take @schedule
  left = schedule.last()
  route.extend(proof_only(map), link, left.distance)

  spec linked = route
  Step { origin, entry, .. } = route.last()
  (reached, start) = (max(left.distance, origin + entry), next.schedule.first())
  if start.time <= left.time or origin + start.distance < reached { fail CannotExtend {} }
  route.extend(proof_only(map), next.route, reached)

  // The very point of a turn is rounded along the way in, which can differ from the way back.
  if route.point_at(origin + start.distance) != next.waypoint(start).position {
    fail CannotExtend {}
  }

  for at, knot in next.schedule.knots {
    invariant schedule.has_all(earlier.schedule, 0, 0)
      and schedule.knots.size == earlier.schedule.knots.size + at

    invariant if at == 0 {
      schedule.last() == left
    } else {
      schedule.last().time == next.schedule.knots[at - 1].time
        and schedule.last().distance == origin + next.schedule.knots[at - 1].distance
    }

    schedule.add(Knot { ..knot, distance: origin + knot.distance })
  }

  whole = Drive { route, schedule }
  proof keeps_earlier_drive(whole, earlier, link, linked, next.route)
  proof keeps_next_drive(whole, linked, next, earlier.schedule.knots.size)
  whole
}

pub type Leg = on_road(Drive) | off_road(Track)

// Whether the legs are on and off the roads in turn, and each route can be driven on this map.
pub spec fn are_sound(legs: [Leg], map: RoadMap) -> Bool {
  (every leg in legs { leg.is_on(map) })
    and every at in 1..legs.size { (legs[at] is :on_road(_)) != (legs[at - 1] is :on_road(_)) }
}

pub spec fn Leg.is_on(self, map: RoadMap) -> Bool {
  match self {
    :on_road(drive) => drive.route.is_on(map)
    :off_road(_) => true
  }
}

pub spec fn Leg.item_count(self) -> Int {
  match self {
    :on_road(drive) => drive.route.steps.size + drive.schedule.knots.size
    :off_road(track) => track.waypoints.size
  }
}

pub fn Leg.segment_count(self) -> Size {
  match self {
    :on_road(drive) => drive.route.steps.size
    :off_road(_) => 0
  }
}

pub spec fn segment_total(legs: [Leg]) -> Int { legs.sum(leg => leg.segment_count()) }

pub fn count_segments(legs: [Leg]) -> Size {
  proved require segment_total(legs) <= 1 << 56
  claim result == segment_total(legs)
  claim never panics

  var count = 0
  for at, leg in legs {
    invariant count >= 0 and count + segment_total(legs[at..]) == segment_total(legs)

    count += leg.segment_count()
  }

  count
}

pub fn Leg.first(self) -> Waypoint {
  match self {
    :on_road(drive) => drive.waypoint(drive.schedule.first())
    :off_road(track) => track.first()
  }
}

pub fn Leg.last(self) -> Waypoint {
  match self {
    :on_road(drive) => drive.waypoint(drive.schedule.last())
    :off_road(track) => track.last()
  }
}

// Whether the time rises from each knot or waypoint to the next.
pub spec fn have_rising_times(legs: [Leg]) -> Bool {
  (every leg in legs {
    if leg is :off_road(track) { are_in_order(track.waypoints) }
  }) and every at in 1..legs.size { legs[at - 1].end() < legs[at].start() }
}

pub spec fn Leg.start(self) -> Moment {
  match self {
    :on_road(drive) => drive.schedule.first().time
    :off_road(track) => track.first().time
  }
}

pub fn Leg.end(self) -> Moment {
  match self {
    :on_road(drive) => drive.schedule.last().time
    :off_road(track) => track.last().time
  }
}

// Returns none before the leg starts. `time` can't be after its end.
fn Leg.position_at(self, time: Moment) -> Point? {
  require time <= @end()
  claim never panics
  claim terminates

  match self {
    :on_road(drive) if drive.schedule.first().time <= time =>
      drive.route.point_at(drive.schedule.distance_at(time))
    :off_road(track) if track.first().time <= time => track.position_at(time)
    else => none
  }
}

// It doesn't refer to its map, so it can be kept without it.
pub type Trip {
  pub readonly tolerance: Tolerance,
  pub readonly stops: List<Stop>,

  // That of the map that it was written with.
  pub readonly map_fingerprint: u64,

  // Each starts after the one before it ends.
  internal readonly legs: List<Leg>,

  // The index of each leg that comes after a missing part, in rising order.
  internal readonly gaps: List<Size>,
}

internal fn Trip.of(
  map: RoadMap,
  tolerance: Tolerance,
  take stops: List<Stop>,
  take legs: List<Leg>,
  take gaps: List<Size> = [],
) -> Trip {
  Trip { tolerance, stops, map_fingerprint: map.fingerprint, legs, gaps }
}

pub spec fn Trip.is_on(self, map: RoadMap) -> Bool { are_sound(@legs, map) }

// How many steps, knots, waypoints and stops it has.
pub spec fn Trip.item_count(self) -> Int { @legs.sum(leg => leg.item_count()) + @stops.size }

pub spec fn Trip.segment_count(self) -> Int { @legs.sum(leg => leg.segment_count()) }

pub spec fn Trip.can_be_written(self, map: RoadMap) -> Bool {
  @map_fingerprint == map.fingerprint
    and @gaps.size == 0
    and have_rising_times(@legs)
    and (every leg in @legs { leg.is_on(map) })
    and every stop in @stops { stop.arrived <= stop.departed }
}

// The time of the first fix, or none if there weren't any.
pub fn Trip.start(self) -> Moment? {
  claim never panics
  claim terminates

  (try @legs.first()).first().time
}

// The time of the last fix, or none if there weren't any.
pub fn Trip.end(self) -> Moment? {
  claim never panics
  claim terminates

  (try @legs.last()).end()
}

// At a logged moment, this is within tolerance of what was logged. Between two of them it's an
// estimate. It's none before the first, after the last, and where a part is missing.
pub fn Trip.position_at(self, time: Moment) -> Point? {
  claim never panics
  claim terminates

  index = @leg_for(time)
  leg = try @legs.get(index)
  if leg.position_at(time) is some(position) { return position }
  if @has_gap_before(index) { return none }
  (try @legs.get(index - 1)).last().toward(leg.first(), time)
}

internal fn Trip.has_gap_before(self, index: Size) -> Bool {
  @gaps.get(@gaps.partition_point(gap => gap < index)) == index
}

// Returns the index of the first leg that doesn't end before `time`.
fn Trip.leg_for(self, time: Moment) -> Size { @legs.partition_point(leg => leg.end() < time) }

// Whether it has these very stops, and a position within tolerance of each fix.
pub spec fn is_faithful(trip: Trip, fixes: [Fix], stops: [Stop], tolerance: Tolerance) -> Bool {
  trip.stops == stops and every fix in fixes {
    trip.position_at(fix.time) is some(position) and fix.position.is_within(tolerance, position)
  }
}

pub fn reproduces(trip: Trip, fixes: [Fix], stops: [Stop], tolerance: Tolerance) -> Bool {
  claim result == is_faithful(trip, fixes, stops, tolerance)

  trip.stops == stops and fixes.all(fix => {
    trip.position_at(fix.time) is some(position) and fix.position.is_within(tolerance, position)
  })
}

internal proof fn follows_its_only_track(trip: Trip, track: Track, time: Moment) {
  require trip.legs == [:off_road(track)], track.first().time <= time <= track.last().time
  claim trip.position_at(time) == track.position_at(time)
}

// An unbroken drive along the roads. `distance` is in centimeters, and `segments` has indexes into
// the map's list, in the order they were driven. One that's repeated is where the vehicle turned.
pub data RoadLeg { start: Moment, end: Moment, distance: Int, segments: List<Size> }

// The vehicle was off-road for the rest of the trip, except where a part is missing.
pub fn Trip.road_legs(self) -> List<RoadLeg> {
  claim result.size == @legs.count(leg => leg is :on_road(_))
  claim every leg in result {
    leg.distance >= 0 and leg.start <= leg.end and leg.segments.size > 0
  }

  claim never panics
  claim terminates

  @legs.filter_map(leg => {
    :on_road(drive) = leg else return none
    (first, last) = (drive.schedule.first(), drive.schedule.last())
    RoadLeg {
      start: first.time,
      end: last.time,
      distance: last.distance - first.distance,
      segments: drive.route.steps.map(step => step.edge.segment()),
    }
  })
}

// The same, but a drive that carries on after `longest_break` or less is one leg, which has the
// roads that were passed meanwhile. Those come from the trip's own map, so it refuses any other. It
// also fails if they have over `most_segments` in all, since a forged break can stand for many.
pub fn Trip.road_legs_across(
  self,
  map: RoadMap,
  longest_break: Duration,
  most_segments: Size = default_most_segments,
) -> List<RoadLeg> fails DecodeError {
  claim if map.fingerprint != @map_fingerprint {
    fails :wrong_map(needed) and needed == @map_fingerprint
  }

  claim never panics
  claim terminates

  if map.fingerprint != @map_fingerprint { fail :wrong_map(@map_fingerprint) }
  breaks.list(self, map, longest_break, most_segments).map(stretch => stretch.road_leg())
}
