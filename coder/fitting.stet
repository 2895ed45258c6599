// Turns a log into a trip, by matching it to the roads and then thinning each leg.

import ./cuts { Cuts }
import ./geometry { Span, Tolerance }
import ./handover { Handover }
import ./legs { are_off_road }
import ./log { Fix, Sighting, Stop }
import ./matching { Progress }
import ./road_map { Edge, RoadMap }
import ./route { Route, longest_route, most_steps }
import ./schedule { Gate, NoFit, Schedule, distance_step }
import ./staying { count_staying }
import ./track { Track, Waypoint }
import ./turnarounds { PlacedEvent }
import ./trip { Drive, Leg, Trip, have_rising_times, is_faithful }

// Only a bug in the matcher, or in thinning a schedule, can make this fail.
pub fn fit_trip(map: RoadMap, fixes: [Fix], stops: [Stop], tolerance: Tolerance) -> Trip
    fails NoFit {
  proved require log.is_valid(fixes, stops)
  claim if succeeds { result.stops == stops and result.can_be_written(map) }
  claim never panics
  claim terminates

  fit_afresh(map, fixes, stops, tolerance, Cuts {}).trip
}

// If a drive goes on from the part before, `link` is its route from that part's last step to this
// one's first. `overdraft` is for a drive that goes on into the next.
pub data Fitted { trip: Trip, link: Route? = none, overdraft: u16 = 0 }

pub spec fn Fitted.can_be_written(self, map: RoadMap) -> Bool {
  @trip.can_be_written(map) and if @link is some(route) { route.is_on(map) } else { true }
}

// Fits the fixes that come after `left`, if any came before them. With no fixes, the trip is just
// that place.
pub fn fit_part(
  map: RoadMap,
  left: Handover?,
  fixes: [Fix],
  stops: [Stop],
  tolerance: Tolerance,
  is_last: Bool,
) -> Fitted fails NoFit {
  proved require log.is_valid(fixes, stops), if left is some(handover) { handover.is_on(map) }
  claim if succeeds { result.trip.stops == stops and result.can_be_written(map) }

  cuts = Cuts { at_start: left?.progress is not none, at_end: not is_last }
  handover = left else return fit_afresh(map, fixes, stops, tolerance, cuts)
  if fixes.is_empty() {
    overdraft = handover.progress?.overdraft else 0
    return Fitted { trip: Trip.of(map, tolerance, stops, [handover.leg(map)]), overdraft }
  }

  staying = count_staying(map, fixes, stops, tolerance, handover.last.position, cuts)
  (stayed, rest) = (fixes[..staying], fixes[staying..])
  onward = if handover.progress is some(progress) {
    before = standing(handover.last, stayed, tolerance)
    fit_onward(map, progress, before, rest, stops, tolerance, cuts)
  } else {
    fit_afresh(map, rest, stops, tolerance, cuts)
  }

  if stayed.is_empty() { return onward }
  onward.after_stay(map, handover.stay(map, stayed[0].time, stayed[staying - 1].time))
}

// Returns fixes for the time that the vehicle stood where it was left. If a wide tolerance held it
// far from its real fixes, it needs that time to catch up with them, so this leaves it out.
fn standing(left: Waypoint, stayed: [Fix], tolerance: Tolerance) -> List<Fix> {
  claim result.size > 0

  var fixes: List<Fix> = [Fix { time: left.time, position: left.position }]
  reach = 2 * matching.search_radius(tolerance)
  if stayed.last() is some(fix) and fix.position.is_within(reach, left.position) {
    fixes.push(Fix { time: fix.time, position: left.position })
  }

  fixes
}

// Puts a leg that stands still, where the part before left the vehicle, in front of the others.
fn Fitted.after_stay(self, map: RoadMap, stay: Leg) -> Fitted fails NoFit {
  proved require @can_be_written(map), stay.is_on(map), have_rising_times([stay])
  proved require if @trip.legs.size > 0 { stay.end() < @trip.legs[0].start() }
  claim if succeeds {
    result.trip.stops == @trip.stops and result.can_be_written(map)
  }

  var legs = copy @trip.legs
  if stay is :on_road(drive) and @trip.legs.first() is some(:on_road(next)) {
    legs[0] =
      :on_road(drive.followed_by(map, @link else fail NoFit {}, next) catch _ { fail NoFit {} })
  } else if stay is :off_road(track) and @trip.legs.first() is some(:off_road(next)) {
    legs[0] = :off_road(Track { waypoints: track.waypoints + next.waypoints })
  } else {
    legs.insert(0, stay)
  }

  link: Route? = if stay is :on_road(drive) { drive.route } else { none }
  Fitted { trip: Trip.of(map, @trip.tolerance, @trip.stops, legs), link, overdraft: @overdraft }
}

// For fixes that don't carry on from a drive.
fn fit_afresh(map: RoadMap, fixes: [Fix], stops: [Stop], tolerance: Tolerance, cuts: Cuts) -> Fitted
    fails NoFit {
  proved require log.is_valid(fixes, stops)
  claim if succeeds { result.trip.stops == stops and result.can_be_written(map) }
  claim if succeeds { starts_with(result.trip.legs, fixes) }

  sightings = log.sightings(fixes, stops, tolerance, map, cuts)
  matched = matching.match_roads(map, sightings, tolerance, cuts)
  events = turnarounds.place(map, none, matched.events, sightings, tolerance)
  legs = fit_legs(map, events, sightings, tolerance, cuts)
  Fitted { trip: Trip.of(map, tolerance, stops, legs), overdraft: matched.overdraft }
}

// For fixes that carry on from a drive, which had made this progress during the fixes `before`.
fn fit_onward(
  map: RoadMap,
  progress: Progress,
  before: [Fix],
  fixes: [Fix],
  stops: [Stop],
  tolerance: Tolerance,
  cuts: Cuts,
) -> Fitted fails NoFit {
  require before.size > 0
  proved require log.is_valid(fixes, stops), progress.is_on(map)
  claim if succeeds { result.trip.stops == stops and result.can_be_written(map) }
  claim if succeeds { starts_with(result.trip.legs, fixes) }

  previous = Sighting { fixes: before, position: before[0].position }
  sightings = log.sightings(fixes, stops, tolerance, map, cuts)
  matched = matching.match_onward(map, progress, previous, sightings, tolerance, cuts)
  var events = turnarounds.place(map, progress, matched.events, sightings, tolerance)
  link = split_off_link(map, progress.edge, edit events)
  legs = fit_legs(map, events, sightings, tolerance, cuts)
  Fitted { trip: Trip.of(map, tolerance, stops, legs), link, overdraft: matched.overdraft }
}

spec fn starts_with(legs: [Leg], fixes: [Fix]) -> Bool {
  legs.size == 0 or (fixes.size > 0 and legs[0].start() == fixes[0].time)
}

// If the first sighting is on a road, returns the route to it from `edge`, and leaves the events of
// a drive that starts there.
fn split_off_link(map: RoadMap, edge: Edge, edit events: List<PlacedEvent>) -> Route? fails NoFit {
  claim if succeeds and result is some(link) { link.is_on(map) }

  first = try events.find_where(event => event is :seen(_) | :off_road)
  if events[first] is :off_road { return none }
  (link, _) = follow(map, edge, events[..first])
  events.remove_range(0, first)
  events.insert(0, :enter(link.last().edge))
  link
}

// Where a drive's schedule may be at a sighting, beyond being within tolerance.
type Pin = free | not_before_match | at_match

// Returns the pin on one of `count` sightings. The matcher moves no further than it has to. So if a
// part ends just there, no later fix can need the vehicle to be further back.
fn Pin.at(index: Int, count: Int, cuts: Cuts) -> Pin {
  if index == count - 1 and cuts.at_end { return :at_match }
  if index == 0 and cuts.at_start { :not_before_match } else { :free }
}

fn fit_legs(
  map: RoadMap,
  history: [PlacedEvent],
  sightings: [Sighting],
  tolerance: Tolerance,
  cuts: Cuts,
) -> List<Leg> fails NoFit {
  proved require log.are_usable(sightings, tolerance)
  claim if succeeds {
    have_rising_times(result) and every leg in result { leg.is_on(map) }
  }

  claim if succeeds and result.size > 0 {
    sightings.size > 0 and result[0].start() == sightings[0].arrived()
  }

  var legs = List<Leg>(), done = 0
  for events in history.chunks_by(event => event is :off_road) {
    invariant if legs.size > 0 {
      sightings.size > 0 and legs[0].start() == sightings[0].arrived()
    } else {
      done == 0
    }

    invariant if legs.size > 0 {
      done > 0 and legs[legs.size - 1].end() == sightings[done - 1].departed()
    }

    count = events.count(event => event is :seen(_) | :off_road)
    if not 0 < count <= sightings.size - done { fail NoFit {} }
    leg_cuts = cuts.reached_by(done, done + count, sightings.size)
    legs.push(fit_leg(map, events, sightings[done..done + count], tolerance, leg_cuts))
    done += count
  }

  legs
}

// Ignores the roads. That takes more bytes, but relies on nothing that isn't proved.
pub fn fit_off_road(map: RoadMap, fixes: [Fix], stops: [Stop], tolerance: Tolerance) -> Trip {
  proved require log.is_valid(fixes, stops)
  claim is_faithful(result, fixes, stops, tolerance) and are_off_road(result.legs)

  sightings = log.sightings(fixes, stops, tolerance)
  if sightings.is_empty() { return Trip.of(map, tolerance, stops, []) }

  fitted = Track.fit(sightings, tolerance)
  spec track = fitted
  whole = Trip.of(map, tolerance, stops, [:off_road(fitted)])

  // Each fix is in a sighting, and the track passes them all.
  prove every fix in fixes { track.reproduces(fix, tolerance) }

  // The trip is just that track.
  prove every fix in fixes { whole.position_at(fix.time) == track.position_at(fix.time) } by {
    trip.follows_its_only_track(whole, track, fix.time)
  }

  whole
}

fn fit_leg(
  map: RoadMap,
  events: [PlacedEvent],
  sightings: [Sighting],
  tolerance: Tolerance,
  cuts: Cuts,
) -> Leg fails NoFit {
  require sightings.size > 0
  proved require log.are_usable(sightings, tolerance)
  claim if succeeds { result.is_on(map) and have_rising_times([result]) }
  claim if succeeds {
    result.start() == sightings[0].arrived()
      and result.end() == sightings[sightings.size - 1].departed()
  }

  [:enter(first), ..] = events else return :off_road(Track.fit(sightings, tolerance))
  (route, places) = follow(map, first, events[1..])
  if places.size != sightings.size { fail NoFit {} }

  // Each gate includes the offset that was matched, so there's a way forward through them all.
  var gates = List<Gate>()
  gates.reserve(sightings.size)
  for index, sighting in sightings {
    invariant gates.size == index
    invariant every at, gate in gates {
      gate.arrived == sightings[at].arrived() and gate.departed == sightings[at].departed()
    }

    pin = Pin.at(index, sightings.size, cuts)
    allowed = allowed_distances(route, places[index], sighting, tolerance, pin) else fail NoFit {}
    gates.push(Gate { arrived: sighting.arrived(), departed: sighting.departed(), allowed })
  }

  schedule = Schedule.fit(gates, distance_step(tolerance))
  if schedule.first().distance < 0 or schedule.last().distance > route.length() { fail NoFit {} }
  :on_road(Drive { route, schedule })
}

// The step of a route that a sighting was matched to, and the distance along the route.
data RoutePlace { step: Size, distance: Int } where 0 <= distance <= longest_route

fn allowed_distances(
  route: Route,
  place: RoutePlace,
  sighting: Sighting,
  tolerance: Tolerance,
  pin: Pin,
) -> Span? {
  require place.step < route.steps.size
  claim if result is some(span) { 0 <= span.low <= span.high <= longest_route }

  if pin is :at_match { return Span { low: place.distance, high: place.distance } }
  near = try route.distances_near(place.step, sighting, tolerance)
  if pin is :free { near } else { near.overlap(Span { low: place.distance, high: near.high }) }
}

// Returns a drive's route, and each sighting's place on it.
fn follow(map: RoadMap, first: Edge, events: [PlacedEvent]) -> (Route, List<RoutePlace>)
    fails NoFit {
  claim if succeeds {
    result.0.is_on(map) and every place in result.1 { place.step < result.0.steps.size }
  }

  if not map.has(first) or not map.is_open(first) { fail NoFit {} }
  var route = Route(map, first), places = List<RoutePlace>()
  for event in events {
    invariant route.is_on(map) and every place in places { place.step < route.steps.size }

    last = route.last()
    if route.steps.size == most_steps { fail NoFit {} }
    match event {
      :enter(edge) => {
        if not map.has(edge) or not map.leads_to(last.edge, edge) { fail NoFit {} }
        if edge == last.edge.reversed() { fail NoFit {} }
        route.go_on(map, edge)
      }
      :turn_at(offset) => {
        if not map.is_open(last.edge.reversed()) { fail NoFit {} }
        if not last.entry <= offset <= last.exit { fail NoFit {} }
        route.turn_back(map, offset)
      }
      :seen(offset) => {
        if not last.entry <= offset <= last.exit { fail NoFit {} }
        places.push(RoutePlace { step: route.steps.size - 1, distance: last.origin + offset })
      }
      :off_road => fail NoFit {}
    }
  }

  (route, places)
}
