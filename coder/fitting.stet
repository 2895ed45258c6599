// Turns a log into a trip, by matching it to the roads and then thinning each leg.

import ./geometry { Tolerance }
import ./legs { are_off_road }
import ./log { Fix, Sighting, Stop }
import ./matching { Event }
import ./road_map { Edge, RoadMap }
import ./route { Route, most_steps }
import ./schedule { Gate, NoFit, Schedule, distance_step }
import ./track { Track }
import ./trip { Drive, Leg, Trip, are_in_time_order, is_faithful }

// Only a bug in the matcher, or in thinning a schedule, can make this fail.
pub fn fit_trip(map: RoadMap, fixes: [Fix], stops: [Stop], tolerance: Tolerance) -> Trip
    fails NoFit {
  proved require log.is_valid(fixes, stops)
  claim if succeeds { result.stops == stops and result.can_be_written(map) }
  claim never panics
  claim terminates

  sightings = log.sightings(fixes, stops, tolerance, map)
  history = matching.match_roads(map, sightings, tolerance).events

  var legs = List<Leg>(), done = 0
  for events in history.chunks_by(event => event is :off_road) {
    invariant if legs.size > 0 {
      done > 0 and legs[legs.size - 1].end() == sightings[done - 1].departed()
    }

    count = events.count(event => event is :seen(_) | :off_road)
    if not 0 < count <= sightings.size - done { fail NoFit {} }
    legs.push(fit_leg(map, events, sightings[done..done + count], tolerance))
    done += count
  }

  Trip.of(tolerance, stops, legs)
}

// Ignores the roads. That takes more bytes, but relies on nothing that isn't proved.
pub fn fit_off_road(fixes: [Fix], stops: [Stop], tolerance: Tolerance) -> Trip {
  proved require log.is_valid(fixes, stops)
  claim is_faithful(result, fixes, stops, tolerance) and are_off_road(result.legs)

  sightings = log.sightings(fixes, stops, tolerance)
  if sightings.is_empty() { return Trip.of(tolerance, stops, []) }

  fitted = Track.fit(sightings, tolerance)
  spec track = fitted
  whole = Trip.of(tolerance, stops, [:off_road(fitted)])

  // Each fix is in a sighting, the track passes them all, and the trip is just that track.
  prove every fix in fixes { track.reproduces(fix, tolerance) }
  prove every fix in fixes { whole.position_at(fix.time) == track.position_at(fix.time) } by {
    trip.follows_its_only_track(whole, track, fix.time)
  }

  whole
}

fn fit_leg(map: RoadMap, events: [Event], sightings: [Sighting], tolerance: Tolerance) -> Leg
    fails NoFit {
  require sightings.size > 0
  proved require log.are_usable(sightings, tolerance)
  claim if succeeds { result.is_on(map) and are_in_time_order([result]) }
  claim if succeeds {
    result.start() == sightings[0].arrived()
      and result.end() == sightings[sightings.size - 1].departed()
  }

  [:enter(first), ..] = events else return :off_road(Track.fit(sightings, tolerance))
  (route, step_of_sighting) = follow(map, first, events[1..])
  if step_of_sighting.size != sightings.size { fail NoFit {} }

  // Each gate includes the offset that was matched, so there's a way forward through them all.
  var gates = List<Gate>()
  gates.reserve(sightings.size)
  for index, sighting in sightings {
    invariant gates.size == index
    invariant every at, gate in gates {
      gate.arrived == sightings[at].arrived() and gate.departed == sightings[at].departed()
    }

    allowed = route.distances_near(step_of_sighting[index], sighting, tolerance) else fail NoFit {}
    gates.push(Gate { arrived: sighting.arrived(), departed: sighting.departed(), allowed })
  }

  schedule = Schedule.fit(gates, distance_step(tolerance))
  if schedule.first().distance < 0 or schedule.last().distance > route.length() { fail NoFit {} }
  :on_road(Drive { route, schedule })
}

// Returns a drive's route, and the step of it that each sighting is on.
fn follow(map: RoadMap, first: Edge, events: [Event]) -> (Route, List<Size>) fails NoFit {
  claim if succeeds {
    result.0.is_on(map) and every step in result.1 { step < result.0.steps.size }
  }

  if not map.has(first) or not map.is_open(first) { fail NoFit {} }
  var route = Route(map, first), step_of_sighting = List<Size>()
  for event in events {
    invariant route.is_on(map) and every step in step_of_sighting { step < route.steps.size }

    last = route.last()
    if route.steps.size == most_steps { fail NoFit {} }
    match event {
      :enter(edge) => {
        if not map.has(edge) or not map.leads_to(last.edge, edge) { fail NoFit {} }
        if edge == last.edge.reversed() { fail NoFit {} }
        route.go_on(map, edge)
      }
      :turn_back(offset) => {
        if not map.is_open(last.edge.reversed()) { fail NoFit {} }
        if not last.entry <= offset <= last.exit { fail NoFit {} }
        route.turn_back(map, offset)
      }
      :seen(_) => step_of_sighting.push(route.steps.size - 1)
      :off_road => fail NoFit {}
    }
  }

  (route, step_of_sighting)
}
