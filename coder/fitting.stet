// Turns a log into a trip, by matching it to the roads and then thinning each leg.

import ./geometry { Tolerance }
import ./legs { are_off_road }
import ./log { Fix, Sighting, Stop }
import ./matching { Event }
import ./road_map { Edge, RoadMap }
import ./route { Route }
import ./schedule { Gate, Schedule, distance_step }
import ./track { Track }
import ./trip { Drive, Leg, Trip, is_faithful }

pub fn fit_trip(map: RoadMap, fixes: [Fix], stops: [Stop], tolerance: Tolerance) -> Trip {
  proved require log.is_valid(fixes, stops)

  sightings = log.sightings(fixes, stops, tolerance)
  history = matching.match_roads(map, sightings, tolerance)

  var legs = List<Leg>(), done = 0
  for events in history.chunks_by(event => event is :off_road) {
    count = events.count(event => event is not :enter(_))
    seen = sightings[done..done + count]
    done += count
    legs.push(match events[0] {
      :enter(first) => :on_road(fit_drive(map, first, events[1..], seen, tolerance))
      :off_road => :off_road(Track.fit(seen, tolerance))
      :seen(_) => panic("a drive starts by entering an edge")
    })
  }

  Trip.of(tolerance, stops, legs)
}

// Ignores the roads. That takes more bytes, but relies on nothing that isn't proved.
pub fn fit_off_road(fixes: [Fix], stops: [Stop], tolerance: Tolerance) -> Trip {
  proved require log.is_valid(fixes, stops)
  claim is_faithful(result, fixes, stops, tolerance) and are_off_road(result.legs)

  sightings = log.sightings(fixes, stops, tolerance)
  if sightings.is_empty() { return Trip.of(tolerance, stops, []) }

  Trip.of(tolerance, stops, [:off_road(Track.fit(sightings, tolerance))])
}

fn fit_drive(
  map: RoadMap,
  first: Edge,
  events: [Event],
  sightings: [Sighting],
  tolerance: Tolerance,
) -> Drive {
  var route = Route(map, first), step_of_sighting = List<Size>(), last_offset = 0
  for event in events {
    match event {
      // The matcher's offset lags the vehicle by about its search radius.
      :enter(edge) if edge == route.last().edge.reversed() => route.turn_back(
        map,
        min(last_offset + matching.search_radius(tolerance), route.last().exit),
      )
      :enter(edge) => route.go_on(map, edge)
      :seen(offset) => {
        step_of_sighting.push(route.steps.size - 1)
        last_offset = offset
      }
      :off_road => panic("a drive ends before it goes off-road")
    }
  }

  // Each gate includes the offset that was matched, so there's a way forward through them all.
  gates = List.filled_by(sightings.size, index => {
    sighting = sightings[index]
    allowed = route.distances_near(step_of_sighting[index], sighting, tolerance)
    Gate { arrived: sighting.arrived(), departed: sighting.departed(), allowed }
  })

  Drive { route, schedule: Schedule.fit(gates, distance_step(tolerance)) }
}
