// Where a part leaves the vehicle, which is all that the next part's fixes are fitted from.

import ./matching { Progress }
import ./road_map { RoadMap }
import ./route { Route }
import ./schedule { Knot, Schedule }
import ./track { Track, Waypoint }
import ./trip { Drive, Leg, have_rising_times }

// `last` is for the last fix that was sent, and `progress` is none if that was off-road.
pub data Handover { last: Waypoint, progress: Progress? }

pub spec fn Handover.is_on(self, map: RoadMap) -> Bool {
  if @progress is some(progress) { progress.is_on(map) } else { true }
}

// Returns none for a drive that doesn't end on the last step of its route.
pub fn Handover.after(leg: Leg, overdraft: u16) -> Handover? {
  claim if result is some(handover) { handover.last.time == leg.end() }
  claim every map: RoadMap {
    if leg.is_on(map) and result is some(handover) { handover.is_on(map) }
  }

  claim never panics

  last = leg.last()
  :on_road(drive) = leg else return Handover { last, progress: none }
  step = drive.route.last()
  offset = drive.schedule.last().distance - step.origin
  if offset < step.entry or step.line.point_at(offset) != last.position { return none }
  Handover { last, progress: Progress { edge: step.edge, offset: u32(offset), overdraft } }
}

// Returns a leg of just this one moment.
pub fn Handover.leg(self, map: RoadMap) -> Leg {
  proved require @is_on(map)

  @stay(map, @last.time, @last.time)
}

// Returns a leg that stands still at this place.
pub fn Handover.stay(self, map: RoadMap, start: Moment, end: Moment) -> Leg {
  require start <= end
  proved require @is_on(map)
  claim result.is_on(map) and have_rising_times([result])
  claim result.start() == start and result.end() == end

  if @progress is some(progress) {
    var schedule = Schedule(Knot { time: start, distance: progress.offset })
    if start < end { schedule.add(Knot { time: end, distance: progress.offset }) }
    return :on_road(Drive { route: Route(map, progress.edge), schedule })
  }

  var waypoints: List<Waypoint> = [Waypoint { ..@last, time: start }]
  if start < end { waypoints.push(Waypoint { ..@last, time: end }) }
  :off_road(Track { waypoints })
}
