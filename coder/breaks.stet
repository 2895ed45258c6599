// Lists a trip's drives as road legs, carrying each one on across its short breaks.

import ./bridges { Limits, Stretch }
import ./road_map { RoadMap }
import ./trip { RoadLeg, Trip }
import ./upload { DecodeError }

pub fn list_legs(
  trip: Trip,
  map: RoadMap,
  longest_break: Duration,
  most_segments: Size,
) -> List<RoadLeg> fails DecodeError {
  // `previous` is the index of the last drive, unless a part is missing since.
  var listed = List<Stretch>(), previous: Size? = none, room = most_segments
  for at, leg in trip.legs {
    if trip.has_gap_before(at) { previous = none }
    :on_road(drive) = leg else continue

    next = Stretch(drive)
    if previous is some(before)
        and next.start - trip.legs[before].end() <= longest_break
        and listed[listed.size - 1].carry_on(
          map,
          next,
          Limits(trip.legs[before..at + 1], trip.tolerance),
        ) is some(added) {
      room = Size.of(room - added) else fail :too_many_segments(most_segments)
    } else {
      listed.push(next)
    }

    previous = at
  }

  listed.map(stretch => stretch.road_leg())
}
