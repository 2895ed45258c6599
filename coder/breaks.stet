// Lists a trip's drives, carrying each one on across its short breaks.

import ./bridges { Limits, Stretch }
import ./road_map { RoadMap }
import ./stands { Stands }
import ./trip { Trip, are_in_turn }
import ./upload { DecodeError }

part proofs/breaks

pub fn stretches(
  trip: Trip,
  map: RoadMap,
  longest_break: Duration,
  most_segments: Size,
) -> List<Stretch> fails DecodeError {
  claim if succeeds {
    every stretch in result { stretch.is_on(map) }
  }

  claim if succeeds and are_in_turn(trip.legs) {
    are_times_of(result, trip, trip.legs.size, longest_break)
  }

  claim if (every leg in trip.legs { leg.is_on(map) }) { succeeds or fails :too_many_segments(_) }

  stands = Stands(trip)

  // `previous` is the index of the last drive, unless a part is missing since.
  var listed = List<Stretch>(), previous: Size? = none, room = most_segments
  for at, leg in trip.legs {
    invariant every stretch in listed { stretch.is_on(map) }
    invariant if are_in_turn(trip.legs) { are_times_of(listed, trip, at, longest_break) }
    invariant if previous is some(before) {
      before < at
        and trip.legs[before] is :on_road(_)
        and listed.last()?.end == trip.legs[before].end()
        and every index in before + 1..at { not trip.has_gap_before(index) }
    }

    if trip.has_gap_before(at) { previous = none }
    :on_road(drive) = leg else continue

    // Another map may have the same fingerprint.
    next = Stretch.on(map, drive, stands) else fail :wrong_map(trip.map_fingerprint)
    var added: Size? = none
    if previous is some(before) and next.start - trip.legs[before].end() <= longest_break {
      limits = Limits(trip.legs[before..at + 1], trip.tolerance)
      added = listed[listed.size - 1].carry_on(map, next, limits)
    }

    match added {
      some(count) => room = Size.of(room - count) else fail :too_many_segments(most_segments)
      none => listed.push(next)
    }

    previous = at
  }

  listed
}
