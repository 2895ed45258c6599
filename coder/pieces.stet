// Reads a trip's drives, and decides which of the breaks between them may be listed across.

import ./break_limits { Limits }
import ./road_map { RoadMap }
import ./stands { Stands }
import ./stretches { Stretch }
import ./trip { Trip, are_one_after_another }
import ./upload { DecodeError }

part proofs/pieces

// One drive. It has the `limits` on the break before it, if that's short enough and has no part
// missing. Otherwise it has to begin a listed leg.
pub data Piece { stretch: Stretch, limits: Limits? }

pub fn pieces_of(trip: Trip, map: RoadMap, longest_break: Duration) -> List<Piece>
    fails DecodeError {
  claim if succeeds {
    are_on(result, map) and are_drives_of(result, trip, trip.legs.size, longest_break)
  }

  claim if succeeds and are_one_after_another(trip.legs) { are_apart(result) }
  claim if (every leg in trip.legs { leg.is_on(map) }) { succeeds }

  stands = Stands(trip)

  // `previous` is the index of the last drive, unless a part is missing since.
  var pieces = List<Piece>(), previous: Size? = none
  pieces.reserve(trip.legs.size)
  for at, leg in trip.legs {
    invariant are_on(pieces, map) and are_drives_of(pieces, trip, at, longest_break)
    invariant if previous is some(before) {
      before < at
        and trip.legs[before] is :on_road(_)
        and every index in before + 1..at { not trip.has_gap_before(index) }
    }

    if trip.has_gap_before(at) { previous = none }
    :on_road(drive) = leg else continue

    // Another map may have the same fingerprint.
    stretch = Stretch.on(map, drive, stands) else fail :wrong_map(trip.map_fingerprint)
    var limits: Limits? = none
    if previous is some(before) and stretch.start - trip.legs[before].end() <= longest_break {
      limits = Limits(trip.legs[before..at + 1], trip.tolerance)
    }

    pieces.push(Piece { stretch, limits })
    previous = at
  }

  pieces
}
