// Reads a trip's drives, and decides which of the breaks between them may be listed across.

import ./break_limits { Limits }
import ./road_map { RoadMap }
import ./stands { Stands }
import ./stretches { Stretch }
import ./trip { Trip }
import ./upload { DecodeError }

part proofs/pieces

// One drive. It has the `limits` on the break before it, if that's short enough and has no part
// missing. Otherwise it has to begin a listed leg.
pub data Piece { stretch: Stretch, limits: Limits? }

// Returns the trip's leg `at`, or none if that's off-road.
pub fn Piece.read(map: RoadMap, stands: Stands, at: Size, longest_break: Duration) -> Piece?
    fails DecodeError {
  require at < stands.trip.legs.size
  claim if stands.trip.legs[at].is_on(map) { succeeds }
  claim if succeeds and result is none { stands.trip.legs[at] is :off_road(_) }
  claim if succeeds and result is some(piece) {
    piece.stretch.is_on(map) and piece.is_leg(stands.trip, at, longest_break)
  }

  trip = stands.trip
  :on_road(drive) = trip.legs[at] else return none

  // Another map may have the same fingerprint.
  stretch = Stretch.on(map, drive, stands) else fail :wrong_map(trip.map_fingerprint)
  if drive_before(trip, at) is some(before)
      and stretch.start - trip.legs[before].end() <= longest_break {
    return Piece { stretch, limits: Limits(trip.legs[before..at + 1], trip.tolerance) }
  }

  Piece { stretch, limits: none }
}

// Returns the index of the last drive before leg `at`, unless a part is missing since.
fn drive_before(trip: Trip, at: Size) -> Size? {
  require at < trip.legs.size
  claim if result is some(before) {
    before < at
      and trip.legs[before] is :on_road(_)
      and every index in before + 1..at + 1 { not trip.has_gap_before(index) }
  }

  for before in reverse 0..at {
    if trip.has_gap_before(before + 1) { return none }
    if trip.legs[before] is :on_road(_) { return before }
  }

  none
}
