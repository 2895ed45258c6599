// What a trip's pieces say about its drives.

part of pieces

pub spec fn are_on(pieces: [Piece], map: RoadMap) -> Bool {
  every piece in pieces { piece.stretch.is_on(map) }
}

// Whether each piece starts after all those before it have ended.
pub spec fn are_apart(pieces: [Piece]) -> Bool {
  every at, piece in pieces {
    piece.stretch.start <= piece.stretch.end
      and every earlier in 0..at { pieces[earlier].stretch.end < piece.stretch.start }
  }
}

// Whether these are the drives of the trip's first `count` legs.
pub spec fn are_drives_of(
  pieces: [Piece],
  trip: Trip,
  count: Int,
  longest_break: Duration,
) -> Bool {
  0 <= count <= trip.legs.size
    and (every piece in pieces {
      any at in 0..count { piece.is_leg(trip, at, longest_break) }
    })
    and every at in 0..count {
      if trip.legs[at] is :on_road(_) {
        any piece in pieces { piece.is_leg(trip, at, longest_break) }
      }
    }
}

pub spec fn Piece.is_leg(self, trip: Trip, at: Int, longest_break: Duration) -> Bool {
  0 <= at < trip.legs.size
    and trip.legs[at] is :on_road(_)
    and @stretch.start == trip.legs[at].start()
    and @stretch.end == trip.legs[at].end()
    and (@limits is none or follows_a_drive(trip, at, longest_break))
}

pub spec fn follows_a_drive(trip: Trip, at: Int, longest_break: Duration) -> Bool {
  0 <= at < trip.legs.size and any before in 0..at {
    trip.legs[before] is :on_road(_)
      and trip.legs[at].start() - trip.legs[before].end() <= longest_break
      and every index in before + 1..at + 1 { not trip.has_gap_before(index) }
  }
}
