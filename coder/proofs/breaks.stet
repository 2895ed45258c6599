// What a list across breaks says about a trip's drives.

part of breaks

// Whether these are the drives of the trip's first `count` legs, with only short breaks left out.
spec fn are_times_of(listed: [Stretch], trip: Trip, count: Int, longest_break: Duration) -> Bool {
  0 <= count <= trip.legs.size
    and (every at, stretch in listed {
      stretch.start <= stretch.end
        and every earlier in 0..at { listed[earlier].end < stretch.start }
    })
    and (every stretch in listed {
      (any at in 0..count {
        trip.legs[at] is :on_road(_) and trip.legs[at].start() == stretch.start
      })
        and any at in 0..count {
          trip.legs[at] is :on_road(_) and trip.legs[at].end() == stretch.end
        }
    })
    and every at in 0..count {
      if trip.legs[at] is :on_road(_) {
        any stretch in listed { holds(stretch.start, stretch.end, trip, at, longest_break) }
      }
    }
}

// Whether leg `at` is between these times. It has to be at their start, unless it comes soon enough
// after a drive, with no part missing in between.
pub spec fn holds(
  start: Moment,
  end: Moment,
  trip: Trip,
  at: Int,
  longest_break: Duration,
) -> Bool {
  0 <= at < trip.legs.size
    and start <= trip.legs[at].start()
    and trip.legs[at].end() <= end
    and (start == trip.legs[at].start() or follows_a_drive(trip, at, longest_break))
}

spec fn Listing.is_on(self, map: RoadMap) -> Bool {
  (every stretch in @stretches { stretch.is_on(map) }) and are_on(@pause, map)
}

// Whether these pieces are all listed, apart from the last few, which are the pause.
spec fn Listing.has(self, pieces: [Piece]) -> Bool {
  count = pieces.size - @pause.size
  are_made_of(@stretches, pieces, count)
    and every at, scrap in @pause { pieces[count + at] == scrap }
}

// Whether these have the first `count` pieces, and only a piece that has limits is carried on to.
spec fn are_made_of(listed: [Stretch], pieces: [Piece], count: Int) -> Bool {
  0 <= count <= pieces.size
    and (if count == 0 {
      listed.size == 0
    } else {
      listed.size > 0 and listed[listed.size - 1].end == pieces[count - 1].stretch.end
    })
    and (every at, stretch in listed {
      stretch.start <= stretch.end
        and every earlier in 0..at { listed[earlier].end < stretch.start }
    })
    and (every stretch in listed {
      (any at in 0..count { pieces[at].stretch.start == stretch.start })
        and any at in 0..count { pieces[at].stretch.end == stretch.end }
    })
    and every at in 0..count {
      any stretch in listed { has_piece(stretch.start, stretch.end, pieces[at]) }
    }
}

spec fn has_piece(start: Moment, end: Moment, piece: Piece) -> Bool {
  start <= piece.stretch.start
    and piece.stretch.end <= end
    and (start == piece.stretch.start or piece.limits is not none)
}
