// What a list across breaks says about a trip's drives.

part of breaks

// Whether these are the drives of the trip's first `count` legs, with only short breaks left out.
spec fn are_times_of(listed: [Stretch], trip: Trip, count: Int, longest_break: Duration) -> Bool {
  0 <= count <= trip.legs.size
    and (every at, stretch in listed {
      stretch.start <= stretch.end
        and every earlier in 0..at { listed[earlier].end < stretch.start }
    })
    and (every stretch in listed {
      (any at in 0..count {
        trip.legs[at] is :on_road(_) and trip.legs[at].start() == stretch.start
      })
        and any at in 0..count {
          trip.legs[at] is :on_road(_) and trip.legs[at].end() == stretch.end
        }
    })
    and every at in 0..count {
      if trip.legs[at] is :on_road(_) {
        any stretch in listed { holds(stretch.start, stretch.end, trip, at, longest_break) }
      }
    }
}

// Whether leg `at` is between these times. It has to be at their start, unless it comes soon enough
// after a drive, with no part missing in between.
pub spec fn holds(
  start: Moment,
  end: Moment,
  trip: Trip,
  at: Int,
  longest_break: Duration,
) -> Bool {
  0 <= at < trip.legs.size
    and start <= trip.legs[at].start()
    and trip.legs[at].end() <= end
    and (start == trip.legs[at].start() or follows_a_drive(trip, at, longest_break))
}

spec fn follows_a_drive(trip: Trip, at: Int, longest_break: Duration) -> Bool {
  0 <= at < trip.legs.size and any before in 0..at {
    trip.legs[before] is :on_road(_)
      and trip.legs[at].start() - trip.legs[before].end() <= longest_break
      and every index in before + 1..at + 1 { not trip.has_gap_before(index) }
  }
}
