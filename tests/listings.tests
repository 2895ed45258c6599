// What has to hold of any trip's list, whatever the longest break.

import ../coder/fixtures { can_be_driven }
import ../tripcoder { RoadLeg, RoadMap, Segment, Trip }

pub fn expect_sound_listings(map: RoadMap, segments: [Segment], trip: Trip) {
  plain = trip.road_legs()
  expect trip.road_legs_across(map, 0s) == plain

  for longest_break in [5s, 5m, Duration.from_ms(Int.max_value())] {
    var done = 0
    for leg in trip.road_legs_across(map, longest_break) {
      count = plain[done..].partition_point(each => each.end <= leg.end)
      expect_made_of(leg, plain[done..done + count], trip, longest_break)
      expect can_be_driven(leg.segments.map(index => segments[index]))
      done += count
    }

    expect done == plain.size
  }
}

fn expect_made_of(leg: RoadLeg, pieces: [RoadLeg], trip: Trip, longest_break: Duration) {
  expect leg.start == pieces.first()?.start and leg.end == pieces.last()?.end
  if pieces.size == 1 { expect leg == pieces[0] }
  expect leg.segments.first() == pieces[0].segments.first()
  expect leg.segments.last() == pieces[pieces.size - 1].segments.last()

  // A break adds no more than 250 km/h, which is a centimeter in 144 us, and the allowances.
  var longest = pieces.sum(piece => piece.distance)
  for at in 1..pieces.size {
    pause = pieces[at].start - pieces[at - 1].end
    expect pause <= longest_break
    longest += pause.micros().ceil_div(144) + 10_000 + 2 * trip.tolerance
  }

  expect pieces[0].distance <= leg.distance <= longest
}
