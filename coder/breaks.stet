// Lists a trip's drives, carrying each one on across its short breaks.

import ./break_limits { Limits }
import ./crossings { cross_facing_either_way }
import ./pauses
import ./road_map { RoadMap }
import ./stands { Stands }
import ./stretches { Stretch }
import ./trip { Trip, are_one_after_another }
import ./upload { DecodeError }

part proofs/breaks

pub fn list(trip: Trip, map: RoadMap, longest_break: Duration, most_segments: Size) -> List<Stretch>
    fails DecodeError {
  claim if succeeds {
    every stretch in result { stretch.is_on(map) }
  }

  claim if succeeds and are_one_after_another(trip.legs) {
    are_times_of(result, trip, trip.legs.size, longest_break)
  }

  claim if (every leg in trip.legs { leg.is_on(map) }) { succeeds or fails :too_many_segments(_) }

  stands = Stands(trip)

  // `previous` is the index of the last drive, unless a part is missing since. `past_scraps` has
  // read the legs before `looked`, and the roads of those before `done` are already listed.
  var listed = List<Stretch>(), previous: Size? = none, room = most_segments, done = 0, looked = 0
  for at, leg in trip.legs {
    invariant every stretch in listed { stretch.is_on(map) }
    invariant if are_one_after_another(trip.legs) { are_times_of(listed, trip, at, longest_break) }
    invariant if previous is some(before) {
      before < at
        and trip.legs[before] is :on_road(_)
        and listed.last()?.end == trip.legs[before].end()
        and every index in before + 1..at { not trip.has_gap_before(index) }
    }

    if trip.has_gap_before(at) { previous = none }
    :on_road(drive) = leg else continue

    // Another map may have the same fingerprint.
    next = Stretch.on(map, drive, stands) else fail :wrong_map(trip.map_fingerprint)
    var added: Int? = none
    if previous is some(before) and next.start - trip.legs[before].end() <= longest_break {
      limits = Limits(trip.legs[before..at + 1], trip.tolerance)
      edit last = listed[listed.size - 1]
      if at < done {
        last.end_at(next.end)
        added = 0
      } else if at + 1 >= looked
          and pauses.is_bypassed(map, last, next, limits)
          and past_scraps(trip, map, stands, at, longest_break, edit looked)
            is some((onward, count))
          and cross_facing_either_way(edit last, map, onward, limits) is some(more) {
        last.end_at(next.end)
        (added, done) = (count + more, looked)
      } else {
        added = cross_facing_either_way(edit last, map, next, limits)
      }
    }

    match added {
      some(count) => room = Size.of(room - count) else fail :too_many_segments(most_segments)
      none => listed.push(next)
    }

    previous = at
  }

  listed
}

// A whole drive may be a scrap of a one-way road that the vehicle can't have reached, as when it
// paused at a junction. If drive `at` may be one, this returns it and those up to the next that
// isn't as one stretch, and how many edges that adds. `looked` is left after the last leg it read.
fn past_scraps(
  trip: Trip,
  map: RoadMap,
  stands: Stands,
  at: Size,
  longest_break: Duration,
  edit looked: Int,
) -> (Stretch, Size)? {
  claim if result is some((onward, _)) { onward.is_on(map) }

  var scraps = List<(Size, Stretch)>()
  for index in at..trip.legs.size {
    invariant every each in scraps { each.0 < index and each.1.is_on(map) }
    invariant every later in 1..scraps.size { scraps[later - 1].0 < scraps[later].0 }

    looked = index + 1
    if trip.has_gap_before(index) { break }
    :on_road(drive) = trip.legs[index] else continue
    var onward = try Stretch.on(map, drive, stands)
    if scraps.last() is some((_, before)) and onward.start - before.end > longest_break { break }

    // With one road ahead, a later scrap is likelier to lead away from its junction than to it.
    if onward.before_exits(map, trip.tolerance).size > min(scraps.size, 1) {
      scraps.push((index, onward))
      continue
    }

    var after = index, added: Size = 0
    for (before, scrap) in reverse scraps {
      limits = Limits(trip.legs[before..after + 1], trip.tolerance)
      (longer, count) = try pauses.through_junction(map, scrap, onward, limits)
      (onward, after, added) = (longer, before, try Size.of(added + count))
    }

    return (onward, added)
  }

  none
}
