// Lists a trip's drives, carrying each one on across its short breaks.

import ./crossings { cross_facing_either_way }
import ./pauses
import ./pieces { Piece, are_apart, are_on, follows_a_drive, pieces_of }
import ./road_map { RoadMap }
import ./stretches { Stretch }
import ./trip { Trip, are_one_after_another }
import ./upload { DecodeError }

part proofs/breaks

pub fn list(trip: Trip, map: RoadMap, longest_break: Duration, most_segments: Size) -> List<Stretch>
    fails DecodeError {
  claim if succeeds {
    every stretch in result { stretch.is_on(map) }
  }

  claim if succeeds and are_one_after_another(trip.legs) {
    are_times_of(result, trip, trip.legs.size, longest_break)
  }

  claim if (every leg in trip.legs { leg.is_on(map) }) { succeeds or fails :too_many_segments(_) }

  pieces = pieces_of(trip, map, longest_break)
  var listing = Listing { most_segments, room: most_segments }, done = 0
  while done < pieces.size {
    invariant if are_apart(pieces) { are_made_of(listing.stretches, pieces, done) }

    done = listing.add_from(map, pieces, done)
  }

  listing.stretches
}

// `room` is how many more segments the breaks may add.
type Listing { stretches: List<Stretch> = [], most_segments: Size, room: Size }

// Lists piece `at`, or all of a pause that begins with it, and returns the index of the next.
fn Listing.add_from(edit self, map: RoadMap, pieces: [Piece], at: Size) -> Size fails DecodeError {
  require at < pieces.size
  proved require @is_on(map), are_on(pieces, map)
  claim if succeeds { @is_on(map) and at < result <= pieces.size }
  claim if succeeds and are_apart(pieces) and are_made_of(old @stretches, pieces, at) {
    are_made_of(@stretches, pieces, result)
  }

  claim succeeds or fails :too_many_segments(_)

  if edit @stretches.last() is some(last) and pauses.begins(map, last, pieces[at]) {
    end = pauses.end_of(map, pieces, at)
    if end < pieces.size
        and pauses.cross(edit last, map, pieces[at..end], pieces[end]) is some(added) {
      @use_room(added)
      return end + 1
    }

    // There's no way past it, so its scraps are listed like any other drives.
    for index in at..end {
      invariant if are_apart(pieces) and are_made_of(old @stretches, pieces, at) {
        are_made_of(@stretches, pieces, index)
      }

      @add(map, pieces, index)
    }

    return end
  }

  @add(map, pieces, at)
  at + 1
}

// Carries the last leg on to piece `at` if it can, and otherwise begins another.
fn Listing.add(edit self, map: RoadMap, pieces: [Piece], at: Size) fails DecodeError {
  require at < pieces.size
  proved require @is_on(map), are_on(pieces, map)
  claim @is_on(map)
  claim if are_apart(pieces) and are_made_of(old @stretches, pieces, at) {
    are_made_of(@stretches, pieces, at + 1)
  }

  claim succeeds or fails :too_many_segments(_)

  next = pieces[at]
  if next.limits is some(limits)
      and edit @stretches.last() is some(last)
      and cross_facing_either_way(edit last, map, next.stretch, limits) is some(added) {
    @use_room(added)
  } else {
    @stretches.push(next.stretch)
  }
}

fn Listing.use_room(edit self, added: Int) fails DecodeError {
  require added >= 0

  @room = Size.of(@room - added) else fail :too_many_segments(@most_segments)
}
