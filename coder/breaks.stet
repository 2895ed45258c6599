// Lists a trip's drives, carrying each one on across its short breaks.

import ./crossings { cross_facing_either_way }
import ./pauses
import ./pieces { Piece, are_apart, are_drives_of, are_on, follows_a_drive }
import ./road_map { RoadMap }
import ./stands { Stands }
import ./stretches { Stretch }
import ./trip { Trip, are_one_after_another }
import ./upload { DecodeError }

part proofs/breaks

pub fn list(trip: Trip, map: RoadMap, longest_break: Duration, most_segments: Size) -> List<Stretch>
    fails DecodeError {
  claim if succeeds {
    every stretch in result { stretch.is_on(map) }
  }

  claim if succeeds and are_one_after_another(trip.legs) {
    are_times_of(result, trip, trip.legs.size, longest_break)
  }

  claim if (every leg in trip.legs { leg.is_on(map) }) { succeeds or fails :too_many_segments(_) }

  stands = Stands(trip)
  var listing = Listing { most_segments, room: most_segments }
  spec var given = List<Piece>()
  for at in 0..trip.legs.size {
    invariant listing.is_on(map) and are_drives_of(given, trip, at, longest_break)
    invariant if are_one_after_another(trip.legs) { are_apart(given) and listing.has(given) }

    piece = Piece.read(map, stands, at, longest_break) else continue
    spec given = given + [piece]
    listing.add(map, piece)
  }

  listing.give_up_pause(map)
  listing.stretches
}

// `pause` has the scraps since the last of the `stretches`, which aren't listed until it's known
// what follows them. `room` is how many more segments the breaks may add.
type Listing {
  stretches: List<Stretch> = [],
  pause: List<Piece> = [],
  most_segments: Size,
  room: Size,
}

fn Listing.add(edit self, map: RoadMap, take next: Piece) fails DecodeError {
  proved require @is_on(map), next.stretch.is_on(map)
  claim succeeds or fails :too_many_segments(_)
  claim if succeeds { @is_on(map) }
  claim every given: List<Piece> {
    if succeeds and (old self).has(given) and are_apart(given + [next]) { @has(given + [next]) }
  }

  if not @pause.is_empty() {
    if pauses.goes_on(map, next) {
      @pause.push(next)
      return
    }

    if edit @stretches.last() is some(last)
        and pauses.cross(edit last, map, @pause, next) is some(added) {
      @pause.clear()
      @use_room(added)
      return
    }

    @give_up_pause(map)
  }

  if @stretches.last() is some(last) and pauses.begins(map, last, next) {
    @pause.push(next)
  } else {
    @add_as_driven(map, next)
  }
}

// With no way past a pause, its scraps are listed like any other drives.
fn Listing.give_up_pause(edit self, map: RoadMap) fails DecodeError {
  proved require @is_on(map)
  claim succeeds or fails :too_many_segments(_)
  claim if succeeds { @is_on(map) and @pause.size == 0 }
  claim every given: List<Piece> {
    if succeeds and (old self).has(given) and are_apart(given) { @has(given) }
  }

  scraps = replace(edit @pause, [])
  for at, scrap in scraps {
    invariant every given: List<Piece> {
      if (old self).has(given) and are_apart(given) {
        are_made_of(@stretches, given, given.size - scraps.size + at)
      }
    }

    @add_as_driven(map, scrap)
  }
}

// Carries the last leg on to `next` if it can, and otherwise begins another.
fn Listing.add_as_driven(edit self, map: RoadMap, take next: Piece) fails DecodeError {
  proved require @is_on(map), next.stretch.is_on(map)
  claim succeeds or fails :too_many_segments(_)
  claim @is_on(map) and @pause == old @pause
  claim every given: List<Piece>, at: Size {
    if are_apart(given) and are_made_of(old @stretches, given, at) and given.get(at) == next {
      are_made_of(@stretches, given, at + 1)
    }
  }

  if next.limits is some(limits)
      and edit @stretches.last() is some(last)
      and cross_facing_either_way(edit last, map, next.stretch, limits) is some(added) {
    @use_room(added)
  } else {
    @stretches.push(next.stretch)
  }
}

fn Listing.use_room(edit self, added: Int) fails DecodeError {
  require added >= 0

  @room = Size.of(@room - added) else fail :too_many_segments(@most_segments)
}
