// Joins whichever parts of a round have arrived into one trip.

import ./geometry { Tolerance }
import ./log { Stop }
import ./parts { Contents, Part, PartError }
import ./road_map { RoadMap }
import ./trip {
  Leg, Trip, are_one_after_another, covers, joining_keeps_order, joining_keeps_positions,
  keeps_trip, count_segments, segment_total,
}

// `missing` has the numbers that haven't arrived, below the highest that has, in rising order.
pub data Joined { trip: Trip, has_last: Bool, missing: List<PartRange> }

// The parts from `first` to `last`, including both.
pub data PartRange { first: Int, last: Int }

// `index` is the place in the caller's list of a part at fault.
pub data JoinError { index: Size, problem: PartError }

pub JoinError is Shown {
  fn text(self) -> Text { "can't join item {@index} of the list: {@problem}" }
}

pub fn join(map: RoadMap, arrived: [List<u8>], most_segments: Size) -> Joined fails JoinError {
  claim if succeeds {
    every leg in result.trip.legs { leg.is_on(map) }
  }

  claim if succeeds {
    are_one_after_another(result.trip.legs) and result.trip.map_fingerprint == map.fingerprint
  }

  claim if succeeds { result.trip.segment_count() <= most_segments }
  claim if succeeds {
    every bytes in arrived {
      parts.read(map, bytes, most_segments) returns own and is_in(own, result.trip)
    }
  }

  var opened = List<(Size, Part)>()
  for index, bytes in arrived {
    invariant opened.size == index and every at in 0..index { opened[at].1.bytes == arrived[at] }

    next = Part.open_for(map, bytes) catch problem { fail JoinError { index, problem } }
    if opened.size > 0 and next.header.round != opened[0].1.header.round {
      fail JoinError { index, problem: :other_round }
    }

    opened.push((index, next))
  }

  opened.sort_by(((_, each)) => each.header.number)
  prove every bytes in arrived {
    any each in opened { each.1.bytes == bytes }
  }

  var joiner = Joiner { most_segments }, before: Part? = none
  for at, (index, next) in opened {
    // The legs stay in order of time, and go on having every part that has been added.
    invariant joiner.is_sound(map) and joiner.most_segments == most_segments
    invariant (before is none) == (at == 0)
    invariant if before is some(earlier) {
      parts.read(map, earlier.bytes, most_segments) returns own and joiner.has(own)
    }

    invariant every each in opened[..at] {
      parts.read(map, each.1.bytes, most_segments) returns own and joiner.has(own)
    }

    if before is some(earlier) and earlier.bytes == next.bytes { continue }
    joiner.add(map, before, next) catch problem { fail JoinError { index, problem } }
    before = next
  }

  joiner.finish(map, has_last: before?.header.is_last else false)
}

// Whether the trip has the part's stops, and its position at every moment from its first fix to its
// last.
pub spec fn is_in(own: Contents, whole: Trip) -> Bool {
  whole.tolerance == own.trip.tolerance
    and (every stop in own.trip.stops { whole.stops.has(stop) })
    and (whole.keeps(own.trip) or not own.header.has_fixes)
}

// What the parts so far come to.
type Joiner {
  most_segments: Size,
  segment_count: Size = 0,
  tolerance: Tolerance = 0,
  stops: List<Stop> = [],
  legs: List<Leg> = [],
  gaps: List<Size> = [],
  missing: List<PartRange> = [],

  // The time of the last fix that's known to have been sent, even if its part is missing.
  sent_until: Moment? = none,

  // Whether a part is missing since the last leg.
  has_gap: Bool = false,
}

spec fn Joiner.is_sound(self, map: RoadMap) -> Bool {
  (every leg in @legs { leg.is_on(map) })
    and segment_total(@legs) == @segment_count
    and @segment_count <= @most_segments
    and are_one_after_another(@legs)
    and (every gap in @gaps { gap < @legs.size })
    and every leg in @legs { @sent_until is some(time) and leg.end() <= time }
}

spec fn Joiner.has(self, own: Contents) -> Bool {
  @tolerance == own.trip.tolerance
    and (every stop in own.trip.stops { @stops.has(stop) })
    and covers(@legs, @gaps, own.legs(), [])
}

fn Joiner.finish(take self, map: RoadMap, has_last: Bool) -> Joined {
  proved require are_one_after_another(@legs)
  claim result.trip.legs == old @legs
  claim every own: Contents {
    if (old self).has(own) { is_in(own, result.trip) }
  } by {
    if (old self).has(own) and own.header.has_fixes { keeps_trip(result.trip, own.trip) }
  }

  Joiner { tolerance, stops, legs, gaps, missing, .. } = take self
  Joined { trip: Trip.of(map, tolerance, stops, legs, gaps), has_last, missing }
}

// `before` is the part that was given last, whose number can't be higher.
fn Joiner.add(edit self, map: RoadMap, before: Part?, next: Part) fails PartError {
  proved require @is_sound(map)
  claim if succeeds { @is_sound(map) and @most_segments == old @most_segments }
  claim if succeeds {
    parts.read(map, next.bytes, @most_segments) returns added and @has(added)
  }

  claim every kept: Contents {
    if succeeds and before is not none and (old self).has(kept) { @has(kept) }
  }

  var expected = 0
  if before is some(earlier) {
    if conflict(earlier, next) is some(problem) { fail problem }
    expected = earlier.header.number + 1
  }

  if next.header.number > expected {
    @missing.push(PartRange { first: expected, last: next.header.number - 1 })
    @has_gap = true
  }

  own = parts.read(map, next.bytes, @most_segments)
  if before is not none and own.trip.tolerance != @tolerance { fail :other_tolerance }
  if not is_in_order(@sent_until, own.trip, own.header.has_fixes) { fail :out_of_order }

  if own.header.has_fixes { @add_legs(map, own) } else { @sent_until = own.trip.end() }
  @tolerance = own.trip.tolerance
  @stops.extend(own.trip.stops)
}

fn conflict(earlier: Part, next: Part) -> PartError? {
  if next.header.number == earlier.header.number { return :number_taken }
  if earlier.header.is_last { return :after_last }

  are_neighbors = next.header.number == earlier.header.number + 1
  if are_neighbors and next.header.follows != earlier.checksum() { :follows_another } else { none }
}

// A part with no fixes has the time of the last one before it.
fn is_in_order(sent_until: Moment?, own: Trip, has_fixes: Bool) -> Bool {
  sent = sent_until else return true
  start = own.start() else return false
  if has_fixes { sent < start } else { sent <= start }
}

fn Joiner.add_legs(edit self, map: RoadMap, own: Contents) fails PartError {
  proved require @is_sound(map), own.is_sound(map, @most_segments), own.header.has_fixes
  proved require every leg in @legs { leg.end() < own.trip.legs[0].start() }
  claim if succeeds {
    @is_sound(map)
      and @most_segments == old @most_segments
      and @stops == old @stops
      and @tolerance == old @tolerance
  }

  claim if succeeds {
    covers(@legs, @gaps, old @legs, old @gaps) and covers(@legs, @gaps, own.legs(), [])
  }

  var added = 0
  if @has_gap {
    @gaps.push(@legs.size)
    @legs.extend(own.legs())
    added = count_segments(own.legs())
  } else {
    added = own.add_to(edit @legs, map, @most_segments)
  }

  proof joining_keeps_positions(@legs, @gaps, old @legs, old @gaps, own.legs())
  proof joining_keeps_order(@legs, old @legs, own.legs())

  if added > @most_segments - @segment_count { fail :too_many_segments(@most_segments) }
  @segment_count += added
  @has_gap = false
  @sent_until = own.trip.end()
}
