// Joins whichever parts of a round have arrived into one trip.

import ./geometry { Tolerance }
import ./log { Stop }
import ./parts { Contents, Part, PartError }
import ./road_map { RoadMap }
import ./trip { Leg, Trip, count_segments, segment_total }

// `missing` has the numbers that haven't arrived, below the highest that has, in rising order.
pub data Joined { trip: Trip, has_last: Bool, missing: List<PartRange> }

// The parts from `first` to `last`, including both.
pub data PartRange { first: Int, last: Int }

// `index` is the place in the caller's list of a part at fault.
pub data JoinError { index: Size, problem: PartError }

pub JoinError is Shown {
  fn text(self) -> Text { "can't join item {@index} of the list: {@problem}" }
}

pub fn join(map: RoadMap, arrived: [List<u8>], most_segments: Size) -> Joined fails JoinError {
  claim if succeeds {
    every leg in result.trip.legs { leg.is_on(map) }
  }

  claim if succeeds { result.trip.segment_count() <= most_segments }

  var opened = List<(Size, Part)>()
  for index, bytes in arrived {
    next = Part.open_for(map, bytes) catch problem { fail JoinError { index, problem } }
    if opened.size > 0 and next.header.round != opened[0].1.header.round {
      fail JoinError { index, problem: :other_round }
    }

    opened.push((index, next))
  }

  opened.sort_by(((_, each)) => each.header.number)
  var joiner = Joiner { most_segments }, before: Part? = none
  for (index, next) in opened {
    invariant joiner.is_on(map) and joiner.most_segments == most_segments

    joiner.add(map, before, next) catch problem { fail JoinError { index, problem } }
    before = next
  }

  Joiner { tolerance, stops, legs, gaps, missing, .. } = take joiner
  has_last = before?.header.is_last else false
  Joined { trip: Trip.of(tolerance, stops, legs, gaps), has_last, missing }
}

// What the parts so far come to.
type Joiner {
  most_segments: Size,
  segment_count: Size = 0,
  tolerance: Tolerance = 0,
  stops: List<Stop> = [],
  legs: List<Leg> = [],
  gaps: List<Size> = [],
  missing: List<PartRange> = [],

  // The time of the last fix that's known to have been sent, even if its part is missing.
  sent_until: Moment? = none,

  // Whether a part is missing since the last leg.
  has_gap: Bool = false,
}

spec fn Joiner.is_on(self, map: RoadMap) -> Bool {
  (every leg in @legs { leg.is_on(map) })
    and segment_total(@legs) == @segment_count
    and @segment_count <= @most_segments
}

// `before` is the part that was given last, whose number can't be higher.
fn Joiner.add(edit self, map: RoadMap, before: Part?, next: Part) fails PartError {
  proved require @is_on(map)
  claim if succeeds { @is_on(map) and @most_segments == old @most_segments }

  var expected = 0
  if before is some(earlier) {
    if earlier.bytes == next.bytes { return }
    if conflict(earlier, next) is some(problem) { fail problem }
    expected = earlier.header.number + 1
  }

  if next.header.number > expected {
    @missing.push(PartRange { first: expected, last: next.header.number - 1 })
    @has_gap = true
  }

  own = next.read(map, @most_segments)
  if before is not none and own.trip.tolerance != @tolerance { fail :other_tolerance }
  if not is_in_order(@sent_until, own.trip, next.header.has_fixes) { fail :out_of_order }

  @tolerance = own.trip.tolerance
  @sent_until = own.trip.end()
  @stops.extend(own.trip.stops)
  if next.header.has_fixes { @add_legs(map, own) }
}

fn conflict(earlier: Part, next: Part) -> PartError? {
  if next.header.number == earlier.header.number { return :number_taken }
  if earlier.header.is_last { return :after_last }

  are_neighbors = next.header.number == earlier.header.number + 1
  if are_neighbors and next.header.follows != parts.checksum(earlier.bytes) {
    :follows_another
  } else {
    none
  }
}

// A part with no fixes has the time of the last one before it.
fn is_in_order(sent_until: Moment?, own: Trip, has_fixes: Bool) -> Bool {
  sent = sent_until else return true
  start = own.start() else return false
  if has_fixes { sent < start } else { sent <= start }
}

fn Joiner.add_legs(edit self, map: RoadMap, own: Contents) fails PartError {
  proved require @is_on(map), own.is_within(map, @most_segments)
  claim if succeeds { @is_on(map) and @most_segments == old @most_segments }

  var added = 0
  if @has_gap {
    @gaps.push(@legs.size)
    @legs.extend(own.legs())
    added = count_segments(own.legs())
  } else {
    added = own.add_to(edit @legs, map, @most_segments)
  }

  if added > @most_segments - @segment_count { fail :too_many_segments(@most_segments) }
  @segment_count += added
  @has_gap = false
}
