// What a vehicle logs, and the runs of it during which the vehicle stood still.

import ./cuts { Cuts }
import ./geometry { Line, Point, Span, Tolerance }
import ./halts { Halts, resting_place }
import ./road_map { RoadMap }

// One logged position.
pub data Fix { time: Moment, position: Point }

// A collection. Its times needn't be those of any fix, and `farm` is whatever the caller likes.
pub data Stop { farm: u32, arrived: Moment, departed: Moment }

// Each case has the index of the item at fault.
pub type LogError = fix_out_of_order(Size) | stop_ends_before_it_starts(Size)

pub LogError is Shown {
  fn text(self) -> Text {
    match self {
      :fix_out_of_order(index) => "fix {index} isn't later than the one before it"
      :stop_ends_before_it_starts(index) => "stop {index} ends before it starts"
    }
  }
}

pub spec fn is_valid(fixes: [Fix], stops: [Stop]) -> Bool {
  (every index in 1..fixes.size { fixes[index - 1].time < fixes[index].time })
    and every stop in stops { stop.arrived <= stop.departed }
}

// Two fixes for one moment are refused, since only one could be the answer for it.
pub fn validate(fixes: [Fix], stops: [Stop]) fails LogError {
  claim succeeds == is_valid(fixes, stops)

  for index in 1..fixes.size {
    if fixes[index].time <= fixes[index - 1].time { fail :fix_out_of_order(index) }
  }

  if stops.find_where(stop => stop.departed < stop.arrived) is some(index) {
    fail :stop_ends_before_it_starts(index)
  }
}

// The vehicle in one place: a single fix, or a halt of many, all within tolerance of `position`.
// Later stages give each sighting one decoded position, so a halt doesn't creep with the noise.
pub data Sighting { fixes: [Fix], position: Point } where fixes.size > 0

// What later stages rely on: sightings don't overlap in time, and each has a position that will do.
pub spec fn are_usable(sightings: [Sighting], tolerance: Tolerance) -> Bool {
  (every sighting in sightings { sighting.is_usable(tolerance) })
    and every at, sighting in sightings {
      every earlier in 0..at { sightings[earlier].departed() < sighting.arrived() }
    }
}

pub spec fn Sighting.is_usable(self, tolerance: Tolerance) -> Bool {
  (if @is_halt() { @arrived() < @departed() } else { @position == @fixes[0].position })
    and are_within(@fixes, tolerance, @position)
    and every fix in @fixes { @arrived() <= fix.time <= @departed() }
}

pub fn Sighting.arrived(self) -> Moment { @fixes[0].time }

pub fn Sighting.departed(self) -> Moment { @fixes[@fixes.size - 1].time }

pub fn Sighting.is_halt(self) -> Bool { @fixes.size > 1 }

pub fn are_within(fixes: [Fix], tolerance: Tolerance, place: Point) -> Bool {
  fixes.all(fix => fix.position.is_within(tolerance, place))
}

// Returns offsets along `line` that are within `radius` of every fix, or none if there aren't any.
pub fn offsets_near_all(fixes: [Fix], line: Line, radius: Tolerance) -> Span? {
  claim if result is some(offsets) { 0 <= offsets.low <= offsets.high <= line.length }

  var span = Span { low: 0, high: line.length }
  for fix in fixes {
    span = try span.overlap(try line.offsets_near(fix.position, radius))
  }

  span
}

// Splits a valid log into sightings. With a map, halts are kept on its roads where they can be.
pub fn sightings(
  fixes: [Fix],
  stops: [Stop],
  tolerance: Tolerance,
  map: read RoadMap? = none,
  cuts: Cuts = Cuts {},
) -> List<Sighting> {
  from fixes
  proved require is_valid(fixes, stops)
  claim are_usable(result, tolerance)
  claim every fix in fixes {
    any sighting in result { sighting.fixes.has(fix) }
  }

  claim if result.size > 0 { fixes.size > 0 and result[0].arrived() == fixes[0].time }
  claim never panics
  claim terminates

  prove every at, fix in fixes {
    every earlier in 0..at { fixes[earlier].time < fix.time }
  }

  halts = Halts.find(fixes, stops, tolerance, map, cuts)
  var found = List<Sighting>(), done = 0
  found.reserve(fixes.size)
  while done < fixes.size {
    invariant found.flat_map(each => each.fixes) == fixes[..done]

    sighting = first_sighting(fixes[done..halts.end_of(done)], tolerance)
    found.push(sighting)
    done += sighting.fixes.size
  }

  found
}

// Returns all of these fixes as a halt if they allow that, and otherwise just the first.
fn first_sighting(fixes: [Fix], tolerance: Tolerance) -> Sighting {
  require fixes.size > 0
  proved require every at, fix in fixes {
    every earlier in 0..at { fixes[earlier].time < fix.time }
  }

  claim result.is_usable(tolerance) and result.fixes.is_prefix_of(fixes)

  if fixes.size > 1 and resting_place(fixes, tolerance) is some(position) {
    return Sighting { fixes, position }
  }

  Sighting { fixes: fixes[..1], position: fixes[0].position }
}
