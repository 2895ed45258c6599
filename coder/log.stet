// What a vehicle logs, and the stretches of it during which the vehicle stood still.

import ./geometry { Line, Point, Span, Tolerance }

// One logged position.
pub data Fix { time: Moment, position: Point }

// A collection. Its times needn't be those of any fix, and `farm` is whatever the caller likes.
pub data Stop { farm: u32, arrived: Moment, departed: Moment }

// Each case has the index of the item at fault.
pub type LogError = fix_out_of_order(Size) | stop_ends_before_it_starts(Size)

pub LogError is Shown {
  fn text(self) -> Text {
    match self {
      :fix_out_of_order(index) => "fix {index} isn't later than the one before it"
      :stop_ends_before_it_starts(index) => "stop {index} ends before it starts"
    }
  }
}

pub spec fn is_valid(fixes: [Fix], stops: [Stop]) -> Bool {
  (every index in 1..fixes.size { fixes[index - 1].time < fixes[index].time })
    and every stop in stops { stop.arrived <= stop.departed }
}

// Two fixes for one moment are refused, since only one could be the answer for it.
pub fn validate(fixes: [Fix], stops: [Stop]) fails LogError {
  claim succeeds == is_valid(fixes, stops)

  for index in 1..fixes.size {
    if fixes[index].time <= fixes[index - 1].time { fail :fix_out_of_order(index) }
  }

  if stops.find_where(stop => stop.departed < stop.arrived) is some(index) {
    fail :stop_ends_before_it_starts(index)
  }
}

// The vehicle in one place: a single fix, or a halt of many, all within tolerance of `position`.
// Later stages give each sighting one decoded position, so a halt doesn't creep with the noise.
pub data Sighting { fixes: [Fix], position: Point }

pub fn Sighting.arrived(self) -> Moment { @fixes[0].time }

pub fn Sighting.departed(self) -> Moment { @fixes[@fixes.size - 1].time }

pub fn Sighting.is_halt(self) -> Bool { @fixes.size > 1 }

pub fn Sighting.is_within(self, tolerance: Tolerance, place: Point) -> Bool {
  @fixes.all(fix => fix.position.is_within(tolerance, place))
}

// Returns offsets along `line` that are within `radius` of every fix, or none if there aren't any.
pub fn Sighting.offsets_on(self, line: Line, radius: Tolerance) -> Span? {
  var span = Span { low: 0, high: line.length }
  for fix in @fixes {
    span = try span.overlap(try line.offsets_near(fix.position, radius))
  }

  span
}

// A halt that nobody marked has to last this long and stay this close, in centimeters, so that
// driving at walking pace isn't taken for a series of them.
const shortest_halt = 60s
const widest_halt = 2000

// Splits a valid log into sightings. A marked stop is one halt if its fixes allow that.
pub fn sightings(fixes: [Fix], stops: [Stop], tolerance: Tolerance) -> List<Sighting> {
  from fixes

  var found = List<Sighting>(), done = 0
  found.reserve(fixes.size)
  for stop in stops.sorted_by(stop => stop.arrived) {
    start = max(done, fixes.partition_point(fix => fix.time < stop.arrived))
    end = fixes.partition_point(fix => fix.time <= stop.departed)
    if start < end and as_halt(fixes[start..end], tolerance) is some(halt) {
      add_unmarked(edit found, fixes[done..start], tolerance)
      found.push(halt)
      done = end
    }
  }

  add_unmarked(edit found, fixes[done..], tolerance)
  found
}

fn add_unmarked(edit found: List<Sighting>, fixes: [Fix], tolerance: Tolerance) {
  from fixes

  radius = min(tolerance, widest_halt)
  var added = 0, clustered = 0
  while clustered < fixes.size {
    var start = clustered
    clustered += cluster_size(fixes[start..], radius)
    var end = clustered
    if duration(fixes[start..end]) < shortest_halt { continue }

    // A cluster's fringes may be from slowing down and pulling away, so they're trimmed. The one
    // before it may have taken the halt's first fixes, so they're taken back.
    center = mean_position(fixes[start..end])
    while start < end and not fixes[start].is_close(center, radius) { start += 1 }
    while start < end and not fixes[end - 1].is_close(center, radius) { end -= 1 }
    while start > added and fixes[start - 1].is_close(center, radius) { start -= 1 }
    if start < end and as_halt(fixes[start..end], tolerance) is some(halt) {
      add_each(edit found, fixes[added..start])
      found.push(halt)
      added = end
    }
  }

  add_each(edit found, fixes[added..])
}

fn Fix.is_close(self, center: Point, radius: Tolerance) -> Bool {
  @position.is_within(radius / 2, center)
}

fn add_each(edit found: List<Sighting>, fixes: [Fix]) {
  from fixes

  for index, fix in fixes {
    found.push(Sighting { fixes: fixes[index..index + 1], position: fix.position })
  }
}

// Counts the first fixes that are each within `radius` of the mean of those before them.
fn cluster_size(fixes: [Fix], radius: Tolerance) -> Size {
  var total_x = 0.0, total_y = 0.0
  for count, fix in fixes {
    (x, y) = (F64(fix.position.x), F64(fix.position.y))

    // These are all multiplied by the count, to save dividing.
    (dx, dy) = (x * F64(count) - total_x, y * F64(count) - total_y)
    limit = F64(radius) * F64(count)
    if dx * dx + dy * dy > limit * limit { return count }
    total_x += x
    total_y += y
  }

  fixes.size
}

fn as_halt(fixes: [Fix], tolerance: Tolerance) -> Sighting? {
  halt = Sighting { fixes, position: mean_position(fixes) }
  if halt.is_within(tolerance, halt.position) { halt } else { none }
}

fn mean_position(fixes: [Fix]) -> Point {
  Point {
    x: i32(fixes.sum(fix => Int(fix.position.x)) / fixes.size),
    y: i32(fixes.sum(fix => Int(fix.position.y)) / fixes.size),
  }
}

fn duration(fixes: [Fix]) -> Duration { fixes[fixes.size - 1].time - fixes[0].time }
