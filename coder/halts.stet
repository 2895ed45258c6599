// Decides where in a log the vehicle stands still.
//
// Halts that share a fix have to be in one place, so they're joined if the tolerance allows. A
// search never splits one again, so it finds those that matter most first.

import ./circle { Circle }
import ./cuts { Cuts }
import ./geometry { Point, Tolerance, max_coordinate }
import ./log { Fix, Stop, are_within }
import ./road_map { RoadMap }
import ./spots { Spot }
import ./track { furthest }

part halts/narrowing, halts/at_cuts

// `is_still[n]` says that the vehicle doesn't move from fix n to the next, and `is_stopped[n]` that
// a marked stop is why. If there are `roads`, a new halt has to be on one of them.
pub type Halts {
  pub readonly fixes: [Fix],
  tolerance: Tolerance,
  is_still: List<Bool>,
  pub readonly is_stopped: List<Bool>,
  roads: read RoadMap? = none,
  latest: Halt? = none,
} where is_still.size == fixes.size, is_stopped.size == fixes.size

// The fixes from `start` up to `end`.
data Run { start: Size, end: Size }

// There's room at `place`, and at any `spot`, for the fixes from `start` up to `end`.
data Halt { start: Size, end: Size, place: Point, spot: Spot? = none }

// A halt that nobody marked has to last this long and stay this close, in centimeters, so that
// driving at walking pace isn't taken for a series of them.
pub const shortest_wait = 60s
pub const widest_wait = 2000

pub fn Halts.find(
  fixes: [Fix],
  stops: [Stop],
  tolerance: Tolerance,
  map: read RoadMap? = none,
  cuts: Cuts = Cuts {},
) -> Halts {
  from fixes
  claim result.fixes == fixes

  is_still = List.filled(fixes.size, false)
  var halts = Halts { fixes, tolerance, is_still, is_stopped: is_still }
  marked = halts.hold_stops(stops)
  halts.hold_waits()
  is_in_stop_or_wait = copy halts.is_still
  for gap in marked.gaps { halts.hold_clusters(gap) }

  roads = map else return halts
  halts.narrow_to(roads, marked, is_in_stop_or_wait, cuts)
  if cuts.at_end { halts.hold_arrival(roads) }
  halts
}

// How close a wait's fixes have to stay.
fn Halts.wait_width(self) -> Tolerance { min(@tolerance, widest_wait) }

// Returns each halt's fixes.
fn Halts.runs(self) -> List<Run> {
  claim every halt in result { halt.start + 1 < halt.end <= @fixes.size }

  var found = List<Run>(), start = 0
  while start < @fixes.size {
    end = @end_of(start)
    if end > start + 1 { found.push(Run { start, end }) }
    start = end
  }

  found
}

// Returns the index after the last fix of the halt that has this one, or after this one.
pub fn Halts.end_of(self, index: Size) -> Size {
  require index < @fixes.size

  var end = index + 1
  while end < @fixes.size and @is_still[end - 1] { end += 1 }
  end
}

pub fn Halts.start_of(self, index: Size) -> Size {
  require index < @fixes.size

  var start = index
  while start > 0 and @is_still[start - 1] { start -= 1 }
  start
}

// Makes one halt of these fixes and any halts that they overlap, or returns false if no place is
// within tolerance of all that, or it has to be on a road and can't.
fn Halts.hold(edit self, start: Size, end: Size) -> Bool {
  require start < end <= @fixes.size

  if not @is_still[start..end - 1].has(false) { return true }

  // A long chain of stops can't afford to read the whole halt again for each one.
  halt_end = @end_of(end - 1)
  if @latest is some(halt)
      and halt.start <= start < halt.end
      and @has_room(@fixes[start..halt_end], halt) {
    @latest = Halt { ..halt, end: halt_end }
  } else {
    halt_start = @start_of(start)
    joined = @fixes[halt_start..halt_end]
    place = resting_place(joined, @tolerance) else return false
    var whole = Halt { start: halt_start, end: halt_end, place }
    if @roads is some(roads) {
      whole.spot = Spot.find(roads, joined, @tolerance) else return false
    }

    @latest = if @has_room(joined, whole) { whole } else { none }
  }

  @is_still[start..end - 1].fill(true)
  true
}

// With a centimeter to spare, `resting_place` will find a place again when the halt is used.
fn Halts.has_room(self, fixes: [Fix], halt: Halt) -> Bool {
  if halt.spot is some(spot) and not spot.suits(fixes, @tolerance) { return false }
  are_within(fixes, max(@tolerance - 1, 0), halt.place)
}

// `gaps` are what's left between the stops that were held. `missed` has those that couldn't be held
// whole, in order of their starts.
data HeldStops { gaps: List<Run>, missed: List<Run> }

fn Halts.hold_stops(edit self, stops: [Stop]) -> HeldStops {
  claim every gap in result.gaps { gap.end <= @fixes.size }

  var gaps = List<Run>(), missed = List<Run>(), done = 0
  for stop in stops.sorted_by(stop => stop.arrived) {
    start = @fixes.partition_point(fix => fix.time < stop.arrived)
    end = @fixes.partition_point(fix => fix.time <= stop.departed)
    first_new = max(start, done)
    if end <= first_new { continue }

    has_place = resting_place(@fixes[start..end], @tolerance) is not none
    is_whole = has_place and @hold(start, end)
    if not is_whole { missed.push(Run { start, end }) }
    if is_whole or (has_place and @hold(first_new, end)) {
      gaps.push(Run { start: done, end: first_new })
      done = end
    }
  }

  gaps.push(Run { start: done, end: @fixes.size })
  @is_stopped.copy_from(@is_still)
  HeldStops { gaps, missed }
}

// In a slow queue, waits overlap for too far to share a place. The search is then repeated among
// them with half the width, which in the end leaves just the times when nothing moved.
fn Halts.hold_waits(edit self) {
  widest = @wait_width()
  var runs: List<Run> = [Run { start: 0, end: @fixes.size }]
  for halvings in 0..=widest.bit_width() {
    invariant every each in runs { each.end <= @fixes.size }

    var too_wide = List<Run>()
    for run in runs {
      for wait in @waits_in(run, widest >> halvings) {
        if not @hold(wait.start, wait.end) { too_wide.push(wait) }
      }
    }

    runs = too_wide
  }
}

// A wait is a long enough run of fixes that are all within `width` of each other. Those that share
// a fix are returned as one.
fn Halts.waits_in(self, run: Run, width: Tolerance) -> List<Run> {
  require run.end <= @fixes.size
  claim every wait in result { wait.start < wait.end <= run.end }

  var waits = List<Run>(), start = run.start, bound: Circle? = none
  for last in run.start..run.end {
    invariant every wait in waits { wait.start < wait.end <= min(last, run.end) }

    // A long wait is a chain of the shortest ones, so there's no need to look further back.
    while start < last and @is_long_enough(start + 1, last - 1) { start += 1 }

    // `bound` is around the fixes since `start`, and usually saves comparing this one with each.
    position = @fixes[last].position
    if bound is some(around) and around.is_within(width, position) {
      bound = around.widened_to(position)
    } else if @fixes[start..last].find_last_where(
      fix => not fix.position.is_within(width, position)
    ) is some(far) {
      start += far + 1
      bound = none
    } else {
      bound = circle_around(@fixes[start..last + 1])
    }

    if not @is_long_enough(start, last) { continue }
    if waits.size > 0 and start < waits[waits.size - 1].end {
      waits[waits.size - 1].end = last + 1
    } else {
      waits.push(Run { start, end: last + 1 })
    }
  }

  waits
}

fn circle_around(fixes: [Fix]) -> Circle {
  var around = Circle.at(mean_position(fixes))
  for fix in fixes { around = around.widened_to(fix.position) }
  around
}

// Finds most of the waits that are too noisy for `hold_waits`, as long clusters of fixes that stay
// within a wait's width of their mean.
fn Halts.hold_clusters(edit self, run: Run) {
  require run.end <= @fixes.size

  radius = @wait_width()
  var held = run.start, clustered = run.start
  while clustered < run.end {
    var start = clustered
    clustered += cluster_size(@fixes[start..run.end], radius)
    var end = clustered
    if not @is_long_enough(start, end - 1) { continue }

    // A cluster's fringes may be from slowing down and pulling away, so they're trimmed. The one
    // before it may have taken the halt's first fixes, so they're taken back.
    center = mean_position(@fixes[start..end])
    while start < end and not is_in_core(@fixes[start], center, radius) { start += 1 }
    while start < end and not is_in_core(@fixes[end - 1], center, radius) { end -= 1 }
    while start > held and is_in_core(@fixes[start - 1], center, radius) { start -= 1 }
    if start < end and @hold(start, end) { held = end }
  }
}

pub fn Halts.is_long_enough(self, first: Size, last: Size) -> Bool {
  @fixes[last].time - @fixes[first].time >= shortest_wait
}

fn is_in_core(fix: Fix, center: Point, radius: Tolerance) -> Bool {
  fix.position.is_within(radius / 2, center)
}

// Counts the first fixes that are each within `radius` of the mean of those before them.
fn cluster_size(fixes: [Fix], radius: Tolerance) -> Size {
  claim min(fixes.size, 1) <= result <= fixes.size

  var total_x = 0.0, total_y = 0.0
  for count, fix in fixes {
    (x, y) = (F64(fix.position.x), F64(fix.position.y))

    // These are all multiplied by the count, to save dividing.
    (dx, dy) = (x * F64(count) - total_x, y * F64(count) - total_y)
    limit = F64(radius) * F64(count)
    if count > 0 and dx * dx + dy * dy > limit * limit { return count }
    total_x += x
    total_y += y
  }

  fixes.size
}

// The search for a place nearly always ends within ten.
const most_outliers = 64

// Returns a place that's within tolerance of every fix. It can miss one that has less than a
// centimeter to spare.
pub fn resting_place(fixes: [Fix], tolerance: Tolerance) -> Point? {
  require fixes.size > 0

  // This saves reading a whole day's driving, for a stop that nobody ended.
  ends_apart = fixes[0].position.distance(fixes[fixes.size - 1].position)
  if ends_apart > 2.0 * F64(tolerance) { return none }

  mean = mean_position(fixes)
  if are_within(fixes, tolerance, mean) { return mean }

  // Only the outermost fixes shape the smallest circle, so they're gathered one at a time.
  var outliers: List<Point> = [fixes[0].position]
  for _ in 0..most_outliers {
    center = circle.center_of(outliers)
    if are_within(fixes, tolerance, center) { return center }

    outlier = (try fixes.max_by(fix => fix.position.distance(center))).position
    if outliers.has(outlier) { break }
    outliers.push(outlier)
  }

  none
}

pub fn mean_position(fixes: [Fix]) -> Point {
  require fixes.size > 0

  var x = i128(0), y = i128(0)
  for fix in fixes {
    x += fix.position.x
    y += fix.position.y
  }

  Point { x: i32(x / fixes.size), y: i32(y / fixes.size) }
}
