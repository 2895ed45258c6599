import random
import ./fixtures { meters, second, stop }

// In so small a world, stops often overlap, and every place can be tried.
type Near = i32 where 0 <= it <= 15
type Seconds = Int where 0 <= it < 50
type Visits = List<(Seconds, Near, Near)> where it.size <= 16

fn logged(visits: Visits) -> List<Fix> {
  var fixes = List<Fix>(), now = 0
  for (wait, x, y) in visits {
    now += wait + 1
    fixes.push(Fix { time: second(now), position: Point { x, y } })
  }

  fixes
}

fn has_room(fixes: [Fix], tolerance: Tolerance, to_spare: Int = 1) -> Bool {
  for x in 0..16 {
    for y in 0..16 {
      place = Point { x: i32(x), y: i32(y) }
      if fixes.all(fix => fix.position.distance(place) <= F64(tolerance - to_spare)) { return true }
    }
  }

  false
}

// Each stretch has to be in one sighting, unless there's no room for all that it's chained to. That
// includes any stop that has no room to spare, since it may be held too.
fn expect_still(fixes: [Fix], stops: [Stop], tolerance: Tolerance, stretches: [Stretch]) {
  found = log.sightings(fixes, stops, tolerance)
  possible = stretches + stops.filter_map(mark => marked(fixes, mark, tolerance, to_spare: 0))
  for stretch in stretches {
    var chain = stretch
    for _ in fixes {
      for other in possible {
        if other.start < chain.end and chain.start < other.end {
          chain = Stretch { start: min(chain.start, other.start), end: max(chain.end, other.end) }
        }
      }
    }

    if chain != stretch and not has_room(fixes[chain.start..chain.end], tolerance) { continue }
    expect found.any(
      each => each.fixes.has(fixes[stretch.start]) and each.fixes.has(fixes[stretch.end - 1])
    )
  }
}

// Returns a stop's fixes, if it has any and they're within tolerance of their mean, or of any
// other place with this much to spare.
fn marked(fixes: [Fix], mark: Stop, tolerance: Tolerance, to_spare: Int = 1) -> Stretch? {
  during = fixes.filter(fix => mark.arrived <= fix.time <= mark.departed)
  start = try fixes.find(try during.first())
  x = during.sum(fix => Int(fix.position.x)) / during.size
  y = during.sum(fix => Int(fix.position.y)) / during.size
  mean = try Point.of(x, y)
  is_near_mean = during.all(fix => fix.position.distance(mean) <= F64(tolerance))
  if not is_near_mean and not has_room(during, tolerance, to_spare) { return none }
  Stretch { start, end: start + during.size }
}

test "each stop stands still, however they overlap" (visits: Visits, marks: List<(u8, Seconds)>) {
  (fixes, tolerance) = (logged(visits), each(0, 4, 7, 10))
  stops = marks.map(((start, length)) => stop(1, start, start + 2 * length))
  expect_still(fixes, stops, tolerance, stops.filter_map(mark => marked(fixes, mark, tolerance)))
}

test "each halt that's found has a resting place" (visits: Visits, marks: List<(u8, Seconds)>) {
  (fixes, tolerance) = (logged(visits), each(0..=10))
  stops = marks.map(((start, length)) => stop(1, start, start + 2 * length))
  halts = Halts.find(fixes, stops, tolerance)
  for index in 0..fixes.size {
    expect resting_place(fixes[halts.start_of(index)..halts.end_of(index)], tolerance) is not none
  }
}

// Tries every run of fixes, and every pair in it.
fn waits(fixes: [Fix], tolerance: Tolerance) -> List<Stretch> {
  var found = List<Stretch>()
  for start in 0..fixes.size {
    for end in start + 1..=fixes.size {
      run = fixes[start..end]
      if run.any(a => run.any(b => a.position.distance(b.position) > F64(tolerance))) { break }
      if fixes[end - 1].time - fixes[start].time >= 60s { found.push(Stretch { start, end }) }
    }
  }

  found
}

test "each wait stands still, however it overlaps others and the stops" (
  visits: Visits,
  marks: List<(u8, Seconds)>,
) {
  (fixes, tolerance) = (logged(visits), each(0, 4, 7, 10, 15))
  stops = marks.map(((start, length)) => stop(1, start, start + 2 * length))
  stretches = stops.filter_map(mark => marked(fixes, mark, tolerance)) + waits(fixes, tolerance)
  expect_still(fixes, stops, tolerance, stretches)
}

test "the quick search for waits agrees with trying every run" (seed: Int) {
  var rng = random.new(seed), fixes = List<Fix>(), now = 0, drift = 0
  for _ in 0..60 {
    now += 1 + rng.below(25)
    drift += rng.below(2)
    fixes.push(Fix {
      time: second(now),
      position: try Point.of(drift + rng.below(8), rng.below(8)),
    })
  }

  found = Halts.find(fixes, [], 10).waits_in(Stretch { start: 0, end: fixes.size }, 10)
  expected = waits(fixes, 10)
  for index in 1..fixes.size {
    expect found.count(wait => wait.start < index < wait.end)
      == Int(expected.any(wait => wait.start < index < wait.end))
  }
}

test "a resting place is found between three outliers" {
  places = List.filled(9, meters(-4, 0)) + [meters(4, 0), meters(0, 8)]
  fixes = places.map(position => Fix { time: second(0), position })
  expect resting_place(fixes, 500) == meters(0, 3)
  expect resting_place(fixes, 499) is none
}
