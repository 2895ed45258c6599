import random
import ./road_map { Edge, Segment }
import ../tests/helpers/logs { second, stop }
import ../tests/helpers/maps { meters, road_through }

// In so small a world, stops often overlap, and every place can be tried.
type Near = i32 where 0 <= it <= 15
type Seconds = Int where 0 <= it < 50
type Visits = List<(Seconds, Near, Near)> where it.size <= 16

fn logged(visits: Visits) -> List<Fix> {
  var fixes = List<Fix>(), now = 0
  for (wait, x, y) in visits {
    now += wait + 1
    fixes.push(Fix { time: second(now), position: Point { x, y } })
  }

  fixes
}

fn has_room(fixes: [Fix], tolerance: Tolerance, to_spare: Int = 1) -> Bool {
  for x in 0..16 {
    for y in 0..16 {
      place = Point { x: i32(x), y: i32(y) }
      if fixes.all(fix => fix.position.distance(place) <= F64(tolerance - to_spare)) { return true }
    }
  }

  false
}

// Each run has to be in one sighting, unless there's no room for all that it's chained to. That
// includes any stop that has no room to spare, since it may be held too.
fn expect_still(fixes: [Fix], stops: [Stop], tolerance: Tolerance, runs: [Run]) {
  found = log.sightings(fixes, stops, tolerance)
  possible = runs + stops.filter_map(mark => marked(fixes, mark, tolerance, to_spare: 0))
  for run in runs {
    var chain = run
    for _ in fixes {
      for other in possible {
        if other.start < chain.end and chain.start < other.end {
          chain = Run { start: min(chain.start, other.start), end: max(chain.end, other.end) }
        }
      }
    }

    if chain != run and not has_room(fixes[chain.start..chain.end], tolerance) { continue }
    expect found.any(
      each => each.fixes.has(fixes[run.start]) and each.fixes.has(fixes[run.end - 1])
    )
  }
}

// Returns a stop's fixes, if it has any and they're within tolerance of their mean, or of any
// other place with this much to spare.
fn marked(fixes: [Fix], mark: Stop, tolerance: Tolerance, to_spare: Int = 1) -> Run? {
  during = fixes.filter(fix => mark.arrived <= fix.time <= mark.departed)
  start = try fixes.find(try during.first())
  x = during.sum(fix => Int(fix.position.x)) / during.size
  y = during.sum(fix => Int(fix.position.y)) / during.size
  mean = try Point.of(x, y)
  is_near_mean = during.all(fix => fix.position.distance(mean) <= F64(tolerance))
  if not is_near_mean and not has_room(during, tolerance, to_spare) { return none }
  Run { start, end: start + during.size }
}

test "each stop stands still, however they overlap" (visits: Visits, marks: List<(u8, Seconds)>) {
  (fixes, tolerance) = (logged(visits), each(0, 4, 7, 10))
  stops = marks.map(((start, length)) => stop(1, start, start + 2 * length))
  expect_still(fixes, stops, tolerance, stops.filter_map(mark => marked(fixes, mark, tolerance)))
}

test "each halt that's found has a resting place" (visits: Visits, marks: List<(u8, Seconds)>) {
  (fixes, tolerance) = (logged(visits), each(0..=10))
  stops = marks.map(((start, length)) => stop(1, start, start + 2 * length))
  halts = Halts.find(fixes, stops, tolerance)
  for index in 0..fixes.size {
    expect resting_place(fixes[halts.start_of(index)..halts.end_of(index)], tolerance) is not none
  }
}

// Tries every run of fixes, and every pair in it.
fn waits(fixes: [Fix], tolerance: Tolerance) -> List<Run> {
  var found = List<Run>()
  for start in 0..fixes.size {
    for end in start + 1..=fixes.size {
      during = fixes[start..end]
      if during.any(a => during.any(b => a.position.distance(b.position) > F64(tolerance))) {
        break
      }

      if fixes[end - 1].time - fixes[start].time >= 60s { found.push(Run { start, end }) }
    }
  }

  found
}

test "each wait stands still, however it overlaps others and the stops" (
  visits: Visits,
  marks: List<(u8, Seconds)>,
) {
  (fixes, tolerance) = (logged(visits), each(0, 4, 7, 10, 15))
  stops = marks.map(((start, length)) => stop(1, start, start + 2 * length))
  runs = stops.filter_map(mark => marked(fixes, mark, tolerance)) + waits(fixes, tolerance)
  expect_still(fixes, stops, tolerance, runs)
}

test "the quick search for waits agrees with trying every run" (seed: Int) {
  var rng = random.new(seed), fixes = List<Fix>(), now = 0, drift = 0
  for _ in 0..60 {
    now += 1 + rng.below(25)
    drift += rng.below(2)
    fixes.push(Fix {
      time: second(now),
      position: try Point.of(drift + rng.below(8), rng.below(8)),
    })
  }

  found = Halts.find(fixes, [], 10).waits_in(Run { start: 0, end: fixes.size }, 10)
  expected = waits(fixes, 10)
  for index in 1..fixes.size {
    expect found.count(wait => wait.start < index < wait.end)
      == Int(expected.any(wait => wait.start < index < wait.end))
  }
}

test "a resting place is found between three outliers" {
  places = List.filled(9, meters(-4, 0)) + [meters(4, 0), meters(0, 8)]
  fixes = places.map(position => Fix { time: second(0), position })
  expect resting_place(fixes, 500) == meters(0, 3)
  expect resting_place(fixes, 499) is none
}

// Two roads across the small world, and a log that drifts about near them.
fn roadside(seed: Int) -> (RoadMap, List<Fix>, List<Stop>) {
  var rng = random.new(seed)
  nodes = List.filled_by(4, at => Point { x: i32(15 * (at % 2)), y: i32(rng.below(16)) })
  var visits = List<(Seconds, Near, Near)>(), x = rng.below(16), y = rng.below(16)
  for _ in 0..16 {
    stride = rng.below(4)
    x = (x + rng.between(-2 * stride, 2 * stride)).clamp(0, 15)
    y = (y + rng.between(-stride, stride)).clamp(0, 15)
    visits.push((rng.below(50), i32(x), i32(y)))
  }

  stops = List.filled_by(rng.below(4), _ => {
    arrived = rng.below(400)
    stop(1, arrived, arrived + rng.below(200))
  })

  (RoadMap(nodes, [Segment { from: 0, to: 1 }, Segment { from: 2, to: 3 }]), logged(visits), stops)
}

fn moves_during(mark: Stop, found: [log.Sighting]) -> Bool {
  found.count(each => each.fixes.any(fix => mark.arrived <= fix.time <= mark.departed)) > 1
}

test "a stop that stands still without the roads also does with them" (seed: Int) {
  (map, fixes, stops) = roadside(seed)
  tolerance = each(2..=10)
  for mark in stops {
    expect moves_during(mark, log.sightings(fixes, stops, tolerance, map))
      == moves_during(mark, log.sightings(fixes, stops, tolerance))
  }
}

test "a stop whose place is only found with the wait around it keeps that wait" {
  map = road_through([Point { x: 0, y: 10 }, Point { x: 15, y: 10 }])
  fixes = logged([
    (0, 5, 13),
    (49, 10, 13),
    (49, 10, 13),
    (49, 14, 14),
    (49, 11, 13),
    (49, 10, 13),
    (49, 10, 13),
  ])
  expect resting_place(fixes[..4], 5) is none
  expect log.sightings(fixes, [stop(1, 1, 151)], 5, map).size == 1
}

// Tries every road, without the grid.
fn suits_a_road(map: RoadMap, fixes: [Fix], tolerance: Tolerance) -> Bool {
  lines = List.filled_by(map.segment_count(), segment => map.line(Edge.forward(segment)))
  lines.any(line => log.offsets_near_all(fixes, line, tolerance) is not none)
}

// Returns what's left of the waits in a run, once their width has been halved until a point of
// a road suits them.
fn halved_waits(
  map: RoadMap,
  fixes: [Fix],
  within: Run,
  width: Tolerance,
  tolerance: Tolerance,
) -> List<Run> {
  var chains = List<Run>()
  for wait in waits(fixes[..within.end], width) {
    if wait.start < within.start { continue }
    if edit chains.last() is some(chain) and wait.start < chain.end {
      chain.end = max(chain.end, wait.end)
    } else {
      chains.push(wait)
    }
  }

  chains.flat_map(chain => {
    if suits_a_road(map, fixes[chain.start..chain.end], tolerance) { return [chain].list() }
    if width == 0 { [] } else { halved_waits(map, fixes, chain, width / 2, tolerance) }
  })
}

fn Halts.holds(self, run: Run) -> Bool { @end_of(run.start) >= run.end }

test "a wait is halved until a point of a road suits it, and is otherwise left alone" (seed: Int) {
  (map, fixes, _) = roadside(seed)
  tolerance = each(2..=10)
  (before, after) = (Halts.find(fixes, [], tolerance), Halts.find(fixes, [], tolerance, map))
  for halt in before.runs() {
    during = fixes[halt.start..halt.end]
    left = halved_waits(map, fixes, halt, tolerance, tolerance)
    expect left.all(wait => after.holds(wait))

    is_in_yard = during.any(fix => not suits_a_road(map, [fix], tolerance))
    if is_in_yard or suits_a_road(map, during, tolerance) {
      expect after.holds(halt)
    } else if left.size > 0 {
      parts = after.runs().filter(part => halt.start <= part.start < halt.end)
      expect parts.all(part => suits_a_road(map, fixes[part.start..part.end], tolerance))
    }
  }
}
