// Runs large and awkward logs through the package. None may make `encode` fall back to coordinates,
// or take a time that grows with the square of its size.

import random
import tripcoder { Fix, RoadMap, Segment, Stop, Tolerance }
import ../coder/fitting
import ../coder/upload as format
import ../demo/countryside { Countryside }
import ./shared/growth { check_growth, start_of }
import ./shared/inputs { links, logged, point }

const time_limit = 60s

fn main() {
  land = Countryside(60, 1)
  map = RoadMap(land.nodes, land.segments)
  week = land.drive(7 * 250, round: 1, date: 0)
  for tolerance in [0, 100, 1500, 100_000, 1_000_000_000] {
    run("a week within {tolerance} cm", map, week.fixes, week.stops, tolerance)
  }

  unfinished = List.filled_by(week.fixes.size / 30, index => Stop {
    farm: 1,
    arrived: week.fixes[30 * index].time,
    departed: week.fixes[week.fixes.size - 1].time,
  })

  run("stops that nobody ended", map, week.fixes, unfinished, 1500)

  var rng = random.new(1)
  anywhere = List.filled_by(100_000, _ => land.nodes[rng.below(land.nodes.size)])
  run("a wild fix each second", map, logged(anywhere, 1s), [], 1500)
  run("a far road each day", map, logged(anywhere[..300], 24h), [], 1500)

  parked = List.filled_by(300_000, _ => point(rng.below(3000), rng.below(3000)))
  run("parked, with more noise than tolerance", star(12), logged(parked, 10ms), [], 1000)
  run("parked, with a fix each millisecond", star(1), logged(parked, 1ms), [], 5000)

  quiet = logged(parked.map(place => point(place.x / 3, place.y / 3)), 1ms)
  run("one long wait", star(1), quiet, [], 1500)

  stops = List.filled_by(1000, index => Stop {
    farm: u32(index),
    arrived: quiet[300 * index].time,
    departed: quiet[300 * index].time + 1s,
  })

  run("a chain of stops that overlap", star(1), quiet, stops, 1500)

  readings = List.filled_by(quiet.size - 1, index => Stop {
    farm: 1,
    arrived: quiet[index].time,
    departed: quiet[index + 1].time,
  })

  run("a stop from each fix to the next", star(1), quiet, readings, 1500)

  along = List.filled_by(100_000, index => point(10 * index, rng.below(300)))
  run("a node every meter", straight(10_000), logged(along, 100ms), [], 10_000)
  run("one straight, off-road", RoadMap([], []), logged(along, 100ms), [], 1500)

  // This far from the road, the wait has to be halved many times.
  lay_by = logged(List.filled_by(300_000, index => point(50_000 + max(1400 - index, 0), 1499)), 1s)
  run("a long wait that only just suits the road", straight(1000), lay_by, [], 1500)

  visits = List.filled_by(lay_by.size / 150, index => Stop {
    farm: 1,
    arrived: lay_by[150 * index].time,
    departed: lay_by[150 * index + 2].time,
  })

  jolted = lay_by.map(fix => {
    if fix.time.seconds() % 150 == 1 { Fix { ..fix, position: point(50_000, -10) } } else { fix }
  })

  run("waits by the road that only stops join", straight(1000), jolted, visits, 1500)

  crawl = List.filled_by(100_000, index => point(10 * index, 1400 + rng.below(90)))
  run("a crawl beside the road", straight(10_000), logged(crawl, 1s), [], 1500)
}

fn run(name: Str, map: RoadMap, fixes: [Fix], stops: [Stop], tolerance: Tolerance) {
  (upload, elapsed) = timed_upload(map, fixes, stops, tolerance)
  Console.print("{name}: {fixes.size} fixes in {upload.size} bytes and {elapsed.ms()} ms")
  if elapsed > time_limit { panic("encoding took too long") }

  early_fixes = start_of(fixes)
  early_stops = stops.filter(stop => stop.arrived < fixes[early_fixes.size].time)
  (_, early) = timed_upload(map, early_fixes, early_stops, tolerance)
  check_growth("encoding", early, elapsed, noise: 2s)

  if upload != format.write(map, fitting.fit_trip(map, fixes, stops, tolerance)) {
    panic("the matched trip didn't reproduce its log")
  }
}

fn timed_upload(
  map: RoadMap,
  fixes: [Fix],
  stops: [Stop],
  tolerance: Tolerance,
) -> (List<u8>, Duration) {
  started = Clock.monotonic()
  upload = tripcoder.encode(map, fixes, stops, tolerance)
  (upload, Clock.monotonic() - started)
}

// Many roads that fan out from the origin.
fn star(roads: Size) -> RoadMap {
  nodes = [point(0, 0)] + List.filled_by(roads, index => point(100 * index, 100 * (roads - index)))
  RoadMap(nodes, List.filled_by(roads, index => Segment { from: 0, to: u32(index + 1) }))
}

fn straight(meters: Size) -> RoadMap {
  nodes = List.filled_by(meters + 1, index => point(100 * index, 0))
  RoadMap(nodes, links(nodes.size))
}
