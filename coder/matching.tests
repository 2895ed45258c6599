import random
import ./log { Fix }
import ./road_map { Segment }
import ../tests/helpers/logs { farm_visit, journey, second, with_noise }
import ../tests/helpers/maps { meters, nodes_each, road_through, village }

// Returns the edges entered, as in "0 1' off", where ' marks a segment that's driven backward.
fn path_on(map: RoadMap, fixes: [Fix]) -> Text {
  var words = List<Text>(), last_edge = Edge.forward(0)
  for event in match_roads(map, log.sightings(fixes, [], 1500), 1500).events {
    match event {
      :enter(_) | :turn_before(_) => {
        last_edge = if event is :enter(edge) { edge } else { last_edge.reversed() }
        words.push("{last_edge.segment()}{if Int(last_edge) % 2 == 1 { "'" } else { "" }}")
      }
      :off_road => if words.last() != "off" { words.push("off") }
      :seen(_) => {}
    }
  }

  words.join(" ")
}

fn path(waypoints: [(Int, Int, Int)], seed: Int) -> Text {
  path_on(village(), with_noise(journey(waypoints), seed))
}

test "a noisy drive follows its roads, in the right direction" (seed: Int) {
  expect path([(0, 100, 0), (200, 2900, 0)], seed) == "0 1 2"
  expect path([(0, 2500, 0), (100, 1000, 0), (150, 1000, 500)], seed) == "2' 1' 3"
}

test "waiting at a junction doesn't wander into its side roads" (seed: Int) {
  expect path([(0, 500, 0), (50, 1000, 0), (100, 1000, 0), (150, 1500, 0)], seed) == "0 1"
}

test "turning around in the road stays on the road" (seed: Int) {
  expect path([(0, 500, 0), (50, 1000, 0), (90, 1000, 400), (180, 1000, -500)], seed) == "0 3 3' 4"
}

test "a farmyard and an unmapped track are off-road" (seed: Int) {
  expect path([(0, 100, 0), (40, 500, 0), (70, 500, 90), (100, 500, 0), (140, 100, 0)], seed)
    == "0 off 0'"
  expect path([(0, 100, 0), (40, 500, 0), (140, 1000, -500), (180, 1000, -900)], seed) == "0 off 4"
}

test "crossing a road doesn't join it" (seed: Int) {
  expect path([(0, 500, -300), (100, 500, 300)], seed) == "off"
}

test "the wrong way along a one-way segment isn't on it" (seed: Int) {
  expect path([(0, 2000, -900), (80, 2000, -100)], seed) == "6"
  expect path([(0, 2000, -100), (80, 2000, -900)], seed) == "off"
}

test "a gap in the log is filled with the roads between" {
  fixes = [
    Fix { time: second(0), position: meters(500, 0) },
    Fix { time: second(300), position: meters(2000, -500) },
  ]
  expect path_on(village(), fixes) == "0 4 5 6"
}

test "a wild fix that lands on a far road isn't driven to" {
  var fixes = journey([(0, 100, 0), (80, 900, 0)])
  fixes[40].position = meters(2500, 0)
  expect path_on(village(), fixes) == "0 off 0"
}

test "roads that don't meet are joined by going off-road" {
  nodes = [meters(0, 0), meters(1000, 0), meters(1005, 0), meters(2000, 0)]
  map = RoadMap(nodes, [Segment { from: 0, to: 1 }, Segment { from: 2, to: 3 }])
  expect path_on(map, journey([(0, 0, 0), (200, 2000, 0)])) == "0 off 1"
}

test "of two roads within tolerance, the nearer is chosen" (seed: Int) {
  nodes = [meters(0, 0), meters(1000, 0), meters(0, 8), meters(1000, 8)]
  map = RoadMap(nodes, [Segment { from: 0, to: 1 }, Segment { from: 2, to: 3 }])
  expect path_on(map, with_noise(journey([(0, 50, 8), (90, 950, 8)]), seed)) == "1"
}

test "a road with a node every meter is followed" (seed: Int) {
  map = road_through(nodes_each(1, 500))
  words = path_on(map, with_noise(journey([(0, 50, 0), (40, 450, 0)]), seed))
  expect words.contains("199 200 201") and not words.contains("off")
}

test "no part of a drive needs over 250 km/h, whichever fixes are wild" (seed: Int) {
  map = village()
  var rng = random.new(seed), fixes = farm_visit(seed)
  for edit fix in fixes {
    if rng.chance(0.05) { fix.position.x += i32(rng.below(60_000) - 30_000) }
    if rng.chance(0.05) { fix.position.y += i32(rng.below(60_000) - 30_000) }
  }

  seen = log.sightings(fixes, [], 1500)
  var passed = List<(Moment, Int)>(), count = 0
  var last_edge = Edge.forward(0), last_offset = 0, edge_start = 0
  for event in match_roads(map, seen, 1500).events {
    match event {
      :enter(edge) => {
        edge_start += map.line(last_edge).length
        last_edge = edge
      }
      :turn_before(_) => {
        edge_start += 2 * last_offset - map.line(last_edge).length
        last_edge = last_edge.reversed()
      }
      :seen(offset) => {
        for (time, distance) in passed {
          expect edge_start + offset - distance
            <= 250 * (seen[count].arrived() - time).ms() / 36 + 3000
        }

        passed.push((seen[count].departed(), edge_start + offset))
        last_offset = offset
        count += 1
      }
      :off_road => {
        passed.clear()
        count += 1
      }
    }
  }
}

// Carries on from 500 m along segment 0, facing east, at second 0.
fn onward(fixes: [Fix], overdraft: u16 = 0) -> Match {
  left = [Fix { time: second(0), position: meters(500, 0) }]
  progress = Progress { edge: Edge.forward(0), offset: 50_000, overdraft }
  previous = Sighting { fixes: left, position: left[0].position }
  cuts = Cuts { at_start: true, at_end: true }
  match_onward(village(), progress, previous, log.sightings(fixes, [], 1500), 1500, cuts)
}

test "a drive is carried on from where it was left" {
  ahead = [Fix { time: second(60), position: meters(1000, 300) }]
  expect onward(ahead).events == [:enter(Edge.forward(3)), :seen(28_501)]

  behind = [Fix { time: second(60), position: meters(400, 0) }]
  expect onward(behind).events == [:turn_before(50_000), :seen(58_501)]
}

test "a drive that can't be carried on goes off-road for a fix" {
  events = onward(journey([(1, 2500, 0), (40, 2900, 0)])).events
  expect events[..2] == [:off_road, :enter(Edge.forward(2))]
}

test "a cut doesn't renew the allowance for noise" {
  leap = [Fix { time: second(1), position: meters(604, 0) }]
  first = onward(leap)
  expect first.events == [:seen(58_901)] and first.overdraft == 8901 - 6944
  expect onward(leap, first.overdraft).events == [:off_road]
}
