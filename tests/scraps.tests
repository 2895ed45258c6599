// A scrap of side road beside a break doesn't change the list.

import random
import ../demo/countryside { send }
import ../tripcoder { Fix, RoadLeg, RoadMap, Segment, join }
import ./helpers/checks { expect_legs }
import ./helpers/logs { journey, second, with_wild }
import ./helpers/maps { meters, segments_through, with_close_nodes }
import ./helpers/trips { cut, drives, pick, roads_of, uploaded }

//              5 --(5)-- 4
//              |         |
//             (4)       (3), one way down
//              |         |
//   0 ---(0)-- 1 --(1)-- 2 ---(2)--- 3
const block_nodes = [
  meters(0, 0),
  meters(810, 0),
  meters(1000, 0),
  meters(2000, 0),
  meters(1000, 200),
  meters(810, 200),
]

const block_segments = [
  Segment { from: 0, to: 1 },
  Segment { from: 1, to: 2 },
  Segment { from: 2, to: 3 },
  Segment { from: 4, to: 2, is_one_way: true },
  Segment { from: 1, to: 5 },
  Segment { from: 5, to: 4 },
]

// The block, or just its side road, either one-way or two-way.
fn side_roads(which: Int) -> RoadMap {
  var segments = copy block_segments[..if which == 0 { 6 } else { 4 }]
  if which == 2 { segments[3].is_one_way = false }
  RoadMap(block_nodes, segments)
}

fn straight_drive() -> List<Fix> { journey([(0, 86, 0), (120, 1886, 0)]) }

test "a noisy fix beside a junction, after a wild one, adds no roads" {
  var fixes = List.filled_by(13, at => straight_drive()[10 * at])
  fixes[5].position = meters(876, -40)
  fixes[6].position = meters(986, 6)
  map = side_roads(each(0..3))
  expect_legs(uploaded(map, fixes).road_legs_across(map, 30s), [(0, 120, [0, 1, 2], 1800)])
}

test "a noisy fix beside a junction, after a run of wild ones, adds no roads" {
  var fixes = with_wild(straight_drive(), List.filled_by(15, index => 45 + index))
  fixes[60].position = meters(986, 6)
  map = side_roads(each(0..3))
  expect_legs(uploaded(map, fixes).road_legs_across(map, 30s), [(0, 120, [0, 1, 2], 1800)])
}

test "a drive that really goes round the block is listed that way" {
  var fixes = journey([
    (0, 110, 0),
    (70, 810, 0),
    (90, 810, 200),
    (109, 1000, 200),
    (129, 1000, 0),
    (199, 1700, 0),
  ])

  for now in 68..=118 { fixes[now].position = meters(900, 100) }
  map = side_roads(0)
  expect_legs(uploaded(map, fixes).road_legs_across(map, 1m), [(0, 199, [0, 4, 5, 3, 2], 1990)])
}

// The main road is segments 0, 1 and 2, and has side roads at 700 m and `gap` further on. Each is
// two-way or either way round, and they may meet to make a block or a lay-by.
fn ladder(
  edit rng: random.Rng,
  gap: Int,
  tolerance: Int,
  has_block: Bool,
) -> (RoadMap, List<Size>) {
  depth = 3 * tolerance / 100 + [5, 200][rng.below(2)]
  nodes = [0, 700, 700 + gap, 3000].map(x => meters(x, 0)).list()
    + [meters(700, depth), meters(700 + gap, depth)]

  var segments = segments_through(nodes[..4])
  for (from, to) in [(1, 4), (2, 5)] {
    side = Segment { from: u32(from), to: u32(to), is_one_way: rng.chance(0.6) }
    segments.push(
      if rng.chance(0.5) { side } else { Segment { ..side, from: side.to, to: side.from } }
    )
  }

  if has_block { segments.push(Segment { from: 4, to: 5 }) }
  with_close_nodes(nodes, segments, [3000, 10][rng.below(2)])
}

fn expect_main_road(seed: Int) {
  var rng = random.new(seed)
  (tolerance, gap) = ([500, 1500, 5000][rng.below(3)], 10 * rng.between(30, 90))

  // Going round a small block would be as likely as turning back.
  turns_back = rng.chance(0.25)
  has_block = not turns_back and rng.chance(0.6)
  (map, roads) = ladder(edit rng, gap, tolerance, has_block)

  // The tanker may pause at each junction, and may turn back at the second.
  left = 60 + [0, 45][rng.below(2)]
  reached = left + gap / 10
  paused = reached + [0, 45][rng.below(2)]
  var fixes = journey([
    (0, 100, 0),
    (60, 700, 0),
    (left, 700, 0),
    (reached, 700 + gap, 0),
    (paused, 700 + gap, 0),
    (paused + 29, 700 + gap + if turns_back { -290 } else { 290 }, 0),
  ])

  // Its fixes at the junctions are a little way up the side roads, and those between are wild.
  for (first, last) in [(60, left), (reached, paused)] {
    north = i32(rng.below(3 * tolerance / 2))
    for now in first..=last { fixes[now].position.y = north }
  }

  var wild = List.filled_by(reached - left - 1, index => left + 1 + index)
  if rng.chance(0.3) { wild.push(59) }
  if rng.chance(0.3) { wild.push(paused + 1) }
  trip = uploaded(map, with_wild(fixes, wild, 0, -20_000), tolerance)

  // The tolerance can take a leg further up a side road than its fixes went, and that's no scrap.
  plain = trip.road_legs()
  ends = plain.flat_map(leg => [leg.start, leg.end])
  if ends.any(time => (trip.position_at(time) else never).y > 2 * tolerance) { return }

  [leg] = trip.road_legs_across(map, 5m) else panic("the drive is broken")
  went_on = plain.any(each => roads_of(each, roads).has(2))
  expect roads_of(leg, roads)
    == if not turns_back { [0, 1, 2] } else if went_on { [0, 1, 2, 2, 1] } else { [0, 1, 1] }

  // Each end can be out by the tolerance. So can a turn, which is also short if the break hid it.
  excess = leg.distance - 100 * (890 + gap)
  expect if turns_back { excess <= 4 * tolerance } else { excess.abs() <= 2 * tolerance }
}

test "a scrap of side road beside a break adds no roads, and doesn't end the leg" (seed: Int) {
  expect_main_road(seed)
}

test "scraps at two junctions in a row, or with a turn after one, add no roads" {
  expect_main_road(each(1315, 1903, 6372, 13_966, 29_356))
}

test "the roads past a pause on a scrap count toward the caller's limit" {
  var fixes = journey([(0, 100, 0), (90, 1000, 0), (135, 1000, 0), (195, 1600, 0)])
  for now in 90..=135 { fixes[now].position.y = 600 }
  map = side_roads(0)
  trip = uploaded(map, with_wild(fixes, List.filled_by(25, index => 65 + index) + [136]))
  expect trip.road_legs().map(leg => leg.segments) == [[0], [3], [2]]
  expect_legs(trip.road_legs_across(map, 30s, 1), [(0, 195, [0, 1, 2], 1500)])
  expect trip.road_legs_across(map, 30s, 0) fails :too_many_segments(0)
}

// The pause is matched to the one-way side road. The breaks beside it last 11 s and 26 s.
fn pause_on_a_scrap() -> List<Fix> {
  var fixes = journey([(0, 100, 0), (90, 1000, 0), (135, 1000, 0), (195, 1600, 0)])
  for now in 90..=135 { fixes[now].position.y = 600 }
  with_wild(fixes, List.filled_by(10, at => 80 + at) + List.filled_by(25, at => 136 + at))
}

fn expect_ends_on_the_scrap(legs: [RoadLeg]) {
  expect legs.map(leg => (leg.start, leg.end))
    == [(second(0), second(135)), (second(161), second(195))]
  expect legs[0].segments.last() == 3 and legs[1].segments == [2]
}

test "a pause on a scrap is only left out if the break after it is short enough" {
  map = side_roads(0)
  trip = uploaded(map, pause_on_a_scrap())
  expect drives(trip) == [(0, 79, [0, 1]), (90, 135, [3]), (161, 195, [2])]
  expect_legs(trip.road_legs_across(map, 26s), [(0, 195, [0, 1, 2], 1500)])
  expect_ends_on_the_scrap(trip.road_legs_across(map, 25s))
}

test "a pause on a scrap is only left out if no part is missing after it" {
  map = side_roads(0)
  sent = send(map, cut(pause_on_a_scrap(), [], [145, 150]))
  expect_legs(join(map, sent).trip.road_legs_across(map, 26s), [(0, 195, [0, 1, 2], 1500)])
  expect_ends_on_the_scrap(join(map, pick(sent, [0, 2])).trip.road_legs_across(map, 1h))
}
