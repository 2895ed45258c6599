// A scrap of side road beside a break doesn't change the list.

import ../coder/fixtures { journey, meters, second }
import ../tripcoder { Fix, RoadMap, Segment }
import ./listings { expect_legs, uploaded, with_wild }

//              5 --(5)-- 4
//              |         |
//             (4)       (3), one way down
//              |         |
//   0 ---(0)-- 1 --(1)-- 2 ---(2)--- 3
const block_nodes = [
  meters(0, 0),
  meters(810, 0),
  meters(1000, 0),
  meters(2000, 0),
  meters(1000, 200),
  meters(810, 200),
]

const block_segments = [
  Segment { from: 0, to: 1 },
  Segment { from: 1, to: 2 },
  Segment { from: 2, to: 3 },
  Segment { from: 4, to: 2, is_one_way: true },
  Segment { from: 1, to: 5 },
  Segment { from: 5, to: 4 },
]

// The block, or just its side road, either one-way or two-way.
fn side_roads(which: Int) -> RoadMap {
  var segments = copy block_segments[..if which == 0 { 6 } else { 4 }]
  if which == 2 { segments[3].is_one_way = false }
  RoadMap(block_nodes, segments)
}

fn straight_drive() -> List<Fix> { journey([(0, 86, 0), (120, 1886, 0)]) }

test "a noisy fix beside a junction, after a wild one, adds no roads" {
  var fixes = List.filled_by(13, at => straight_drive()[10 * at])
  fixes[5].position = meters(876, -40)
  fixes[6].position = meters(986, 6)
  map = side_roads(each(0..3))
  expect_legs(uploaded(map, fixes).road_legs_across(map, 30s), [(0, 120, [0, 1, 2], 1800)])
}

test "nor does it after a run of wild fixes" {
  var fixes = with_wild(straight_drive(), List.filled_by(15, index => 45 + index))
  fixes[60].position = meters(986, 6)
  map = side_roads(each(0..3))
  expect_legs(uploaded(map, fixes).road_legs_across(map, 30s), [(0, 120, [0, 1, 2], 1800)])
}

test "a drive that really goes round the block is listed that way" {
  var fixes = journey([
    (0, 110, 0),
    (70, 810, 0),
    (90, 810, 200),
    (109, 1000, 200),
    (129, 1000, 0),
    (199, 1700, 0),
  ])

  for now in 68..=118 { fixes[now].position = meters(900, 100) }
  map = side_roads(0)
  expect_legs(uploaded(map, fixes).road_legs_across(map, 1m), [(0, 199, [0, 4, 5, 3, 2], 1990)])
}
