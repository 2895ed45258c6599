// A lane that the tanker stood on stays in the list across breaks.

import ../coder/fixtures { journey, meters, second, stop }
import ../tripcoder { Fix, RoadMap, Stop, decode, encode }
import ./listings { expect_legs, with_wild }
import ./rounds { junction_nodes, junction_segments }

// The lane is segment 2, and is 120 m long.
fn farm() -> RoadMap {
  RoadMap(junction_nodes[..3] + [meters(1000, 120)], junction_segments)
}

fn collection() -> List<Fix> {
  journey([
    (0, 100, 0),
    (90, 1000, 0),
    (114, 1000, 120),
    (413, 1000, 120),
    (425, 1000, 0),
    (515, 1900, 0),
  ])
}

test "a farm's lane is kept, though the only fix on the way down is wild" {
  var fixes = collection().filter(fix => (fix.time - second(0)).seconds() % 10 == 0)
  fixes[42].position = meters(1040, 50)
  stops: List<Stop> = each([stop(17, 114, 413)], [])
  trip = decode(farm(), encode(farm(), fixes, stops, 1500))
  expect_legs(trip.road_legs_across(farm(), 30s), [(0, 510, [0, 2, 2, 1], 1990)], give: 50)
}

test "a farm's lane is kept, though every fix on the way down or up is wild" {
  (first, count, longest_break) = each((414, 12, 15s), (90, 24, 30s))
  fixes = with_wild(collection(), List.filled_by(count, index => first + index), 4000, 2000)
  trip = decode(farm(), encode(farm(), fixes, [stop(17, 114, 413)], 1500))
  expect_legs(
    trip.road_legs_across(farm(), longest_break),
    [(0, 515, [0, 2, 2, 1], 2040)],
    give: 50,
  )
}
