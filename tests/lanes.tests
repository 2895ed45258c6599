// A lane that the tanker stood on stays in the list across breaks.

import random
import ../demo/countryside { send }
import ../tripcoder { Fix, RoadMap, Segment, Stop, decode, encode, join }
import ./helpers/checks { expect_legs }
import ./helpers/logs { journey, second, stop, with_noise, with_wild }
import ./helpers/maps { junction_nodes, junction_segments, meters, with_close_nodes }
import ./helpers/trips { cut, cuts_each, roads_of }

// The lane is segment 2, and is 120 m long.
fn farm() -> RoadMap {
  RoadMap(junction_nodes[..3] + [meters(1000, 120)], junction_segments)
}

fn collection() -> List<Fix> {
  journey([
    (0, 100, 0),
    (90, 1000, 0),
    (114, 1000, 120),
    (413, 1000, 120),
    (425, 1000, 0),
    (515, 1900, 0),
  ])
}

test "a farm's lane is kept, though the only fix on the way down is wild" {
  var fixes = collection().filter(fix => (fix.time - second(0)).seconds() % 10 == 0)
  fixes[42].position = meters(1040, 50)
  stops: List<Stop> = each([stop(17, 114, 413)], [])
  trip = decode(farm(), encode(farm(), fixes, stops, 1500))
  expect_legs(trip.road_legs_across(farm(), 30s), [(0, 510, [0, 2, 2, 1], 1990)], give: 50)
}

test "a farm's lane is kept, though every fix on the way down or up is wild" {
  (first, count, longest_break) = each((414, 12, 15s), (90, 24, 30s))
  fixes = with_wild(collection(), List.filled_by(count, index => first + index), 4000, 2000)
  trip = decode(farm(), encode(farm(), fixes, [stop(17, 114, 413)], 1500))
  expect_legs(
    trip.road_legs_across(farm(), longest_break),
    [(0, 515, [0, 2, 2, 1], 2040)],
    give: 50,
  )
}

fn expect_lane_kept(seed: Int) {
  var rng = random.new(seed)
  tolerance = [1000, 1500, 5000][rng.below(3)]

  // The tanker can be stored a tolerance and its noise short of where it stood.
  length = 3 * tolerance / 100 + 10 + rng.below(120)
  nodes = junction_nodes[..3] + [meters(1000, length + [0, 300][rng.below(2)])]
  (map, roads) = with_close_nodes(nodes, junction_segments, [1000, 10][rng.below(2)])

  // Wild fixes hide the way up or the way down, and some of the time at the farm.
  is_marked = rng.chance(0.5)
  (seen, hidden) = (rng.below(100) + if is_marked { 10 } else { 80 }, rng.below(2) * rng.below(30))
  arrived = 50 + length / 5
  departed = arrived + seen + hidden
  back = departed + length / 5
  (first, last) = if rng.chance(0.5) {
    (45, arrived + hidden - 1)
  } else {
    (arrived + seen + 1, back + 5)
  }

  (onward, exit) = [(500, 0), (1500, 1)][rng.below(2)]
  drive = journey([
    (0, 500, 0),
    (50, 1000, 0),
    (arrived, 1000, length),
    (departed, 1000, length),
    (back, 1000, 0),
    (back + 50, onward, 0),
  ])

  wild = List.filled_by(last - first + 1, index => first + index)
  interval = [1, 1, 5][rng.below(3)]
  fixes = with_wild(with_noise(drive, seed), wild, 20_000, 20_000)
    .filter(fix => (fix.time - second(0)).seconds() % interval == 0)

  // Stops that are out of order mustn't hide the one at the farm.
  others: List<Stop> = [stop(1, 900, 910), stop(2, -20, -10)]
  stops = if is_marked { others + [stop(17, arrived, departed)] } else { others }
  cuts = cuts_each([120, 30][rng.below(2)], [1000, 30][rng.below(2)], fixes.size)
  trip = join(map, send(map, cut(fixes, stops, cuts), tolerance)).trip

  // A part that ends among wild fixes can leave the tanker off-road for its whole stay.
  middle = second(if first == 45 { last + seen / 2 } else { first - seen / 2 })
  if cuts.size > 0 and not trip.road_legs().any(leg => leg.start <= middle <= leg.end) { return }

  [leg] = trip.road_legs_across(map, 5m) else panic("the drive is broken")
  var listed = roads_of(leg, roads)

  // A cut can make a road leg turn back, and then on again.
  if cuts.size > 0 { listed.dedup() }
  expect listed == if cuts.size > 0 { [0, 2, exit] } else { [0, 2, 2, exit] }

  // Each end can be out by the tolerance and the noise, and so can the turn, which counts twice.
  driven = 100 * (1000 + 2 * length - 10 * ((back + 50) % interval))
  expect (leg.distance - driven).abs() <= 4 * (tolerance + 600)
}

test "a lane that the tanker stood on is kept, whichever leg has it" (seed: Int) {
  expect_lane_kept(seed)
}

fn listed_at_farm(fixes: [Fix], stops: [Stop]) -> List<List<Size>> {
  trip = decode(farm(), encode(farm(), fixes, stops, 1500))
  trip.road_legs_across(farm(), 1m).map(leg => leg.segments)
}

// The tanker is at the farm from second 114 to `departed`.
fn visit(departed: Int, wild: [(Int, Int)]) -> List<Fix> {
  drive = collection()[..114]
    + journey([(114, 1000, 120), (departed, 1000, 120), (departed + 12, 1000, 0), (300, 1900, 0)])
  seconds = wild.flat_map(((first, last)) => List.filled_by(last - first + 1, at => first + at))
  with_wild(drive, seconds, 4000, 2000)
}

test "a lane is kept for a stop, even if wild fixes hide both its ends" {
  fixes = visit(160, [(90, 119), (155, 172)])
  expect listed_at_farm(fixes, [stop(17, 114, 160)]) == [[0, 2, 2, 1]]
}

test "a lane is kept for a stop that has just one fix" {
  fixes = visit(114, [(115, 126)])
  expect listed_at_farm(fixes, [stop(17, 114, 114)]) == [[0, 2, 2, 1]]
  expect listed_at_farm(fixes, []) == [[0, 1]]
}

test "a lane is kept for a wait, even if a wild fix leaves neither half a minute long" {
  expect listed_at_farm(visit(204, [(159, 159), (205, 216)]), []) == [[0, 2, 2, 1]]
}

test "standing at the junction doesn't keep a side road that a wild fix was on" {
  // The side road is one-way, so that the matcher can't turn back on it.
  (side, now) = each((Segment { from: 1, to: 3 }, 210), (Segment { from: 3, to: 1 }, 90))
  map = RoadMap(junction_nodes, junction_segments[..2] + [Segment { ..side, is_one_way: true }])
  var fixes = journey([(0, 100, 0), (90, 1000, 0), (210, 1000, 0), (270, 1600, 0)])
  fixes[now].position = meters(1000, 60)
  stops: List<Stop> = each([], [stop(17, 89, 211)], [stop(17, 30, 1000)])
  trip = decode(map, encode(map, fixes, stops, 1500))
  expect trip.road_legs().flat_map(leg => leg.segments) == [0, 2, 1]
  expect_legs(trip.road_legs_across(map, 2s), [(0, 270, [0, 1], 1500)])
}
