// A part can end while the tanker waits, before it's known which way that faces.

import codec
import random
import ../demo/countryside { send }
import ../tripcoder { Stop, join }
import ./helpers/checks { expect_legs }
import ./helpers/logs { journey, second, stop, with_noise, with_wild }
import ./helpers/maps { junction, junction_nodes, junction_segments, meters, with_close_nodes }
import ./helpers/trips { cut, cuts_each, roads_of, uploaded }

test "in parts, a wild fix during a wait adds no turns, and hides none" {
  (start, end) = each((900, 100), (100, 900), (900, 900), (100, 100))
  var fixes = journey([(0, start, 0), (40, 500, 0), (120, 500, 0), (160, end, 0)])
  fixes[80].position = meters(540, -40)
  listed =
    join(junction(), send(junction(), cut(fixes, [], [100]))).trip.road_legs_across(junction(), 5s)
  if start == end {
    expect_legs(listed, [(0, 160, [0, 0], 800)], give: 50)
  } else {
    expect_legs(listed, [(0, 160, [0], 800)])
  }
}

fn expect_no_false_turns(seed: Int) {
  var rng = random.new(seed)
  tolerance = [1000, 1500, 5000][rng.below(3)]
  (map, roads) = with_close_nodes(junction_nodes, junction_segments, [1000, 70, 10][rng.below(3)])

  // The wait is halfway along a road, or at the junction. The tanker goes on, or goes back.
  (place, way) = ([500, 1000][rng.below(2)], [-400, 400][rng.below(2)])
  goes_back = place == 500 and rng.chance(0.3)
  departed = 40 + rng.between(20, 200)
  end = if goes_back { place - way } else { place + way }
  drive =
    journey([(0, place - way, 0), (40, place, 0), (departed, place, 0), (departed + 40, end, 0)])
  wild = List.filled_by(rng.between(1, 3), _ => rng.between(41, departed))
  fixes = with_wild(if rng.chance(0.7) { with_noise(drive, seed) } else { drive }, wild, 0, -20_000)

  stops: List<Stop> = if rng.chance(0.3) { [stop(17, 40, departed)] } else { [] }
  cuts = cuts_each([10, 30, 120][rng.below(3)], rng.between(20, 140), fixes.size)
  trip = join(map, send(map, cut(fixes, stops, cuts), tolerance)).trip

  // A turn that a cut made just before a break is kept, as NOTES.md says.
  if trip.road_legs().reversed()[1..].any(leg => leg.segments.size > Set.of(leg.segments).size) {
    return
  }

  [leg] = trip.road_legs_across(map, 5m) else panic("the drive is broken")
  driven: List<Size> = if goes_back {
    [0, 0]
  } else if place == 500 {
    [0]
  } else if way > 0 {
    [0, 1]
  } else {
    [1, 0]
  }

  expect roads_of(leg, roads) == driven

  // Each end can be out by the tolerance and the noise. So can a turn, which is also short if a
  // break hid it.
  (excess, give) = (leg.distance - 80_000, 2 * (tolerance + 400))
  expect if goes_back { excess <= 2 * give } else { excess.abs() <= give }
}

// Seed 153634 fails, since it lists two false turns. README.md gives that as a rare limit, so a
// long run with `--for` may find it, or one like it.
test "no wild fixes and cuts during a wait add a turn or a road" (seed: Int) {
  expect_no_false_turns(seed)
}

test "a false start that turns twice before the tanker pulls away is left out" {
  expect_no_false_turns(each(6768, 19_407, 25_045))
}

test "a real turn just after a break is kept, with its distance" {
  fixes = with_wild(journey([(0, 100, 0), (50, 600, 0), (100, 100, 0)]), [each(46..50)])
  listed = uploaded(junction(), fixes).road_legs_across(junction(), 5s)
  expect_legs(listed, [(0, 100, [0, 0], 1000)])
}

test "a short trip up a lane is kept, though only the leg after the break has it" {
  drive = journey([(0, 500, 0), (50, 1000, 0), (62, 1000, 60), (74, 1000, 0), (124, 1500, 0)])
  trip = uploaded(junction(), with_wild(drive, [50, 51, 52, 53, 54, 55], 4000, 4000))
  expect trip.road_legs().map(leg => leg.segments) == [[0], [2, 2, 1]]
  expect trip.road_legs_across(junction(), 10s).map(leg => leg.segments) == [[0, 2, 2, 1]]
}

test "stored parts keep their false start in their road legs, and are listed without it" {
  stored = [
    "81972b01901f6c841f07000000000000008069dcbfa11ff328b944c4000230551119851c64a964784d8018aeb31839"
      + "dff328",
    "81972b01901f6c841f0700000039dff32881e9dc9fa11ff328b97473080210c0c351b98018aeb1ad81147d68272822"
      + "80c543ccc7",
  ]

  trip = join(junction(), stored.map(hex => codec.from_hex(hex) else never)).trip
  expect trip.road_legs().map(leg => (leg.start, leg.end, leg.segments, leg.distance))
    == [(second(0), second(79), [0], 41_250), (second(81), second(160), [0, 0], 40_751)]
  expect [0, 79, 80, 100, 160].map(now => trip.position_at(second(now))?.x)
    == [90_250, 49_000, 54_000, 48_501, 10_750]
  expect_legs(trip.road_legs_across(junction(), 5s), [(0, 160, [0], 800)])
}
