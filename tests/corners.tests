// A wait beside a corner doesn't take the tanker off the road.

import random
import ../demo/countryside { send }
import ../tripcoder { Fix, Segment, Stop, decode, encode, join }
import ./helpers/checks { expect_legs }
import ./helpers/logs { journey, second, stop }
import ./helpers/maps { at_angle, junction, meters, with_close_nodes }
import ./helpers/trips { cut, cuts_each, roads_of }

test "a wait just past a turn doesn't split a drive with frequent fixes" {
  path = [(0, 710, 0), (29, 1000, 0), (30, 1000, 10), (120, 1000, 10), (150, 1000, 310)]
  stops: List<Stop> = each([], [stop(17, 30, 120)])
  upload = encode(junction(), journey(path, each(10, 20)), stops, each(1500, 2000))
  expect_legs(decode(junction(), upload).road_legs(), [(0, 150, [0, 2], 600)], give: 40)
}

fn expect_round_corner(seed: Int) {
  var rng = random.new(seed)
  tolerance = [500, 1500, 2000, 5000][rng.below(4)]

  // The tanker turns by up to 150 degrees, at a bend or at a junction whose main road goes on.
  (corner, bend) = (meters(1000, 0), rng.between(30, 150))
  nodes = [meters(0, 0), corner, at_angle(corner, bend, 100_000), meters(2000, 0)]
  is_one_way = rng.chance(0.2)
  segments = [(0, 1), (1, 2), (1, 3)].map(((from, to)) => Segment {
    from: u32(from),
    to: u32(to),
    is_one_way,
  })

  (map, roads) = with_close_nodes(nodes, segments[..2 + rng.below(2)], [1000, 10][rng.below(2)])

  // It waits a little way before or after that, and may stop dead or brake smoothly.
  waiting_at = rng.between(-2 * tolerance, 3 * tolerance)
  (speed, braking) = (F64(rng.between(500, 1400)), [0.0, 4.0, 12.0][rng.below(3)])
  (per_second, noise) = ([1, 5, 10, 20, 50][rng.below(5)], rng.below(2) * tolerance / 20)
  fixes = List.filled_by(190 * per_second + 1, at => {
    away = at - at.clamp(60 * per_second, 130 * per_second)
    time = F64(away.abs()) / F64(per_second)
    gone = speed * if time < braking { time * time / (2.0 * braking) } else { time - braking / 2.0 }
    along = waiting_at + away.sign() * gone.to_int_clamped(0, 90_000)
    var position = at_angle(corner, if along > 0 { bend } else { 0 }, along)
    position.x += i32(rng.between(-noise, noise))
    position.y += i32(rng.between(-noise, noise))
    Fix { time: second(0) + 1s * at / per_second, position }
  })

  stops: List<Stop> = if rng.chance(0.5) { [stop(17, 60, 130)] } else { [] }
  trip = decode(map, encode(map, fixes, stops, tolerance))
  expect trip.road_legs().map(leg => (leg.start, leg.end, roads_of(leg, roads)))
    == [(second(0), second(190), [0, 1])]
  expect trip.position_at(second(60)) == trip.position_at(second(130))

  // As README.md says, a drive may break if a part ends on the wrong road of the junction.
  cuts = cuts_each(per_second * rng.between(10, 120), per_second * rng.between(40, 80), fixes.size)
  legs = join(map, send(map, cut(fixes, stops, cuts), tolerance)).trip.road_legs()
  expect legs.size == 1 or roads_of(legs[0], roads) == [0, 2]
}

test "no wait beside a corner splits the drive, however frequent the fixes" (seed: Int) {
  expect_round_corner(seed)
}

test "a leap into a wait still isn't driven" {
  // In a tenth of a second, 250 km/h and the allowances for noise come to 37 m.
  leap = each(35, 40)
  fixes = journey([(0, 100, 0), (30, 400, 0)], 10)
    + journey([(30, 400 + leap, 0), (120, 400 + leap, 0), (150, 800, 0)], 10)[1..]
  trip = decode(junction(), encode(junction(), fixes, [], 1500))
  expect trip.road_legs().size == if leap < 37 { 1 } else { 2 }
}
