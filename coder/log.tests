import ../tests/helpers/logs { journey, second, stop, with_noise }
import ../tests/helpers/maps { meters }

fn halts(fixes: [Fix], stops: [Stop], tolerance: Tolerance) -> List<(Moment, Moment)> {
  found = sightings(fixes, stops, tolerance)
  found.filter(each => each.is_halt()).map(halt => (halt.arrived(), halt.departed()))
}

test "fixes have to be in order, and a stop can't run backward" {
  fixes = journey([(0, 0, 0), (2, 20, 0)])
  expect validate(fixes, [stop(1, 9, 9), stop(2, 0, 20)]) succeeds
  expect validate([fixes[0], fixes[2], fixes[1]], []) fails :fix_out_of_order(2)
  expect validate([fixes[0], fixes[0]], []) fails :fix_out_of_order(1)
  expect validate(fixes, [stop(1, 0, 1), stop(2, 2, 1)]) fails :stop_ends_before_it_starts(1)
}

test "a marked stop is a halt, however short" (seed: Int) {
  fixes = with_noise(journey([(0, 0, 0), (10, 100, 0), (15, 100, 0), (25, 200, 0)]), seed)
  expect halts(fixes, [stop(1, 10, 15)], 1500) == [(second(10), second(15))]
  expect halts(fixes, [], 1500) == []
}

test "a stop that's marked while driving isn't a halt" {
  expect halts(journey([(0, 0, 0), (100, 1000, 0)]), [stop(1, 20, 60)], 1500) == []
}

test "a long wait is a halt without being marked" (seed: Int) {
  fixes = with_noise(journey([(0, 0, 0), (10, 200, 0), (310, 200, 0), (320, 400, 0)]), seed)
  expect halts(fixes, [], 1500) == [(second(10), second(310))]
}

test "a halt keeps its first fix when that's as near to the one before" {
  fixes = journey([(0, 0, 0), (9, 180, 0), (10, 194, 0), (11, 204, 0), (12, 200, 0), (310, 200, 0)])
  expect halts(fixes, [], 1500) == [(second(10), second(310))]
}

test "walking pace isn't a halt, whatever the tolerance" {
  expect halts(journey([(0, 0, 0), (600, 600, 0)]), [], each(0, 1500, 100_000)) == []
}

test "each fix is in one sighting, and within tolerance of it" (
  steps: List<(u8, i8, i8)>,
  marks: List<(u8, u8)>,
  tolerance: u8,
) {
  var fixes = List<Fix>(), now = 0
  for (wait, x, y) in steps {
    now += Int(wait) + 1
    fixes.push(Fix { time: second(now), position: Point { x, y } })
  }

  stops = marks.map(((start, length)) => stop(1, start, Int(start) + length))
  found = sightings(fixes, stops, tolerance)
  expect found.flat_map(each => copy each.fixes) == fixes
  for each in found {
    expect each.fixes.size > 0
    expect each.fixes.all(fix => fix.position.distance(each.position) <= F64(tolerance))
  }
}

test "a wait has to last a minute, and stay within 20 m" {
  (seconds, width) = (each(59, 60), each(2000, 2001))
  fixes = [
    Fix { time: second(0), position: meters(0, 0) },
    Fix { time: second(seconds), position: Point { x: i32(width), y: 0 } },
  ]

  expect halts(fixes, [], 100_000).size == Int(seconds == 60 and width == 2000)
}

test "each standstill in a slow queue is in one halt" {
  fixes = journey([
    (0, 0, 0),
    (500, 100, 0),
    (570, 100, 0),
    (571, 110, 0),
    (1600, 110, 0),
    (2100, 210, 0),
  ])
  (start, end) = each((500, 570), (571, 1600))
  expect halts(fixes, [], 1500)
    .any(((arrived, departed)) => arrived <= second(start) and second(end) <= departed)
}

test "a wait that's noisier than the tolerance is a halt, if it keeps near its mean" {
  fixes = List.filled_by(121, now => Fix {
    time: second(now),
    position: meters([0, 9, 0, -9][now % 4], 0),
  })

  expect halts(fixes, [], 1500) == [(second(0), second(120))]
}
