import ./log { Fix, Stop }
import ../tests/helpers/logs { journey, second, stop, with_noise }
import ../tests/helpers/maps { meters }

fn fit_log(fixes: [Fix], stops: [Stop], tolerance: Tolerance) -> Track {
  Track.fit(log.sightings(fixes, stops, tolerance), tolerance)
}

test "with no tolerance, only the corners are kept" {
  track = fit_log(journey([(0, 0, 0), (100, 500, 0), (137, 500, 370)]), [], 0)
  expect track.waypoints == [
    Waypoint { time: second(0), position: meters(0, 0) },
    Waypoint { time: second(100), position: meters(500, 0) },
    Waypoint { time: second(137), position: meters(500, 370) },
  ]
}

test "a noisy straight needs only its ends" (seed: Int) {
  expect fit_log(with_noise(journey([(0, 0, 0), (500, 2000, 900)]), seed), [], 2000).waypoints.size
    == 2
}

test "a track stands still through a stop" (seed: Int) {
  fixes = with_noise(journey([(0, 0, 0), (10, 50, 0), (30, 50, 0), (40, 100, 0)]), seed)
  track = fit_log(fixes, [stop(1, 10, 30)], 1500)
  for now in 10..=30 {
    expect track.position_at(second(now)) == track.position_at(second(10))
  }
}

test "any positions on the grid are kept within tolerance" (
  positions: List<Point>,
  tolerance: Tolerance,
) {
  fixes = List.filled_by(positions.size, index => Fix {
    time: second(index * index),
    position: positions[index],
  })

  if fixes.is_empty() { return }
  track = fit_log(fixes, [], tolerance)
  for fix in fixes {
    expect track.position_at(fix.time).is_within(tolerance, fix.position)
  }
}

test "the search finds where a run of successes ends" {
  end = each(1..20)
  last = each(0..end)
  expect furthest(0, end, number => number <= last) == last
}
