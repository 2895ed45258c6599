import random
import ../tests/helpers/logs { farm_visit, journey, second, stop, with_noise }
import ../tests/helpers/maps { meters, village }

test "a visit to a farm has a drive on each side, and is within tolerance" (seed: Int) {
  fixes = farm_visit(seed)
  trip = fit_trip(village(), fixes, [stop(7, 70, 370)], 1500)
  for fix in fixes {
    expect (try trip.position_at(fix.time)).distance(fix.position) <= 1500.0
  }

  [there, back] = trip.road_legs() else panic("there should be two drives")
  expect there.segments == [0] and back.segments == [0, 3, 3, 1]
  expect there.start == second(0) and back.end == second(580)
  expect (there.distance - 40_000).abs() < 3000 and (back.distance - 180_000).abs() < 6000
  expect trip.position_at(second(70)) == trip.position_at(second(370))
}

test "a wait on the road stands still, marked or not" (seed: Int) {
  fixes = with_noise(journey([(0, 100, 0), (20, 500, 0), (200, 500, 0), (220, 900, 0)]), seed)
  stops: List<Stop> = each([], [stop(7, 20, 200)])
  trip = fit_trip(village(), fixes, stops, 1500)
  expect trip.legs.size == 1
  place = try trip.position_at(second(20))
  expect place.y == 0
  for now in 20..=200 { expect trip.position_at(second(now)) == place }
}

test "there's a position from the first fix to the last, and none outside them" {
  trip = fit_trip(village(), farm_visit(1), [], 1500)
  expect trip.start() == second(0) and trip.end() == second(580)
  expect trip.position_at(second(0) - 1us) is none and trip.position_at(second(580) + 1us) is none
  for now in 0..580 {
    before = try trip.position_at(second(now))
    expect (try trip.position_at(second(now) + 500ms)).distance(before) < 3000.0
  }
}

test "in a gap in the log, the estimate is on the road" {
  fixes = [
    Fix { time: second(0), position: meters(500, 0) },
    Fix { time: second(100), position: meters(1000, 500) },
  ]
  trip = fit_trip(village(), fixes, [], 100)
  expect (try trip.position_at(second(50))).distance(meters(1000, 0)) <= 100.0
}

test "an empty log has no positions" {
  trip = fit_trip(village(), [], [], 1500)
  expect trip.start() is none and trip.end() is none and trip.position_at(second(0)) is none
}

test "a match that jumps, goes the wrong way or leaves the map is refused" {
  next = each(Edge.forward(5), Edge.forward(6).reversed(), Edge.forward(7))
  expect follow(village(), Edge.forward(1), [:seen(0), :enter(next)]) fails NoFit {}
}

test "no part of a stored route needs over 250 km/h, however often it turns back" (seed: Int) {
  (map, tolerance, interval) = (village(), each(1500, 10_000), each(100ms, 1s))
  longest_jump = 250 * interval.ms() / 36 + 2 * tolerance
  var rng = random.new(seed), fixes = List<Fix>(), position = meters(1000, 0), direction = 1
  for index in 0..40 {
    fixes.push(Fix { time: second(0) + interval * index, position })
    if rng.chance(0.8) { direction = -direction }
    position.x += i32(direction * (longest_jump - rng.below(longest_jump / 10)))
  }

  for leg in fit_trip(map, fixes, [], tolerance).legs {
    :on_road(drive) = leg else continue
    var passed = List<(Moment, Int)>()
    for sighting in log.sightings(fixes, [], tolerance) {
      now = sighting.arrived()
      if not leg.first().time <= now <= leg.end() { continue }

      distance = drive.schedule.distance_at(now)
      step = try drive.route.steps.find_where(each => distance <= each.origin + each.exit)
      near = try drive.route.distances_near(step, sighting, tolerance)
      for (then, furthest) in passed {
        // Each end has the tolerance for noise. One turn can add that again, there and back, since
        // the fixes just after it may be stored before it.
        expect near.low - furthest <= 250 * (now - then).ms() / 36 + 4 * tolerance
      }

      passed.push((now, near.high))
    }
  }
}

test "a real turn in the road is stored where it happened, however frequent the fixes" (seed: Int) {
  per_second = each(1, 25)
  fixes = List.filled_by(20 * per_second + 1, at => Fix {
    time: second(0) + 1s * at / per_second,
    position: meters(500 - (10 * at / per_second - 100).abs(), 0),
  })

  [:on_road(drive)] = fit_trip(village(), with_noise(fixes, seed), [], 1500).legs
    else panic("there should be one drive")
  expect drive.route.steps.size == 2 and (Int(drive.route.steps[0].exit) - 50_000).abs() <= 500
}
