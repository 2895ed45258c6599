// Times the package on a map of nearly a million segments, and reports how small its uploads are.

import tripcoder { Fix, RoadMap }
import ../demo/countryside { Countryside, Day }

fn main() {
  land = Countryside(225, 1)
  started = Clock.monotonic()
  map = RoadMap(land.nodes, land.segments)
  Console.print("a map of {land.segments.size} segments: {(Clock.monotonic() - started).ms()} ms")

  days = List.filled_by(30, date => land.drive(250, round: date % 3, date: date))
  for tolerance in [500, 1000, 1500, 5000] { report("each second", map, days, tolerance) }
  for seconds in [10, 60] {
    report("each {seconds} s", map, days.map(day => thinned(day, seconds)), 1500)
  }

  driven = days[..3].flat_map(day => {
    tripcoder.decode(map, tripcoder.encode(map, day.fixes, day.stops, 1500)).road_legs()
  })

  practiced = RoadMap(land.nodes, land.segments, driven.map(leg => leg.segments))
  report("usual routes", practiced, days[3..], 1500)
  report("no roads", RoadMap([], []), days, 1500)
  report("a year in one trip", map, [land.drive(365 * 250, round: 1, date: 0)], 1500)
}

fn thinned(day: Day, seconds: Int) -> Day {
  Day { ..day, fixes: day.fixes.filter(fix => fix.time.seconds() % seconds == 0) }
}

fn report(name: Str, map: RoadMap, days: [Day], tolerance: tripcoder.Tolerance) {
  started = Clock.monotonic()
  uploads = days.map(day => tripcoder.encode(map, day.fixes, day.stops, tolerance))
  encoded = Clock.monotonic()
  trips = uploads.map(upload => tripcoder.decode(map, upload))
  decoded = Clock.monotonic()

  fixes = days.sum(day => day.fixes.size)
  Console.print(
    "{name}, within {tolerance / 100} m: {fixes / days.size} fixes a trip"
      + " in {uploads.sum(upload => upload.size) / days.size} bytes"
      + " and {trips.sum(trip => trip.road_legs().size) / days.size} road legs,"
      + " encoded in {(encoded - started).micros() * 1000 / fixes} ns a fix,"
      + " decoded in {(decoded - encoded).micros() / days.size} us"
  )
}
