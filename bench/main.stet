// Times the package on a map of nearly a million segments, and reports how small its uploads are.

import tripcoder { Fix, RoadMap }
import ../demo/countryside { Countryside, Day, send, with_wild_fixes }

fn main() {
  land = Countryside(225, 1)
  started = Clock.monotonic()
  map = RoadMap(land.nodes, land.segments)
  Console.print("a map of {land.segments.size} segments: {(Clock.monotonic() - started).ms()} ms")

  days = List.filled_by(30, date => land.drive(250, round: date % 3, date: date))
  for tolerance in [500, 1000, 1500, 5000] { report("each second", map, days, tolerance) }
  for seconds in [10, 60] {
    report("each {seconds} s", map, days.map(day => thinned(day, seconds)), 1500)
  }

  driven = days[..3].flat_map(day => {
    tripcoder.decode(map, tripcoder.encode(map, day.fixes, day.stops, 1500)).road_legs()
  })

  practiced = RoadMap(land.nodes, land.segments, driven.map(leg => leg.segments))
  report("usual routes", practiced, days[3..], 1500)
  report("no roads", RoadMap([], []), days, 1500)
  report("a year in one trip", map, [land.drive(365 * 250, round: 1, date: 0)], 1500)
  for seconds in [10, 30, 120, 600] { report_parts(map, days, seconds, 1500) }
  for longest_break in [0s, 5s] { report_breaks(map, days, longest_break) }
}

fn thinned(day: Day, seconds: Int) -> Day {
  Day { ..day, fixes: day.fixes.filter(fix => fix.time.seconds() % seconds == 0) }
}

fn report(name: Str, map: RoadMap, days: [Day], tolerance: tripcoder.Tolerance) {
  started = Clock.monotonic()
  uploads = days.map(day => tripcoder.encode(map, day.fixes, day.stops, tolerance))
  encoded = Clock.monotonic()
  trips = uploads.map(upload => tripcoder.decode(map, upload))
  decoded = Clock.monotonic()

  fixes = days.sum(day => day.fixes.size)
  Console.print(
    "{name}, within {tolerance / 100} m: {fixes / days.size} fixes a trip"
      + " in {uploads.sum(upload => upload.size) / days.size} bytes"
      + " and {trips.sum(trip => trip.road_legs().size) / days.size} road legs,"
      + " encoded in {(encoded - started).micros() * 1000 / fixes} ns a fix,"
      + " decoded in {(decoded - encoded).micros() / days.size} us"
  )
}

// Sends each day in parts of this many seconds, and compares them with separate uploads.
fn report_parts(map: RoadMap, days: [Day], seconds: Size, tolerance: tripcoder.Tolerance) {
  split = days.map(day => day.split(seconds))
  started = Clock.monotonic()
  rounds = split.map(batches => send(map, batches, tolerance))
  sent = Clock.monotonic()
  trips = rounds.map(parts => tripcoder.join(map, parts).trip)
  joined = Clock.monotonic()

  count = rounds.sum(parts => parts.size)
  bytes = rounds.sum(parts => parts.sum(each => each.size))
  separate = split.sum(batches => {
    batches.sum(each => tripcoder.encode(map, each.fixes, each.stops, tolerance).size)
  })

  moved = trips.sum(trip => {
    trip.stops.count(stop => trip.position_at(stop.arrived) != trip.position_at(stop.departed))
  })

  Console.print(
    "a part each {seconds} s: {(F64(bytes) / F64(count)).to_fixed(1)} bytes a part"
      + " against {(F64(separate) / F64(count)).to_fixed(1)} sent separately,"
      + " {bytes / days.size} bytes"
      + " and {trips.sum(trip => trip.road_legs().size) / days.size} road legs a trip,"
      + " {moved} of {days.sum(day => day.stops.size)} stops moved,"
      + " made in {(sent - started).micros() / count} us a part,"
      + " joined in {(joined - sent).micros() / days.size} us"
  )
}

// Makes one fix in 200 wild, and compares the list across breaks with the day's real drives.
fn report_breaks(map: RoadMap, days: [Day], longest_break: Duration) {
  clean = days.flat_map(day => {
    tripcoder.decode(map, tripcoder.encode(map, day.fixes, day.stops, 1500)).road_legs()
  })

  trips = days.map(day => {
    tripcoder.decode(map, tripcoder.encode(map, with_wild_fixes(day.fixes, 200), day.stops, 1500))
  })

  started = Clock.monotonic()
  listed = trips.flat_map(trip => trip.road_legs_across(map, longest_break))
  elapsed = Clock.monotonic() - started

  excess = listed.sum(leg => leg.distance) - clean.sum(leg => leg.distance)
  Console.print(
    "wild fixes, across breaks of {longest_break}: {listed.size / days.size} legs a trip"
      + " for {clean.size / days.size} drives, {excess / 100 / days.size} m out,"
      + " listed in {elapsed.micros() / days.size} us"
  )
}
