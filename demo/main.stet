// Compresses one day of a milk round, and asks the upload where the tanker was.

import tripcoder { RoadMap }
import ./countryside { Countryside, send, with_wild_fixes }

const tolerance = 1500  // 15 m

fn main() {
  land = Countryside(20, 1)
  map = RoadMap(land.nodes, land.segments)

  // On the tanker.
  day = land.drive(250, round: 1, date: 0)
  upload = tripcoder.encode(map, day.fixes, day.stops, tolerance)
  Console.print("{day.fixes.size} fixes and {day.stops.size} stops take {upload.size} bytes")

  // At the dairy.
  trip = tripcoder.decode(map, upload)
  legs = trip.road_legs()
  Console.print("{legs.sum(leg => leg.distance) / 100_000} km on the roads, in {legs.size} legs")

  var worst = 0.0
  for fix in day.fixes {
    position = trip.position_at(fix.time) else panic("each logged moment has a position")
    worst = max(worst, position.distance(fix.position))
  }

  Console.print("the worst position is {(worst / 100.0).to_fixed(2)} m out")
  for stop in trip.stops.first_items(3) {
    place = trip.position_at(stop.arrived) else panic("these stops are inside the log")
    Console.print(
      "farm {stop.farm}, at ({place.x}, {place.y}), {stop.arrived} for {stop.departed - stop.arrived}"
    )
  }

  // The same day, under trees.
  wild = tripcoder.encode(map, with_wild_fixes(day.fixes, 200), day.stops, tolerance)
  broken = tripcoder.decode(map, wild)
  Console.print(
    "with wild fixes it has {broken.road_legs().size} legs,"
      + " or {broken.road_legs_across(map, longest_break: 5s).size} across breaks of up to 5 s"
  )

  // The same day, sent each two minutes. One part is lost on the way.
  var parts = send(map, day.split(120), tolerance)
  Console.print("{parts.size} parts take {parts.sum(bytes => bytes.size)} bytes")
  _ = parts.remove(100)
  joined = tripcoder.join(map, parts)
  for range in joined.missing {
    Console.print("parts {range.first} to {range.last} are missing")
  }

  Console.print("the rest join into {joined.trip.road_legs().size} road legs")

  // A map from before the last lane was built.
  old_map = RoadMap(land.nodes, land.segments[..land.segments.size - 12])
  _ = tripcoder.decode(old_map, upload) catch e { Console.print("with an old map: {e}") }
}
