// Decides where the vehicle turned back in the road.
//
// The matcher's guess lags a search radius behind the furthest fix, so the turn may be several
// edges on from it. The matcher tries a turn at every node, which is why only those that it chose
// are placed, and afterward.

import ./geometry { Point, Tolerance }
import ./log { Sighting }
import ./matching { Event, Progress, search_radius }
import ./road_map { Edge, RoadMap }
import ./schedule { NoFit }

// The same as a matcher's Event, but `turn_at` has the very offset of the turn, on the last edge.
pub type PlacedEvent = enter(Edge) | turn_at(Int) | seen(Int) | off_road

// An edge's length is a u32, and a turn's reach is at most 200 m past its end. The matcher isn't
// proved to keep to that, so a reach that's well beyond it is refused before a sum can overflow.
const longest_reach = 1 << 33

// Returns the matcher's events with each turn on an edge, which may be one that this adds. `start`
// is for a drive that's carried on from an earlier part.
pub fn place(
  map: RoadMap,
  start: Progress?,
  events: [Event],
  sightings: [Sighting],
  tolerance: Tolerance,
) -> List<PlacedEvent> fails NoFit {
  // `furthest` is the last sighting that moved the vehicle, unless that was in an earlier part.
  var edge = start?.edge, offset = start.map(each => Int(each.offset)), furthest: Point? = none
  var placed = List<PlacedEvent>(), count = 0
  placed.reserve(events.size)
  for event in events {
    match event {
      :enter(next) => {
        placed.push(:enter(next))
        (edge, offset) = (next, none)
      }
      :seen(reached) => {
        if offset != reached {
          furthest = (sightings.get(count) else fail NoFit {}).position
        }

        placed.push(:seen(reached))
        (offset, count) = (reached, count + 1)
      }
      :off_road => {
        placed.push(:off_road)
        count += 1
      }
      :turn_before(reach) => {
        (last, seen) = (edge else fail NoFit {}, offset else fail NoFit {})
        if not map.has(last) or not 0 <= seen <= reach <= longest_reach { fail NoFit {} }
        turn = Turnaround.find(map, last, seen, reach, furthest, search_radius(tolerance))
        placed.extend(turn.events(last))
        (edge, offset) = (last.reversed(), none)
      }
    }
  }

  placed
}

// The vehicle drives on along `edges`, if there are any, and turns at this offset of its last.
data Turnaround { edges: List<Edge> = [], offset: Int }

// These take the vehicle on from `edge`, and leave it on the way back along that one.
fn Turnaround.events(self, edge: Edge) -> List<PlacedEvent> {
  back = ([edge] + @edges).reversed()[1..].map(each => PlacedEvent.enter(each.reversed()))
  @edges.map(each => PlacedEvent.enter(each)) + [PlacedEvent.turn_at(@offset)] + back
}

// Noise this wide can take the furthest fix up a road that the vehicle never entered.
const widest_noise = 1000

// The vehicle was last seen at offset `seen` of `edge`, and had time to get to `reach`.
fn Turnaround.find(
  map: RoadMap,
  edge: Edge,
  seen: Int,
  reach: Int,
  furthest: Point?,
  radius: Tolerance,
) -> Turnaround {
  proved require map.has(edge), 0 <= seen <= reach <= longest_reach
  claim never panics

  (line, likely) = (map.line(edge), min(reach, seen + radius))
  if likely <= line.length { return Turnaround { offset: likely } }

  target = furthest else {
    road = road_beyond(map, edge, likely - line.length, none)
    return Turnaround {
      edges: road.map(each => each.edge),
      offset: road.last()?.length else line.length,
    }
  }

  road = road_beyond(map, edge, reach - line.length, target)
  var count = 0, offset = Int(line.length), least_miss = line.end.distance(target)
  for index, prefix in road {
    (nearest, distance) = map.line(prefix.edge).nearest(target, prefix.length)
    doubt = if prefix.is_past_junction { min(radius / 2, widest_noise) } else { 0 }
    miss = distance + F64(doubt)
    if miss < least_miss { (count, offset, least_miss) = (index + 1, nearest, miss) }
  }

  Turnaround { edges: road[..count].map(each => each.edge), offset }
}

// The first `length` of an edge.
data EdgePrefix { edge: Edge, length: Int, is_past_junction: Bool }

// Returns up to `length` of the two-way road that follows an edge. At a junction it takes the
// branch that comes nearest to `target`, or ends if there's none.
fn road_beyond(map: RoadMap, edge: Edge, length: Int, target: Point?) -> List<EdgePrefix> {
  proved require map.has(edge)
  claim every prefix in result {
    map.has(prefix.edge) and 0 <= prefix.length <= map.line(prefix.edge).length
  }

  claim never panics
  claim terminates

  var prefixes = List<EdgePrefix>(), last = edge, left = length, is_past_junction = false
  while left > 0 {
    decreases left

    exits = map.exits_after(last).filter(exit => exit != last.reversed())
    is_past_junction = is_past_junction or exits.size > 1
    two_way = exits.filter(exit => map.is_open(exit.reversed()))
    prove every exit in two_way { map.has(exit) }
    last = match target {
      some(point) => two_way.min_by(exit => map.line(exit).nearest(point, left).1) else break
      none => if is_past_junction { break } else { two_way.first() else break }
    }

    prefixes.push(EdgePrefix {
      edge: last,
      length: min(map.line(last).length, left),
      is_past_junction,
    })

    left -= map.line(last).length
  }

  prefixes
}
