// Decides where the vehicle turned back in the road.
//
// The matcher's guess lags a search radius behind the furthest fix, so the turn may be several
// edges on from it. The matcher tries a turn at every node, which is why only those that it chose
// are placed, and afterward.

import ./geometry { Point, Tolerance }
import ./log { Sighting }
import ./matching { Event, Progress, search_radius }
import ./road_map { Edge, RoadMap }
import ./schedule { NoFit }

// Returns the matcher's events with each turn on an edge, which may be one that this adds. `start`
// is for a drive that's carried on from an earlier part.
pub fn place(
  map: RoadMap,
  start: Progress?,
  events: [Event],
  sightings: [Sighting],
  tolerance: Tolerance,
) -> List<Event> fails NoFit {
  // `furthest` is the last sighting that moved the vehicle, unless that was in an earlier part.
  var edge = start?.edge, offset = start.map(each => Int(each.offset)), furthest: Point? = none
  var placed = List<Event>(), count = 0
  placed.reserve(events.size)
  for event in events {
    match event {
      :enter(next) => { (edge, offset) = (next, none) }
      :seen(reached) => {
        if offset != reached {
          furthest = (sightings.get(count) else fail NoFit {}).position
        }

        (offset, count) = (reached, count + 1)
      }
      :off_road => count += 1
      :turn_back(reach) => {
        (last, seen) = (edge else fail NoFit {}, offset else fail NoFit {})
        if not map.has(last) or not 0 <= seen <= reach <= 1 << 33 { fail NoFit {} }
        turn = Turnaround.find(map, last, seen, reach, furthest, search_radius(tolerance))
        placed.extend(turn.events(last))
        (edge, offset) = (last.reversed(), none)
        continue
      }
    }

    placed.push(event)
  }

  placed
}

// The vehicle drives on along `edges`, if there are any, and turns at this offset of its last.
data Turnaround { edges: List<Edge> = [], offset: Int }

// These take the vehicle on from `edge`, and leave it on the way back along that one.
fn Turnaround.events(self, edge: Edge) -> List<Event> {
  back = ([edge] + @edges).reversed()[1..].map(each => Event.enter(each.reversed()))
  @edges.map(each => Event.enter(each)) + [Event.turn_back(@offset)] + back
}

// Noise this wide can take the furthest fix up a road that the vehicle never entered.
const widest_noise = 1000

// The vehicle was last seen at offset `seen` of `edge`, and had time to get to `reach`.
fn Turnaround.find(
  map: RoadMap,
  edge: Edge,
  seen: Int,
  reach: Int,
  furthest: Point?,
  radius: Tolerance,
) -> Turnaround {
  proved require map.has(edge), 0 <= seen <= reach <= 1 << 33
  claim never panics

  (line, likely) = (map.line(edge), min(reach, seen + radius))
  if likely <= line.length { return Turnaround { offset: likely } }

  target = furthest else {
    road = road_beyond(map, edge, likely - line.length, none)
    return Turnaround {
      edges: road.map(each => each.edge),
      offset: road.last()?.length else line.length,
    }
  }

  road = road_beyond(map, edge, reach - line.length, target)
  var count = 0, offset = Int(line.length), least_miss = line.end.distance(target)
  for index, piece in road {
    (nearest, distance) = map.line(piece.edge).nearest(target, piece.length)
    doubt = if piece.is_past_junction { min(radius / 2, widest_noise) } else { 0 }
    miss = distance + F64(doubt)
    if miss < least_miss { (count, offset, least_miss) = (index + 1, nearest, miss) }
  }

  Turnaround { edges: road[..count].map(each => each.edge), offset }
}

// The first `length` of an edge.
data Piece { edge: Edge, length: Int, is_past_junction: Bool }

// Returns up to `length` of the two-way road that follows an edge. At a junction it takes the
// branch that comes nearest to `target`, or ends if there's none.
fn road_beyond(map: RoadMap, edge: Edge, length: Int, target: Point?) -> List<Piece> {
  proved require map.has(edge)
  claim every piece in result {
    map.has(piece.edge) and 0 <= piece.length <= map.line(piece.edge).length
  }

  claim never panics
  claim terminates

  var pieces = List<Piece>(), last = edge, left = length, is_past_junction = false
  while left > 0 {
    decreases left

    exits = map.exits_after(last).filter(exit => exit != last.reversed())
    is_past_junction = is_past_junction or exits.size > 1
    two_way = exits.filter(exit => map.is_open(exit.reversed()))
    prove every exit in two_way { map.has(exit) }
    last = match target {
      some(point) => two_way.min_by(exit => map.line(exit).nearest(point, left).1) else break
      none => if is_past_junction { break } else { two_way.first() else break }
    }

    pieces.push(Piece { edge: last, length: min(map.line(last).length, left), is_past_junction })
    left -= map.line(last).length
  }

  pieces
}
