// Works out which roads were passed during a break, from where one drive ends and the next starts.

import ./break_limits { Limits, most_astray }
import ./costs { scrap_cost, straying_cost, turn_back_cost }
import ./geometry { max_coordinate }
import ./road_map { Edge, RoadMap }
import ./route { longest_route }
import ./stretches { Offset, Stretch }
import ./ways { Way, are_connected }

part proofs/bridges

data Place { edge: Edge, offset: Int } where -2 * longest_route <= offset <= 2 * longest_route

// A way that a stretch may really have ended or begun, at its edge `index`. `place` is where that
// puts the vehicle during the break, and `cost` is how unlikely it is. `scrap` is the length of any
// scrap that it leaves out.
data End { index: Size, place: Place, turns: Bool = false, cost: u16 = 0, scrap: Scrap? = none }

type Scrap = Int where -longest_route <= it <= 2 * max_coordinate

// Returns an end that leaves out whole edges of length `passed`, and `part` of one more.
fn End.astray(index: Size, place: Place, passed: Int, part: Offset, limits: Limits) -> End {
  require passed >= 0

  if not limits.is_scrap(passed, part) { return End { index, place, cost: straying_cost } }

  End { index, place, cost: scrap_cost, scrap: passed + part }
}

// Returns it with a turn back, if the road allows one.
fn End.turned(self, map: RoadMap, offset_back: Int) -> End? {
  proved require map.has(@place.edge), offset_back.abs() <= 2 * longest_route

  place = Place { edge: @place.edge.reversed(), offset: offset_back }
  if not map.is_open(place.edge) { return none }
  End { ..self, place, turns: true, cost: turn_back_cost }
}

// Returns the ends that leave out its last few edges, as far back as it may have strayed.
fn earlier_ends(stretch: Stretch, map: RoadMap, limits: Limits) -> List<End> {
  proved require stretch.is_on(map)
  claim every end in result {
    end.is_of(stretch, map) and not end.turns and end.index + 1 < stretch.edges.size
  }

  var ends = List<End>(), passed = 0
  for index in reverse 0..stretch.edges.size - 1 {
    edge = stretch.edges[index]
    if edge == stretch.edges[index + 1].reversed()
        or not limits.may_stray(passed, stretch.exit, stretch.after_standing) {
      break
    }

    place = Place { edge, offset: stretch.exit + passed + map.line(edge).length }
    ends.push(End.astray(index, place, passed, stretch.exit, limits))
    passed += map.line(edge).length
  }

  ends
}

// The same, for its first few edges.
fn later_starts(stretch: Stretch, map: RoadMap, limits: Limits) -> List<End> {
  proved require stretch.is_on(map)
  claim every start in result {
    start.is_of(stretch, map) and not start.turns and start.index > 0
  }

  ahead = Offset.of(map.line(stretch.edges[0]).length - stretch.entry) else return []
  var starts = List<End>(), passed = 0
  for index in 1..stretch.edges.size {
    edge = stretch.edges[index]
    if edge == stretch.edges[index - 1].reversed()
        or not limits.may_stray(passed, ahead, stretch.before_standing) {
      break
    }

    place = Place { edge, offset: -ahead - passed }
    starts.push(End.astray(index, place, passed, ahead, limits))
    passed += map.line(edge).length
  }

  starts
}

// Returns the ends that are tried across a break of any length: without its longest scrap, since a
// bridge can go along that again, and turning back, either where it took a side road or at `left`.
fn likely_ends(stretch: Stretch, map: RoadMap, left: End, earlier: [End]) -> List<End> {
  proved require stretch.is_on(map), left.is_of(stretch, map), not left.turns
  proved require every end in earlier {
    end.is_of(stretch, map) and not end.turns and end.index + 1 < stretch.edges.size
  }

  claim every end in result { end.is_of(stretch, map) }

  var ends: List<End> = [earlier.last_where(end => end.scrap is not none) else left]
  for end in reverse earlier {
    scrap = end.scrap else continue
    if map.expected_after(end.place.edge) == stretch.edges[end.index + 1] { continue }
    if end.turned(map, scrap) is some(turned) { ends.push(turned) }
    break
  }

  // A turn has to be on the edge, so any distance from there to the stretch is added.
  if left.turned(map, map.line(left.place.edge).length - stretch.exit.abs()) is some(end) {
    ends.push(end)
  }

  ends
}

// The same, for its start.
fn likely_starts(stretch: Stretch, map: RoadMap, reached: End, later: [End]) -> List<End> {
  proved require stretch.is_on(map), reached.is_of(stretch, map), not reached.turns
  proved require every start in later {
    start.is_of(stretch, map) and not start.turns and start.index > 0
  }

  claim every start in result { start.is_of(stretch, map) }

  var starts: List<End> = [later.last_where(start => start.scrap is not none) else reached]
  for start in reverse later {
    scrap = start.scrap else continue
    back = start.place.edge.reversed()
    if map.expected_after(back) == stretch.edges[start.index - 1].reversed() { continue }
    if start.turned(map, map.line(back).length - scrap) is some(turned) { starts.push(turned) }
    break
  }

  if reached.turned(map, (map.line(reached.place.edge).length - stretch.entry).abs())
      is some(start) {
    starts.push(start)
  }

  starts
}

// How one stretch leads to the next. The one that costs least is the likeliest.
pub data Bridge {
  // The indexes of the earlier stretch's edge that it leaves, and of the next one's that it
  // reaches.
  from: Size,
  to: Size,

  // These follow the edge that it leaves, up to and including the one that it reaches.
  edges: List<Edge>,

  // This is negative if the next stretch starts behind the end of the earlier one.
  distance: Int,
  cost: Int,
}

pub fn Bridge.find(map: RoadMap, earlier: Stretch, next: Stretch, limits: Limits) -> Bridge? {
  proved require earlier.is_on(map), next.is_on(map)
  claim if result is some(bridge) { bridge.links(earlier, next, map) }

  left = End {
    index: earlier.edges.size - 1,
    place: Place { edge: earlier.edges[earlier.edges.size - 1], offset: earlier.exit },
  }

  reached = End { index: 0, place: Place { edge: next.edges[0], offset: next.entry } }

  (ends, starts) = (earlier_ends(earlier, map, limits), later_starts(next, map, limits))
  var best: Bridge? = none
  try_bridge(edit best, map, left, reached, limits)

  first_tried = likely_starts(next, map, reached, starts)
  for from in likely_ends(earlier, map, left, ends) {
    for to in first_tried {
      if from != left or to != reached { try_bridge(edit best, map, from, to, limits) }
    }
  }

  // Only one of them can have strayed further, since a lane that both have was really driven.
  nearby = limits.after_straying()
  for to in starts {
    if to.scrap is none { try_bridge(edit best, map, left, to, nearby) }
  }

  for from in ends {
    if from.scrap is none { try_bridge(edit best, map, from, reached, nearby) }
  }

  best
}

pub fn Bridge.is_likelier_than(self, other: Bridge?) -> Bool {
  @cost < (other else return true).cost
}

// Replaces `best` with the shortest bridge between these ends, if that's likelier.
fn try_bridge(edit best: Bridge?, map: RoadMap, from: End, to: End, limits: Limits) {
  proved require map.has(from.place.edge), map.is_open(from.place.edge)
  claim every earlier: Stretch, next: Stretch {
    if earlier.is_on(map)
        and next.is_on(map)
        and from.is_of(earlier, map)
        and to.is_of(next, map)
        and best is some(bridge) {
      best == old best or bridge.links(earlier, next, map)
    }
  }

  if best is some(found) and found.cost <= Int(from.cost) + to.cost { return }

  scraps = max(from.scrap else 0, 0) + max(to.scrap else 0, 0)
  var edges = List<Edge>(), distance = to.place.offset - from.place.offset
  if from.turns { edges.push(from.place.edge) }
  if from.place.edge != to.place.edge or distance < -most_astray(limits.tolerance) {
    longest_way = min(limits.longest_way + scraps, longest_route)
    way = Way.find(map, from.place.edge, to.place.edge, longest_way) else return
    edges.extend(way.edges)
    edges.push(to.place.edge)
    distance += map.line(from.place.edge).length + way.length
  }

  if not -max(most_astray(limits.tolerance), scraps) <= distance <= limits.longest { return }
  if to.turns { edges.push(to.place.edge.reversed()) }

  // Going back costs double, so that a stretch is rather taken to face forward. But giving up
  // scraps has to cost less than turning on them.
  var back = -2 * distance
  if distance + scraps >= 0 {
    is_at_junction = [from, to].any(end => end.turns and end.scrap is not none)
    back = if is_at_junction { 0 } else { min(back, turn_back_cost - straying_cost) }
  }

  cost = Int(from.cost) + to.cost + max(distance, back)
  bridge = Bridge { from: from.index, to: to.index, edges, distance, cost }
  if bridge.is_likelier_than(best) { best = bridge }
}
