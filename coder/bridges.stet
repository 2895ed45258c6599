// Works out which roads were passed during a break, from where one drive ends and the next starts.

import ./break_limits { Limits, most_astray }
import ./costs { straying_cost, turn_back_cost }
import ./ends { End, Ends }
import ./road_map { Edge, RoadMap }
import ./route { longest_route }
import ./stretches { Stretch }
import ./ways { Way, are_connected }

part proofs/bridges

// How one stretch leads to the next. The one that costs least is the likeliest.
pub data Bridge {
  // The indexes of the earlier stretch's edge that it leaves, and of the next one's that it
  // reaches.
  from: Size,
  to: Size,

  // These follow the edge that it leaves, up to and including the one that it reaches.
  edges: List<Edge>,

  // This is negative if the next stretch starts behind the end of the earlier one.
  distance: Int,
  cost: Int,
}

pub fn Bridge.find(map: RoadMap, earlier: Stretch, next: Stretch, limits: Limits) -> Bridge? {
  proved require earlier.is_on(map), next.is_on(map)
  claim if result is some(bridge) { bridge.links(earlier, next, map) }

  (ends, starts) = (Ends.before_break(map, earlier, limits), Ends.after_break(map, next, limits))
  (left, reached) = (ends.stored, starts.stored)
  var best: Bridge? = none
  keep_likelier(edit best, map, left, reached, limits)
  for from in ends.likely {
    for to in starts.likely {
      if from != left or to != reached { keep_likelier(edit best, map, from, to, limits) }
    }
  }

  // Only one of them can have strayed further, since a lane that both have was really driven.
  nearby = limits.after_straying()
  for to in starts.astray {
    if to.scrap is none { keep_likelier(edit best, map, left, to, nearby) }
  }

  for from in ends.astray {
    if from.scrap is none { keep_likelier(edit best, map, from, reached, nearby) }
  }

  best
}

pub fn Bridge.is_likelier_than(self, other: Bridge?) -> Bool {
  @cost < (other else return true).cost
}

// Replaces `best` with the shortest bridge between these ends, if that's likelier.
fn keep_likelier(edit best: Bridge?, map: RoadMap, from: End, to: End, limits: Limits) {
  proved require map.has(from.edge), map.is_open(from.edge), map.has(to.edge)
  claim every earlier: Stretch, next: Stretch {
    if earlier.is_on(map)
        and next.is_on(map)
        and from.is_of(earlier.edges, map)
        and to.is_of(next.edges, map)
        and best is some(bridge) {
      best == old best or bridge.links(earlier, next, map)
    }
  }

  if best is some(found) and found.cost <= Int(from.cost) + to.cost { return }

  bridge = Bridge.between(map, from, to, limits) else return
  if bridge.is_likelier_than(best) { best = bridge }
}

// Returns the shortest bridge between these ends, or none if that's beyond the limits.
fn Bridge.between(map: RoadMap, from: End, to: End, limits: Limits) -> Bridge? {
  proved require map.has(from.edge), map.is_open(from.edge), map.has(to.edge)
  claim every earlier: Stretch, next: Stretch {
    if earlier.is_on(map)
        and next.is_on(map)
        and from.is_of(earlier.edges, map)
        and to.is_of(next.edges, map)
        and result is some(bridge) {
      bridge.links(earlier, next, map)
    }
  }

  var edges = List<Edge>(), distance = map.line(to.edge).length - from.covered - to.covered
  if from.turns { edges.push(from.edge) }
  if from.edge != to.edge or distance < -most_astray(limits.tolerance) {
    longest_way = min(limits.longest_way + scraps_of(from, to), longest_route)
    way = try Way.find(map, from.edge, to.edge, longest_way)
    edges.extend(way.edges)
    edges.push(to.edge)
    distance += map.line(from.edge).length + way.length
  }

  if not limits.allows(distance, scraps_of(from, to)) { return none }
  if to.turns { edges.push(to.edge.reversed()) }
  Bridge { from: from.index, to: to.index, edges, distance, cost: cost_of(from, to, distance) }
}

// Returns the length of the scraps that these ends leave out.
fn scraps_of(from: End, to: End) -> Int { max(from.scrap else 0, 0) + max(to.scrap else 0, 0) }

// Returns how unlikely it is that the vehicle went this far between these ends.
fn cost_of(from: End, to: End, distance: Int) -> Int {
  require -most_bridged <= distance <= most_bridged

  // Going back costs double, so that a stretch is rather taken to face forward. But giving up
  // scraps has to cost less than turning on them.
  var back = -2 * distance
  if distance + scraps_of(from, to) >= 0 {
    is_at_junction = [from, to].any(end => end.turns and end.scrap is not none)
    back = if is_at_junction { 0 } else { min(back, turn_back_cost - straying_cost) }
  }

  Int(from.cost) + to.cost + max(distance, back)
}
