// Finds the shortest roads from one edge to another.

import ./road_map { Edge, RoadMap }
import ./route { longest_route }

// The edges between two others, and their length.
pub data Way { edges: List<Edge>, length: Int } where 0 <= length <= longest_route

// Whether each edge is open, and starts at the node where the one before it ends.
pub spec fn are_connected(edges: [Edge], map: RoadMap) -> Bool {
  (every edge in edges { map.has(edge) and map.is_open(edge) })
    and every at in 1..edges.size { map.leads_to(edges[at - 1], edges[at]) }
}

// `length` is to the end of `edge`, and `via` is the index of the visit before it.
data Visit { edge: Edge, length: Int, via: Size } where 0 <= length <= longest_route

// Whether it's an open edge, that the visit before it leads to.
spec fn Visit.follows(self, visits: [Visit], map: RoadMap) -> Bool {
  @via < visits.size and are_connected([visits[@via].edge, @edge], map)
}

spec fn lead_back(visits: [Visit], map: RoadMap) -> Bool {
  every at in 1..visits.size { visits[at].via < at and visits[at].follows(visits, map) }
}

fn is_nearer(a: Visit, b: Visit) -> Bool { a.length < b.length }

// Returns the shortest way from the end of `from` to the start of `to` that never turns back, or
// none if that's over `longest`. This is Dijkstra's search, so it looks no further than it has to.
pub fn Way.find(map: RoadMap, from: Edge, to: Edge, longest: Int) -> Way? {
  require longest <= longest_route
  proved require are_connected([from], map)
  claim if result is some(way) {
    are_connected([from] + way.edges + [to], map) and way.length <= longest
  }

  claim never panics
  claim terminates

  if longest < 0 { return none }
  var visits = List<Visit>(), seen = Set<Edge>(), frontier = Heap<Visit>()
  frontier.push(Visit { edge: from, length: 0, via: 0 }, is_nearer)
  while frontier.pop(is_nearer) is some(visit) {
    invariant lead_back(visits, map)
      and if visits.size > 0 { visits[0].edge == from } else { frontier.size == 1 }
    invariant every each in frontier.items() {
      each.length <= longest
        and if visits.size > 0 { each.follows(visits, map) } else { each.edge == from }
    }

    decreases ((1 << 56) - seen.size, frontier.size)

    visits.push(visit)
    for edge in map.exits_after(visit.edge) {
      invariant every each in frontier.items() {
        each.length <= longest and each.follows(visits, map)
      }

      if edge == visit.edge.reversed() or seen.has(edge) { continue }
      if edge == to {
        return Way { edges: path_to_last(proof_only(map), visits), length: visit.length }
      }

      seen.add(edge)
      length = visit.length + map.line(edge).length
      if length <= longest {
        frontier.push(Visit { edge, length, via: visits.size - 1 }, is_nearer)
      }
    }
  }

  none
}

// Leaves out the first visit, which is where the search began.
fn path_to_last(map: ProofOnly<RoadMap>, visits: [Visit]) -> List<Edge> {
  proved require visits.size > 0, lead_back(visits, map), are_connected([visits[0].edge], map)
  claim are_connected([visits[0].edge] + result, map)
  claim (result.last() else visits[0].edge) == visits[visits.size - 1].edge

  var edges = List<Edge>(), at = visits.size - 1
  while at > 0 {
    invariant 0 <= at < visits.size and are_connected([visits[at].edge] + edges.reversed(), map)
    invariant (edges.first() else visits[at].edge) == visits[visits.size - 1].edge

    edges.push(visits[at].edge)
    at = visits[at].via
  }

  edges.reverse()
  edges
}
