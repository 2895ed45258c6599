// Finds the shortest roads from one edge to another.

import ./road_map { Edge, RoadMap }
import ./route { longest_route }

// The edges between two others, and their length.
pub data Way { edges: List<Edge>, length: Int } where 0 <= length <= longest_route

// `length` is to the end of `edge`, and `via` is the index of the visit before it.
data Visit { edge: Edge, length: Int, via: Size } where 0 <= length <= longest_route

fn is_nearer(a: Visit, b: Visit) -> Bool { a.length < b.length }

// Returns the shortest way from the end of `from` to the start of `to` that never turns back, or
// none if that's over `longest`. This is Dijkstra's search, so it looks no further than it has to.
pub fn Way.find(map: RoadMap, from: Edge, to: Edge, longest: Int) -> Way? {
  require longest <= longest_route

  if longest < 0 { return none }
  var visits = List<Visit>(), seen = Set<Edge>(), frontier = Heap<Visit>()
  frontier.push(Visit { edge: from, length: 0, via: 0 }, is_nearer)
  while frontier.pop(is_nearer) is some(visit) {
    visits.push(visit)
    for edge in map.exits_after(visit.edge) {
      if edge == visit.edge.reversed() or seen.has(edge) { continue }
      if edge == to {
        return Way { edges: path_to_last(visits), length: visit.length }
      }

      seen.add(edge)
      length = visit.length + map.line(edge).length
      if length <= longest {
        frontier.push(Visit { edge, length, via: visits.size - 1 }, is_nearer)
      }
    }
  }

  none
}

// Leaves out the first visit, which is where the search began.
fn path_to_last(visits: [Visit]) -> List<Edge> {
  var edges = List<Edge>(), at = visits.size - 1
  while at > 0 {
    edges.push(visits[at].edge)
    at = visits[at].via
  }

  edges.reverse()
  edges
}
