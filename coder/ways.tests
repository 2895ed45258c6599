import ./geometry { Point }
import ./road_map { Segment }
import ../tests/helpers/drawn { Node, segments_of }
import ../tests/helpers/maps { village }

fn segments_between(from: Edge, to: Edge, longest: Int) -> List<Size>? {
  (try Way.find(village(), from, to, longest)).edges.map(edge => edge.segment())
}

test "edges that meet have nothing between them" {
  expect segments_between(Edge.forward(0), Edge.forward(3), 0) == some([])
  expect segments_between(Edge.forward(0), Edge.forward(3), -1) is none
}

test "a way goes round by a one-way lane, but not against it" {
  (east, west) = (Edge.forward(0), Edge.forward(0).reversed())
  expect segments_between(east, west, 400_000) == some([4, 5, 6, 1])
  expect segments_between(east, west, 399_999) is none
  expect segments_between(Edge.forward(1), Edge.forward(5).reversed(), longest_route) is none
}

// Tries every turn until nothing gets shorter.
fn slow_length(map: RoadMap, open: [Edge], from: Edge, to: Edge) -> Int? {
  var to_start = Map<Edge, Int>()
  for _ in open {
    for edge in open {
      to_end = if edge == from {
        0
      } else {
        (to_start.get(edge) else continue) + map.line(edge).length
      }

      for next in open {
        if not map.leads_to(edge, next) or next == edge.reversed() { continue }
        to_start[next] = min(to_start.get(next) else to_end, to_end)
      }
    }
  }

  to_start.get(to)
}

test "a way is as short as a slow search finds, on any tangle of roads" (
  places: [(i8, i8); 6],
  links: [(Node, Node, Bool); 7],
  longest: u8,
) {
  nodes = places.map(((x, y)) => Point { x, y })
  map = RoadMap(nodes, segments_of(links))
  open = List.filled_by(14, index => Edge(u32(index))).filter(edge => map.is_open(edge))
  for from in open {
    for to in open {
      shortest = slow_length(map, open, from, to)
      found = Way.find(map, from, to, 2 * Int(longest))
      way = found else {
        expect shortest is none or (shortest is some(length) and length > 2 * Int(longest))
        continue
      }

      expect shortest == way.length and way.length <= 2 * Int(longest)
      expect way.length == way.edges.sum(edge => Int(map.line(edge).length))
      whole = [from] + way.edges + [to]
      for at in 1..whole.size {
        expect map.leads_to(whole[at - 1], whole[at]) and whole[at] != whole[at - 1].reversed()
      }
    }
  }
}
