import ../tests/helpers/maps { meters, village, village_nodes, village_segments }

test "the expected turn is the straightest" {
  map = village()
  expect map.expected_after(Edge.forward(0)) == Edge.forward(1)
  expect map.expected_after(Edge.forward(3).reversed()) == Edge.forward(4)

  // A bend is expected where it's the only way on.
  expect map.expected_after(Edge.forward(4)) == Edge.forward(5)

  // Left and right are equally sharp here.
  expect map.expected_after(Edge.forward(6)) == Edge.forward(1).reversed()
}

test "nothing is expected at a dead end" {
  expect village().expected_after(Edge.forward(2)) is none
}

test "a segment has to end at nodes of the map" {
  nodes = [meters(0, 0), meters(1, 0)]
  expect RoadMap(nodes, [
    Segment { from: 0, to: 1 },
    Segment { from: 1, to: 2 },
  ]) fails :unknown_node(1)
  expect RoadMap(nodes, [Segment { from: 2, to: 0 }]) fails :unknown_node(0)
  expect RoadMap([], []).segment_count() == 0
}

type Node = u32 where it < 4

test "the exits are the segments that may be driven from a node" (
  nodes: [Point; 4],
  links: List<(Node, Node, Bool)>,
) {
  segments = links.map(((from, to, is_one_way)) => Segment { from, to, is_one_way })
  map = RoadMap(nodes, segments)
  for index, arrival in segments {
    var expected = List<Edge>()
    for other, segment in segments {
      if segment.from == arrival.to { expected.push(Edge.forward(other)) }
      if segment.to == arrival.to and not segment.is_one_way {
        expected.push(Edge.forward(other).reversed())
      }
    }

    expect map.exits_after(Edge.forward(index)) == expected
  }
}

test "any change to the roads changes the fingerprint" {
  original = village().fingerprint
  expect village().fingerprint == original

  var nodes = village_nodes, segments = village_segments
  index = each(0..7)
  match each(0..6) {
    0 => nodes[index].x += 1
    1 => nodes[index].y -= 1
    2 => segments[index].is_one_way = not segments[index].is_one_way
    3 => segments[index].from = (segments[index].from + 1) % 7
    4 => segments[index].to = (segments[index].to + 1) % 7
    else => segments.swap(index, (index + 1) % 7)
  }

  expect RoadMap(nodes, segments).fingerprint != original
}

test "the usual turn is expected in place of the straightest, in that direction only" {
  map = RoadMap(village_nodes, village_segments, [[0, 3, 3, 1], [0, 3], [0, 4, 5, 6]])
  expect map.expected_after(Edge.forward(0)) == Edge.forward(3)
  expect map.expected_after(Edge.forward(3).reversed()) == Edge.forward(1)
  expect map.expected_after(Edge.forward(1).reversed()) == Edge.forward(0).reversed()

  // Turning back isn't expected, however usual it is.
  expect map.expected_after(Edge.forward(3)) is none
  expect map.fingerprint != village().fingerprint
}

test "a usual route has to be one that can be driven" {
  broken: List<Size> = each([7], [0, 2], [1, 6], [6, 5], [6, 6])
  expect RoadMap(village_nodes, village_segments, [[], broken]) fails :broken_route(1)
}
