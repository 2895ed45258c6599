// The road graph that the encoder and the decoder share, and the turn to expect at each junction.

import sha256
import ./geometry { Line, Point }

// A straight piece of road between two nodes, which are indexes into the map's list of nodes.
pub data Segment { from: u32, to: u32, is_one_way: Bool = false }

// Each case has the index of the item at fault.
pub type MapError = unknown_node(Size)

pub MapError is Shown {
  fn text(self) -> Text {
    match self {
      :unknown_node(index) => "segment {index} ends at a node that the map doesn't have"
    }
  }
}

// A segment in one direction. Segment n has the edges 2n, from `from` to `to`, and 2n + 1.
pub type Edge = distinct u32

pub fn Edge.forward(segment: Int) -> Edge { Edge(u32(2 * segment)) }

pub fn Edge.segment(self) -> Size { Int(self) / 2 }

pub fn Edge.reversed(self) -> Edge { Edge(u32(self) ^ 1) }

// All that driving along an edge needs is in one record, so that it costs one cache miss.
type EdgeInfo { line: Line, end_node: u32, is_open: Bool, expected: Edge? = none }

pub type RoadMap {
  edges: List<EdgeInfo>,

  // The open edges that leave node n are `exits[first_exit[n]..first_exit[n + 1]]`.
  exits: List<Edge>,
  first_exit: List<u32>,

  // Tells this map from any other, including one that differs only in an expected turn.
  pub readonly fingerprint: u64 = 0,
}

pub fn RoadMap.new(nodes: [Point], segments: [Segment]) -> RoadMap fails MapError {
  require segments.size < 1 << 31

  var edges = List<EdgeInfo>()
  edges.reserve(2 * segments.size)
  for index, segment in segments {
    if segment.from >= nodes.size or segment.to >= nodes.size { fail :unknown_node(index) }
    line = Line(nodes[segment.from], nodes[segment.to])
    edges.push(EdgeInfo { line, end_node: segment.to, is_open: true })
    edges.push(EdgeInfo {
      line: line.reversed(),
      end_node: segment.from,
      is_open: not segment.is_one_way,
    })
  }

  var map = RoadMap { edges, exits: [], first_exit: [] }
  map.index_exits(nodes.size)
  for edge in map.exits { map.edges[Int(edge)].expected = map.straightest_turn(edge) }
  map.fingerprint = map.digest()
  map
}

pub fn RoadMap.segment_count(self) -> Size { @edges.size / 2 }

internal fn RoadMap.line(self, edge: Edge) -> Line { @edges[Int(edge)].line }

// False for the wrong way along a one-way segment.
internal fn RoadMap.is_open(self, edge: Edge) -> Bool { @edges[Int(edge)].is_open }

internal fn RoadMap.leads_to(self, edge: Edge, next: Edge) -> Bool {
  @is_open(next) and @start_node(next) == @edges[Int(edge)].end_node
}

// Returns the open edges that start where `edge` ends, which may include the way back.
internal fn RoadMap.exits_after(self, edge: Edge) -> [Edge] {
  node = Int(@edges[Int(edge)].end_node)
  @exits[@first_exit[node]..@first_exit[node + 1]]
}

// Returns none at a dead end, since turning back is never expected.
internal fn RoadMap.expected_after(self, edge: Edge) -> Edge? { @edges[Int(edge)].expected }

fn RoadMap.start_node(self, edge: Edge) -> Size { @edges[Int(edge.reversed())].end_node }

// Sorts the open edges by the node that they leave, with a counting sort.
fn RoadMap.index_exits(edit self, node_count: Size) {
  open = List.filled_by(@edges.size, index => Edge(u32(index))).filter(edge => @is_open(edge))
  var ends = List.filled(node_count + 1, u32(0))
  for edge in open { ends[@start_node(edge)] += 1 }
  for node in 0..node_count { ends[node + 1] += ends[node] }

  // Filling each node's range from the back leaves its end pointing at its start.
  @exits = List.filled(open.size, Edge(0))
  for edge in reverse open {
    ends[@start_node(edge)] -= 1
    @exits[ends[@start_node(edge)]] = edge
  }

  @first_exit = ends
}

// A tie goes to the segment that's first in the map.
fn RoadMap.straightest_turn(self, edge: Edge) -> Edge? {
  var best: Edge? = none, best_alignment = Int.min_value()
  for exit in @exits_after(edge) {
    alignment = @line(edge).alignment(@line(exit))
    if exit != edge.reversed() and alignment > best_alignment {
      (best, best_alignment) = (exit, alignment)
    }
  }

  best
}

// Hashes everything that decoding depends on.
fn RoadMap.digest(self) -> u64 {
  var hash = sha256.Sha256.new(), bytes = List<u8>()
  for info in @edges {
    bytes.clear()
    bytes.put_le32(u32.wrap(info.line.end.x))
    bytes.put_le32(u32.wrap(info.line.end.y))
    bytes.put_le32(info.end_node)
    bytes.put_le32(if info.expected is some(edge) { u32(edge) + 1 } else { 0 })
    bytes.push(u8(info.is_open))
    hash.add(bytes)
  }

  hash.digest().load_le64(0)
}
