// The road graph that the encoder and the decoder share, and the turn to expect at each junction.

import sha256
import ./geometry { Line, Point }
import ./grid { Grid }
import ./groups { Groups }

// A straight piece of road between two nodes, which are indexes into the map's list of nodes.
pub data Segment { from: u32, to: u32, is_one_way: Bool = false }

// Each case has the index of the item at fault.
pub type MapError = unknown_node(Size) | broken_route(Size)

pub MapError is Shown {
  fn text(self) -> Text {
    match self {
      :unknown_node(index) => "segment {index} ends at a node that the map doesn't have"
      :broken_route(index) => "usual route {index} can't be driven on this map"
    }
  }
}

// A segment in one direction. Segment n has the edges 2n, from `from` to `to`, and 2n + 1.
pub type Edge = distinct u32

pub fn Edge.forward(segment: Int) -> Edge { Edge(u32(2 * segment)) }

pub fn Edge.both_ways(segment: Int) -> [Edge; 2] {
  [Edge.forward(segment), Edge.forward(segment).reversed()]
}

pub fn Edge.segment(self) -> Size { Int(self) / 2 }

pub fn Edge.reversed(self) -> Edge {
  claim Int(result) == opposite(Int(self))

  Edge(u32(self) ^ 1)
}

spec fn opposite(edge: Int) -> Int {
  if edge % 2 == 0 { edge + 1 } else { edge - 1 }
}

// All that driving along an edge needs is in one record, so that it costs one cache miss.
type EdgeInfo { line: Line, end_node: u32, is_open: Bool, expected: Edge? = none }

pub type RoadMap {
  edges: List<EdgeInfo>,

  // The open edges that leave each node.
  exits: Groups<Edge>,

  // The segments, by where they are.
  internal readonly grid: Grid,

  // Tells this map from any other, including one that differs only in an expected turn.
  pub readonly fingerprint: u64 = 0,
}
  claim @edges.size == 2 * @grid.line_count and @edges.size < 1 << 32
  claim every info in @edges { info.end_node < @exits.count() }
  claim every index, info in @edges { info.line.length == @edges[opposite(index)].line.length }
  claim every index, info in @edges {
    if info.is_open {
      any exit in @exits.get(@edges[opposite(index)].end_node) { Int(exit) == index }
    }
  }
  claim every node in 0..@exits.count() {
    every exit in @exits.get(node) { leaves(@edges, exit, node) }
  }
  claim every index, info in @edges {
    if info.expected is some(next) {
      leaves(@edges, next, info.end_node) and Int(next) != opposite(index)
    }
  }

// Whether `edge` is open, and starts at `node`.
spec fn leaves(edges: [EdgeInfo], edge: Edge, node: Int) -> Bool {
  max(Int(edge), opposite(Int(edge))) < edges.size
    and edges[Int(edge)].is_open
    and edges[opposite(Int(edge))].end_node == node
}

internal fn RoadMap.has(self, edge: Edge) -> Bool { Int(edge) < @edges.size }

// Whether the edges join the nodes that these segments do, in the directions that they allow.
internal spec fn RoadMap.is_made_of(self, segments: [Segment]) -> Bool {
  are_edges_of(@edges, segments)
}

spec fn are_edges_of(edges: [EdgeInfo], segments: [Segment]) -> Bool {
  edges.size == 2 * segments.size and every index, info in edges {
    segment = segments[index / 2]
    info.end_node == (if index % 2 == 0 { segment.to } else { segment.from })
      and info.is_open == (index % 2 == 0 or not segment.is_one_way)
  }
}

// Whether each edge's line runs from the place of its first node to that of its last.
internal spec fn RoadMap.is_laid_on(self, nodes: [Point]) -> Bool { are_laid_on(@edges, nodes) }

spec fn are_laid_on(edges: [EdgeInfo], nodes: [Point]) -> Bool {
  every index, info in edges {
    nodes.get(info.end_node) == info.line.end
      and opposite(index) < edges.size
      and edges[opposite(index)].line.end == info.line.start
  }
}

// The expected turn is the one that `usual_routes` take most often, or else the straightest. Each
// route lists the segments of an earlier drive, as `RoadLeg.segments` does.
pub fn RoadMap.new(nodes: [Point], segments: [Segment], usual_routes: [List<Size>] = []) -> RoadMap
    fails MapError {
  require segments.size < 1 << 31
  claim if succeeds { result.is_made_of(segments) and result.is_laid_on(nodes) }

  if segments.find_where(each => max(each.from, each.to) >= nodes.size) is some(index) {
    fail :unknown_node(index)
  }

  lines = segments.map(segment => Line(nodes[segment.from], nodes[segment.to]))
  var edges = List<EdgeInfo>(), exits = List<(u32, Edge)>()
  for index, segment in segments {
    invariant are_edges_of(edges, segments[..index])
    invariant are_laid_on(edges, nodes)
    invariant every at, info in edges {
      info.line.length == lines[at / 2].length and info.expected is none
    }

    invariant every exit in exits { exit.0 < nodes.size and leaves(edges, exit.1, exit.0) }
    invariant every at, info in edges {
      if info.is_open {
        any exit in exits { Int(exit.1) == at }
      }
    }

    is_two_way = not segment.is_one_way
    edges.push(EdgeInfo { line: lines[index], end_node: segment.to, is_open: true })
    edges.push(EdgeInfo {
      line: lines[index].reversed(),
      end_node: segment.from,
      is_open: is_two_way,
    })

    exits.push((segment.from, Edge.forward(index)))
    if is_two_way { exits.push((segment.to, Edge.forward(index).reversed())) }
  }

  var map = RoadMap { edges, exits: Groups.new(nodes.size, exits), grid: Grid(lines) }
  habits = map.count_turns(usual_routes)
  for (_, edge) in exits {
    map.edges[Int(edge)].expected = map.likeliest_turn(edge, habits)
  }

  map.fingerprint = map.digest()
  map
}

pub fn RoadMap.segment_count(self) -> Size { @edges.size / 2 }

internal fn RoadMap.line(self, edge: Edge) -> Line { @edges[Int(edge)].line }

// False for the wrong way along a one-way segment.
internal fn RoadMap.is_open(self, edge: Edge) -> Bool { @edges[Int(edge)].is_open }

internal fn RoadMap.leads_to(self, edge: Edge, next: Edge) -> Bool {
  @is_open(next) and @end_node(next.reversed()) == @end_node(edge)
}

// Returns the open edges that start where `edge` ends, which may include the way back.
internal fn RoadMap.exits_after(self, edge: Edge) -> [Edge] { @exits.get(@end_node(edge)) }

// Returns none at a dead end, since turning back is never expected.
internal fn RoadMap.expected_after(self, edge: Edge) -> Edge? { @edges[Int(edge)].expected }

fn RoadMap.end_node(self, edge: Edge) -> u32 { @edges[Int(edge)].end_node }

// How often each edge was followed by each other.
type Habits = Map<(Edge, Edge), Int>

fn RoadMap.count_turns(self, routes: [List<Size>]) -> Habits fails MapError {
  var habits = Habits()
  for index, route in routes {
    if route.any(segment => segment >= @segment_count()) { fail :broken_route(index) }
    for at in 1..route.size {
      turn = @turn_between(route[at - 1], route[at]) else fail :broken_route(index)
      habits.increment(turn)
    }
  }

  habits
}

// Returns the directions in which one segment can be driven straight after the other.
fn RoadMap.turn_between(self, segment: Size, next_segment: Size) -> (Edge, Edge)? {
  for edge in Edge.both_ways(segment) {
    for next in Edge.both_ways(next_segment) {
      if @is_open(edge) and @leads_to(edge, next) { return (edge, next) }
    }
  }

  none
}

// A tie goes to the segment that's first in the map.
fn RoadMap.likeliest_turn(self, edge: Edge, habits: Habits) -> Edge? {
  claim if result is some(next) {
    leaves(@edges, next, @end_node(edge)) and next != edge.reversed()
  }

  var best: Edge? = none, best_score = (-1, 0)
  for exit in @exits_after(edge) {
    score = (habits.get((edge, exit)) else 0, @line(edge).alignment(@line(exit)))
    if exit != edge.reversed() and score > best_score { (best, best_score) = (exit, score) }
  }

  best
}

// Hashes everything that decoding depends on.
fn RoadMap.digest(self) -> u64 {
  var hash = sha256.Sha256.new(), bytes = List<u8>()
  for info in @edges {
    bytes.clear()
    bytes.put_le32(u32.wrap(info.line.end.x))
    bytes.put_le32(u32.wrap(info.line.end.y))
    bytes.put_le32(info.end_node)
    bytes.put_le32(if info.expected is some(edge) { u32(edge) + 1 } else { 0 })
    bytes.push(u8(info.is_open))
    hash.add(bytes)
  }

  hash.digest().load_le64(0)
}
