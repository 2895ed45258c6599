// The ways that a stretch may really have ended or begun, beside a break.
//
// A start is the mirror of an end. So edges are counted inward from the break, and lengths are
// measured toward it, and the same code serves both.

import ./break_limits { Distance, Limits }
import ./costs { scrap_cost, straying_cost, turn_back_cost }
import ./geometry { max_coordinate }
import ./road_map { Edge, RoadMap }
import ./route { longest_route }
import ./stretches { Stretch }
import ./ways { are_connected }

pub data End {
  // The stretch's edge that's nearest to the break, of those that are kept.
  index: Size,

  // The edge that the vehicle is on as it meets the break. That's the way back if it `turns`.
  edge: Edge,
  turns: Bool = false,

  // How much of `edge` is on the stretch's side of the vehicle, which may be more than it has.
  covered: Covered,

  // The length of any scrap that this leaves out.
  scrap: Scrap? = none,
  cost: u16 = 0,
}

type Covered = Int where -2 * longest_route <= it <= 2 * longest_route
type Scrap = Int where -longest_route <= it <= 2 * max_coordinate

// Whether it's on that one of a stretch's edges, or on the way back along it if it turns.
pub spec fn End.is_of(self, edges: [Edge], map: RoadMap) -> Bool {
  @index < edges.size
    and map.has(@edge)
    and map.is_open(@edge)
    and @edge == if @turns { edges[@index].reversed() } else { edges[@index] }
}

// Returns it with a turn back, if the road allows one.
fn End.turned(self, map: RoadMap, covered: Covered) -> End? {
  proved require map.has(@edge)

  if not map.is_open(@edge.reversed()) { return none }
  End { ..self, edge: @edge.reversed(), turns: true, covered, cost: turn_back_cost }
}

// `stored` is as the trip has it. `likely` are tried across a break of any length, and `astray`
// leave out the nearest edge to the break, then the nearest two, and so on.
pub data Ends { stored: End, likely: List<End>, astray: List<End> }

pub spec fn Ends.are_of(self, edges: [Edge], map: RoadMap) -> Bool {
  @stored.is_of(edges, map)
    and (every end in @likely { end.is_of(edges, map) })
    and every end in @astray { end.is_of(edges, map) }
}

pub fn Ends.before_break(map: RoadMap, earlier: Stretch, limits: Limits) -> Ends {
  proved require earlier.is_on(map)
  claim result.are_of(earlier.edges, map)

  (covered, to_stand) = (earlier.exit, earlier.after_standing)
  Tip { edges: earlier.edges, is_start: false, covered, to_stand }.ends(map, limits)
}

pub fn Ends.after_break(map: RoadMap, next: Stretch, limits: Limits) -> Ends {
  proved require next.is_on(map)
  claim result.are_of(next.edges, map)

  (covered, to_stand) = (map.line(next.edges[0]).length - next.entry, next.before_standing)
  Tip { edges: next.edges, is_start: true, covered, to_stand }.ends(map, limits)
}

// A stretch as it's seen from a break. It has `covered` of the nearest edge, and the vehicle first
// stands `to_stand` further in.
type Tip { edges: [Edge], is_start: Bool, covered: Int, to_stand: Distance }
  where edges.size > 0, -longest_route <= covered <= longest_route + (1 << 32)

// Returns the index of the edge that has `depth` others between it and the break.
fn Tip.index(self, depth: Int) -> Size {
  require 0 <= depth < @edges.size

  if @is_start { depth } else { @edges.size - 1 - depth }
}

// Returns that edge, in the direction that leads to the break.
fn Tip.outward(self, depth: Int) -> Edge {
  require 0 <= depth < @edges.size

  if @is_start { @edges[@index(depth)].reversed() } else { @edges[@index(depth)] }
}

fn Tip.ends(self, map: RoadMap, limits: Limits) -> Ends {
  proved require are_connected(@edges, map)
  claim result.are_of(@edges, map)

  stored = End { index: @index(0), edge: @edges[@index(0)], covered: @covered }
  astray = @ends_astray(map, limits)

  // A bridge can go along a scrap again, so there's no need to try a shorter one than the longest.
  var likely = List<End>()
  likely.reserve(3)
  likely.push(astray.last_where(end => end.scrap is not none) else stored)
  if @turn_at_side_road(map, astray) is some(end) { likely.push(end) }

  // A turn has to be on the edge, so any distance from there to the stretch is added.
  if stored.turned(map, map.line(stored.edge).length - @covered.abs()) is some(end) {
    likely.push(end)
  }

  Ends { stored, likely, astray }
}

// They go as far in as the stretch may have strayed, and never past a turn back.
fn Tip.ends_astray(self, map: RoadMap, limits: Limits) -> List<End> {
  proved require are_connected(@edges, map)
  claim result.size < @edges.size
  claim every end in result { end.is_of(@edges, map) and not end.turns }

  var ends = List<End>(), passed = 0, outer = @edges[@index(0)]
  for depth in 1..@edges.size {
    (index, edge) = (@index(depth), @edges[@index(depth)])
    if edge == outer.reversed() or not limits.may_stray(passed, @covered, @to_stand) { break }

    (left_out, length) = (@covered + passed, map.line(edge).length)
    end = End { index, edge, covered: length + left_out, cost: straying_cost }
    is_scrap = limits.is_scrap(passed, @covered)
    ends.push(if is_scrap { End { ..end, scrap: left_out, cost: scrap_cost } } else { end })
    (passed, outer) = (passed + length, edge)
  }

  ends
}

// Returns an end that turns back where a scrap takes a side road, in place of going up that.
fn Tip.turn_at_side_road(self, map: RoadMap, astray: [End]) -> End? {
  proved require are_connected(@edges, map), astray.size < @edges.size
  proved require every end in astray { end.is_of(@edges, map) and not end.turns }
  claim if result is some(end) { end.is_of(@edges, map) }

  for at, end in reverse astray {
    scrap = end.scrap else continue
    goes_straight_on = map.expected_after(@outward(at + 1)) == @outward(at)
    if not goes_straight_on { return end.turned(map, scrap) }
  }

  none
}
