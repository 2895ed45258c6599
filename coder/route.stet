// A connected path along the roads, on which one number, the distance traveled, names a point.

import ./geometry { Line, Point, Span, Tolerance }
import ./log { Sighting, offsets_near_all }
import ./road_map { Edge, RoadMap }

part proofs/route

// The part of an edge from offset `entry` to offset `exit`, which is all of it unless the vehicle
// turned back. An offset plus `origin` is a distance along the route.
pub data Step { edge: Edge, line: Line, entry: u32, exit: u32, origin: Int }

// This many of the longest lines still leave room in an Int to add two distances.
pub const most_steps = 1 << 28
pub const longest_route = most_steps << 32

pub type Route { pub readonly steps: List<Step> } where 0 < steps.size <= most_steps
  claim @steps[0].origin == 0 and @steps[0].entry == 0
  claim @steps[@steps.size - 1].exit == @steps[@steps.size - 1].line.length
  claim every at, step in @steps {
    step.entry <= step.exit <= step.line.length and 0 <= step.origin + step.entry <= at * (1 << 32)
  }
  claim every at in 1..@steps.size {
    @steps[at].origin + @steps[at].entry == @steps[at - 1].origin + @steps[at - 1].exit
  }

// Whether each step is an open edge of the map, that starts at the node where the last one ends.
pub spec fn Route.is_on(self, map: RoadMap) -> Bool {
  (every step in @steps {
    map.has(step.edge) and map.is_open(step.edge) and step.line == map.line(step.edge)
  }) and every at in 1..@steps.size { map.leads_to(@steps[at - 1].edge, @steps[at].edge) }
}

pub fn Route.new(map: RoadMap, edge: Edge) -> Route {
  require map.is_open(edge)
  claim result.is_on(map) and result.steps.size == 1

  line = map.line(edge)
  Route { steps: [Step { edge, line, entry: 0, exit: line.length, origin: 0 }] }
}

pub fn Route.last(self) -> Step { @steps[@steps.size - 1] }

pub fn Route.length(self) -> Int {
  claim 0 <= result <= longest_route

  @last().origin + @last().exit
}

// Drives to the end of the last edge, and on to `edge`.
pub fn Route.go_on(edit self, map: RoadMap, edge: Edge) {
  require map.leads_to(@last().edge, edge), edge != @last().edge.reversed()
  require @steps.size < most_steps
  claim if (old self).is_on(map) { @is_on(map) }
  claim @steps.size == old @steps.size + 1

  line = map.line(edge)
  @steps.push(Step { edge, line, entry: 0, exit: line.length, origin: @length() })
}

// Turns around at `offset` on the last edge. Tankers do that in gateways, far from any node.
pub fn Route.turn_back(edit self, map: RoadMap, offset: Int) {
  require map.is_open(@last().edge.reversed()), @last().entry <= offset <= @last().exit
  require @steps.size < most_steps
  claim if (old self).is_on(map) { @is_on(map) }
  claim @steps.size == old @steps.size + 1

  edge = @last().edge.reversed()
  line = map.line(edge)
  entry = line.length - u32(offset)
  origin = @last().origin + offset - entry
  @steps[@steps.size - 1].exit = u32(offset)
  @steps.push(Step { edge, line, entry, exit: line.length, origin })
}

// The other route doesn't carry on from this one, or the two have too many steps.
pub data CannotExtend {}

// Carries on along a route whose first step is this one's last. If that turns back, it can't do so
// before the distance `reached`, since that would move the points that have been driven.
pub fn Route.extend(edit self, map: ProofOnly<RoadMap>, onward: Route, reached: Int)
    fails CannotExtend {
  proved require @is_on(map), onward.is_on(map)
  claim @is_on(map)
  claim if succeeds { @extends(old self, onward) and reached <= @length() }
  claim if succeeds {
    (old self).last().line == onward.steps[0].line
      and reached <= (old self).last().origin + onward.steps[0].exit
  }

  claim never panics

  (last, first) = (@last(), onward.steps[0])
  if first.edge != last.edge
      or not last.origin + last.entry <= reached <= last.origin + first.exit {
    fail CannotExtend {}
  }

  if @steps.size - 1 > most_steps - onward.steps.size { fail CannotExtend {} }
  prove every at in 1..onward.steps.size {
    first.exit <= onward.steps[at].origin + onward.steps[at].entry
  }

  @steps[@steps.size - 1].exit = first.exit
  @steps.append(onward.steps[1..].map(step => Step { ..step, origin: last.origin + step.origin }))
}

pub fn Route.point_at(self, distance: Int) -> Point {
  require 0 <= distance <= @length()
  claim never panics
  claim terminates

  step = @steps[@step_for(distance)]
  step.line.point_at(distance - step.origin)
}

fn Route.step_for(self, distance: Int) -> Size {
  require 0 <= distance <= @length()
  claim @is_step_for(result, distance)
  claim never panics
  claim terminates

  @steps.partition_point(each => each.origin + each.exit < distance)
}

// A wide tolerance can cover a whole route. Looking no further than this keeps the work for each
// sighting constant, and a span that's too narrow only costs bytes.
const most_steps_searched = 32

// Returns an unbroken span of distances that are all within tolerance of the sighting, or none if
// step `index` doesn't come that close.
pub fn Route.distances_near(self, index: Size, sighting: Sighting, tolerance: Tolerance) -> Span? {
  require index < @steps.size
  claim if result is some(near) { 0 <= near.low <= near.high <= longest_route }

  var span = try @steps[index].distances_near(sighting, tolerance)
  for earlier in reverse max(index - most_steps_searched, 0)..index {
    step = @steps[earlier]
    if span.low > step.origin + step.exit { break }
    more = step.distances_near(sighting, tolerance) else break
    if more.high < span.low { break }
    span.low = more.low
  }

  for step in @steps[index + 1..].first_items(most_steps_searched) {
    if span.high < step.origin + step.entry { break }
    more = step.distances_near(sighting, tolerance) else break
    if more.low > span.high { break }
    span.high = more.high
  }

  span
}

fn Step.distances_near(self, sighting: Sighting, tolerance: Tolerance) -> Span? {
  on_line = try offsets_near_all(sighting.fixes, @line, tolerance)
  offsets = try on_line.overlap(Span { low: @entry, high: @exit })
  Span { low: @origin + offsets.low, high: @origin + offsets.high }
}
