// Works out which roads were passed during a break, from where one drive ends and the next starts.

import ./geometry { Tolerance }
import ./matching { longest_drive, search_radius }
import ./road_map { Edge, RoadMap }
import ./route { longest_route }
import ./trip { Drive, Leg, RoadLeg }
import ./ways { Way }

// A wild fix within about 100 m of the last one can be taken for a drive, and so can be the end of
// a leg. The break is then at a good fix beside it.
const wild_reach = 10_000

// As in a gap in the log, the roads can be three times as long as going off them, and 400 m more.
const detour_ratio = 3.0
const detour_allowance = 40_000.0

// As in matching, a turn in the road is only as likely as a detour of 200 m.
const turn_back_cost = 20_000

// `longest` is the most road that a break can have passed. Each of its ends may also be out by the
// tolerance.
pub data Limits { longest: Distance, tolerance: Tolerance }

// The legs are two drives and whatever is between them.
pub fn Limits.new(legs: [Leg], tolerance: Tolerance) -> Limits {
  require legs.size > 0

  (left, reached) = (legs[0].last(), legs[legs.size - 1].first())
  var position = left.position, off_road = 0.0
  for leg in legs {
    :off_road(track) = leg else continue
    for waypoint in track.waypoints {
      off_road += position.distance(waypoint.position)
      position = waypoint.position
    }
  }

  off_road += position.distance(reached.position)
  longest = min(
    longest_drive(reached.time - left.time) + F64(wild_reach),
    detour_ratio * off_road + detour_allowance,
  )

  Limits { longest: longest.to_int_clamped(0, longest_route), tolerance }
}

type Distance = Int where 0 <= it <= longest_route

// A drive can start or end a little way from its first or last edge, so this can be off the edge.
type Offset = Int where -longest_route <= it <= longest_route

// One or more drives, with the roads between them. It starts at offset `entry` of its first edge,
// and has got to offset `exit` of its last.
pub type Stretch {
  pub readonly start: Moment,
  pub readonly end: Moment,
  distance: Distance,
  edges: List<Edge>,
  entry: Offset,
  exit: Offset,
} where edges.size > 0

pub fn Stretch.new(drive: Drive) -> Stretch {
  (first, last) = (drive.schedule.first(), drive.schedule.last())
  Stretch {
    start: first.time,
    end: last.time,
    distance: last.distance - first.distance,
    edges: drive.route.steps.map(step => step.edge),
    entry: first.distance,
    exit: last.distance - drive.route.last().origin,
  }
}

pub fn Stretch.road_leg(self) -> RoadLeg {
  RoadLeg {
    start: @start,
    end: @end,
    distance: @distance,
    segments: @edges.map(edge => edge.segment()),
  }
}

data Place { edge: Edge, offset: Int }

fn Stretch.first(self) -> Place { Place { edge: @edges[0], offset: @entry } }

fn Stretch.last(self) -> Place { Place { edge: @edges[@edges.size - 1], offset: @exit } }

// Returns it facing the other way, if it moved so little that the matcher could only guess.
fn Stretch.faced_about(self, map: RoadMap, tolerance: Tolerance) -> Stretch? {
  [edge] = @edges else return none
  if @distance > 2 * tolerance or not map.is_open(edge.reversed()) { return none }

  length = map.line(edge).length
  Stretch {
    ..self,
    edges: [edge.reversed()],
    entry: try Offset.of(length - @exit),
    exit: try Offset.of(length - @entry),
  }
}

// Adds `next` and the roads that lead to it, and returns how many edges those are, or none if
// no roads are within the limits.
pub fn Stretch.carry_on(edit self, map: RoadMap, next: Stretch, limits: Limits) -> Size? {
  var best = likeliest_onward(map, self, next, limits)
  if @faced_about(map, limits.tolerance) is some(other)
      and likeliest_onward(map, other, next, limits) is some(onward)
      and onward.0.is_likelier_than(best?.0) {
    self = other
    best = onward
  }

  (bridge, later) = try best
  @cross(bridge, later)
}

// Returns the bridge to `next`, and that stretch facing whichever way suits it.
fn likeliest_onward(
  map: RoadMap,
  earlier: Stretch,
  next: Stretch,
  limits: Limits,
) -> (Bridge, Stretch)? {
  found = Bridge.find(map, earlier, next, limits)
  if next.faced_about(map, limits.tolerance) is some(other)
      and Bridge.find(map, earlier, other, limits) is some(bridge)
      and bridge.is_likelier_than(found) {
    return (bridge, other)
  }

  (try found, next)
}

fn Stretch.cross(edit self, bridge: Bridge, next: Stretch) -> Size? {
  // If `next` ends short of where this has got to, the distance stands still until it catches up.
  if bridge.shared <= next.edges.size {
    gained = bridge.distance + next.distance
    exit = try Offset.of(next.exit + max(-gained, 0))
    @distance = try Distance.of(@distance + max(gained, 0))
    @exit = exit
    @edges.extend(bridge.edges)
    @edges.extend(next.edges[bridge.shared..])
  }

  @end = next.end
  max(bridge.edges.size - 1, 0)
}

// How one stretch leads to the next. The one that costs least is the likeliest.
data Bridge {
  // These follow the earlier stretch's last edge, up to and including the next one's first.
  edges: List<Edge> = [],

  // How many edges there then are from the next stretch's first on.
  shared: Size = 1,

  // This is negative if the next stretch starts behind the end of the earlier one.
  distance: Int,
  cost: Int,
}

// The vehicle may have turned back where one stretch ends, and where the next starts.
fn Bridge.find(map: RoadMap, earlier: Stretch, next: Stretch, limits: Limits) -> Bridge? {
  (left, reached) = (earlier.last(), next.first())
  var best = Bridge.behind(map, earlier, next, limits.tolerance)
  for (turns_first, turns_last) in [(false, false), (true, false), (false, true), (true, true)] {
    turning = turn_back_cost * (Int(turns_first) + Int(turns_last))
    if best is some(found) and found.cost <= turning { break }

    // A turn has to be on the edge, so any distance from there to the stretch is added.
    var from = left, to = reached
    if turns_first {
      from = Place {
        edge: left.edge.reversed(),
        offset: map.line(left.edge).length - left.offset.abs(),
      }
    }

    if turns_last {
      to = Place {
        edge: reached.edge.reversed(),
        offset: (map.line(reached.edge).length - reached.offset).abs(),
      }
    }

    if not map.is_open(from.edge) or not map.is_open(to.edge) { continue }
    var bridge = Bridge.ahead(map, from, to, limits) else continue
    if turns_first { bridge.edges.insert(0, from.edge) }
    if turns_last { bridge.edges.push(reached.edge) }
    bridge.cost += turning
    if bridge.is_likelier_than(best) { best = bridge }
  }

  best
}

fn Bridge.is_likelier_than(self, other: Bridge?) -> Bool { @cost < (other else return true).cost }

// Noise or a wild fix can make a stretch start a little way back along the one before it.
fn Bridge.behind(map: RoadMap, earlier: Stretch, next: Stretch, tolerance: Tolerance) -> Bridge? {
  // `passed` is the length of the edges from `at` on, apart from the last.
  var at = earlier.edges.size - 1, passed = 0
  while earlier.edges[at] != next.edges[0] {
    if at == 0 or earlier.edges[at - 1] == earlier.edges[at].reversed() { return none }

    // Edges are matched within the search radius, so a wider tolerance needn't look further back.
    if passed > wild_reach + 2 * search_radius(tolerance) { return none }
    at -= 1
    passed += map.line(earlier.edges[at]).length
  }

  shared = earlier.edges.size - at
  count = min(shared, next.edges.size)
  if earlier.edges[at..at + count] != next.edges[..count] { return none }

  distance = next.entry - (passed + earlier.exit)
  if distance < -(wild_reach + 2 * tolerance) or (shared == 1 and distance >= 0) { return none }

  // It costs double, so that a stretch is rather taken to go forward.
  Bridge { shared, distance, cost: 2 * distance.abs() }
}

// Returns the shortest way to drive from one place to the other without turning back.
fn Bridge.ahead(map: RoadMap, from: Place, to: Place, limits: Limits) -> Bridge? {
  longest = limits.longest + 2 * limits.tolerance
  if from.edge == to.edge and from.offset <= to.offset {
    distance = to.offset - from.offset
    return if distance <= longest { Bridge { distance, cost: distance } } else { none }
  }

  ends = map.line(from.edge).length - from.offset + to.offset
  way = try Way.find(map, from.edge, to.edge, min(longest - ends, limits.longest))
  distance = ends + way.length
  Bridge { edges: way.edges + [to.edge], distance, cost: distance }
}
