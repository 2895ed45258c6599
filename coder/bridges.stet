// Works out which roads were passed during a break, from where one drive ends and the next starts.

import ./geometry { Tolerance }
import ./matching { longest_drive, search_radius }
import ./road_map { Edge, RoadMap }
import ./route { longest_route }
import ./stands { Stands }
import ./trip { Drive, Leg, RoadLeg }
import ./ways { Way, are_connected }

part proofs/bridges

// The matcher can take a wild fix for a drive if it's within about 100 m of the last one. So a leg
// may end or start at the wild fix, with the break at a good one beside it.
const wild_reach = 10_000

// As in a gap in the log, the roads can be three times as long as going off them, and 400 m more.
const detour_ratio = 3.0
const detour_allowance = 40_000.0

// As in matching, a turn in the road is only as likely as a detour of 200 m.
const turn_back_cost = 20_000

// It's likelier that the end of a leg was matched to the wrong road than that the vehicle turned.
const straying_cost = 5000

// `longest_way` is the most road that a break can have passed between the two legs' edges.
// `longest` is from where one ends to where the next starts, which can be out by the tolerance.
pub data Limits { longest_way: Distance, longest: Int, tolerance: Tolerance }
  where longest <= 2 * longest_route

// The legs are two drives and whatever is between them.
pub fn Limits.new(legs: [Leg], tolerance: Tolerance) -> Limits {
  require legs.size > 0

  (left, reached) = (legs[0].last(), legs[legs.size - 1].first())
  var position = left.position, off_road = 0.0
  for leg in legs {
    :off_road(track) = leg else continue
    for waypoint in track.waypoints {
      off_road += position.distance(waypoint.position)
      position = waypoint.position
    }
  }

  off_road += position.distance(reached.position)
  longest_way = min(
    longest_drive(reached.time - left.time) + F64(wild_reach),
    detour_ratio * off_road + detour_allowance,
  ).to_int_clamped(0, longest_route)

  Limits { longest_way, longest: longest_way + 2 * tolerance, tolerance }
}

// How far noise and a wild fix can take the end of a leg from where the vehicle was.
fn most_astray(tolerance: Tolerance) -> Int { wild_reach + 2 * tolerance }

// Whether a leg may have strayed along whole edges of length `passed`, and `part` of one more.
// Edges are matched within the search radius, so a wider tolerance doesn't put more of them in
// doubt. If the vehicle stood `to_stand` from that end, only noise can have put it there.
fn Limits.may_stray(self, passed: Int, part: Int, to_stand: Distance) -> Bool {
  passed + part <= min(most_astray(@tolerance), to_stand + 2 * @tolerance)
    and passed <= most_astray(search_radius(@tolerance))
}

type Distance = Int where 0 <= it <= longest_route

// A drive can start or end a little way from its first or last edge, so this can be off the edge.
type Offset = Int where -longest_route <= it <= longest_route

// One or more drives, with the roads between them. It starts at offset `entry` of its first edge,
// and has got to offset `exit` of its last.
pub type Stretch {
  pub readonly start: Moment,
  pub readonly end: Moment,
  distance: Distance,
  pub readonly edges: List<Edge>,
  entry: Offset,
  exit: Offset,

  // How far it goes before the vehicle first stands, and after it last does. They're as long
  // as can be if it never does.
  before_standing: Distance,
  after_standing: Distance,
} where edges.size > 0

// Returns none if the drive can't be driven on this map.
pub fn Stretch.on(map: RoadMap, drive: Drive, stands: Stands) -> Stretch? {
  claim if drive.route.is_on(map) { result is not none }
  claim if result is some(stretch) {
    stretch.is_on(map)
      and stretch.start == drive.schedule.first().time
      and stretch.end == drive.schedule.last().time
  }

  edges = drive.route.steps.map(step => step.edge)
  if not edges.all(edge => map.has(edge) and map.is_open(edge)) { return none }
  if not every at in 1..edges.size { map.leads_to(edges[at - 1], edges[at]) } { return none }

  (first, last) = (drive.schedule.first(), drive.schedule.last())
  stood = stands.of(drive, most_astray(stands.trip.tolerance))
  Stretch {
    start: first.time,
    end: last.time,
    distance: last.distance - first.distance,
    edges,
    entry: first.distance,
    exit: last.distance - drive.route.last().origin,
    before_standing: if stood is some(span) { span.low - first.distance } else { longest_route },
    after_standing: if stood is some(span) { last.distance - span.high } else { longest_route },
  }
}

pub fn Stretch.road_leg(self) -> RoadLeg {
  RoadLeg {
    start: @start,
    end: @end,
    distance: @distance,
    segments: @edges.map(edge => edge.segment()),
  }
}

data Place { edge: Edge, offset: Int } where -2 * longest_route <= offset <= 2 * longest_route

fn Stretch.first(self) -> Place { Place { edge: @edges[0], offset: @entry } }

fn Stretch.last(self) -> Place { Place { edge: @edges[@edges.size - 1], offset: @exit } }

// Returns it facing the other way, if it moved so little that the matcher could only guess.
fn Stretch.faced_about(self, map: RoadMap, tolerance: Tolerance) -> Stretch? {
  proved require @is_on(map)
  claim if result is some(other) {
    other.is_on(map) and other.start == @start and other.end == @end
  }

  [edge] = @edges else return none
  if @distance > 2 * tolerance or not map.is_open(edge.reversed()) { return none }

  length = map.line(edge).length
  Stretch {
    ..self,
    edges: [edge.reversed()],
    entry: try Offset.of(length - @exit),
    exit: try Offset.of(length - @entry),
    before_standing: @after_standing,
    after_standing: @before_standing,
  }
}

// Adds `next` and the roads that lead to it, and returns how many edges those are, or none if
// no roads are within the limits.
pub fn Stretch.carry_on(edit self, map: RoadMap, next: Stretch, limits: Limits) -> Size? {
  proved require @is_on(map), next.is_on(map)
  claim @is_on(map) and @start == old @start
  claim @end == if result is none { old @end } else { next.end }
  claim never panics
  claim terminates

  var best = likeliest_onward(map, self, next, limits)
  if @faced_about(map, limits.tolerance) is some(other)
      and likeliest_onward(map, other, next, limits) is some(onward)
      and onward.0.is_likelier_than(best?.0) {
    self = other
    best = onward
  }

  (bridge, later) = try best
  @cross(proof_only(map), bridge, later)
}

// Returns the bridge to `next`, and that stretch facing whichever way suits it.
fn likeliest_onward(
  map: RoadMap,
  earlier: Stretch,
  next: Stretch,
  limits: Limits,
) -> (Bridge, Stretch)? {
  proved require earlier.is_on(map), next.is_on(map)
  claim if result is some((bridge, later)) {
    later.is_on(map) and later.end == next.end and bridge.links(earlier, later, map)
  }

  found = Bridge.find(map, earlier, next, limits)
  if next.faced_about(map, limits.tolerance) is some(other)
      and Bridge.find(map, earlier, other, limits) is some(bridge)
      and bridge.is_likelier_than(found) {
    return (bridge, other)
  }

  (try found, next)
}

fn Stretch.cross(edit self, map: ProofOnly<RoadMap>, bridge: Bridge, next: Stretch) -> Size? {
  proved require @is_on(map), next.is_on(map), bridge.links(self, next, map)
  claim @is_on(map) and @start == old @start
  claim @end == if result is none { old @end } else { next.end }

  // If `next` ends short of where this has got to, the distance stands still until it catches up.
  gained = bridge.distance + next.distance
  exit = try Offset.of(next.exit + max(-gained, 0))
  distance = try Distance.of(@distance + max(gained, 0))
  @before_standing = min(@before_standing, @distance + next.before_standing)
  @after_standing = min(@after_standing + max(gained, 0), next.after_standing)
  (@end, @exit, @distance) = (next.end, exit, distance)

  @edges.truncate(bridge.from + 1)
  @edges.extend(bridge.edges)
  @edges.extend(next.edges[bridge.to + 1..])
  max(bridge.edges.size - 1, 0)
}

// A way that a stretch may really have ended or begun, at its edge `index`. `place` is where that
// puts the vehicle during the break, and `cost` is how unlikely it is.
data End { index: Size, place: Place, turns: Bool = false, cost: u16 = 0 }

// Returns it as it was matched, and then with a turn back if the road allows one.
fn End.with_turn(self, map: RoadMap, offset_back: Int) -> List<End> {
  proved require map.has(@place.edge), offset_back.abs() <= 2 * longest_route

  place = Place { edge: @place.edge.reversed(), offset: offset_back }
  if not map.is_open(place.edge) { return [self] }
  [self, End { ..self, place, turns: true, cost: turn_back_cost }]
}

// Returns the ends that leave out its last few edges, as far back as it may have strayed.
fn Stretch.earlier_ends(self, map: RoadMap, limits: Limits) -> List<End> {
  proved require @is_on(map)
  claim every end in result { end.is_of(self, map) }

  var ends = List<End>(), passed = 0
  for index in reverse 0..@edges.size - 1 {
    edge = @edges[index]
    if edge == @edges[index + 1].reversed()
        or not limits.may_stray(passed, @exit, @after_standing) {
      break
    }

    passed += map.line(edge).length
    ends.push(End { index, place: Place { edge, offset: @exit + passed }, cost: straying_cost })
  }

  ends
}

// The same, for its first few edges.
fn Stretch.later_starts(self, map: RoadMap, limits: Limits) -> List<End> {
  proved require @is_on(map)
  claim every start in result { start.is_of(self, map) }

  ahead = map.line(@edges[0]).length - @entry
  var starts = List<End>(), passed = 0
  for index in 1..@edges.size {
    edge = @edges[index]
    if edge == @edges[index - 1].reversed()
        or not limits.may_stray(passed, ahead, @before_standing) {
      break
    }

    starts.push(End { index, place: Place { edge, offset: -ahead - passed }, cost: straying_cost })
    passed += map.line(edge).length
  }

  starts
}

// How one stretch leads to the next. The one that costs least is the likeliest.
data Bridge {
  // The indexes of the earlier stretch's edge that it leaves, and of the next one's that it
  // reaches.
  from: Size,
  to: Size,

  // These follow the edge that it leaves, up to and including the one that it reaches.
  edges: List<Edge>,

  // This is negative if the next stretch starts behind the end of the earlier one.
  distance: Int,
  cost: Int,
}

fn Bridge.find(map: RoadMap, earlier: Stretch, next: Stretch, limits: Limits) -> Bridge? {
  proved require earlier.is_on(map), next.is_on(map)
  claim if result is some(bridge) { bridge.links(earlier, next, map) }

  left = End { index: earlier.edges.size - 1, place: earlier.last() }
  reached = End { index: 0, place: next.first() }

  // A turn has to be on the edge, so any distance from there to the stretch is added.
  var best: Bridge? = none
  for from in left.with_turn(map, map.line(left.place.edge).length - earlier.exit.abs()) {
    for to in reached.with_turn(map, (map.line(reached.place.edge).length - next.entry).abs()) {
      try_bridge(edit best, map, from, to, limits)
    }
  }

  // Only one of them can have strayed, since a lane that both have was really driven.
  nearby = Limits { ..limits, longest_way: min(limits.longest_way, wild_reach) }
  for to in next.later_starts(map, limits) { try_bridge(edit best, map, left, to, nearby) }
  for from in earlier.earlier_ends(map, limits) {
    try_bridge(edit best, map, from, reached, nearby)
  }

  best
}

fn Bridge.is_likelier_than(self, other: Bridge?) -> Bool { @cost < (other else return true).cost }

// Replaces `best` with the shortest bridge between these ends, if that's likelier.
fn try_bridge(edit best: Bridge?, map: RoadMap, from: End, to: End, limits: Limits) {
  proved require map.has(from.place.edge), map.is_open(from.place.edge)
  claim every earlier: Stretch, next: Stretch {
    if earlier.is_on(map)
        and next.is_on(map)
        and from.is_of(earlier, map)
        and to.is_of(next, map)
        and best is some(bridge) {
      best == old best or bridge.links(earlier, next, map)
    }
  }

  if best is some(found) and found.cost <= Int(from.cost) + to.cost { return }

  var edges = List<Edge>(), distance = to.place.offset - from.place.offset
  if from.turns { edges.push(from.place.edge) }
  if from.place.edge != to.place.edge or distance < -most_astray(limits.tolerance) {
    way = Way.find(map, from.place.edge, to.place.edge, limits.longest_way) else return
    edges.extend(way.edges)
    edges.push(to.place.edge)
    distance += map.line(from.place.edge).length + way.length
  }

  if not -most_astray(limits.tolerance) <= distance <= limits.longest { return }
  if to.turns { edges.push(to.place.edge.reversed()) }

  // Going back costs double, so that a stretch is rather taken to face forward.
  cost = Int(from.cost) + to.cost + max(distance, -2 * distance)
  bridge = Bridge { from: from.index, to: to.index, edges, distance, cost }
  if bridge.is_likelier_than(best) { best = bridge }
}
