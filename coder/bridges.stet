// Works out which roads were passed during a break, from where one drive ends and the next starts.

import ./break_limits {
  Distance, Limits, longest_false_start, longest_scrap, longest_unsure_leg, most_astray,
}
import ./costs { scrap_cost, straying_cost, turn_back_cost }
import ./geometry { Tolerance, max_coordinate }
import ./matching { search_radius }
import ./road_map { Edge, RoadMap }
import ./route { Step, longest_route }
import ./stands { Stands }
import ./trip { Drive, RoadLeg }
import ./ways { Way, are_connected }

part proofs/bridges

// A drive can start or end a little way from its first or last edge, so this can be off the edge.
type Offset = Int where -longest_route <= it <= longest_route

// One or more drives, with the roads between them. It starts at offset `entry` of its first edge,
// and has got to offset `exit` of its last.
pub type Stretch {
  pub readonly start: Moment,
  pub readonly end: Moment,
  distance: Distance,
  pub readonly edges: List<Edge>,
  entry: Offset,
  exit: Offset,

  // How far it goes before the vehicle first stands, and after it last does. They're as long
  // as can be if it never does.
  before_standing: Distance,
  after_standing: Distance,

  false_start: FalseStart?,
} where edges.size > 0

// A part that ends in a wait can only guess which way the vehicle faces, so a drive's first turns
// may not be real. It goes `distance`, and the last of them is on to its edge `index`, at `entry`.
data FalseStart { index: Size, entry: Offset, distance: Distance }

fn FalseStart.of(drive: Drive, tolerance: Tolerance) -> FalseStart? {
  (steps, start) = (drive.route.steps, drive.schedule.first().distance)
  var found: FalseStart? = none
  for index in 1..steps.size {
    Step { edge, entry, origin, .. } = steps[index]
    turned = max(origin + entry, start)
    if turned - start - (found?.distance else 0) > longest_false_start(tolerance) { break }
    if edge == steps[index - 1].edge.reversed() {
      found = FalseStart { index, entry: try Offset.of(turned - origin), distance: turned - start }
    }
  }

  found
}

// Returns none if the drive can't be driven on this map.
pub fn Stretch.on(map: RoadMap, drive: Drive, stands: Stands) -> Stretch? {
  claim if drive.route.is_on(map) { result is not none }
  claim if result is some(stretch) {
    stretch.is_on(map)
      and stretch.start == drive.schedule.first().time
      and stretch.end == drive.schedule.last().time
  }

  edges = drive.route.steps.map(step => step.edge)
  if not edges.all(edge => map.has(edge) and map.is_open(edge)) { return none }
  if not every at in 1..edges.size { map.leads_to(edges[at - 1], edges[at]) } { return none }

  (first, last) = (drive.schedule.first(), drive.schedule.last())
  stood = stands.of(drive, most_astray(stands.trip.tolerance))
  Stretch {
    start: first.time,
    end: last.time,
    distance: last.distance - first.distance,
    edges,
    entry: first.distance,
    exit: last.distance - drive.route.last().origin,
    before_standing: if stood is some(span) { span.low - first.distance } else { longest_route },
    after_standing: if stood is some(span) { last.distance - span.high } else { longest_route },
    false_start: FalseStart.of(drive, stands.trip.tolerance),
  }
}

pub fn Stretch.road_leg(self) -> RoadLeg {
  RoadLeg {
    start: @start,
    end: @end,
    distance: @distance,
    segments: @edges.map(edge => edge.segment()),
  }
}

data Place { edge: Edge, offset: Int } where -2 * longest_route <= offset <= 2 * longest_route

fn Stretch.first(self) -> Place { Place { edge: @edges[0], offset: @entry } }

fn Stretch.last(self) -> Place { Place { edge: @edges[@edges.size - 1], offset: @exit } }

// Returns it facing the other way, if it moved so little that the matcher could only guess.
fn Stretch.faced_about(self, map: RoadMap, tolerance: Tolerance) -> Stretch? {
  proved require @is_on(map)
  claim if result is some(other) {
    other.is_on(map) and other.start == @start and other.end == @end
  }

  [edge] = @edges else return none
  if @distance > longest_unsure_leg(tolerance) or not map.is_open(edge.reversed()) { return none }

  length = map.line(edge).length
  Stretch {
    ..self,
    edges: [edge.reversed()],
    entry: try Offset.of(length - @exit),
    exit: try Offset.of(length - @entry),
    before_standing: @after_standing,
    after_standing: @before_standing,
  }
}

// The last turn of a false start shows that the vehicle was there, as standing does.
fn Stretch.without_false_start(self, map: ProofOnly<RoadMap>) -> Stretch? {
  proved require @is_on(map)
  claim if result is some(other) { other.is_on(map) and other.end == @end }

  turn = try @false_start
  if turn.index >= @edges.size { return none }
  Stretch {
    ..self,
    distance: max(@distance - turn.distance, 0),
    edges: @edges[turn.index..],
    entry: turn.entry,
    exit: try Offset.of(@exit + max(turn.distance - @distance, 0)),
    before_standing: 0,
    false_start: none,
  }
}

// If it's all a scrap of a one-way road, it may really have been on any road to the junction ahead.
// This then returns it as if it were coming up to each road that leaves there.
pub fn Stretch.before_exits(self, map: RoadMap, tolerance: Tolerance) -> List<Stretch> {
  proved require @is_on(map)
  claim every other in result { other.is_on(map) }

  longest = longest_scrap(search_radius(tolerance))
  var edge = @last().edge, ahead = @distance + max(map.line(edge).length - @exit, 0)
  if map.is_open(edge.reversed()) or ahead > longest { return [] }
  while map.exits_after(edge) is [only] and ahead + map.line(only).length <= longest {
    decreases longest - ahead

    (edge, ahead) = (only, ahead + map.line(only).length)
  }

  map.exits_after(edge).map(exit => Stretch {
    ..self,
    edges: [exit],
    entry: -ahead,
    exit: @distance - ahead,
    false_start: none,
  })
}

// Whether `next` is such a scrap, and there's a likelier way to its junction.
pub fn Stretch.bypasses(self, map: RoadMap, next: Stretch, limits: Limits) -> Bool {
  proved require @is_on(map), next.is_on(map)

  next.before_exits(map, limits.tolerance).any(other => {
    likeliest_onward(map, self, other, limits) is some((bridge, _))
      and bridge.is_likelier_than(likeliest_onward(map, self, next, limits)?.0)
  })
}

// Returns such a scrap as if it had gone through its junction and on along `next`, and how many
// edges that adds.
pub fn Stretch.through_junction(
  self,
  map: RoadMap,
  next: Stretch,
  limits: Limits,
) -> (Stretch, Size)? {
  proved require @is_on(map), next.is_on(map)
  claim if result is some((onward, _)) { onward.is_on(map) }

  var onward = try @before_exits(map, limits.tolerance).min_by(other => {
    likeliest_onward(map, other, next, limits)?.0.cost else Int.max_value()
  })

  (bridge, later) = try likeliest_onward(map, onward, next, limits)
  added = try onward.cross(proof_only(map), bridge, later)
  (onward, added)
}

pub fn Stretch.end_at(edit self, time: Moment) { @end = time }

// Adds `next` and the roads that lead to it, and returns how many edges those are, or none if
// no roads are within the limits.
pub fn Stretch.carry_on(edit self, map: RoadMap, next: Stretch, limits: Limits) -> Size? {
  proved require @is_on(map), next.is_on(map)
  claim @is_on(map) and @start == old @start
  claim @end == if result is none { old @end } else { next.end }
  claim never panics
  claim terminates

  var best = likeliest_onward(map, self, next, limits)
  if @faced_about(map, limits.tolerance) is some(other)
      and likeliest_onward(map, other, next, limits) is some(onward)
      and onward.0.is_likelier_than(best?.0) {
    self = other
    best = onward
  }

  (bridge, later) = try best
  @cross(proof_only(map), bridge, later)
}

// Returns the bridge to `next`, and that stretch as it's likeliest to have been driven.
fn likeliest_onward(
  map: RoadMap,
  earlier: Stretch,
  next: Stretch,
  limits: Limits,
) -> (Bridge, Stretch)? {
  proved require earlier.is_on(map), next.is_on(map)
  claim if result is some((bridge, later)) {
    later.is_on(map) and later.end == next.end and bridge.links(earlier, later, map)
  }

  var best = likeliest_facing(map, earlier, next, limits)

  // Leaving out a false start is worth the road there and back, but not a trip round a block.
  worth = min(2 * longest_false_start(limits.tolerance), turn_back_cost)
  if next.without_false_start(proof_only(map)) is some(other)
      and likeliest_facing(map, earlier, other, limits) is some(onward)
      and not (best is some((found, _)) and i128(found.cost) + worth < onward.0.cost) {
    best = onward
  }

  best
}

// The same, but with all of that stretch, facing whichever way suits it.
fn likeliest_facing(
  map: RoadMap,
  earlier: Stretch,
  next: Stretch,
  limits: Limits,
) -> (Bridge, Stretch)? {
  proved require earlier.is_on(map), next.is_on(map)
  claim if result is some((bridge, later)) {
    later.is_on(map) and later.end == next.end and bridge.links(earlier, later, map)
  }

  found = Bridge.find(map, earlier, next, limits)
  if next.faced_about(map, limits.tolerance) is some(other)
      and Bridge.find(map, earlier, other, limits) is some(bridge)
      and bridge.is_likelier_than(found) {
    return (bridge, other)
  }

  (try found, next)
}

fn Stretch.cross(edit self, map: ProofOnly<RoadMap>, bridge: Bridge, next: Stretch) -> Size? {
  proved require @is_on(map), next.is_on(map), bridge.links(self, next, map)
  claim @is_on(map) and @start == old @start
  claim @end == if result is none { old @end } else { next.end }

  // If `next` ends short of where this has got to, the distance stands still until it catches up.
  gained = bridge.distance + next.distance
  exit = try Offset.of(next.exit + max(-gained, 0))
  distance = try Distance.of(@distance + max(gained, 0))
  @before_standing = min(@before_standing, @distance + next.before_standing)
  @after_standing = min(@after_standing + max(gained, 0), next.after_standing)
  (@end, @exit, @distance) = (next.end, exit, distance)

  @edges.truncate(bridge.from + 1)
  @edges.extend(bridge.edges)
  @edges.extend(next.edges[bridge.to + 1..])
  max(bridge.edges.size - 1, 0)
}

// A way that a stretch may really have ended or begun, at its edge `index`. `place` is where that
// puts the vehicle during the break, and `cost` is how unlikely it is. `scrap` is the length of any
// scrap that it leaves out.
data End { index: Size, place: Place, turns: Bool = false, cost: u16 = 0, scrap: Scrap? = none }

type Scrap = Int where -longest_route <= it <= 2 * max_coordinate

// Returns an end that leaves out whole edges of length `passed`, and `part` of one more.
fn End.astray(index: Size, place: Place, passed: Int, part: Offset, limits: Limits) -> End {
  require passed >= 0

  if not limits.is_scrap(passed, part) { return End { index, place, cost: straying_cost } }

  End { index, place, cost: scrap_cost, scrap: passed + part }
}

// Returns it with a turn back, if the road allows one.
fn End.turned(self, map: RoadMap, offset_back: Int) -> End? {
  proved require map.has(@place.edge), offset_back.abs() <= 2 * longest_route

  place = Place { edge: @place.edge.reversed(), offset: offset_back }
  if not map.is_open(place.edge) { return none }
  End { ..self, place, turns: true, cost: turn_back_cost }
}

// Returns the ends that leave out its last few edges, as far back as it may have strayed.
fn Stretch.earlier_ends(self, map: RoadMap, limits: Limits) -> List<End> {
  proved require @is_on(map)
  claim every end in result {
    end.is_of(self, map) and not end.turns and end.index + 1 < @edges.size
  }

  var ends = List<End>(), passed = 0
  for index in reverse 0..@edges.size - 1 {
    edge = @edges[index]
    if edge == @edges[index + 1].reversed()
        or not limits.may_stray(passed, @exit, @after_standing) {
      break
    }

    place = Place { edge, offset: @exit + passed + map.line(edge).length }
    ends.push(End.astray(index, place, passed, @exit, limits))
    passed += map.line(edge).length
  }

  ends
}

// The same, for its first few edges.
fn Stretch.later_starts(self, map: RoadMap, limits: Limits) -> List<End> {
  proved require @is_on(map)
  claim every start in result {
    start.is_of(self, map) and not start.turns and start.index > 0
  }

  ahead = Offset.of(map.line(@edges[0]).length - @entry) else return []
  var starts = List<End>(), passed = 0
  for index in 1..@edges.size {
    edge = @edges[index]
    if edge == @edges[index - 1].reversed()
        or not limits.may_stray(passed, ahead, @before_standing) {
      break
    }

    place = Place { edge, offset: -ahead - passed }
    starts.push(End.astray(index, place, passed, ahead, limits))
    passed += map.line(edge).length
  }

  starts
}

// Returns the ends that are tried across a break of any length: without its longest scrap, since a
// bridge can go along that again, and turning back, either where it took a side road or at `left`.
fn Stretch.likely_ends(self, map: RoadMap, left: End, earlier: [End]) -> List<End> {
  proved require @is_on(map), left.is_of(self, map), not left.turns
  proved require every end in earlier {
    end.is_of(self, map) and not end.turns and end.index + 1 < @edges.size
  }

  claim every end in result { end.is_of(self, map) }

  var ends: List<End> = [earlier.last_where(end => end.scrap is not none) else left]
  for end in reverse earlier {
    scrap = end.scrap else continue
    if map.expected_after(end.place.edge) == @edges[end.index + 1] { continue }
    if end.turned(map, scrap) is some(turned) { ends.push(turned) }
    break
  }

  // A turn has to be on the edge, so any distance from there to the stretch is added.
  if left.turned(map, map.line(left.place.edge).length - @exit.abs()) is some(end) {
    ends.push(end)
  }

  ends
}

// The same, for its start.
fn Stretch.likely_starts(self, map: RoadMap, reached: End, later: [End]) -> List<End> {
  proved require @is_on(map), reached.is_of(self, map), not reached.turns
  proved require every start in later {
    start.is_of(self, map) and not start.turns and start.index > 0
  }

  claim every start in result { start.is_of(self, map) }

  var starts: List<End> = [later.last_where(start => start.scrap is not none) else reached]
  for start in reverse later {
    scrap = start.scrap else continue
    back = start.place.edge.reversed()
    if map.expected_after(back) == @edges[start.index - 1].reversed() { continue }
    if start.turned(map, map.line(back).length - scrap) is some(turned) { starts.push(turned) }
    break
  }

  if reached.turned(map, (map.line(reached.place.edge).length - @entry).abs()) is some(start) {
    starts.push(start)
  }

  starts
}

// How one stretch leads to the next. The one that costs least is the likeliest.
data Bridge {
  // The indexes of the earlier stretch's edge that it leaves, and of the next one's that it
  // reaches.
  from: Size,
  to: Size,

  // These follow the edge that it leaves, up to and including the one that it reaches.
  edges: List<Edge>,

  // This is negative if the next stretch starts behind the end of the earlier one.
  distance: Int,
  cost: Int,
}

fn Bridge.find(map: RoadMap, earlier: Stretch, next: Stretch, limits: Limits) -> Bridge? {
  proved require earlier.is_on(map), next.is_on(map)
  claim if result is some(bridge) { bridge.links(earlier, next, map) }

  left = End { index: earlier.edges.size - 1, place: earlier.last() }
  reached = End { index: 0, place: next.first() }

  (ends, starts) = (earlier.earlier_ends(map, limits), next.later_starts(map, limits))
  var best: Bridge? = none
  try_bridge(edit best, map, left, reached, limits)

  likely_starts = next.likely_starts(map, reached, starts)
  for from in earlier.likely_ends(map, left, ends) {
    for to in likely_starts {
      if from != left or to != reached { try_bridge(edit best, map, from, to, limits) }
    }
  }

  // Only one of them can have strayed further, since a lane that both have was really driven.
  nearby = limits.after_straying()
  for to in starts {
    if to.scrap is none { try_bridge(edit best, map, left, to, nearby) }
  }

  for from in ends {
    if from.scrap is none { try_bridge(edit best, map, from, reached, nearby) }
  }

  best
}

fn Bridge.is_likelier_than(self, other: Bridge?) -> Bool { @cost < (other else return true).cost }

// Replaces `best` with the shortest bridge between these ends, if that's likelier.
fn try_bridge(edit best: Bridge?, map: RoadMap, from: End, to: End, limits: Limits) {
  proved require map.has(from.place.edge), map.is_open(from.place.edge)
  claim every earlier: Stretch, next: Stretch {
    if earlier.is_on(map)
        and next.is_on(map)
        and from.is_of(earlier, map)
        and to.is_of(next, map)
        and best is some(bridge) {
      best == old best or bridge.links(earlier, next, map)
    }
  }

  if best is some(found) and found.cost <= Int(from.cost) + to.cost { return }

  scraps = max(from.scrap else 0, 0) + max(to.scrap else 0, 0)
  var edges = List<Edge>(), distance = to.place.offset - from.place.offset
  if from.turns { edges.push(from.place.edge) }
  if from.place.edge != to.place.edge or distance < -most_astray(limits.tolerance) {
    longest_way = min(limits.longest_way + scraps, longest_route)
    way = Way.find(map, from.place.edge, to.place.edge, longest_way) else return
    edges.extend(way.edges)
    edges.push(to.place.edge)
    distance += map.line(from.place.edge).length + way.length
  }

  if not -max(most_astray(limits.tolerance), scraps) <= distance <= limits.longest { return }
  if to.turns { edges.push(to.place.edge.reversed()) }

  // Going back costs double, so that a stretch is rather taken to face forward. But giving up
  // scraps has to cost less than turning on them.
  var back = -2 * distance
  if distance + scraps >= 0 {
    is_at_junction = [from, to].any(end => end.turns and end.scrap is not none)
    back = if is_at_junction { 0 } else { min(back, turn_back_cost - straying_cost) }
  }

  cost = Int(from.cost) + to.cost + max(distance, back)
  bridge = Bridge { from: from.index, to: to.index, edges, distance, cost }
  if bridge.is_likelier_than(best) { best = bridge }
}
