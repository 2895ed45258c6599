// A listed leg while it's being put together, and the other ways that its drive can be read.

import ./break_limits {
  Distance, longest_false_start, longest_scrap, longest_unsure_leg, most_astray,
}
import ./bridges { Bridge }
import ./geometry { Tolerance }
import ./matching { search_radius }
import ./road_map { Edge, RoadMap }
import ./route { Step, longest_route }
import ./stands { Stands }
import ./trip { Drive, RoadLeg }
import ./ways { are_connected }

// A drive can start or end a little way from its first or last edge, so this can be off the edge.
pub type Offset = Int where -longest_route <= it <= longest_route

// One or more drives, with the roads between them. It starts at offset `entry` of its first edge,
// and has got to offset `exit` of its last.
pub type Stretch {
  pub readonly start: Moment,
  pub readonly end: Moment,
  distance: Distance,
  pub readonly edges: List<Edge>,
  pub readonly entry: Offset,
  pub readonly exit: Offset,

  // How far it goes before the vehicle first stands, and after it last does. They're as long
  // as can be if it never does.
  pub readonly before_standing: Distance,
  pub readonly after_standing: Distance,

  false_start: FalseStart?,
} where edges.size > 0

// A part that ends in a wait can only guess which way the vehicle faces, so a drive's first turns
// may not be real. It goes `distance`, and the last of them is on to its edge `index`, at `entry`.
data FalseStart { index: Size, entry: Offset, distance: Distance }

fn FalseStart.of(drive: Drive, tolerance: Tolerance) -> FalseStart? {
  (steps, start) = (drive.route.steps, drive.schedule.first().distance)
  var found: FalseStart? = none
  for index in 1..steps.size {
    Step { edge, entry, origin, .. } = steps[index]
    turned = max(origin + entry, start)
    if turned - start - (found?.distance else 0) > longest_false_start(tolerance) { break }
    if edge == steps[index - 1].edge.reversed() {
      found = FalseStart { index, entry: try Offset.of(turned - origin), distance: turned - start }
    }
  }

  found
}

pub spec fn Stretch.is_on(self, map: RoadMap) -> Bool { are_connected(@edges, map) }

// Returns none if the drive can't be driven on this map.
pub fn Stretch.on(map: RoadMap, drive: Drive, stands: Stands) -> Stretch? {
  claim if drive.route.is_on(map) { result is not none }
  claim if result is some(stretch) {
    stretch.is_on(map)
      and stretch.start == drive.schedule.first().time
      and stretch.end == drive.schedule.last().time
  }

  edges = drive.route.steps.map(step => step.edge)
  if not edges.all(edge => map.has(edge)) or not map.is_open(edges[0]) { return none }
  if not every at in 1..edges.size { map.leads_to(edges[at - 1], edges[at]) } { return none }

  (first, last) = (drive.schedule.first(), drive.schedule.last())
  stood = stands.of(drive, most_astray(stands.trip.tolerance))
  Stretch {
    start: first.time,
    end: last.time,
    distance: last.distance - first.distance,
    edges,
    entry: first.distance,
    exit: last.distance - drive.route.last().origin,
    before_standing: if stood is some(span) { span.low - first.distance } else { longest_route },
    after_standing: if stood is some(span) { last.distance - span.high } else { longest_route },
    false_start: FalseStart.of(drive, stands.trip.tolerance),
  }
}

pub fn Stretch.road_leg(self) -> RoadLeg {
  RoadLeg {
    start: @start,
    end: @end,
    distance: @distance,
    segments: @edges.map(edge => edge.segment()),
  }
}

// Adds the bridge and `next`, and returns how many edges are between the two stretches.
pub fn Stretch.cross(edit self, map: ProofOnly<RoadMap>, bridge: Bridge, next: Stretch) -> Size? {
  proved require @is_on(map), next.is_on(map), bridge.links(self, next, map)
  claim @is_on(map) and @start == old @start
  claim @end == if result is none { old @end } else { next.end }

  // If `next` ends short of where this has got to, the distance stands still until it catches up.
  gained = bridge.distance + next.distance
  exit = try Offset.of(next.exit + max(-gained, 0))
  distance = try Distance.of(@distance + max(gained, 0))
  @before_standing = min(@before_standing, @distance + next.before_standing)
  @after_standing = min(@after_standing + max(gained, 0), next.after_standing)
  (@end, @exit, @distance) = (next.end, exit, distance)

  @edges.truncate(bridge.from + 1)
  @edges.extend(bridge.edges)
  @edges.extend(next.edges[bridge.to + 1..])
  max(bridge.edges.size - 1, 0)
}

// Returns it facing the other way, if it moved so little that the matcher could only guess.
pub fn Stretch.faced_about(self, map: RoadMap, tolerance: Tolerance) -> Stretch? {
  proved require @is_on(map)
  claim if result is some(other) {
    other.is_on(map) and other.start == @start and other.end == @end
  }

  [edge] = @edges else return none
  if @distance > longest_unsure_leg(tolerance) or not map.is_open(edge.reversed()) { return none }

  length = map.line(edge).length
  Stretch {
    ..self,
    edges: [edge.reversed()],
    entry: try Offset.of(length - @exit),
    exit: try Offset.of(length - @entry),
    before_standing: @after_standing,
    after_standing: @before_standing,
  }
}

// The last turn of a false start shows that the vehicle was there, as standing does.
pub fn Stretch.without_false_start(self, map: ProofOnly<RoadMap>) -> Stretch? {
  proved require @is_on(map)
  claim if result is some(other) { other.is_on(map) and other.end == @end }

  turn = try @false_start
  if turn.index >= @edges.size { return none }
  Stretch {
    ..self,
    distance: max(@distance - turn.distance, 0),
    edges: @edges[turn.index..],
    entry: turn.entry,
    exit: try Offset.of(@exit + max(turn.distance - @distance, 0)),
    before_standing: 0,
    false_start: none,
  }
}

// If it's all a scrap of a one-way road, it may really have been on any road to the junction ahead.
// This then returns it as if it were coming up to each road that leaves there.
pub fn Stretch.before_exits(self, map: RoadMap, tolerance: Tolerance) -> List<Stretch> {
  proved require @is_on(map)
  claim every other in result { other.is_on(map) }

  longest = longest_scrap(search_radius(tolerance))
  var edge = @edges[@edges.size - 1], ahead = @distance + max(map.line(edge).length - @exit, 0)
  if map.is_open(edge.reversed()) or ahead > longest { return [] }
  while map.exits_after(edge) is [only] and ahead + map.line(only).length <= longest {
    decreases longest - ahead

    (edge, ahead) = (only, ahead + map.line(only).length)
  }

  map.exits_after(edge).map(exit => Stretch {
    ..self,
    edges: [exit],
    entry: -ahead,
    exit: @distance - ahead,
    false_start: none,
  })
}
