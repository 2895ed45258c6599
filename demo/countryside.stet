// Made-up country lanes, and a tanker that drives a milk round on them. The demo, the benchmark and
// the tests use these in place of a real map and a real log.

import random { Rng }
import tripcoder { Fix, Point, RoadMap, Segment, Stop, Tolerance }

// Distances here are in centimeters, and speeds in centimeters a second.
const junction_spacing = 90_000
const nodes_per_lane = 12
const acceleration = 80.0

// `lanes` has, for each junction, the nodes along each lane that leaves it. The junctions are the
// first nodes, so a lane's last node is also the index of the junction that it leads to.
pub data Countryside { nodes: List<Point>, segments: List<Segment>, lanes: List<List<List<Int>>> }

// Returns winding lanes between `side * side` junctions.
pub fn Countryside.new(side: Size, seed: Int) -> Countryside {
  var rng = random.new(seed)
  junctions = List.filled_by(side * side, index => {
    regular = Point {
      x: i32(index % side * junction_spacing),
      y: i32(index / side * junction_spacing),
    }

    shifted(regular, 18_000.0 * rng.normal(), 18_000.0 * rng.normal())
  })

  var land = Countryside { nodes: junctions, segments: [], lanes: List.filled(side * side, []) }
  for junction in 0..side * side {
    // The first column has all its lanes, so that a round always has somewhere to start.
    (column, row) = (junction % side, junction / side)
    if column + 1 < side and (column == 0 or rng.chance(0.85)) {
      land.add_lane(junction, junction + 1, edit rng)
    }

    if row + 1 < side and (column == 0 or rng.chance(0.7)) {
      land.add_lane(junction, junction + side, edit rng)
    }
  }

  land
}

fn Countryside.add_lane(edit self, from: Int, to: Int, edit rng: Rng) {
  (start, end) = (@nodes[from], @nodes[to])
  (dx, dy) = (F64(end.x - start.x), F64(end.y - start.y))
  (bend, wiggle) = (0.08 * rng.normal(), 0.03 * rng.normal())
  var lane: List<Int> = [from]
  for index in 1..nodes_per_lane {
    along = F64(index) / F64(nodes_per_lane)
    aside = bend * (3.14 * along).sin() + wiggle * (9.42 * along).sin()
    lane.push(@nodes.size)
    @nodes.push(shifted(start, dx * along - dy * aside, dy * along + dx * aside))
  }

  lane.push(to)
  for index in 1..lane.size {
    @segments.push(Segment { from: u32(lane[index - 1]), to: u32(lane[index]) })
  }

  @lanes[to].push(lane.reversed()[1..].list())
  @lanes[from].push(lane[1..].list())
}

// A day's log, or the batch of it that the tanker hands over for one part.
pub data Day { fixes: List<Fix> = [], stops: List<Stop> = [] }

// Returns batches of `size` fixes, each with the stops that ended during it.
pub fn Day.split(self, size: Size) -> List<Day> {
  var batches = @fixes.chunks(size).map(fixes => Day { fixes })
  for stop in @stops {
    batches[@fixes.partition_point(fix => fix.time < stop.departed) / size].stops.push(stop)
  }

  batches
}

// Moves one fix in `spacing` by 40 m east and 40 m south, as a receiver may under trees.
pub fn with_wild_fixes(fixes: [Fix], spacing: Size) -> List<Fix> {
  var wild = copy fixes
  for at in spacing / 2..fixes.size by spacing {
    wild[at].position = shifted(fixes[at].position, 4000.0, -4000.0)
  }

  wild
}

// Returns a round with a part for each batch.
pub fn send(
  map: RoadMap,
  batches: [Day],
  tolerance: Tolerance = 1500,
  round: u32 = 7,
) -> List<List<u8>> {
  var parts = List<List<u8>>()
  for index, each in batches {
    is_last = index == batches.size - 1
    parts.push(match parts.last() {
      none => tripcoder.first_part(map, round, tolerance, each.fixes, each.stops, is_last)
      some(latest) => tripcoder.next_part(map, latest, each.fixes, each.stops, is_last)
    })
  }

  parts
}

// Logs a fix each second along `lane_count` lanes. The same `round` has the same lanes and farms,
// and `date` varies the speeds, the waits and the noise.
pub fn Countryside.drive(self, lane_count: Size, round: Int, date: Int) -> Day {
  var plan = random.new(round), junction = @lanes.size / 2, previous = -1
  while @lanes[junction].is_empty() { junction -= 1 }
  start = Moment.from_seconds(1_798_779_600) + 24h * date
  var tanker = Tanker { rng: random.new(date), now: start, position: @nodes[junction] }

  for _ in 0..lane_count {
    onward = @lanes[junction].filter(lane => lane.last() != previous)
    choices = if onward.is_empty() { @lanes[junction] } else { onward }
    lane = choices[plan.below(choices.size)]
    path = lane.map(node => @nodes[node])
    (previous, junction) = (junction, lane[lane.size - 1])
    cruise = 1100.0 + 700.0 * tanker.rng.float()

    if plan.chance(0.1) {
      gate = 2 + plan.below(nodes_per_lane - 4)
      tanker.follow(path[..gate + 1], cruise, 200.0)
      tanker.collect(u32(plan.below(1000)), 6000.0 * plan.normal(), 6000.0 * plan.normal())
      tanker.follow(path[gate + 1..], cruise, 500.0)
    } else {
      tanker.follow(path, cruise, 500.0)
    }

    if tanker.rng.chance(0.1) { tanker.wait(5 + tanker.rng.below(90)) }
  }

  tanker.day
}

type Tanker {
  rng: Rng,
  now: Moment,
  position: Point,
  speed: F64 = 0.0,
  drift: [F64; 2] = [0.0, 0.0],
  day: Day = Day {},
}

// Drives through the points, and brakes to reach the last at `final_speed`.
fn Tanker.follow(edit self, path: [Point], cruise: F64, final_speed: F64) {
  var remaining = @position.distance(path[0]), next = 0
  for index in 1..path.size { remaining += path[index - 1].distance(path[index]) }

  while next < path.size {
    braking = (final_speed * final_speed + 2.0 * acceleration * max(remaining, 0.0)).sqrt()
    @speed = min(@speed + acceleration, min(cruise + 40.0 * @rng.normal(), braking))
    remaining -= @speed

    var stride = @speed
    while next < path.size and @position.distance(path[next]) <= stride {
      stride -= @position.distance(path[next])
      @position = path[next]
      next += 1
    }

    if path.get(next) is some(target) {
      share = stride / @position.distance(target)
      @position =
        shifted(@position, share * F64(target.x - @position.x), share * F64(target.y - @position.y))
    }

    @log_fix()
  }
}

// Drives up an unmapped track to a yard that's this far from the gate, collects, and comes back.
fn Tanker.collect(edit self, farm: u32, east: F64, north: F64) {
  gate = @position
  bend = shifted(gate, 0.5 * east - 0.2 * north, 0.5 * north + 0.2 * east)
  @follow([bend, shifted(gate, east, north)], 300.0, 50.0)
  arrived = @now
  @wait(300 + @rng.below(600))
  @day.stops.push(Stop { farm, arrived, departed: @now })
  @follow([bend, gate], 300.0, 100.0)
}

fn Tanker.wait(edit self, seconds: Int) {
  @speed = 0.0
  for _ in 0..seconds { @log_fix() }
}

// A receiver's error drifts slowly. This one's is about 3 m along each axis.
fn Tanker.log_fix(edit self) {
  for edit drift in @drift { drift = 0.95 * drift + 90.0 * @rng.normal() }
  @now += 1s
  position = shifted(@position, @drift[0] + 80.0 * @rng.normal(), @drift[1] + 80.0 * @rng.normal())
  @day.fixes.push(Fix { time: @now, position })
}

fn shifted(point: Point, east: F64, north: F64) -> Point {
  dx = east.round().to_int() else panic("a shift is finite")
  dy = north.round().to_int() else panic("a shift is finite")
  Point.of(point.x + dx, point.y + dy) else panic("the land is small")
}
