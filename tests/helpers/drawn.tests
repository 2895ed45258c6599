// Maps and logs that are drawn at random, for more than one test.

import random
import ../../demo/countryside { Countryside }
import ../../tripcoder { Fix, Point, Segment, Stop, Tolerance }
import ./logs { second, stop }
import ./maps { beside_line }

// All that `encode` is given.
pub data Sample {
  nodes: List<Point>,
  segments: List<Segment>,
  fixes: List<Fix>,
  stops: List<Stop>,
  tolerance: Tolerance,
}

// One of just six, so that roads often meet.
pub type Node = u32 where it < 6

pub fn segments_of(links: [(Node, Node, Bool)]) -> List<Segment> {
  links.map(((from, to, is_one_way)) => Segment { from, to, is_one_way })
}

// So small a world is full of loops, repeated roads, nodes in one place and near misses.
pub data Tangle {
  places: [(i8, i8); 6],
  links: List<(Node, Node, Bool)>,
  moves: List<(u8, i8, i8)>,
  marks: List<(u8, u8)>,
  tolerance: u8,
}

pub fn Tangle.at_each_scale(self) -> Sample {
  // The larger scale makes turning back and leaving the road cheap enough to be chosen.
  scale = each(1, 500)
  var fixes = List<Fix>(), now = 0
  for (wait, x, y) in @moves {
    now += Int(wait) + 1
    fixes.push(Fix { time: second(now), position: Point { x: i32(scale * x), y: i32(scale * y) } })
  }

  Sample {
    nodes: @places.map(((x, y)) => Point { x: i32(scale * x), y: i32(scale * y) }).list(),
    segments: segments_of(@links),
    fixes,
    stops: @marks.map(((start, length)) => stop(start, start, Int(start) + length)),
    tolerance: scale * @tolerance,
  }
}

// A log that may go to the ends of time and of the grid.
pub data Extremes {
  nodes: [Point; 6],
  links: List<(Node, Node)>,
  visits: List<(Moment, Node)>,
  marks: List<Stop>,
  tolerance: Tolerance,
}

pub fn Extremes.sample(self) -> Sample {
  var fixes = @visits.map(((time, node)) => Fix { time, position: @nodes[node] })
  fixes.sort_by(fix => fix.time)
  fixes.dedup_by(fix => fix.time)
  Sample {
    nodes: @nodes.list(),
    segments: @links.map(((from, to)) => Segment { from, to }),
    fixes,
    stops: @marks.map(mark => Stop { ..mark, departed: max(mark.arrived, mark.departed) }),
    tolerance: @tolerance,
  }
}

// A round with gaps, wild fixes, doubling back and one-way lanes. The chances are for each fix. It
// only doubles back once it has got to fix `first_turn` of the day, and a gap skips under `gap`.
pub data Wandering { most_fixes: Int, first_turn: Int, turn_chance: F64, gap_chance: F64, gap: Int }

pub fn Wandering.sample(self, seed: Int) -> Sample {
  var rng = random.new(seed)
  var land = Countryside(3, rng.below(1000))
  day = land.drive(6, round: rng.below(1000), date: rng.below(1000))
  for edit segment in land.segments { segment.is_one_way = rng.chance(0.03) }

  var fixes = List<Fix>(), at = 0, direction = 1, now = day.fixes[0].time
  while 0 <= at < day.fixes.size and fixes.size < @most_fixes {
    position = day.fixes[if rng.chance(0.01) { rng.below(day.fixes.size) } else { at }].position
    fixes.push(Fix { time: now, position })
    if at >= @first_turn and rng.chance(@turn_chance) { direction = -direction }
    skipped = if rng.chance(@gap_chance) { rng.below(@gap) } else { 0 }
    at += direction * (1 + skipped)
    now += 1s * (1 + skipped) + 1ms * rng.below(3)
  }

  tolerance = 1 << (7 + rng.below(9))
  Sample { nodes: land.nodes, segments: land.segments, fixes, stops: day.stops, tolerance }
}

// A drive along one straight road through `nodes`, with a wait from one second to another.
pub data Approach { nodes: List<Point>, fixes: List<Fix>, arrived: Int, departed: Int }

pub fn Approach.new(edit rng: random.Rng, tolerance: Int) -> Approach {
  heading = 6.3 * rng.float()
  spacing = [200_000, 100_000, 1000][rng.below(3)]
  nodes = List.filled_by(200_000 / spacing + 1, at => beside_line(heading, at * spacing, 0))

  // Every fix is close enough to be on the road, though often only just.
  noise = rng.below(min(tolerance, 2000) / 20)
  room = min(tolerance, 10_000) - 3 * noise - 3
  aside = room - rng.below(if rng.chance(0.5) { room } else { room / 20 })

  // Anything slower would be a wait of its own, which may have to stand still off-road.
  slowest = (min(tolerance, 2000) + 2 * noise + 2) / 60 + 1
  before = pulling_away(edit rng, slowest).reversed().map(distance => -distance)
  (arrived, departed) = (before.size, before.size + 60 + rng.below(100))
  path = before + List.filled(departed - arrived + 1, 0) + pulling_away(edit rng, slowest)
  fixes = List.filled_by(path.size, now => {
    along = 100_000 + path[now] + rng.between(-noise, noise)
    Fix {
      time: second(now),
      position: beside_line(heading, along, aside + rng.between(-noise, noise)),
    }
  })

  Approach { nodes, fixes, arrived, departed }
}

// Returns how far the vehicle is from a wait after each second of leaving it, or before each second
// of reaching it. Half the time it creeps for a while, at about `slowest` centimeters a second.
fn pulling_away(edit rng: random.Rng, slowest: Int) -> List<Int> {
  (acceleration, cruise) = (rng.between(10, 300), rng.between(100, 1400))
  (creep, creeping_time) =
    (slowest + rng.below(30), if rng.chance(0.5) { rng.below(300) } else { 0 })
  var distances = List<Int>(), speed = 0, distance = 0
  while distances.size < creeping_time or distance < 30_000 {
    speed = if distances.size < creeping_time { creep } else { min(speed + acceleration, cruise) }
    distance += speed
    distances.push(distance)
  }

  distances
}
