// Sends long and awkward rounds in parts. A part can't take longer late in a round than early, and
// the time to join can't grow with the square of the parts.

import random
import tripcoder { Fix, Point, RoadMap, Segment }
import ../demo/countryside { Countryside, Day, send }

const timing_noise = 1s

fn main() {
  land = Countryside(60, 1)
  map = RoadMap(land.nodes, land.segments)
  month = land.drive(30 * 250, round: 1, date: 0)
  run("a month, each two minutes", map, month.split(120))
  run("a month, in a few large parts", map, month.split(month.fixes.size / 16))
  run("a part for each fix", map, Day { fixes: month.fixes[..400_000] }.split(1))
  run("one drive, all month", map, endless_drive(land).split(10))
  run("nothing to send", map, [Day { fixes: month.fixes[..10] }] + List.filled(400_000, Day {}))

  var rng = random.new(1)
  wild = month.fixes[..100_000].map(fix => {
    Fix { ..fix, position: land.nodes[rng.below(land.nodes.size)] }
  })

  run("a wild fix each second", map, Day { fixes: wild }.split(3))

  // Each part is one wait, of which a point of the road only suits a little.
  crawl = List.filled_by(112_000, index => Fix {
    time: Moment.epoch() + 100ms * index,
    position: Point { x: i32(2 * index), y: 1499 },
  })

  road = RoadMap([Point { x: 0, y: 0 }, Point { x: 300_000, y: 0 }], [Segment { from: 0, to: 1 }])
  run("a crawl that only just suits the road", road, Day { fixes: crawl }.split(700))
}

// Goes up and down one lane, by a node each five seconds.
fn endless_drive(land: Countryside) -> Day {
  lane = land.lanes[0][0]
  lap = lane + lane[1..lane.size - 1].reversed()
  Day {
    fixes: List.filled_by(500_000, index => Fix {
      time: Moment.epoch() + 5s * index,
      position: land.nodes[lap[index % lap.size]],
    }),
  }
}

fn run(name: Str, map: RoadMap, batches: [Day]) {
  (_, early_making, early_joining) = timed_round(map, batches[..batches.size / 16])
  (legs, making, joining) = timed_round(map, batches)
  Console.print(
    "{name}: {batches.size} parts and {legs} road legs,"
      + " made in {making.ms()} ms and joined in {joining.ms()} ms"
  )

  // The whole round should take about 16 times as long as its start, and its square would be 256.
  if making > early_making * 64 + timing_noise { panic("late parts take much longer to make") }
  if joining > early_joining * 64 + timing_noise {
    panic("joining grows much faster than the round")
  }
}

// Returns how many road legs the round has, and the times to make it and to join it.
fn timed_round(map: RoadMap, batches: [Day]) -> (Size, Duration, Duration) {
  started = Clock.monotonic()
  var parts = send(map, batches, 1500)
  making = Clock.monotonic() - started

  var rng = random.new(1)
  rng.shuffle(edit parts)
  shuffled = Clock.monotonic()
  trip = tripcoder.join(map, parts).trip
  joining = Clock.monotonic() - shuffled

  for batch in batches {
    for fix in batch.fixes {
      position = trip.position_at(fix.time) else panic("a logged moment has no position")
      if not position.is_within(1500, fix.position) { panic("a position is out of tolerance") }
    }
  }

  (trip.road_legs().size, making, joining)
}
