// Sends long and awkward rounds in parts. A part can't take longer late in a round than early, and
// the time to join can't grow with the square of the parts.

import random
import tripcoder { Fix, RoadMap }
import ../demo/countryside { Countryside, Day, send }
import ./shared/growth { check_growth, start_of }
import ./shared/inputs { links, logged, point }

fn main() {
  land = Countryside(60, 1)
  map = RoadMap(land.nodes, land.segments)
  month = land.drive(30 * 250, round: 1, date: 0)
  run("a month, each two minutes", map, month.split(120))
  run("a month, in a few large parts", map, month.split(month.fixes.size / 16))
  run("a part for each fix", map, Day { fixes: month.fixes[..400_000] }.split(1))
  run("one drive, all month", map, endless_drive(land).split(10))
  run("nothing to send", map, [Day { fixes: month.fixes[..10] }] + List.filled(400_000, Day {}))

  var rng = random.new(1)
  wild = month.fixes[..100_000].map(fix => {
    Fix { ..fix, position: land.nodes[rng.below(land.nodes.size)] }
  })

  run("a wild fix each second", map, Day { fixes: wild }.split(3))

  // Each part is one wait, of which a point of the road only suits a little.
  crawl = logged(List.filled_by(112_000, index => point(2 * index, 1499)), 100ms)
  road = RoadMap([point(0, 0), point(300_000, 0)], links(2))
  run("a crawl that only just suits the road", road, Day { fixes: crawl }.split(700))
}

// Goes up and down one lane, by a node each five seconds.
fn endless_drive(land: Countryside) -> Day {
  lane = land.lanes[0][0]
  lap = lane + lane[1..lane.size - 1].reversed()
  Day { fixes: logged(List.filled_by(500_000, index => land.nodes[lap[index % lap.size]]), 5s) }
}

fn run(name: Str, map: RoadMap, batches: [Day]) {
  (_, early_making, early_joining) = timed_round(map, start_of(batches))
  (legs, making, joining) = timed_round(map, batches)
  Console.print(
    "{name}: {batches.size} parts and {legs} road legs,"
      + " made in {making.ms()} ms and joined in {joining.ms()} ms"
  )

  check_growth("making parts", early_making, making)
  check_growth("joining", early_joining, joining)
}

// Returns how many road legs the round has, and the times to make it and to join it.
fn timed_round(map: RoadMap, batches: [Day]) -> (Size, Duration, Duration) {
  started = Clock.monotonic()
  var parts = send(map, batches, 1500)
  making = Clock.monotonic() - started

  var rng = random.new(1)
  rng.shuffle(edit parts)
  shuffled = Clock.monotonic()
  trip = tripcoder.join(map, parts).trip
  joining = Clock.monotonic() - shuffled

  for batch in batches {
    for fix in batch.fixes {
      position = trip.position_at(fix.time) else panic("a logged moment has no position")
      if not position.is_within(1500, fix.position) { panic("a position is out of tolerance") }
    }
  }

  (trip.road_legs().size, making, joining)
}
