// What has to hold whichever parts have arrived.

import random
import ../demo/countryside { Countryside }
import ../tripcoder { Fix, PartRange, Point, RoadMap, Segment, Stop, Tolerance, join }
import ./helpers/checks { expect_holds, expect_sound_listings, joined_trip }
import ./helpers/logs { farm_visit, left_turn, second, stop }
import ./helpers/maps {
  junction, junction_nodes, junction_segments, village_nodes, village_segments,
}
import ./helpers/trips { cut, cuts_each, pick, positions, send }

test "each fix can be a part of its own" {
  batches = cut(left_turn(), [], cuts_each(1, 1, 151))
  all = joined_trip(junction_nodes, junction_segments, batches)
  sent = send(junction(), batches)
  for count in 1..=151 {
    early = join(junction(), sent[..count]).trip
    expect_holds(early, junction_segments, batches[..count], 1500)
    expect positions(early, 0, count - 1) == positions(all, 0, count - 1)
  }

  even = List.filled_by(76, index => 2 * index)
  joined = join(junction(), pick(sent, even))
  expect_holds(joined.trip, junction_segments, even.map(number => batches[number]), 1500)
  expect joined.missing == even[1..].map(next => PartRange { first: next - 1, last: next - 1 })
  for now in 0..=150 {
    expected = if now % 2 == 0 { all.position_at(second(now)) } else { none }
    expect joined.trip.position_at(second(now)) == expected
  }
}

// Sends a log in parts of any size, and joins some of them, in any order and with repeats. A moment
// has a position just if every part has arrived from the fix before it to the fix after it.
fn expect_any_arrivals(
  nodes: [Point],
  segments: [Segment],
  fixes: [Fix],
  stops: [Stop],
  tolerance: Tolerance,
  seed: Int,
) {
  var rng = random.new(seed)
  cuts = List.filled_by(rng.below(12), _ => rng.below(fixes.size + 1)).sorted()
  (map, batches) = (RoadMap(nodes, segments), cut(fixes, stops, cuts))
  (all, sent) = (joined_trip(nodes, segments, batches, tolerance), send(map, batches, tolerance))

  arrivals = List.filled_by(rng.below(2 * sent.size), _ => rng.below(sent.size))
  numbers = Set.of(arrivals).keys().sorted()
  joined = join(map, pick(sent, arrivals))
  expect_holds(joined.trip, segments, numbers.map(number => batches[number]), tolerance)
  expect joined.has_last == numbers.has(sent.size - 1)
  expect_sound_listings(map, segments, joined.trip)
  listed = joined.trip.road_legs_across(map, 24h)

  absent =
    List.filled_by(numbers.last() else 0, number => number).filter(each => not numbers.has(each))
  expect joined.missing.flat_map(range => span(range.first, range.last)) == absent

  for index in 0..fixes.size {
    (now, here) = (fixes[index].time, cuts.count(at => at <= index))
    expect joined.trip.position_at(now)
      == if numbers.has(here) { all.position_at(now) } else { none }

    next = fixes.get(index + 1) else continue
    if next.time - now < 2us { continue }
    is_covered = span(here, cuts.count(at => at <= index + 1)).all(number => numbers.has(number))
    between = now + (next.time - now) / 2
    expect all.position_at(between) is not none
    expect joined.trip.position_at(between)
      == if is_covered { all.position_at(between) } else { none }
    if not is_covered {
      expect not joined.trip.road_legs().any(leg => leg.start <= between <= leg.end)
      expect not listed.any(leg => leg.start <= between <= leg.end)
    }
  }

  // The limit is exactly the joined trip's segments.
  count = joined.trip.road_legs().sum(leg => leg.segments.size)
  expect join(map, pick(sent, arrivals), count) == joined
  if count > 0 {
    expect join(map, pick(sent, arrivals), count - 1) fails e
      and e.problem == :too_many_segments(count - 1)
  }
}

fn span(first: Int, last: Int) -> List<Int> { List.filled_by(last - first + 1, at => first + at) }

test "any parts of a farm visit join, at any tolerance" (seed: Int) {
  tolerance = each(0, 1, 300, 1500, 50_000, 1_000_000_000)
  stops = [stop(7, 70, 370)]
  expect_any_arrivals(village_nodes, village_segments, farm_visit(seed), stops, tolerance, seed)
}

type Node = u32 where it < 6

test "any parts of any log on any tangle of roads join" (
  places: [(i8, i8); 6],
  links: List<(Node, Node, Bool)>,
  moves: List<(u8, i8, i8)>,
  marks: List<(u8, u8)>,
  tolerance: u8,
  seed: Int,
) {
  scale = each(1, 500)
  nodes = places.map(((x, y)) => Point { x: i32(scale * x), y: i32(scale * y) })
  segments = links.map(((from, to, is_one_way)) => Segment { from, to, is_one_way })
  var fixes = List<Fix>(), now = 0
  for (wait, x, y) in moves {
    now += Int(wait) + 1
    fixes.push(Fix { time: second(now), position: Point { x: i32(scale * x), y: i32(scale * y) } })
  }

  stops = marks.map(((start, length)) => stop(start, start, Int(start) + length))
  expect_any_arrivals(nodes, segments, fixes, stops, scale * tolerance, seed)
}

test "any parts join at the ends of time and of the grid" (
  nodes: [Point; 6],
  links: List<(Node, Node)>,
  visits: List<(Moment, Node)>,
  marks: List<Stop>,
  tolerance: Tolerance,
  seed: Int,
) {
  var fixes = visits.map(((time, node)) => Fix { time, position: nodes[node] })
  fixes.sort_by(fix => fix.time)
  fixes.dedup_by(fix => fix.time)
  stops = marks.map(mark => Stop { ..mark, departed: max(mark.arrived, mark.departed) })
  segments = links.map(((from, to)) => Segment { from, to })
  expect_any_arrivals(nodes, segments, fixes, stops, tolerance, seed)
}

test "any parts of a round with gaps, wild fixes, doubling back and one-way lanes join" (
  seed: Int,
) {
  var rng = random.new(seed)
  var land = Countryside(3, rng.below(1000))
  day = land.drive(6, round: rng.below(1000), date: rng.below(1000))
  for edit segment in land.segments { segment.is_one_way = rng.chance(0.03) }

  var fixes = List<Fix>(), at = 0, direction = 1, now = day.fixes[0].time
  while 0 <= at < day.fixes.size and fixes.size < 300 {
    position = day.fixes[if rng.chance(0.01) { rng.below(day.fixes.size) } else { at }].position
    fixes.push(Fix { time: now, position })
    if at > 20 and rng.chance(0.05) { direction = -direction }
    skipped = if rng.chance(0.1) { rng.below(20) } else { 0 }
    at += direction * (1 + skipped)
    now += 1s * (1 + skipped) + 1ms * rng.below(3)
  }

  expect_any_arrivals(land.nodes, land.segments, fixes, day.stops, 1 << (7 + rng.below(9)), seed)
}
