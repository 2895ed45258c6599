// What has to hold whichever parts have arrived.

import random
import ../demo/countryside { send }
import ../tripcoder { Fix, PartRange, Point, RoadMap, Segment, Stop, Tolerance, join }
import ./helpers/checks { expect_holds, expect_sound_listings, joined_trip }
import ./helpers/drawn { Extremes, Sample, Tangle, Wandering }
import ./helpers/logs { farm_visit, left_turn, second, stop }
import ./helpers/maps {
  junction, junction_nodes, junction_segments, village_nodes, village_segments,
}
import ./helpers/trips { cut, cuts_each, pick, positions }

test "each fix can be a part of its own" {
  batches = cut(left_turn(), [], cuts_each(1, 1, 151))
  all = joined_trip(junction_nodes, junction_segments, batches)
  sent = send(junction(), batches)
  for count in 1..=151 {
    early = join(junction(), sent[..count]).trip
    expect_holds(early, junction_segments, batches[..count], 1500)
    expect positions(early, 0, count - 1) == positions(all, 0, count - 1)
  }

  even = List.filled_by(76, index => 2 * index)
  joined = join(junction(), pick(sent, even))
  expect_holds(joined.trip, junction_segments, even.map(number => batches[number]), 1500)
  expect joined.missing == even[1..].map(next => PartRange { first: next - 1, last: next - 1 })
  for now in 0..=150 {
    expected = if now % 2 == 0 { all.position_at(second(now)) } else { none }
    expect joined.trip.position_at(second(now)) == expected
  }
}

// Sends a log in parts of any size, and joins some of them, in any order and with repeats. A moment
// has a position just if every part has arrived from the fix before it to the fix after it.
fn expect_any_arrivals(sample: Sample, seed: Int) {
  Sample { nodes, segments, fixes, stops, tolerance } = sample
  var rng = random.new(seed)
  cuts = List.filled_by(rng.below(12), _ => rng.below(fixes.size + 1)).sorted()
  (map, batches) = (RoadMap(nodes, segments), cut(fixes, stops, cuts))
  (all, sent) = (joined_trip(nodes, segments, batches, tolerance), send(map, batches, tolerance))

  arrivals = List.filled_by(rng.below(2 * sent.size), _ => rng.below(sent.size))
  numbers = Set.of(arrivals).keys().sorted()
  joined = join(map, pick(sent, arrivals))
  expect_holds(joined.trip, segments, numbers.map(number => batches[number]), tolerance)
  expect joined.has_last == numbers.has(sent.size - 1)
  expect_sound_listings(map, segments, joined.trip)
  listed = joined.trip.road_legs_across(map, 24h)

  absent =
    List.filled_by(numbers.last() else 0, number => number).filter(each => not numbers.has(each))
  expect joined.missing.flat_map(range => span(range.first, range.last)) == absent

  for index in 0..fixes.size {
    (now, here) = (fixes[index].time, cuts.count(at => at <= index))
    expect joined.trip.position_at(now)
      == if numbers.has(here) { all.position_at(now) } else { none }

    next = fixes.get(index + 1) else continue
    if next.time - now < 2us { continue }
    is_covered = span(here, cuts.count(at => at <= index + 1)).all(number => numbers.has(number))
    between = now + (next.time - now) / 2
    expect all.position_at(between) is not none
    expect joined.trip.position_at(between)
      == if is_covered { all.position_at(between) } else { none }
    if not is_covered {
      expect not joined.trip.road_legs().any(leg => leg.start <= between <= leg.end)
      expect not listed.any(leg => leg.start <= between <= leg.end)
    }
  }

  // The limit is exactly the joined trip's segments.
  count = joined.trip.road_legs().sum(leg => leg.segments.size)
  expect join(map, pick(sent, arrivals), count) == joined
  if count > 0 {
    expect join(map, pick(sent, arrivals), count - 1) fails e
      and e.problem == :too_many_segments(count - 1)
  }
}

fn span(first: Int, last: Int) -> List<Int> { List.filled_by(last - first + 1, at => first + at) }

test "any parts of a farm visit join, at any tolerance" (seed: Int) {
  tolerance = each(0, 1, 300, 1500, 50_000, 1_000_000_000)
  (fixes, stops) = (farm_visit(seed), [stop(7, 70, 370)])
  sample = Sample { nodes: village_nodes, segments: village_segments, fixes, stops, tolerance }
  expect_any_arrivals(sample, seed)
}

test "any parts of any log on any tangle of roads join" (tangle: Tangle, seed: Int) {
  expect_any_arrivals(tangle.at_each_scale(), seed)
}

test "any parts join at the ends of time and of the grid" (extremes: Extremes, seed: Int) {
  expect_any_arrivals(extremes.sample(), seed)
}

test "any parts of a round with gaps, wild fixes, doubling back and one-way lanes join" (
  seed: Int,
) {
  round = Wandering { most_fixes: 300, first_turn: 21, turn_chance: 0.05, gap_chance: 0.1, gap: 20 }
  expect_any_arrivals(round.sample(seed), seed)
}
