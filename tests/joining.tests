import codec
import ../demo/countryside { Day, send }
import ../tripcoder { JoinError, PartRange, encode, first_part, join, next_part }
import ./helpers/checks { expect_holds }
import ./helpers/logs { farm_visit, left_turn, second, stop }
import ./helpers/maps { junction, moved_junction, village, village_segments }
import ./helpers/trips { cut, drives, pick, positions, three_parts }

test "order doesn't matter, and a repeat counts once" {
  joined = join(junction(), three_parts())
  expect joined.has_last and joined.missing == [] and joined.trip.tolerance == 1500
  expect joined.trip.start() == second(0) and joined.trip.end() == second(150)
  expect join(junction(), pick(three_parts(), [2, 0, 1, 1])) == joined
}

test "an empty list gives an empty trip" {
  joined = join(junction(), [])
  expect not joined.has_last and joined.missing == []
  expect joined.trip.start() is none and joined.trip.end() is none
  expect joined.trip.stops == [] and drives(joined.trip) == []
}

test "a joined trip remembers its map" {
  map = junction()
  expect join(map, three_parts()[..each(0..=3)]).trip.map_fingerprint == map.fingerprint
}

test "a missing part costs only its own fixes" {
  all = join(junction(), three_parts()).trip
  joined = join(junction(), pick(three_parts(), [0, 2]))
  expect drives(joined.trip) == [(0, 49, [0]), (100, 150, [2])]
  expect joined.missing == [PartRange { first: 1, last: 1 }] and joined.has_last
  for time in [second(49) + 500ms, second(75), second(99) + 500ms] {
    expect joined.trip.position_at(time) is none and all.position_at(time) is not none
  }

  expect positions(joined.trip, 0, 49) == positions(all, 0, 49)
  expect positions(joined.trip, 100, 150) == positions(all, 100, 150)
}

test "a part alone is a trip from its first fix to its last" {
  joined = join(junction(), pick(three_parts(), [1]))
  expect joined.trip.start() == second(50) and joined.trip.end() == second(99)
  expect positions(joined.trip, 50, 99) == positions(join(junction(), three_parts()).trip, 50, 99)
  expect joined.trip.position_at(second(49) + 500ms) is none
  expect joined.missing == [PartRange { first: 0, last: 0 }] and not joined.has_last
}

test "empty parts only leave a gap if one of them is missing" {
  sent = send(junction(), cut(left_turn(), [], [50, 50, 50]))
  numbers: List<Int> = each([0, 1, 2, 3], [0, 1, 3], [0, 2, 3])
  position = join(junction(), pick(sent, numbers)).trip.position_at(second(49) + 500ms)
  expect (position is not none) == (numbers.size == 4)
}

test "stops come in the order of their parts, and a part may have nothing else" {
  stops = [stop(17, 20, 30), stop(5, 0, 10), stop(3, 10, 20)]
  sent = send(junction(), [
    Day { fixes: left_turn() },
    Day { stops: stops[..2].list() },
    Day { stops: stops[2..].list() },
  ])

  expect join(junction(), pick(sent, [2, 1, 0, 1])).trip.stops == stops

  alone = join(junction(), pick(sent, [2]), 0)
  expect alone.trip.stops == [stops[2]] and alone.trip.start() is none and alone.trip.end() is none
  expect alone.missing == [PartRange { first: 0, last: 1 }]
}

fn refusal(arrived: [List<u8>]) -> JoinError? {
  map = junction()
  _ = join(map, arrived) catch e { return e }
  none
}

test "a damaged part, or a whole upload, is named" {
  sent = three_parts()
  for bit in 0..8 * sent[1].size {
    var flipped = copy sent[1]
    flipped[bit / 8] ^= u8(1) << (bit % 8)
    expect refusal([sent[0], flipped]) == JoinError { index: 1, problem: :damaged }
  }

  whole = encode(junction(), left_turn(), [], 1500)
  expect refusal([sent[0], whole]) == JoinError { index: 1, problem: :whole_upload }
}

test "parts for another map are refused, with the fingerprint that they need" {
  expect join(moved_junction(), three_parts()) fails e
    and e == JoinError { index: 0, problem: :wrong_map(junction().fingerprint) }
}

test "parts of different rounds or tolerances are refused" {
  (first, batches) = (three_parts()[0], cut(left_turn(), [], [50, 100]))
  other_round = send(junction(), batches, round: 8)[each(1, 2)]
  expect refusal([first, other_round]) == JoinError { index: 1, problem: :other_round }

  other_tolerance = send(junction(), batches, tolerance: 1501)[2]
  expect refusal([other_tolerance, first]) == JoinError { index: 0, problem: :other_tolerance }
}

test "parts from two histories of one round are refused" {
  sent = three_parts()
  other = next_part(junction(), sent[0], left_turn()[50..99], [], false)
  expect refusal([sent[1], other]) == JoinError { index: 1, problem: :number_taken }
  expect refusal([sent[1], other, sent[1]]) == JoinError { index: 1, problem: :number_taken }
  expect refusal([other, sent[2]]) == JoinError { index: 1, problem: :follows_another }
  expect refusal([sent[2], other]) == JoinError { index: 0, problem: :follows_another }

  only = first_part(junction(), 7, 1500, left_turn()[..50], [], true)
  expect refusal([sent[each(1, 2)], only]) == JoinError { index: 0, problem: :after_last }
}

test "times have to rise across a missing part, including the one that an empty part remembers" {
  cuts = each(100, 101)
  longer = first_part(junction(), 7, 1500, left_turn()[..cuts], [], false)
  clash: JoinError? = if cuts == 100 {
    none
  } else {
    JoinError { index: 1, problem: :out_of_order }
  }

  expect refusal([longer, three_parts()[2]]) == clash

  expect refusal([longer, send(junction(), cut(left_turn(), [], [50, 100, 100]))[2]]) == clash

  empty = send(junction(), cut(left_turn(), [], [cuts, cuts]))[1]
  expect refusal([empty, send(junction(), cut(left_turn(), [], [10, 20, 100]))[3]]) == clash

  unstarted = send(junction(), cut(left_turn(), [], [0, 0, 0]))[2]
  expect refusal([longer, unstarted]) == JoinError { index: 1, problem: :out_of_order }
}

// Parts outlive the code that wrote them. If this fails, the format needs a new version.
test "parts from version 1 still join" {
  stored = [
    "811037ebcfa191bd0a07000000000000008069dc9fa11ff328b944c40002082a891b0e59813310ce7f6dac",
    "811037ebcfa191bd0a07000000ce7f6dac8169dcafa11ff328b94e4d6802082e8587437621d82451"
      + "3571a82d0a38a0d25b34b0",
    "811037ebcfa191bd0a07000000d25b34b08269dcafa11ff328b9a4221000b411ca21dda165e09820"
      + "bc11cc08b8a4cd6048bc8047c68bff9945cb312760103c028040900268df",
    "811037ebcfa191bd0a07000000900268df8329dc9800007328ba1618de0208226002b9df00125a2a14",
    "811037ebcfa191bd0a07000000125a2a148469dc9fa11ff328ba24e10c02682a8f1c0df98141b12cdec251d9",
    "811037ebcfa191bd0a07000000dec251d985e9dc9fa11ff328ba2ee4860268a13aa70dcc009f7788"
      + "6c1441d32856c3a280a0d514d5",
  ]

  trip = join(village(), stored.filter_map(hex => codec.from_hex(hex))).trip
  logged = Day { fixes: farm_visit(1)[..440] + farm_visit(1)[470..], stops: [stop(7, 70, 370)] }
  expect_holds(trip, village_segments, [logged], 1500)
  expect drives(trip) == [(0, 45, [0]), (395, 580, [0, 3, 3, 1])]
  expect trip.road_legs().map(leg => leg.distance) == [39_276, 179_550]
}
