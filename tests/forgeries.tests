// Parts that have the right checksum, but that no tanker made.

import random
import ../coder/fitting { Fitted }
import ../coder/parts { Header }
import ../demo/countryside { send }
import ../tripcoder { JoinError, PartRange, RoadMap, Trip, join, next_part, part_label }
import ./helpers/checks { can_be_driven, expect_sound_listings }
import ./helpers/forging { resealed, tampered }
import ./helpers/logs { farm_visit, stop }
import ./helpers/maps { village, village_segments }
import ./helpers/trips { cut }

// It has a cut in a drive, one in a yard, one at a turn, an empty part and a route between parts.
fn sample(map: RoadMap) -> List<List<u8>> {
  fixes = farm_visit(1)[..440] + farm_visit(1)[470..]
  send(map, cut(fixes, [stop(7, 70, 370)], [20, 200, 440, 440, 461]))
}

// A forgery is refused, or else it leaves the other parts' positions alone, and its routes connect.
fn expect_harmless(map: RoadMap, earlier: [List<u8>], known: Trip, forged: List<u8>) {
  _ = next_part(map, forged, [], [], false) catch _ { [] }
  joined = join(map, earlier + [forged]).trip catch _ { return }
  for leg in joined.road_legs() {
    expect leg.distance >= 0 and can_be_driven(leg.segments.map(index => village_segments[index]))
    expect joined.position_at(leg.start + (leg.end - leg.start) / 2) is not none
  }

  expect_sound_listings(map, village_segments, joined)
  alone = join(map, [forged]).trip
  for given in [known, alone] {
    (start, end) = (given.start() else continue, given.end() else continue)
    for time in [start, start + (end - start) / 2, end] {
      expect joined.position_at(time) == given.position_at(time)
    }
  }
}

test "a forgery made from a real part does no harm" (seed: Int) {
  map = village()
  var rng = random.new(seed)
  sent = sample(map)
  number = rng.below(sent.size)
  known = join(map, sent[..number]).trip
  for _ in 0..200 {
    forged = tampered(edit rng, sent[number], header_size: 17, most: 2)
    expect_harmless(map, sent[..number], known, resealed(forged))
  }
}

test "a part that's cut short or has an extra byte is refused, even with the right checksum" {
  map = village()
  sent = sample(map)
  number = each(0..sent.size)
  size = each(4..=sent[number].size + 1)
  if size == sent[number].size { return }

  forged = resealed((sent[number][..sent[number].size - 4] + [0; 5])[..size])
  expect join(map, sent[..number] + [forged]) fails e
    and e == JoinError { index: number, problem: :damaged }
}

test "a later version of a part is named" {
  var bytes = copy sample(village())[0]
  bytes[0] = 130
  expect part_label(resealed(bytes)) fails :unknown_version(130)
}

test "the highest number costs one range, and can't be followed" {
  number = (1 << 62) - 1
  header = Header { round: 7, follows: 0, number, is_last: false, has_fixes: false }
  empty = join(village(), []).trip
  forged = parts.write(village(), header, Fitted { trip: empty })
  expect join(village(), [forged]).missing == [PartRange { first: 0, last: number - 1 }]
  expect next_part(village(), forged, [], [], true) fails :damaged
}
