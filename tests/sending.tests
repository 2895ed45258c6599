import ../demo/countryside { send }
import ../tripcoder {
  PartLabel, decode, encode, first_part, map_fingerprint, next_part, part_label,
}
import ./helpers/logs { left_turn, stop }
import ./helpers/maps { junction, moved_junction }
import ./helpers/trips { cut, three_parts }

test "a part tells its round, its number and its map, without the map" {
  (round, number) = (each(u32(0), 7, 4_294_967_295), each(0..3))
  sent = send(junction(), cut(left_turn(), [], [50, 100]), round: round)
  expect part_label(sent[number])
    == PartLabel { round, number, map_fingerprint: junction().fingerprint }
}

test "a part is refused for what a whole log would be" {
  (map, fixes, backward) = (junction(), left_turn(), [stop(1, 0, 1), stop(1, 3, 2)])
  expect first_part(map, 7, 1500, fixes.reversed(), [], false) fails :fix_out_of_order(1)
  expect first_part(map, 7, 1500, [], backward, false) fails :stop_ends_before_it_starts(1)

  latest = three_parts()[0]
  expect next_part(map, latest, fixes[50..].reversed(), [], false) fails :fix_out_of_order(1)
  expect next_part(map, latest, [], backward, false) fails :stop_ends_before_it_starts(1)
}

test "a fix that's no later than one already sent is refused, even after empty parts" {
  (map, fixes) = (junction(), left_turn())
  var latest = three_parts()[0]
  for _ in 0..each(0..3) { latest = next_part(map, latest, [], [], false) }
  expect next_part(map, latest, fixes[each(0, 49)..], [], true) fails :fix_out_of_order(0)
  expect next_part(map, latest, fixes[50..], [], true) succeeds
}

test "nothing follows the last part" {
  (map, fixes) = (junction(), left_turn())
  last = each(
    first_part(map, 7, 1500, fixes[..50], [], true),
    next_part(map, three_parts()[0], [], [], true),
  )

  expect next_part(map, last, fixes[each(50, 151)..], [], each(false, true)) fails :after_last
}

test "the tanker doesn't carry on from a damaged part, or with another map" {
  (map, latest) = (junction(), three_parts()[1])
  for size in 0..latest.size {
    expect next_part(map, latest[..size], [], [], true) fails :damaged
  }

  for bit in 0..8 * latest.size {
    var flipped = copy latest
    flipped[bit / 8] ^= u8(1) << (bit % 8)
    expect next_part(map, flipped, [], [], true) fails :damaged
    expect part_label(flipped) fails :damaged
  }

  expect next_part(moved_junction(), latest, [], [], true) fails :wrong_map(needed)
    and needed == map.fingerprint
}

test "a part isn't a whole upload, and a whole upload isn't a part" {
  map = junction()
  fixes = left_turn()[..each(0, 151)].list()
  only = first_part(map, 7, 1500, fixes, [], each(false, true))
  expect decode(map, only) fails :unknown_version(129)
  expect map_fingerprint(only) fails :unknown_version(129)

  whole = encode(map, fixes, [], 1500)
  expect part_label(whole) fails :whole_upload
  expect next_part(map, whole, [], [], true) fails :whole_upload
}
