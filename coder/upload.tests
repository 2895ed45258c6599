import random
import cursor/bits
import ./fitting { fit_trip }
import ../tests/helpers/forging { resealed, tampered }
import ../tests/helpers/logs { farm_visit, stop }
import ../tests/helpers/maps { village }

fn sample(map: RoadMap) -> List<u8> {
  write(map, fit_trip(map, farm_visit(1), [stop(7, 70, 370), stop(8, 490, 490)], 1500))
}

fn read_unlimited(map: RoadMap, bytes: [u8]) -> Trip { read(map, bytes, 1 << 56) }

test "a flipped bit, a cut or an extra byte is refused" {
  map = village()
  bytes = sample(map)
  expect read_unlimited(map, bytes).stops.size == 2
  for size in 0..bytes.size { expect read_unlimited(map, bytes[..size]) fails :damaged }
  expect read_unlimited(map, bytes + [0]) fails :damaged
  expect read_unlimited(map, resealed(bytes + [0])) fails :damaged
  for bit in 0..8 * bytes.size {
    var flipped = copy bytes
    flipped[bit / 8] ^= u8(1) << (bit % 8)
    expect read_unlimited(map, flipped) fails :damaged
  }
}

test "a later version is named" {
  var bytes = sample(village())
  bytes[0] = 2
  expect read_unlimited(village(), resealed(bytes)) fails :unknown_version(2)
}

// A forgery is refused, or else it's a trip that answers for each of its moments.
fn expect_harmless(map: RoadMap, forged: [u8]) {
  trip = read_unlimited(map, resealed(forged)) catch :damaged { return }
  _ = trip.road_legs()
  for leg in trip.legs {
    (start, end) = (leg.first().time, leg.last().time)
    for time in [start, start + (end - start) / 2, end] {
      expect trip.position_at(time) is not none
    }
  }
}

test "a forgery made from a real trip does no harm" (seed: Int) {
  map = village()
  bytes = sample(map)
  var rng = random.new(seed)
  for _ in 0..200 {
    expect_harmless(map, tampered(edit rng, bytes, header_size, most: 3))
  }
}

// A long run of zeros and then of ones is a huge number, wherever a number starts.
test "a huge number at any place in a trip does no harm" {
  map = village()
  bytes = sample(map)
  width = each(24, 48, 52, 56, 58, 60)
  for at in 8 * header_size..8 * (bytes.size - checksum_size) {
    var input = bits.reader(bytes), out = bits.Writer.new()
    for _ in 0..at { out.put(input.unsigned(1), 1) }
    for bit in 0..2 * width { out.put(Int(bit >= width), 1) }
    while input.remaining() > 0 { out.put(input.unsigned(1), 1) }
    expect_harmless(map, out.finish())
  }
}
