// The bytes that are uploaded for one trip.
//
//   1 byte    the format's version
//   8 bytes   the map's fingerprint, lowest byte first
//   bits      the tolerance, the legs (legs.stet) and the stops, padded with zeros to a whole byte
//   4 bytes   the CRC-32 of all that, lowest byte first
//
// The stops are a count and, unless that's 0, the start of a timeline. Each then has its farm, its
// ticks since the last one ended, which may be negative, and its own ticks.

import crc
import ./codes { Malformed, Reader, Scale, Writer }
import ./geometry { Tolerance }
import ./legs
import ./log { Stop }
import ./road_map { RoadMap }
import ./timeline { Timeline }
import ./trip { Trip }

const version = 1
const header_size = 9
const checksum_size = 4

// `wrong_map` has the fingerprint of the map that the trip was written with.
pub type DecodeError = damaged | unknown_version(u8) | wrong_map(u64)

pub DecodeError is Shown {
  fn text(self) -> Text {
    match self {
      :damaged => "the trip is damaged or incomplete"
      :unknown_version(number) => "the trip is in version {number} of the format, which is unknown"
      :wrong_map(fingerprint) => "the trip needs the map whose fingerprint is {fingerprint}"
    }
  }
}

pub fn write(map: RoadMap, trip: Trip) -> List<u8> {
  var out = Writer(), scales = Scales {}
  out.number(trip.tolerance, edit scales.tolerance)
  legs.write_legs(edit out, map, trip.legs, trip.tolerance)
  write_stops(edit out, trip.stops, edit scales)

  var bytes: List<u8> = [version]
  bytes.put_le64(map.fingerprint)
  bytes.append(out.finish())
  bytes.put_le32(crc.crc32(0, bytes))
  bytes
}

// Whether the bytes have their checksum, and say that they're for this map.
pub spec fn is_sealed_for(map: RoadMap, bytes: [u8]) -> Bool {
  bytes.size >= 13
    and bytes.le32(bytes.size - 4) == crc.crc32(0, bytes[..bytes.size - 4])
    and bytes.le64(1) == map.fingerprint
}

// Returns the fingerprint in an upload whose checksum and version are right.
pub fn map_fingerprint(bytes: [u8]) -> u64 fails DecodeError {
  if bytes.size < header_size + checksum_size { fail :damaged }
  end = bytes.size - checksum_size
  if crc.crc32(0, bytes[..end]) != bytes.load_le32(end) { fail :damaged }
  if bytes[0] != version { fail :unknown_version(bytes[0]) }
  bytes.load_le64(1)
}

pub fn read(map: RoadMap, bytes: [u8]) -> Trip fails DecodeError {
  claim if succeeds { is_sealed_for(map, bytes) and result.is_on(map) }
  claim if succeeds { result.item_count() <= 227 * bytes.size }

  fingerprint = map_fingerprint(bytes)
  if fingerprint != map.fingerprint { fail :wrong_map(fingerprint) }
  read_body(map, bytes[header_size..bytes.size - checksum_size]) catch _ { fail :damaged }
}

// Anyone can compute a checksum, so this trusts nothing that it reads.
fn read_body(map: RoadMap, body: [u8]) -> Trip fails Malformed {
  var input = Reader(body), scales = Scales {}
  tolerance = Tolerance.of(input.number(edit scales.tolerance)) else fail Malformed {}
  trip_legs = legs.read_legs(edit input, map, tolerance)
  stops = read_stops(edit input, edit scales)
  input.finish()
  Trip.of(tolerance, stops, trip_legs)
}

type Scales {
  tolerance: Scale = Scale(11),
  stop_count: Scale = Scale(4),
  farms: Scale = Scale(10),
  gaps: Scale = Scale(11),
  durations: Scale = Scale(10),
}

fn write_stops(edit out: Writer, stops: [Stop], edit scales: Scales) {
  out.number(stops.size, edit scales.stop_count)
  if stops.is_empty() { return }

  var timeline =
    Timeline.write_start(edit out, stops.flat_map(stop => [stop.arrived, stop.departed]))
  for stop in stops {
    out.number(stop.farm, edit scales.farms)
    out.signed(timeline.move_to(stop.arrived), edit scales.gaps)
    out.number(timeline.move_to(stop.departed), edit scales.durations)
  }
}

fn read_stops(edit input: Reader, edit scales: Scales) -> List<Stop> fails Malformed {
  claim if succeeds { result.size <= old input.bits_left() - input.bits_left() }

  var stops = List<Stop>()
  count = input.number(edit scales.stop_count)
  if count == 0 { return stops }

  var timeline = Timeline.read_start(edit input)
  for _ in 0..count {
    invariant stops.size <= old input.bits_left() - input.bits_left()

    farm = u32.of(input.number(edit scales.farms)) else fail Malformed {}
    arrived = timeline.move_by(input.signed(edit scales.gaps))
    departed = timeline.move_by(input.number(edit scales.durations))
    stops.push(Stop { farm, arrived, departed })
  }

  stops
}
