// The bytes that are uploaded for one trip.
//
//   1 byte    the format's version
//   8 bytes   the map's fingerprint, lowest byte first
//   bits      the tolerance, the legs (legs.stet) and the stops (stops.stet), padded with zeros
//   4 bytes   the CRC-32 of all that, lowest byte first

import crc
import ./codes { Malformed, Reader, Scale, Writer, bits_of, is_padded, number_code }
import ./geometry { Tolerance }
import ./legs
import ./road_map { RoadMap }
import ./stops { can_time_stops, read_stops, stops_code, write_stops }
import ./timeline { Timeline }
import ./trip { Trip, are_one_after_another }
import ./turns { TooLong, pays_for }

pub const version = 1
const header_size = 9
pub const checksum_size = 4
const tolerance_width = 11

// `wrong_map` has the fingerprint of the map that the trip was written with, and
// `too_many_segments` has the limit.
pub type DecodeError = damaged | unknown_version(u8) | wrong_map(u64) | too_many_segments(Size)

pub DecodeError is Shown {
  fn text(self) -> Text {
    match self {
      :damaged => "the trip is damaged or incomplete"
      :unknown_version(number) => "the trip is in version {number} of the format, which is unknown"
      :wrong_map(fingerprint) => "the trip needs the map whose fingerprint is {fingerprint}"
      :too_many_segments(limit) => "the trip is longer than most_segments, which is {limit}"
    }
  }
}

pub fn write(map: RoadMap, trip: Trip) -> List<u8> {
  proved require trip.can_be_written(map)
  claim is_sealed_for(map, result)
  claim if legs.are_off_road(trip.legs) { spells(map, result, trip) }

  body = write_body(map, trip)
  var bytes: List<u8> = [version]
  bytes.put_le64(map.fingerprint)
  bytes.extend(body)
  bytes.put_le32(crc.crc32(0, bytes))
  bytes
}

fn write_body(map: RoadMap, trip: Trip) -> List<u8> {
  proved require trip.can_be_written(map)
  claim if legs.are_off_road(trip.legs) { is_body_of(result, trip) }

  var out = Writer()
  write_trip(edit out, map, trip)
  out.finish()
}

pub fn write_trip(edit out: Writer, map: RoadMap, trip: Trip) {
  proved require trip.can_be_written(map)
  claim if legs.are_off_road(trip.legs) {
    any leg_times: Timeline, stop_times: Timeline {
      has_code(trip, leg_times, stop_times)
        and out.written() == old out.written() + trip_code(trip, leg_times, stop_times)
    }
  }

  var scale = Scale(tolerance_width)
  out.number(trip.tolerance, edit scale)
  legs.write_legs(edit out, map, trip.legs, trip.tolerance)
  write_stops(edit out, trip.stops)
}

// Whether the bytes are an upload of this trip, which is all off-road.
pub spec fn spells(map: RoadMap, bytes: [u8], trip: Trip) -> Bool {
  is_sealed_for(map, bytes)
    and trip.map_fingerprint == map.fingerprint
    and bytes[0] == version
    and is_body_of(bytes[header_size..bytes.size - checksum_size], trip)
}

spec fn is_body_of(body: [u8], trip: Trip) -> Bool {
  any leg_times: Timeline, stop_times: Timeline {
    has_code(trip, leg_times, stop_times)
      and is_padded(bits_of(body), trip_code(trip, leg_times, stop_times))
  }
}

// Whether the trip is all off-road, and can be written with these timelines.
pub spec fn has_code(trip: Trip, leg_times: Timeline, stop_times: Timeline) -> Bool {
  trip.gaps.size == 0
    and legs.are_off_road(trip.legs)
    and legs.can_time_legs(trip.legs, leg_times)
    and can_time_stops(trip.stops, stop_times)
}

pub spec fn trip_code(trip: Trip, leg_times: Timeline, stop_times: Timeline) -> [Int] {
  number_code(trip.tolerance, Scale(tolerance_width))
    + legs.off_road_code(trip.legs, leg_times, trip.tolerance)
    + stops_code(trip.stops, stop_times)
}

// Whether the bytes have their checksum, and say that they're for this map.
pub spec fn is_sealed_for(map: RoadMap, bytes: [u8]) -> Bool {
  bytes.size >= 13
    and bytes.le32(bytes.size - 4) == crc.crc32(0, bytes[..bytes.size - 4])
    and bytes.le64(1) == map.fingerprint
}

// Returns the fingerprint in an upload whose checksum and version are right.
pub fn map_fingerprint(bytes: [u8]) -> u64 fails DecodeError {
  if not is_intact(bytes) { fail :damaged }
  if bytes[0] != version { fail :unknown_version(bytes[0]) }
  bytes.load_le64(1)
}

// Whether the bytes are long enough for a version and a fingerprint, and have their checksum.
pub fn is_intact(bytes: [u8]) -> Bool {
  end = bytes.size - checksum_size
  end >= header_size and crc.crc32(0, bytes[..end]) == bytes.load_le32(end)
}

pub fn read(map: RoadMap, bytes: [u8], most_segments: Size) -> Trip fails DecodeError {
  claim if succeeds { is_sealed_for(map, bytes) and result.is_on(map) }
  claim if succeeds { result.item_count() <= 227 * bytes.size }
  claim if succeeds { result.segment_count() <= most_segments }
  claim every written: Trip {
    if spells(map, bytes, written) { succeeds and result == written }
  }

  fingerprint = map_fingerprint(bytes)
  if fingerprint != map.fingerprint { fail :wrong_map(fingerprint) }
  read_body(map, bytes[header_size..bytes.size - checksum_size], most_segments) catch e {
    match e {
      Malformed(_) => fail :damaged
      TooLong(_) => fail :too_many_segments(most_segments)
    }
  }
}

// Anyone can compute a checksum, so this trusts nothing that it reads.
fn read_body(map: RoadMap, body: [u8], most_segments: Size) -> Trip fails Malformed | TooLong {
  claim every written: Trip {
    if written.map_fingerprint == map.fingerprint and is_body_of(body, written) {
      succeeds and result == written
    }
  }

  var input = Reader(body)
  trip = read_trip(edit input, map, most_segments)
  input.finish()
  trip
}

pub fn read_trip(edit input: Reader, map: RoadMap, most_segments: Size) -> Trip
    fails Malformed | TooLong {
  claim if succeeds {
    result.is_on(map)
      and are_one_after_another(result.legs)
      and result.segment_count() <= most_segments
  }

  claim if succeeds { result.gaps.size == 0 }
  claim if succeeds {
    pays_for(old input.bits_left() - input.bits_left(), result.item_count())
  }

  claim every written: Trip, leg_times: Timeline, stop_times: Timeline {
    code = trip_code(written, leg_times, stop_times)
    if written.map_fingerprint == map.fingerprint
        and has_code(written, leg_times, stop_times)
        and (old input).has_next(code) {
      succeeds and result == written and input.has_read(code, old input)
    }
  }

  var scale = Scale(tolerance_width)
  tolerance = Tolerance.of(input.number(edit scale)) else fail Malformed {}
  trip_legs = legs.read_legs(edit input, map, tolerance, most_segments)
  stops = read_stops(edit input)
  Trip.of(map, tolerance, stops, trip_legs)
}
