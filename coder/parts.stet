// The bytes that are uploaded for one part of a round.
//
//   1 byte    128 plus the format's version, so that it's never taken for a whole upload
//   8 bytes   the map's fingerprint, lowest byte first
//   4 bytes   the round's number, likewise
//   4 bytes   the checksum of the part before it, or 0 in part 0
//   number    the part's number
//   flag      whether it's the last
//   flag      whether it has any fixes
//   bits      its own fixes and stops, as a trip (upload.stet). With no fixes, that trip has the
//             one point where the vehicle was left, if it's known, for the tanker to carry on from
//   bits      zeros, to fill the last byte
//   4 bytes   the CRC-32 of all that, lowest byte first

import crc
import ./codes { Malformed, Number, Reader, Scale, Writer }
import ./road_map { RoadMap }
import ./trip { Trip }
import ./turns { TooLong }
import ./upload { checksum_size }

const version = 129
const header_size = 17
const number_width = 8

// `wrong_map` has the fingerprint of the map that the part was written with, and
// `too_many_segments` has the limit.
pub type PartError =
  | damaged
  | whole_upload
  | unknown_version(u8)
  | wrong_map(u64)
  | too_many_segments(Size)
  | after_last
  | other_round
  | other_tolerance
  | number_taken
  | out_of_order
  | follows_another

pub PartError is Shown {
  fn text(self) -> Text {
    match self {
      :damaged => "the part is damaged or incomplete"
      :whole_upload => "it's a whole upload, and not a part"
      :unknown_version(number) => "the part is in version {number} of the format, which is unknown"
      :wrong_map(fingerprint) => "the part needs the map whose fingerprint is {fingerprint}"
      :too_many_segments(limit) => "the trip is longer than most_segments, which is {limit}"
      :after_last => "nothing can follow the round's last part"
      :other_round => "the part is from another round"
      :other_tolerance => "the part has another tolerance"
      :number_taken => "a different part has the same number"
      :out_of_order => "the part's times don't rise from those of the parts before it"
      :follows_another => "the part was made to follow some other part"
    }
  }
}

pub data PartLabel { round: u32, number: Int, map_fingerprint: u64 }

// `follows` is the checksum of the part before.
pub data Header { round: u32, follows: u32, number: Number, is_last: Bool, has_fixes: Bool }

pub fn write(map: RoadMap, header: Header, trip: Trip) -> List<u8> {
  proved require trip.can_be_written(map)

  var out = Writer(), number_scale = Scale(number_width)
  out.number(header.number, edit number_scale)
  out.flag(header.is_last)
  out.flag(header.has_fixes)
  upload.write_trip(edit out, map, trip)

  var bytes: List<u8> = [version]
  bytes.put_le64(map.fingerprint)
  bytes.put_le32(header.round)
  bytes.put_le32(header.follows)
  bytes.extend(out.finish())
  bytes.put_le32(crc.crc32(0, bytes))
  bytes
}

// A part whose checksum is right, read as far as it can be without the map.
pub type Part { pub readonly bytes: [u8], pub readonly header: Header, rest: Reader }
  where bytes.size >= header_size + checksum_size

pub fn Part.open(bytes: [u8]) -> Part fails PartError {
  if not upload.is_intact(bytes) { fail :damaged }
  if bytes[0] == upload.version { fail :whole_upload }
  if bytes[0] != version { fail :unknown_version(bytes[0]) }
  if bytes.size < header_size + checksum_size { fail :damaged }

  var input = Reader(bytes[header_size..bytes.size - checksum_size])
  header = read_header(edit input, bytes.load_le32(9), bytes.load_le32(13)) catch _ {
    fail :damaged
  }

  Part { bytes, header, rest: input }
}

fn read_header(edit input: Reader, round: u32, follows: u32) -> Header fails Malformed {
  var number_scale = Scale(number_width)
  number = input.number(edit number_scale)
  is_last = input.flag()
  has_fixes = input.flag()
  Header { round, follows, number, is_last, has_fixes }
}

pub fn Part.open_for(map: RoadMap, bytes: [u8]) -> Part fails PartError {
  opened = Part.open(bytes)
  needed = opened.label().map_fingerprint
  if needed != map.fingerprint { fail :wrong_map(needed) }
  opened
}

pub fn Part.label(self) -> PartLabel {
  PartLabel { round: @header.round, number: @header.number, map_fingerprint: @bytes.load_le64(1) }
}

pub fn Part.checksum(self) -> u32 { @bytes.load_le32(@bytes.size - checksum_size) }

// Anyone can compute a checksum, so this trusts nothing that it reads.
pub fn Part.read(self, map: RoadMap, most_segments: Size) -> Trip fails PartError {
  @read_trip(map, most_segments) catch e {
    match e {
      Malformed(_) => fail :damaged
      TooLong(_) => fail :too_many_segments(most_segments)
    }
  }
}

fn Part.read_trip(self, map: RoadMap, most_segments: Size) -> Trip fails Malformed | TooLong {
  var input = @rest
  trip = upload.read_trip(edit input, map, most_segments)
  input.finish()
  trip
}
