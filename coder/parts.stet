// The bytes that are uploaded for one part of a round.
//
//   1 byte    128 plus the format's version, so that it's never taken for a whole upload
//   8 bytes   the map's fingerprint, lowest byte first
//   4 bytes   the round's number, likewise
//   4 bytes   the checksum of the part before it, or 0 in part 0
//   number    the part's number
//   flag      whether it's the last
//   flag      whether it has any fixes
//   number    the overdraft (matching.stet) of a drive that goes on into the next part
//   bits      its own fixes and stops, as a trip (upload.stet). With no fixes, that trip has the
//             one point where the vehicle was left, if it's known, for the tanker to carry on from
//   bits      if it starts on the roads, and the part before left the vehicle on them, the route
//             (turns.stet) from there to its own first step. Without that part, this isn't read
//   bits      zeros, to fill the last byte
//   4 bytes   the CRC-32 of all that, lowest byte first

import crc
import ./codes { Malformed, Number, Reader, Scale, Writer, bits_of, is_padded, number_code }
import ./fitting { Fitted }
import ./handover { Handover }
import ./legs { are_off_road }
import ./road_map { RoadMap }
import ./timeline { Timeline }
import ./trip { Leg, Trip, are_one_after_another, are_joined, count_segments, segment_total }
import ./turns { TooLong, TurnCoder }
import ./upload { checksum_size }

part proofs/parts

pub const version = 129
const header_size = 17
const number_width = 8

// `wrong_map` has the fingerprint of the map that the part was written with, and
// `too_many_segments` has the limit.
pub type PartError =
  | damaged
  | whole_upload
  | unknown_version(u8)
  | wrong_map(u64)
  | too_many_segments(Size)
  | after_last
  | other_round
  | other_tolerance
  | number_taken
  | out_of_order
  | follows_another

pub PartError is Shown {
  fn text(self) -> Text {
    match self {
      :damaged => "the part is damaged or incomplete"
      :whole_upload => "it's a whole upload, and not a part"
      :unknown_version(number) => "the part is in version {number} of the format, which is unknown"
      :wrong_map(fingerprint) => "the part needs the map whose fingerprint is {fingerprint}"
      :too_many_segments(limit) => "the trip is longer than most_segments, which is {limit}"
      :after_last => "nothing can follow the round's last part"
      :other_round => "the part is from another round"
      :other_tolerance => "the part has another tolerance"
      :number_taken => "a different part has the same number"
      :out_of_order => "the part's times don't rise from those of the parts before it"
      :follows_another => "the part was made to follow some other part"
    }
  }
}

pub data PartLabel { round: u32, number: Int, map_fingerprint: u64 }

// `follows` is the checksum of the part before.
pub data Header { round: u32, follows: u32, number: Number, is_last: Bool, has_fixes: Bool }

pub fn write(map: RoadMap, header: Header, fitted: Fitted) -> List<u8> {
  proved require fitted.can_be_written(map)
  claim upload.is_sealed_for(map, result) and result[0] == version
  claim if is_plain(header, fitted) { spells(map, result, header, fitted.trip) }

  body = write_body(map, header, fitted)
  var bytes: List<u8> = [version]
  bytes.put_le64(map.fingerprint)
  bytes.put_le32(header.round)
  bytes.put_le32(header.follows)
  bytes.extend(body)
  bytes.put_le32(crc.crc32(0, bytes))
  bytes
}

fn write_body(map: RoadMap, header: Header, fitted: Fitted) -> List<u8> {
  proved require fitted.can_be_written(map)
  claim if is_plain(header, fitted) { is_body_of(result, header, fitted.trip) }

  var out = Writer(), number_scale = Scale(number_width), overdraft_scale = Scale(0)
  out.number(header.number, edit number_scale)
  out.flag(header.is_last)
  out.flag(header.has_fixes)
  out.number(fitted.overdraft, edit overdraft_scale)
  upload.write_trip(edit out, map, fitted.trip)
  if fitted.link is some(link) {
    var turns = TurnCoder.starting_on(link.steps[0].edge)
    turns.write(edit out, map, link)
  }

  out.finish()
}

// A part whose checksum is right, read as far as it can be without the map.
pub type Part { pub readonly bytes: [u8], pub readonly header: Header, rest: Reader }
  where bytes.size >= header_size + checksum_size

pub fn Part.open(bytes: [u8]) -> Part fails PartError {
  claim if succeeds {
    result.bytes == bytes and upload.is_intact(bytes) and bytes[0] == version
  }

  claim every header: Header, written: Trip {
    if spells_for_any_map(bytes, header, written) {
      succeeds and result.header == header and is_rest_of(result.rest.rest(), header, written)
    }
  }

  if not upload.is_intact(bytes) { fail :damaged }
  if bytes[0] == upload.version { fail :whole_upload }
  if bytes[0] != version { fail :unknown_version(bytes[0]) }
  if bytes.size < header_size + checksum_size { fail :damaged }

  var input = Reader(bytes[header_size..bytes.size - checksum_size])
  header = read_header(edit input, bytes.load_le32(9), bytes.load_le32(13)) catch _ {
    fail :damaged
  }

  Part { bytes, header, rest: input }
}

fn read_header(edit input: Reader, round: u32, follows: u32) -> Header fails Malformed {
  claim every written: Header {
    if written.round == round
        and written.follows == follows
        and (old input).has_next(header_code(written)) {
      succeeds and result == written and input.has_read(header_code(written), old input)
    }
  }

  var number_scale = Scale(number_width)
  number = input.number(edit number_scale)
  is_last = input.flag()
  has_fixes = input.flag()
  Header { round, follows, number, is_last, has_fixes }
}

pub fn Part.open_for(map: RoadMap, bytes: [u8]) -> Part fails PartError {
  opened = Part.open(bytes)
  needed = opened.label().map_fingerprint
  if needed != map.fingerprint { fail :wrong_map(needed) }
  opened
}

pub fn Part.label(self) -> PartLabel {
  PartLabel { round: @header.round, number: @header.number, map_fingerprint: @bytes.load_le64(1) }
}

pub fn Part.checksum(self) -> u32 { @bytes.load_le32(@bytes.size - checksum_size) }

// What a part says with the map, but without the part before it. `rest` has any route from there.
pub type Contents {
  pub readonly header: Header,
  pub readonly checksum: u32,
  pub readonly trip: Trip,
  overdraft: u16,
  rest: Reader,
}

pub spec fn Contents.is_sound(self, map: RoadMap, most_segments: Int) -> Bool {
  @trip.is_on(map)
    and @trip.gaps.size == 0
    and are_one_after_another(@trip.legs)
    and segment_total(@legs()) <= most_segments
    and (@trip.legs.size > 0 or not @header.has_fixes)
}

// Anyone can compute a checksum, so this trusts nothing that it reads.
pub fn read(map: RoadMap, bytes: [u8], most_segments: Size) -> Contents fails PartError {
  claim if succeeds {
    result.is_sound(map, most_segments) and upload.is_sealed_for(map, bytes)
  }

  claim every header: Header, written: Trip {
    if spells(map, bytes, header, written) {
      succeeds and result.header == header and result.trip == written
    }
  }

  opened = Part.open_for(map, bytes)

  // The point that an empty part remembers isn't in the joined trip, so it's outside the limit.
  room = if opened.header.has_fixes { most_segments } else { 1 }
  opened.read_contents(map, room) catch e {
    if e is TooLong(_) and opened.header.has_fixes { fail :too_many_segments(most_segments) }
    fail :damaged
  }
}

fn Part.read_contents(self, map: RoadMap, most_segments: Size) -> Contents
    fails Malformed | TooLong {
  claim every written: Trip {
    if written.map_fingerprint == map.fingerprint and is_rest_of(@rest.rest(), @header, written) {
      succeeds and result.trip == written
    }
  }

  var input = @rest, overdraft_scale = Scale(0)
  overdraft = u16.of(input.number(edit overdraft_scale)) else fail Malformed {}
  trip = upload.read_trip(edit input, map, most_segments)
  if @header.has_fixes and trip.legs.is_empty() { fail Malformed {} }

  may_have_link = @header.has_fixes and trip.legs[0] is :on_road(_)
  if not may_have_link { input.finish() }
  Contents { header: @header, checksum: @checksum(), trip, overdraft, rest: input }
}

// Returns none if no fix has been sent yet. The last part has no handover to ask for.
pub fn Contents.handover(self) -> Handover? fails PartError {
  Handover.after(try @trip.legs.last(), @overdraft) else fail :damaged
}

// Returns the legs of its own fixes.
pub fn Contents.legs(self) -> [Leg] {
  if @header.has_fixes { @trip.legs } else { [] }
}

// Adds its legs to those that it was made to follow, as one drive if that goes on across the cut.
// Returns how many more segments they now have.
pub fn Contents.add_to(self, edit legs: List<Leg>, map: RoadMap, most_segments: Size) -> Int
    fails PartError {
  spec own = @legs()

  proved require @is_sound(map, most_segments), every leg in legs { leg.is_on(map) }
  claim every leg in legs { leg.is_on(map) }
  claim if succeeds {
    result >= 0 and segment_total(legs) == segment_total(old legs) + result
  }

  claim if succeeds { are_joined(legs, old legs, own) }

  var input = @rest, added = Int(count_segments(@legs()))
  if @legs().first() is some(:on_road(next)) and legs.last() is some(:on_road(_)) {
    some(:on_road(drive)) = legs.pop() else never
    var turns = TurnCoder.starting_on(drive.route.last().edge)
    link = turns.read(edit input, map, most_segments) catch e {
      fail if e is TooLong(_) { :too_many_segments(most_segments) } else { :damaged }
    }

    legs.push(:on_road(drive.followed_by(map, link, next) catch _ { fail :damaged }))
    legs.extend(@legs()[1..])

    // The link shares a step with each drive.
    added += link.steps.size - 2
  } else {
    legs.extend(@legs())
  }

  input.finish() catch _ { fail :damaged }
  added
}
