// Makes a round's parts in the tanker, each from the one before it.

import ./codes { Number }
import ./fitting { Fitted }
import ./geometry { Tolerance }
import ./handover { Handover }
import ./log { Fix, LogError, Stop }
import ./parts { Contents, Header, PartError }
import ./road_map { RoadMap }
import ./track { Track }
import ./trip { Leg, Trip }
import ./upload
import ../tripcoder { default_most_segments }

pub fn first_part(
  map: RoadMap,
  round: u32,
  tolerance: Tolerance,
  fixes: [Fix],
  stops: [Stop],
  is_last: Bool,
) -> List<u8> fails LogError {
  log.validate(fixes, stops)
  faithful_part(map, first_header(round, fixes, is_last), none, fixes, stops, tolerance)
}

pub fn first_header(round: u32, fixes: [Fix], is_last: Bool) -> Header {
  Header { round, follows: 0, number: 0, is_last, has_fixes: fixes.size > 0 }
}

pub spec fn can_follow(sent: Contents, fixes: [Fix], stops: [Stop]) -> Bool {
  not sent.header.is_last
    and log.is_valid(fixes, stops)
    and if fixes.size > 0 and sent.trip.end() is some(end) { end < fixes[0].time } else { true }
}

pub fn is_sendable(sent: Contents) -> Bool {
  _ = sent.handover() catch _ { return false }
  sent.header.number + 1 < 1 << 62
}

pub fn next_part(map: RoadMap, latest: [u8], fixes: [Fix], stops: [Stop], is_last: Bool) -> List<u8>
    fails LogError | PartError {
  sent = parts.read(map, latest, default_most_segments)
  if sent.header.is_last { fail PartError.after_last }

  left = sent.handover()
  if fixes.size > 0 and left is some(handover) and fixes[0].time <= handover.last.time {
    fail LogError.fix_out_of_order(0)
  }

  log.validate(fixes, stops)
  header = Header {
    round: sent.header.round,
    follows: parts.checksum(latest),

    // No round has this many parts, so the number was forged.
    number: Number.of(sent.header.number + 1) else fail PartError.damaged,
    is_last,
    has_fixes: fixes.size > 0,
  }

  faithful_part(map, header, left, fixes, stops, sent.trip.tolerance)
}

// As with a whole upload, a match is read back before it's used, and coordinates replace a bad one.
fn faithful_part(
  map: RoadMap,
  header: Header,
  left: Handover?,
  fixes: [Fix],
  stops: [Stop],
  tolerance: Tolerance,
) -> List<u8> {
  proved require log.is_valid(fixes, stops), header.has_fixes == (fixes.size > 0)
  proved require if left is some(handover) { handover.is_on(map) }
  claim if reads_back(map, result, header, fixes, stops, tolerance) returns is_right { is_right }
  claim if parts.read(map, result, default_most_segments) returns own {
    is_faithful(own, header, fixes, stops, tolerance)
  }

  claim upload.is_sealed_for(map, result)

  matched = some(fitting.fit_part(map, left, fixes, stops, tolerance, header.is_last)) catch _ {
    none
  }

  if matched is some(proposal) {
    bytes = parts.write(map, header, proposal)
    if reads_back(map, bytes, header, fixes, stops, tolerance) and fits_between(map, left, bytes) {
      return bytes
    }
  }

  off_road = if fixes.is_empty() and left is some(handover) {
    Trip.of(tolerance, stops, [:off_road(Track { waypoints: [handover.last] })])
  } else {
    fitting.fit_off_road(fixes, stops, tolerance)
  }

  plain = Fitted { trip: off_road }
  fallback = parts.write(map, header, plain)

  // This needs no check, since `parts.read` is proved to return the trip that the bytes spell.
  prove parts.spells(map, fallback, header, plain.trip)
  fallback
}

pub spec fn is_faithful(
  own: Contents,
  header: Header,
  fixes: [Fix],
  stops: [Stop],
  tolerance: Tolerance,
) -> Bool {
  own.header == header
    and own.trip.tolerance == tolerance
    and trip.is_faithful(own.trip, fixes, stops, tolerance)
}

pub fn reads_back(
  map: RoadMap,
  bytes: [u8],
  header: Header,
  fixes: [Fix],
  stops: [Stop],
  tolerance: Tolerance,
) -> Bool {
  claim if result {
    parts.read(map, bytes, default_most_segments) returns own
      and is_faithful(own, header, fixes, stops, tolerance)
  }

  claim every written: Trip {
    if parts.spells(map, bytes, header, written) and written.tolerance == tolerance {
      result == trip.is_faithful(written, fixes, stops, tolerance)
    }
  }

  contents = parts.read(map, bytes, default_most_segments) catch _ { return false }
  contents.header == header
    and contents.trip.tolerance == tolerance
    and trip.reproduces(contents.trip, fixes, stops, tolerance)
}

// Whether the part joins on to `left`, and can be carried on from.
fn fits_between(map: RoadMap, left: Handover?, bytes: [u8]) -> Bool {
  proved require if left is some(handover) { handover.is_on(map) }

  var legs = List<Leg>()
  if left is some(handover) { legs.push(handover.leg(map)) }
  own = parts.read(map, bytes, default_most_segments) catch _ { return false }
  _ = own.add_to(edit legs, map, default_most_segments) catch _ { return false }
  if not own.header.is_last {
    _ = own.handover() catch _ { return false }
  }

  true
}
