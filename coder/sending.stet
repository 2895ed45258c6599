// Makes one part of a round, and checks it before the tanker lets go of its log.

import ./codes { Number }
import ./fitting { Fitted }
import ./geometry { Tolerance }
import ./handover { Handover }
import ./log { Fix, Stop }
import ./parts { Contents, Header }
import ./road_map { RoadMap }
import ./track { Track }
import ./trip { Leg, Trip }
import ./upload
import ../tripcoder { default_most_segments }

pub fn first_header(round: u32, fixes: [Fix], is_last: Bool) -> Header {
  Header { round, follows: 0, number: 0, is_last, has_fixes: fixes.size > 0 }
}

// Returns none if the number was forged, since no round gets to the highest.
pub fn next_header(sent: Contents, fixes: [Fix], is_last: Bool) -> Header? {
  number = try Number.of(sent.header.number + 1)
  Header { ..sent.header, follows: sent.checksum, number, is_last, has_fixes: fixes.size > 0 }
}

pub spec fn can_follow(sent: Contents, fixes: [Fix], stops: [Stop]) -> Bool {
  not sent.header.is_last
    and log.is_valid(fixes, stops)
    and if fixes.size > 0 and sent.trip.end() is some(end) { end < fixes[0].time } else { true }
}

// As with a whole upload, a match is read back before it's used, and coordinates replace a bad one.
pub fn faithful_part(
  map: RoadMap,
  header: Header,
  left: Handover?,
  fixes: [Fix],
  stops: [Stop],
  tolerance: Tolerance,
) -> List<u8> {
  proved require log.is_valid(fixes, stops), header.has_fixes == (fixes.size > 0)
  proved require if left is some(handover) { handover.is_on(map) }
  claim if reads_back(map, result, header, fixes, stops, tolerance) returns is_right { is_right }
  claim if parts.read(map, result, default_most_segments) returns own {
    is_faithful(own, header, fixes, stops, tolerance)
  }

  claim upload.is_sealed_for(map, result)

  matched = some(fitting.fit_part(map, left, fixes, stops, tolerance, header.is_last)) catch _ {
    none
  }

  if matched is some(proposal) {
    bytes = parts.write(map, header, proposal)
    if reads_back(map, bytes, header, fixes, stops, tolerance) and fits_between(map, left, bytes) {
      return bytes
    }
  }

  off_road = if fixes.is_empty() and left is some(handover) {
    Trip.of(map, tolerance, stops, [:off_road(Track { waypoints: [handover.last] })])
  } else {
    fitting.fit_off_road(map, fixes, stops, tolerance)
  }

  plain = Fitted { trip: off_road }
  fallback = parts.write(map, header, plain)

  // This needs no check, since `parts.read` is proved to return the trip that the bytes spell.
  prove parts.spells(map, fallback, header, plain.trip)
  fallback
}

pub spec fn is_faithful(
  own: Contents,
  header: Header,
  fixes: [Fix],
  stops: [Stop],
  tolerance: Tolerance,
) -> Bool {
  own.header == header
    and own.trip.tolerance == tolerance
    and trip.is_faithful(own.trip, fixes, stops, tolerance)
}

pub fn reads_back(
  map: RoadMap,
  bytes: [u8],
  header: Header,
  fixes: [Fix],
  stops: [Stop],
  tolerance: Tolerance,
) -> Bool {
  claim if result {
    parts.read(map, bytes, default_most_segments) returns own
      and is_faithful(own, header, fixes, stops, tolerance)
  }

  claim every written: Trip {
    if parts.spells(map, bytes, header, written) and written.tolerance == tolerance {
      result == trip.is_faithful(written, fixes, stops, tolerance)
    }
  }

  contents = parts.read(map, bytes, default_most_segments) catch _ { return false }
  contents.header == header
    and contents.trip.tolerance == tolerance
    and trip.reproduces(contents.trip, fixes, stops, tolerance)
}

// Whether the part joins on to `left`, and can be carried on from.
fn fits_between(map: RoadMap, left: Handover?, bytes: [u8]) -> Bool {
  proved require if left is some(handover) { handover.is_on(map) }

  var legs = List<Leg>()
  if left is some(handover) { legs.push(handover.leg(map)) }
  own = parts.read(map, bytes, default_most_segments) catch _ { return false }
  _ = own.add_to(edit legs, map, default_most_segments) catch _ { return false }
  if not own.header.is_last {
    _ = own.handover() catch _ { return false }
  }

  true
}
