// Makes a round's parts in the tanker, each from the one before it.

import ./codes { Number }
import ./fitting
import ./geometry { Tolerance }
import ./log { Fix, LogError, Stop }
import ./parts { Header, Part, PartError }
import ./road_map { RoadMap }
import ./track { Track }
import ./trip { Trip }
import ../tripcoder { default_most_segments }

pub fn first_part(
  map: RoadMap,
  round: u32,
  tolerance: Tolerance,
  fixes: [Fix],
  stops: [Stop],
  is_last: Bool,
) -> List<u8> fails LogError {
  log.validate(fixes, stops)
  header = Header { round, follows: 0, number: 0, is_last, has_fixes: fixes.size > 0 }
  faithful_part(map, header, fixes, stops, tolerance)
}

pub fn next_part(map: RoadMap, latest: [u8], fixes: [Fix], stops: [Stop], is_last: Bool) -> List<u8>
    fails LogError | PartError {
  before = Part.open_for(map, latest)
  sent = before.read(map, default_most_segments)
  if before.header.is_last { fail PartError.after_last }
  if fixes.size > 0 and sent.end() is some(time) and fixes[0].time <= time {
    fail LogError.fix_out_of_order(0)
  }

  log.validate(fixes, stops)
  header = Header {
    round: before.header.round,
    follows: before.checksum(),

    // No round has this many parts, so the number was forged.
    number: Number.of(before.header.number + 1) else fail PartError.damaged,
    is_last,
    has_fixes: fixes.size > 0,
  }

  if fixes.is_empty() and sent.legs.last() is some(leg) {
    left = Trip.of(sent.tolerance, stops, [:off_road(Track { waypoints: [leg.last()] })])
    return parts.write(map, header, left)
  }

  faithful_part(map, header, fixes, stops, sent.tolerance)
}

// As with a whole upload, a match is read back before it's used, and coordinates replace a bad one.
fn faithful_part(
  map: RoadMap,
  header: Header,
  fixes: [Fix],
  stops: [Stop],
  tolerance: Tolerance,
) -> List<u8> {
  proved require log.is_valid(fixes, stops)

  matched = some(fitting.fit_trip(map, fixes, stops, tolerance)) catch _ { none }
  if matched is some(proposal) {
    bytes = parts.write(map, header, proposal)
    if reproduces(map, bytes, fixes, stops, tolerance) { return bytes }
  }

  parts.write(map, header, fitting.fit_off_road(fixes, stops, tolerance))
}

fn reproduces(
  map: RoadMap,
  bytes: [u8],
  fixes: [Fix],
  stops: [Stop],
  tolerance: Tolerance,
) -> Bool {
  decoded = Part.open_for(map, bytes).read(map, default_most_segments) catch _ { return false }
  trip.reproduces(decoded, fixes, stops, tolerance)
}
