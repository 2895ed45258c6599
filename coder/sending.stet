// Makes a round's parts in the tanker, each from the one before it.

import ./codes { Number }
import ./fitting { Fitted }
import ./geometry { Tolerance }
import ./handover { Handover }
import ./log { Fix, LogError, Stop }
import ./parts { Header, Part, PartError }
import ./road_map { RoadMap }
import ./trip { Leg, Trip }
import ../tripcoder { default_most_segments }

pub fn first_part(
  map: RoadMap,
  round: u32,
  tolerance: Tolerance,
  fixes: [Fix],
  stops: [Stop],
  is_last: Bool,
) -> List<u8> fails LogError {
  log.validate(fixes, stops)
  header = Header { round, follows: 0, number: 0, is_last, has_fixes: fixes.size > 0 }
  faithful_part(map, header, none, fixes, stops, tolerance)
}

pub fn next_part(map: RoadMap, latest: [u8], fixes: [Fix], stops: [Stop], is_last: Bool) -> List<u8>
    fails LogError | PartError {
  before = Part.open_for(map, latest)
  sent = before.read(map, default_most_segments)
  if before.header.is_last { fail PartError.after_last }

  left = sent.handover()
  if fixes.size > 0 and left is some(handover) and fixes[0].time <= handover.last.time {
    fail LogError.fix_out_of_order(0)
  }

  log.validate(fixes, stops)
  header = Header {
    round: before.header.round,
    follows: before.checksum(),

    // No round has this many parts, so the number was forged.
    number: Number.of(before.header.number + 1) else fail PartError.damaged,
    is_last,
    has_fixes: fixes.size > 0,
  }

  if fixes.is_empty() and left is some(handover) {
    remembered = Trip.of(sent.trip.tolerance, stops, [handover.leg(map)])
    overdraft = handover.progress?.overdraft else 0
    return parts.write(map, header, Fitted { trip: remembered, overdraft })
  }

  faithful_part(map, header, left, fixes, stops, sent.trip.tolerance)
}

// As with a whole upload, a match is read back before it's used, and coordinates replace a bad one.
fn faithful_part(
  map: RoadMap,
  header: Header,
  left: Handover?,
  fixes: [Fix],
  stops: [Stop],
  tolerance: Tolerance,
) -> List<u8> {
  proved require log.is_valid(fixes, stops), if left is some(handover) { handover.is_on(map) }

  matched = some(fitting.fit_part(map, left, fixes, stops, tolerance, header.is_last)) catch _ {
    none
  }

  if matched is some(proposal) {
    bytes = parts.write(map, header, proposal)
    if reproduces(map, left, bytes, fixes, stops, tolerance) { return bytes }
  }

  parts.write(map, header, Fitted { trip: fitting.fit_off_road(fixes, stops, tolerance) })
}

// Whether the part has these fixes and stops, joins on to `left`, and can be carried on from.
fn reproduces(
  map: RoadMap,
  left: Handover?,
  bytes: [u8],
  fixes: [Fix],
  stops: [Stop],
  tolerance: Tolerance,
) -> Bool {
  var legs = List<Leg>()
  if left is some(handover) { legs.push(handover.leg(map)) }
  {
    opened = Part.open_for(map, bytes)
    own = opened.read(map, default_most_segments)
    _ = own.add_to(edit legs, map, default_most_segments)
    if not opened.header.is_last { _ = own.handover() }
    trip.reproduces(own.trip, fixes, stops, tolerance)
  } catch _ {
    false
  }
}
