// Compresses a vehicle's logged positions against a road map that both ends share. An upload holds
// the surprising turns, a sparse schedule of distance traveled, and coordinates for what's
// off-road.

pub module

import ./coder/fitting
import ./coder/geometry
import ./coder/joining
import ./coder/log
import ./coder/parts
import ./coder/road_map
import ./coder/sending { reads_back }
import ./coder/trip
import ./coder/upload

pub type Coordinate = geometry.Coordinate
pub type Point = geometry.Point
pub type Tolerance = geometry.Tolerance

pub type RoadMap = road_map.RoadMap
pub type Segment = road_map.Segment
pub type MapError = road_map.MapError

pub type Fix = log.Fix
pub type Stop = log.Stop
pub type LogError = log.LogError

pub type Trip = trip.Trip
pub type RoadLeg = trip.RoadLeg
pub type DecodeError = upload.DecodeError

pub type PartLabel = parts.PartLabel
pub type PartError = parts.PartError
pub type Joined = joining.Joined
pub type PartRange = joining.PartRange
pub type JoinError = joining.JoinError

// That's years of milk rounds, and takes 160 MB once it's decoded.
pub const default_most_segments = 4_000_000

// Returns an upload from which each fix's position can be recovered to within `tolerance`
// centimeters, and each stop exactly. The fixes have to be in order of time.
pub fn encode(map: RoadMap, fixes: [Fix], stops: [Stop], tolerance: Tolerance) -> List<u8>
    fails LogError {
  claim succeeds == log.is_valid(fixes, stops)

  // `returns` only leaves out a reader that runs out of memory. See coder/proved.stet.
  claim if succeeds and reproduces(map, result, fixes, stops, tolerance) returns is_right {
    is_right
  }

  claim if succeeds and decode(map, result) returns decoded {
    trip.is_faithful(decoded, fixes, stops, tolerance)
  }

  claim if succeeds { upload.is_sealed_for(map, result) }

  // No log can cost the tanker its upload.
  claim never panics
  claim terminates

  log.validate(fixes, stops)
  matched = some(fitting.fit_trip(map, fixes, stops, tolerance)) catch _ { none }
  faithful_upload(map, matched, fixes, stops, tolerance)
}

// Matching to the roads isn't proved, so its upload is read back before it's used. The log may be
// deleted once `encode` returns, so a bug there has to cost bytes, and not the day's trip.
fn faithful_upload(
  map: RoadMap,
  matched: Trip?,
  fixes: [Fix],
  stops: [Stop],
  tolerance: Tolerance,
) -> List<u8> {
  proved require log.is_valid(fixes, stops)
  proved require if matched is some(proposal) {
    proposal.stops == stops and proposal.can_be_written(map)
  }

  claim if reproduces(map, result, fixes, stops, tolerance) returns is_right { is_right }
  claim if decode(map, result) returns decoded {
    trip.is_faithful(decoded, fixes, stops, tolerance)
  }

  claim upload.is_sealed_for(map, result)

  if matched is some(proposal) {
    bytes = upload.write(map, proposal)
    if reproduces(map, bytes, fixes, stops, tolerance) { return bytes }
  }

  off_road = fitting.fit_off_road(map, fixes, stops, tolerance)
  fallback = upload.write(map, off_road)

  // This needs no check, since `decode` is proved to return the trip that the bytes spell.
  prove upload.spells(map, fallback, off_road)
  fallback
}

// Refuses an upload that's damaged, or that was written with any other map. A byte can stand for
// 9 KB of expected turns, so it also refuses one whose routes have over `most_segments` in all.
pub fn decode(map: RoadMap, bytes: [u8], most_segments: Size = default_most_segments) -> Trip
    fails DecodeError {
  claim if succeeds { upload.is_sealed_for(map, bytes) }
  claim if map_fingerprint(bytes) returns needed and needed != map.fingerprint {
    fails :wrong_map(named) and named == needed
  }

  claim if succeeds { result.is_on(map) }
  claim every written: Trip {
    if upload.spells(map, bytes, written) { succeeds and identical(result, written) }
  }

  // A forged upload can't crash the reader, hang it or fill its memory.
  claim if succeeds { result.item_count() <= 227 * bytes.size }
  claim if succeeds { result.segment_count() <= most_segments }
  claim never panics
  claim terminates

  upload.read(map, bytes, most_segments)
}

// Returns the fingerprint of the map that an upload needs, for a reader that keeps several.
pub fn map_fingerprint(bytes: [u8]) -> u64 fails DecodeError {
  claim never panics
  claim terminates

  upload.map_fingerprint(bytes)
}

// Returns part 0 of a round, which has the fixes and the ended stops so far. `round` tells this
// round's parts from any other's, and `is_last` says that the round is already over.
pub fn first_part(
  map: RoadMap,
  round: u32,
  tolerance: Tolerance,
  fixes: [Fix],
  stops: [Stop],
  is_last: Bool,
) -> List<u8> fails LogError {
  spec header = sending.first_header(round, fixes, is_last)

  claim succeeds == log.is_valid(fixes, stops)
  claim if succeeds and reads_back(map, result, header, fixes, stops, tolerance) returns is_right {
    is_right
  }

  claim if succeeds and parts.read(map, result, default_most_segments) returns own {
    sending.is_faithful(own, header, fixes, stops, tolerance)
  }

  claim never panics
  claim terminates

  log.validate(fixes, stops)
  first = sending.first_header(round, fixes, is_last)
  sending.faithful_part(map, first, none, fixes, stops, tolerance)
}

// Returns the part that follows `latest`, with the fixes and the ended stops that haven't been sent
// yet. That part is all that the tanker has to keep.
pub fn next_part(map: RoadMap, latest: [u8], fixes: [Fix], stops: [Stop], is_last: Bool) -> List<u8>
    fails LogError | PartError {
  claim if succeeds {
    parts.read(map, latest, default_most_segments) returns before
      and sending.can_follow(before, fixes, stops)
      and sending.next_header(before, fixes, is_last) is not none
  }

  claim if parts.read(map, latest, default_most_segments) returns before
      and sending.next_header(before, fixes, is_last) is some(next) {
    tolerance = before.trip.tolerance
    (if before.handover() returns _ and sending.can_follow(before, fixes, stops) { succeeds })
      and (if succeeds and reads_back(map, result, next, fixes, stops, tolerance) returns is_right {
        is_right
      })
      and if succeeds and parts.read(map, result, default_most_segments) returns own {
        sending.is_faithful(own, next, fixes, stops, tolerance)
      }
  }

  claim never panics
  claim terminates

  sent = parts.read(map, latest, default_most_segments)
  if sent.header.is_last { fail PartError.after_last }

  left = sent.handover()
  if fixes.size > 0 and left is some(handover) and fixes[0].time <= handover.last.time {
    fail LogError.fix_out_of_order(0)
  }

  log.validate(fixes, stops)
  header = sending.next_header(sent, fixes, is_last) else fail PartError.damaged
  sending.faithful_part(map, header, left, fixes, stops, sent.trip.tolerance)
}

// Returns which part of which round this is, and the map that it needs.
pub fn part_label(bytes: [u8]) -> PartLabel fails PartError {
  claim never panics
  claim terminates

  parts.Part.open(bytes).label()
}

// Returns the trip that these parts of one round make, and what hasn't arrived. They may be in any
// order, and may repeat. The limit is on the segments of the joined trip.
pub fn join(
  map: RoadMap,
  arrived: [List<u8>],
  most_segments: Size = default_most_segments,
) -> Joined fails JoinError {
  claim if succeeds {
    every bytes in arrived {
      parts.read(map, bytes, most_segments) returns own and joining.is_in(own, result.trip)
    }
  }

  claim if succeeds { result.trip.segment_count() <= most_segments }
  claim never panics
  claim terminates

  joining.join(map, arrived, most_segments)
}

fn reproduces(
  map: RoadMap,
  bytes: [u8],
  fixes: [Fix],
  stops: [Stop],
  tolerance: Tolerance,
) -> Bool {
  claim if result {
    decode(map, bytes) returns read_back and trip.is_faithful(read_back, fixes, stops, tolerance)
  }

  claim every written: Trip {
    if upload.spells(map, bytes, written) {
      result == trip.is_faithful(written, fixes, stops, tolerance)
    }
  }

  decoded = decode(map, bytes) catch _ { return false }
  trip.reproduces(decoded, fixes, stops, tolerance)
}
