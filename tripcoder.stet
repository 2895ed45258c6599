// Compresses a vehicle's logged positions against a road map that both ends share. An upload holds
// the surprising turns, a sparse schedule of distance traveled, and coordinates for what's
// off-road.

pub module

import ./coder/fitting
import ./coder/geometry
import ./coder/log
import ./coder/road_map
import ./coder/trip
import ./coder/upload

pub type Coordinate = geometry.Coordinate
pub type Point = geometry.Point
pub type Tolerance = geometry.Tolerance

pub type RoadMap = road_map.RoadMap
pub type Segment = road_map.Segment
pub type MapError = road_map.MapError

pub type Fix = log.Fix
pub type Stop = log.Stop
pub type LogError = log.LogError

pub type Trip = trip.Trip
pub type RoadLeg = trip.RoadLeg
pub type DecodeError = upload.DecodeError

// Returns an upload from which each fix's position can be recovered to within `tolerance`
// centimeters, and each stop exactly. The fixes have to be in order of time.
pub fn encode(map: RoadMap, fixes: [Fix], stops: [Stop], tolerance: Tolerance) -> List<u8>
    fails LogError {
  claim succeeds == log.is_valid(fixes, stops)
  claim if succeeds { reproduces(map, result, fixes, stops, tolerance) }
  claim if succeeds { upload.is_sealed_for(map, result) }

  log.validate(fixes, stops)
  bytes = upload.write(map, fitting.fit_trip(map, fixes, stops, tolerance))

  // The log may be deleted once this returns, so a bug here mustn't wait to be found by the reader.
  if not reproduces(map, bytes, fixes, stops, tolerance) {
    panic("an upload doesn't match its log")
  }

  bytes
}

// Refuses an upload that's damaged, or that was written with any other map.
pub fn decode(map: RoadMap, bytes: [u8]) -> Trip fails DecodeError {
  claim if succeeds { upload.is_sealed_for(map, bytes) }
  claim if succeeds { result.is_on(map) }

  // A forged upload can't crash the reader, hang it or fill its memory.
  claim if succeeds { result.item_count() <= 227 * bytes.size }
  claim never panics
  claim terminates

  upload.read(map, bytes)
}

// Returns the fingerprint of the map that an upload needs, for a reader that keeps several.
pub fn map_fingerprint(bytes: [u8]) -> u64 fails DecodeError {
  claim never panics
  claim terminates

  upload.map_fingerprint(bytes)
}

fn reproduces(
  map: RoadMap,
  bytes: [u8],
  fixes: [Fix],
  stops: [Stop],
  tolerance: Tolerance,
) -> Bool {
  decoded = decode(map, bytes) catch _ { return false }
  decoded.stops == stops and fixes.all(fix => {
    decoded.position_at(fix.time) is some(position) and position.is_within(tolerance, fix.position)
  })
}
