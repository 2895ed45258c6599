// Compresses a vehicle's logged positions against a road map that both ends share.

pub module

import ./coder/geometry
import ./coder/log
import ./coder/road_map
import ./coder/trip

pub type Coordinate = geometry.Coordinate

pub type Point = geometry.Point
pub type Tolerance = geometry.Tolerance

pub type RoadMap = road_map.RoadMap
pub type Segment = road_map.Segment
pub type MapError = road_map.MapError

pub type Fix = log.Fix
pub type Stop = log.Stop
pub type LogError = log.LogError

pub type Trip = trip.Trip
pub type RoadLeg = trip.RoadLeg
