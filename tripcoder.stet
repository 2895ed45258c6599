// Compresses a vehicle's logged positions against a road map that both ends share.

pub module

import ./coder/geometry

pub type Coordinate = geometry.Coordinate

pub type Point = geometry.Point
pub type Tolerance = geometry.Tolerance
