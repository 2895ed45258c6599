// How unlikely it is that the vehicle did each thing, in centimeters of driving. Matching a log and
// filling a break both choose what costs least, so they share these.

pub const surprise_cost = 1000.0
pub const turn_back_cost = 20_000
pub const join_or_leave_cost = 20_000.0
pub const off_road_cost_per_centimeter = 3.0
pub const sideways_cost_per_centimeter = 0.5

// It's likelier that the end of a leg was matched to the wrong road than that the vehicle turned.
pub const straying_cost = 5000

// Noise can put a scrap on any road of a junction, so leaving one out only settles a tie.
pub const scrap_cost = 1

// Returns the length of road that costs as much as leaving it, going this far, and joining again.
pub fn longest_detour(off_road: F64) -> F64 {
  off_road_cost_per_centimeter * off_road + 2.0 * join_or_leave_cost
}
