// Finds a point of a road where a vehicle could have stood while it logged some fixes.

import ./geometry { Line, Tolerance }
import ./log { Fix, offsets_near_all }
import ./matching { search_radius }
import ./road_map { Edge, RoadMap }

// A point of a road.
pub type Spot { line: Line, offset: Int }

// Returns a spot that suits these fixes, if the matcher would find one.
pub fn Spot.find(map: RoadMap, fixes: [Fix], tolerance: Tolerance) -> Spot? {
  require fixes.size > 0

  radius = search_radius(tolerance)
  var found: Spot? = none
  map.grid.each_near(fixes[0].position, radius, segment => {
    if found is not none { return }
    line = map.line(Edge.forward(segment))
    offsets = offsets_near_all(fixes, line, radius) else return
    found = Spot { line, offset: (offsets.low + offsets.high) / 2 }
  })

  found
}

// Whether every fix is close enough to be matched to this spot.
pub fn Spot.suits(self, fixes: [Fix], tolerance: Tolerance) -> Bool {
  offsets = offsets_near_all(fixes, @line, search_radius(tolerance)) else return false
  offsets.low <= @offset <= offsets.high
}
