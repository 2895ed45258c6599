// Why a stretch's edges stay connected when it's carried on across a break.

part of bridges

// Whether its place is on that edge of the stretch, or on the way back along it if it turns.
spec fn End.is_of(self, stretch: Stretch, map: RoadMap) -> Bool {
  @index < stretch.edges.size
    and map.has(@place.edge)
    and map.is_open(@place.edge)
    and @place.edge == if @turns { stretch.edges[@index].reversed() } else { stretch.edges[@index] }
}

pub spec fn Bridge.links(self, earlier: Stretch, next: Stretch, map: RoadMap) -> Bool {
  @from < earlier.edges.size
    and @to < next.edges.size
    and are_connected([earlier.edges[@from]] + @edges, map)
    and (@edges.last() else earlier.edges[@from]) == next.edges[@to]
    and -most_bridged <= @distance <= most_bridged
}

const most_bridged = 2 * longest_route
