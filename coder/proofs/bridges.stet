// Why a stretch's edges stay connected when it's carried on across a break.

part of bridges

pub spec fn Bridge.links(self, earlier: Stretch, next: Stretch, map: RoadMap) -> Bool {
  @from < earlier.edges.size
    and @to < next.edges.size
    and are_connected([earlier.edges[@from]] + @edges, map)
    and (@edges.last() else earlier.edges[@from]) == next.edges[@to]
    and -most_bridged <= @distance <= most_bridged
}

const most_bridged = 2 * longest_route
