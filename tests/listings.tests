// What has to hold of any trip's list, whatever the longest break, and ways to make and check one.

import ../coder/fixtures { can_be_driven, second }
import ../coder/geometry { Line }
import ../tripcoder { Fix, Point, RoadLeg, RoadMap, Segment, Tolerance, Trip, decode, encode }

pub fn with_wild(fixes: [Fix], seconds: [Int], east: i32 = 4000, north: i32 = -4000) -> List<Fix> {
  var wild = copy fixes
  for now in seconds {
    wild[now].position.x += east
    wild[now].position.y += north
  }

  wild
}

pub fn uploaded(map: RoadMap, fixes: [Fix], tolerance: Tolerance = 1500) -> Trip {
  decode(map, encode(map, fixes, [], tolerance))
}

// Each leg has its first and last seconds, its segments and its meters, give or take `give`.
pub fn expect_legs(legs: [RoadLeg], expected: [(Int, Int, List<Size>, Int)], give: Int = 30) {
  expect legs.map(leg => (leg.start, leg.end, leg.segments))
    == expected.map(((start, end, segments, _)) => (second(start), second(end), segments))
  for at, leg in legs {
    expect (leg.distance - 100 * expected[at].3).abs() <= 100 * give
  }
}

pub fn road_through(nodes: [Point], is_one_way: Bool = false) -> RoadMap {
  RoadMap(nodes, List.filled_by(nodes.size - 1, at => Segment {
    from: u32(at),
    to: u32(at + 1),
    is_one_way,
  }))
}

// Returns the map with a node at least each `spacing` meters along every segment, and for each of
// its segments, the one that it's a piece of.
pub fn with_close_nodes(
  nodes: [Point],
  segments: [Segment],
  spacing: Int,
) -> (RoadMap, List<Size>) {
  var all_nodes = copy nodes, pieces = List<Segment>(), roads = List<Size>()
  for road, segment in segments {
    (start, end) = (nodes[segment.from], nodes[segment.to])
    count = Int(Line(start, end).length).ceil_div(100 * spacing)
    var from = segment.from
    for piece in 1..=count {
      to = if piece == count { segment.to } else { u32(all_nodes.size) }
      all_nodes.push(start.toward(end, piece, count))
      pieces.push(Segment { ..segment, from, to })
      roads.push(road)
      from = to
    }
  }

  (RoadMap(all_nodes, pieces), roads)
}

// Returns a leg's segments as they'd be without those nodes, so a road is repeated for each turn.
pub fn roads_of(leg: RoadLeg, roads: [Size]) -> List<Size> {
  var driven: List<Size> = [roads[leg.segments[0]]]
  for at in 1..leg.segments.size {
    (before, segment) = (leg.segments[at - 1], leg.segments[at])
    if segment == before or roads[segment] != roads[before] { driven.push(roads[segment]) }
  }

  driven
}

pub fn expect_sound_listings(map: RoadMap, segments: [Segment], trip: Trip) {
  plain = trip.road_legs()
  expect trip.road_legs_across(map, 0s) == plain

  for longest_break in [5s, 5m, Duration.from_ms(Int.max_value())] {
    var done = 0
    for leg in trip.road_legs_across(map, longest_break) {
      count = plain[done..].partition_point(each => each.end <= leg.end)
      expect_made_of(leg, plain[done..done + count], trip, longest_break)
      expect can_be_driven(leg.segments.map(index => segments[index]))
      done += count
    }

    expect done == plain.size
  }
}

fn expect_made_of(leg: RoadLeg, pieces: [RoadLeg], trip: Trip, longest_break: Duration) {
  expect leg.start == pieces.first()?.start and leg.end == pieces.last()?.end
  if pieces.size == 1 { expect leg == pieces[0] }
  expect leg.segments.first() == pieces[0].segments.first()
  expect leg.segments.last() == pieces[pieces.size - 1].segments.last()

  // A break adds no more than 250 km/h, which is a centimeter in 144 us, and the allowances.
  var longest = pieces.sum(piece => piece.distance)
  for at in 1..pieces.size {
    pause = pieces[at].start - pieces[at - 1].end
    expect pause <= longest_break
    longest += pause.micros().ceil_div(144) + 10_000 + 2 * trip.tolerance
  }

  expect pieces[0].distance <= leg.distance <= longest
}
