import ./log { Fix }
import ../tests/helpers/logs { second }
import ../tests/helpers/maps { meters, village }

// East from node 0, north at node 1, and back south from 400 m up that lane.
fn up_the_lane() -> Route {
  map = village()
  var route = Route(map, Edge.forward(0))
  route.go_on(map, Edge.forward(3))
  route.turn_back(map, 40_000)
  route.go_on(map, Edge.forward(4))
  route
}

fn span_near(route: Route, index: Size, position: Point, tolerance: Tolerance) -> Span {
  fixes = [Fix { time: second(0), position }]
  route.distances_near(index, Sighting { fixes, position }, tolerance)
    else panic("it's near that step")
}

test "a distance names a point, through corners and a turn in the road" {
  route = up_the_lane()
  expect route.length() == 280_000
  expect route.point_at(0) == meters(0, 0)
  expect route.point_at(100_000) == meters(1000, 0)
  expect route.point_at(130_000) == meters(1000, 300)
  expect route.point_at(140_000) == meters(1000, 400)
  expect route.point_at(150_000) == meters(1000, 300)
  expect route.point_at(280_000) == meters(1000, -1000)
}

test "the distances near a point carry on past a node or a turn" {
  route = up_the_lane()
  expect span_near(route, 0, meters(500, 0), 1000) == Span { low: 49_001, high: 50_999 }
  expect span_near(route, each(0, 1), meters(1000, 0), 1000) == Span { low: 99_001, high: 100_999 }
  expect span_near(route, each(1, 2), meters(1000, 395), 1000)
    == Span { low: 138_501, high: 141_499 }
}

test "the distances near a point leave out another pass by it" {
  route = up_the_lane()
  expect span_near(route, 1, meters(1000, 200), 1000) == Span { low: 119_001, high: 120_999 }
  expect span_near(route, 2, meters(1000, 200), 1000) == Span { low: 159_001, high: 160_999 }

  // Both roads pass close to this point, but the corner between them doesn't.
  expect span_near(route, 0, meters(992, 8), 1000).high < 100_000
  expect span_near(route, 1, meters(992, 8), 1000).low > 100_000
}

test "an edge leads only to the open ones that start where it ends" {
  map = village()
  expect map.leads_to(Edge.forward(5), Edge.forward(6))
  expect not map.leads_to(Edge.forward(1), Edge.forward(6).reversed())
  expect not map.leads_to(Edge.forward(0), Edge.forward(2))
}
