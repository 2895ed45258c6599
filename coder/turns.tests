import ../tests/helpers/maps { roundabout, village }

fn written(map: RoadMap, routes: [Route]) -> List<u8> {
  var out = Writer(), coder = TurnCoder()
  for route in routes { coder.write(edit out, map, route) }
  out.finish()
}

fn expect_round_trip(map: RoadMap, routes: [Route]) {
  bytes = written(map, routes)
  var input = Reader(bytes), coder = TurnCoder()
  for route in routes {
    expect coder.read(edit input, map, most_steps).steps == route.steps
  }

  expect input.finish() succeeds
}

fn circling(steps: Size) -> Route {
  map = roundabout()
  var route = Route(map, Edge.forward(0))
  for step in 1..steps { route.go_on(map, Edge.forward(step % 3)) }
  route
}

test "a route, worked by hand" {
  map = village()
  var route = Route(map, Edge.forward(2).reversed())
  route.go_on(map, Edge.forward(1).reversed())
  route.go_on(map, Edge.forward(4))
  route.go_on(map, Edge.forward(5))

  // Not a rejoin (0), edge 5 (0101), 3 steps (100011), 1 expected (1001), exit 3 (11) and 1 more
  // expected (1001).
  expect written(map, [route]) == [0b0_0101_100, 0b011_1001_1, 0b1_1001_000]
}

test "any routes read back the same" (walks: List<(u8, List<(u8, u16)>)>) {
  map = village()
  routes = walks.map(((start, choices)) => {
    var route = Route(map, Edge(u32(start % 13)))
    for (choice, offset) in choices {
      last = route.last()
      exits = map.exits_after(last.edge)
      edge = exits[choice % exits.size]
      if edge == last.edge.reversed() {
        route.turn_back(map, min(last.entry + offset, last.exit))
      } else {
        route.go_on(map, edge)
      }
    }

    route
  })

  expect_round_trip(map, routes)
}

test "a run can end on either side of the longest, with or without a surprise" {
  var route = circling(each(255, 256, 257, 511, 512))
  if each(false, true) { route.turn_back(roundabout(), 10) }
  expect_round_trip(roundabout(), [route])
}

test "expected turns cost almost nothing" {
  expect written(roundabout(), [circling(10_000)]).size < 60
}

test "any bytes are refused, or give a connected route of limited size" (bytes: List<u8>) {
  map = each(village(), roundabout())
  var input = Reader(bytes), coder = TurnCoder()
  route = coder.read(edit input, map, most_steps) catch Malformed(_) { return }
  expect route.steps.size <= 227 * bytes.size
  for index in 1..route.steps.size {
    expect route.steps[index].line.start == route.steps[index - 1].line.end
  }
}
