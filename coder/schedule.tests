import ../tests/helpers/logs { second }

fn gate(seconds: Int, low: Int, high: Int) -> Gate {
  Gate { arrived: second(seconds), departed: second(seconds), allowed: Span { low, high } }
}

test "a steady drive needs only its ends" {
  gates = List.filled_by(1000, now => gate(now, 1000 * now, 1000 * now + 3000))
  expect Schedule.fit(gates, 750).knots.size == 2
}

test "each change of speed costs one knot" {
  var gates = List<Gate>(), distance = 0
  for now in 0..1000 {
    gates.push(gate(now, distance, distance + 3000))
    distance += if now / 50 % 2 == 0 { 1700 } else { 600 }
  }

  expect Schedule.fit(gates, 750).knots.size == 21
}

test "a halt is kept, even where a steady speed would pass through it" {
  halt = Gate { ..gate(10, 0, 2000), departed: second(20) }
  knots = Schedule.fit([gate(0, 0, 0), halt, gate(30, 2000, 2000)], 100).knots
  expect knots.map(knot => knot.time) == [second(0), second(10), second(20), second(30)]
  expect knots[1].distance == knots[2].distance
}

test "a knot is at a multiple of the step unless its gate has none" {
  knots = Schedule.fit([gate(0, 30, 130), gate(1, 501, 501)], 100).knots
  expect knots.map(knot => knot.distance) == [100, 501]
}

test "an early knot leaves room for a later gate that's further back" {
  knots = Schedule.fit([gate(0, 0, 1000), gate(1, 0, 10)], 100).knots
  expect knots.map(knot => knot.distance) == [0, 0]
}

// The true distance moves on by `advance`, and its gate reaches `behind` and `ahead` of that.
data Move { wait: u8, advance: u8, behind: u8, ahead: u8, halts: Bool }

test "a schedule passes through every gate, and never goes backward" (moves: List<Move>, step: u8) {
  var gates: List<Gate> = [gate(0, 0, 50)], now = 0, distance = 0
  for move in moves {
    now += Int(move.wait) + 1
    distance += move.advance
    var next = gate(now, max(distance - move.behind, 0), distance + move.ahead)
    if move.halts { now += 5 }
    next.departed = second(now)
    gates.push(next)
  }

  schedule = Schedule.fit(gates, Int(step) + 1)
  expect schedule.knots.is_sorted_by(knot => knot.distance)
  for each in gates {
    expect each.allowed.low <= schedule.distance_at(each.arrived) <= each.allowed.high
    expect schedule.distance_at(each.departed) == schedule.distance_at(each.arrived)
  }
}

test "gates with no way forward are refused" {
  expect Schedule.fit([gate(0, 500, 600), gate(1, 0, 499)], 100) fails NoFit {}
}
