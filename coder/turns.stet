// Writes a route as its first edge and its departures from the expected turn.
//
//   flag    whether it starts on the segment that the last route ended on, as after a farmyard
//   choice  if so, whether it faces the other way, and otherwise the first edge
//   number  how many steps follow the first
//
// Then, until there are that many:
//
//   number  how many expected turns come next, up to `longest_run`
//   choice  the surprising turn, as its place among the node's exits. It's left out after the
//           longest run, and at the end
//   choice  if that's the way back, the offset at which the vehicle turned

import ./codes { Malformed, Reader, Scale, Writer }
import ./road_map { Edge, RoadMap }
import ./route { Route, most_steps }

// Expected turns can go round a loop forever. With this, a forged upload can't ask for more than
// 227 steps for each of its bytes.
const longest_run = 255

// Nothing is cheaper than the longest run, which takes at least 9 bits.
pub spec fn pays_for(bits: Int, items: Int) -> Bool { 9 * items <= longest_run * bits }

// What the routes of one trip remember of the earlier ones.
pub type TurnCoder { last_edge: Edge? = none, counts: Scale = Scale(6), runs: Scale = Scale(4) }

pub fn TurnCoder.new() -> TurnCoder { TurnCoder {} }

// For a short route that starts on this edge.
pub fn TurnCoder.starting_on(edge: Edge) -> TurnCoder {
  TurnCoder { last_edge: edge, counts: Scale(0), runs: Scale(0) }
}

pub spec fn TurnCoder.is_for(self, map: RoadMap) -> Bool {
  if @last_edge is some(edge) { map.has(edge) } else { true }
}

pub fn TurnCoder.write(edit self, edit out: Writer, map: RoadMap, route: Route) {
  proved require route.is_on(map)

  steps = route.steps
  @write_first_edge(edit out, map, steps[0].edge)
  out.number(steps.size - 1, edit @counts)

  var run = 0
  for index in 1..steps.size {
    (before, edge) = (steps[index - 1], steps[index].edge)
    is_expected = map.expected_after(before.edge) == edge
    if is_expected { run += 1 }
    if is_expected and run < longest_run and index < steps.size - 1 { continue }

    out.number(run, edit @runs)
    run = 0
    if is_expected { continue }

    exits = map.exits_after(before.edge)
    out.choice(exits.find(edge) else panic("a route is connected"), exits.size)
    if edge == before.edge.reversed() { out.choice(before.exit, Int(before.line.length) + 1) }
  }

  @last_edge = route.last().edge
}

// The route has more steps than the reader has room for.
pub data TooLong {}

pub fn TurnCoder.read(edit self, edit input: Reader, map: RoadMap, room: Size) -> Route
    fails Malformed | TooLong {
  proved require @is_for(map)
  claim if succeeds {
    result.is_on(map) and result.steps.size <= room and @is_for(map)
  }

  claim if succeeds {
    pays_for(old input.bits_left() - input.bits_left(), result.steps.size)
  }

  // A route that's refused in the end can't fill the memory first.
  claim before Route.go_on(so_far, _, _) { so_far.steps.size < room }

  var route = Route(map, @read_first_edge(edit input, map))
  size = 1 + input.number(edit @counts)
  if size > most_steps { fail Malformed {} }
  if size > room { fail TooLong {} }
  while route.steps.size < size {
    invariant route.is_on(map) and route.steps.size <= size
    invariant pays_for(old input.bits_left() - input.bits_left(), route.steps.size)

    spec size_before = route.steps.size
    run = input.number(edit @runs)
    if run > min(longest_run, size - route.steps.size) { fail Malformed {} }
    for taken in 0..run {
      invariant route.is_on(map) and route.steps.size == size_before + taken

      route.go_on(map, map.expected_after(route.last().edge) else fail Malformed {})
    }

    if run == longest_run or route.steps.size == size { continue }

    before = route.last()
    exits = map.exits_after(before.edge)
    edge = exits[input.choice(exits.size)]
    if edge == before.edge.reversed() {
      offset = input.choice(Int(before.line.length) + 1)
      if offset < before.entry { fail Malformed {} }
      route.turn_back(map, offset)
    } else {
      route.go_on(map, edge)
    }
  }

  @last_edge = route.last().edge
  route
}

fn TurnCoder.write_first_edge(self, edit out: Writer, map: RoadMap, edge: Edge) {
  if @last_edge is some(last) and last.segment() == edge.segment() {
    out.flag(true)
    out.flag(edge != last)
  } else {
    out.flag(false)
    out.choice(Int(edge), 2 * map.segment_count())
  }
}

fn TurnCoder.read_first_edge(self, edit input: Reader, map: RoadMap) -> Edge fails Malformed {
  edge = if input.flag() {
    last = @last_edge else fail Malformed {}
    if input.flag() { last.reversed() } else { last }
  } else {
    Edge(u32(input.choice(2 * map.segment_count())))
  }

  if not map.is_open(edge) { fail Malformed {} }
  edge
}
