// Writes the legs of a trip, which are on and off the roads in turn.
//
//   number  how many legs there are. If there are none, nothing follows
//   …       the start of a timeline
//   flag    whether the first is on the roads
//
// A leg on the roads is a route (turns.stet), a count of knots less one, and the knots. A leg off
// them is a count of waypoints less one, and the waypoints. Each knot or waypoint starts with its
// Move and its ticks since the one before. Unless it's standing, a knot then has its distance, and
// a waypoint its x and y, as differences from the one before.

import ./codes { Malformed, Reader, Scale, Signed, Writer, number_code, zigzag }
import ./geometry { Coordinate, Point, Tolerance }
import ./road_map { RoadMap }
import ./route { longest_route }
import ./schedule { Knot, Schedule, distance_step }
import ./timeline { Timeline }
import ./track { Track, Waypoint, are_in_order, grid_step }
import ./trip { Drive, Leg, have_rising_times, are_one_after_another, are_sound }
import ./turns { TooLong, TurnCoder, pays_for }

part proofs/legs

const count_width = 4

// The legs have to alternate.
pub fn write_legs(edit out: Writer, map: RoadMap, legs: [Leg], tolerance: Tolerance) {
  proved require have_rising_times(legs), every leg in legs { leg.is_on(map) }
  claim if are_off_road(legs) {
    any timeline: Timeline {
      can_time_legs(legs, timeline)
        and out.written() == old out.written() + off_road_code(legs, timeline, tolerance)
    }
  }

  timeline = timeline_of(legs)
  prove if are_off_road(legs) { can_time_legs(legs, timeline) }

  var count_scale = Scale(count_width)
  out.number(legs.size, edit count_scale)
  if legs.is_empty() { return }

  var coder = LegCoder { timeline, tolerance }
  timeline.write_start(edit out)
  out.flag(legs[0] is :on_road(_))
  spec start = out.written()
  for at, leg in legs {
    invariant every each in legs { has_all(coder.timeline, each) }
    invariant if at < legs.size { coder.timeline.now < legs[at].start().micros() }
    invariant if at == 0 {
      out.written() == start and coder == LegCoder { timeline, tolerance }
    }

    invariant if at == 1 and legs[0] is :off_road(first) {
      out.written() == start + LegCoder { timeline, tolerance }.track_code(first)
    }

    match leg {
      :on_road(drive) => coder.write_drive(edit out, map, drive)
      :off_road(track) => coder.write_track(edit out, track)
    }

    coder.position = leg.last().position
  }
}

pub fn read_legs(
  edit input: Reader,
  map: RoadMap,
  tolerance: Tolerance,
  most_segments: Size,
) -> List<Leg> fails Malformed | TooLong {
  claim if succeeds { are_sound(result, map) and are_one_after_another(result) }
  claim if succeeds { result.sum(leg => leg.segment_count()) <= most_segments }
  claim if succeeds {
    pays_for(old input.bits_left() - input.bits_left(), result.sum(leg => leg.item_count()))
  }

  claim every written: List<Leg>, timeline: Timeline {
    if are_off_road(written)
        and can_time_legs(written, timeline)
        and (old input).has_next(off_road_code(written, timeline, tolerance)) {
      succeeds
        and result == written
        and input.has_read(off_road_code(written, timeline, tolerance), old input)
    }
  }

  var count_scale = Scale(count_width), legs = List<Leg>()
  count = input.number(edit count_scale)
  if count == 0 { return legs }

  var coder = LegCoder { timeline: Timeline.read_start(edit input), tolerance }
  var is_on_road = input.flag(), room = most_segments
  spec first_coder = coder
  spec first_input = input
  spec starts_on_road = is_on_road
  for at in 0..count {
    invariant legs.size == at
    invariant are_one_after_another(legs)
      and every each in legs { each.end().micros() <= coder.timeline.now }
    invariant room >= 0 and legs.sum(leg => leg.segment_count()) + room == most_segments
    invariant if at == 0 {
      coder == first_coder and input.rest() == first_input.rest() and is_on_road == starts_on_road
    }

    invariant every written: Track {
      if at == 1 and not starts_on_road and first_coder.finds_track(written, first_input) {
        legs[0] == :off_road(written)
          and input.has_read(first_coder.track_code(written), first_input)
      }
    }

    invariant if legs.size > 0 { (legs[legs.size - 1] is :on_road(_)) != is_on_road }

    leg: Leg = if is_on_road {
      :on_road(coder.read_drive(edit input, map, room))
    } else {
      :off_road(coder.read_track(edit input))
    }

    coder.position = leg.last().position
    room -= leg.segment_count()
    legs.push(leg)
    is_on_road = not is_on_road
  }

  legs
}

fn timeline_of(legs: [Leg]) -> Timeline {
  claim every leg in legs { has_all(result, leg) }
  claim if legs.size > 0 { result.now < legs[0].start().micros() }

  var times = List<Moment>()
  for at, leg in legs {
    invariant if at == 0 { times.size == 0 } else { times.size > 0 and times[0] == legs[0].start() }
    invariant every each in legs[..at] { lists_all(times, each) }

    times.append(times_of(leg))
  }

  Timeline.over(times)
}

fn times_of(leg: Leg) -> List<Moment> {
  claim result.size > 0 and result[0] == leg.start() and lists_all(result, leg)

  match leg {
    :on_road(drive) => drive.schedule.knots.map(knot => knot.time)
    :off_road(track) => track.waypoints.map(waypoint => waypoint.time)
  }
}

// A `rounded` move ends on a multiple of the step, and is counted in steps. An `exact` one is in
// centimeters.
type Move = standing | exact | rounded

// What the writer and the reader both know from the legs so far.
type LegCoder {
  timeline: Timeline,
  tolerance: Tolerance,
  position: Point = Point { x: 0, y: 0 },
  turns: TurnCoder = TurnCoder(),
  knot_counts: Scale = Scale(4),
  waypoint_counts: Scale = Scale(2),
  moves: Scale = Scale(4),
  waits: Scale = Scale(7),
  distances: Scale = Scale(4),
  coordinates: Scale = Scale(4),
  centimeters: Scale = Scale(12),
}

// Nearly every move is rounded, so one number holds its ticks plus one. The other two kinds are 0
// and 1, followed by their ticks less one.
fn LegCoder.write_move(edit self, edit out: Writer, move: Move, time: Moment) -> Int {
  proved require @can_move_to(time)
  claim result > 0
  claim out.written() == old out.written() + (old self).move_code(move, time)
  claim self == (old self).after_move(move, time)

  ticks = @timeline.move_to(time)
  if move is :rounded {
    out.number(ticks + 1, edit @moves)
  } else {
    out.number(Int(move is :exact), edit @moves)
    out.number(ticks - 1, edit @waits)
  }

  ticks
}

fn LegCoder.read_move(edit self, edit input: Reader) -> (Move, Int, Moment) fails Malformed {
  claim every written: Move, time: Moment {
    if (old self).can_move_to(time) and (old input).has_next((old self).move_code(written, time)) {
      succeeds
        and result.0 == written
        and result.2 == time
        and self == (old self).after_move(written, time)
        and input.has_read((old self).move_code(written, time), old input)
    }
  }

  (move, ticks) = match input.number(edit @moves) {
    0 => (Move.standing, input.number(edit @waits) + 1)
    1 => (Move.exact, input.number(edit @waits) + 1)
    code => (Move.rounded, code - 1)
  }

  (move, ticks, @timeline.move_by(ticks))
}

// The speed of a drive's last rounded move. The next is written as its difference from that.
type Pace { steps: Int = 0, ticks: Int = 1 } where steps >= 0, ticks > 0

fn Pace.predict(self, ticks: Int, most_steps: Int) -> Int {
  Int(min(i128(@steps) * i128(ticks) / i128(@ticks), i128(most_steps)))
}

fn LegCoder.write_drive(edit self, edit out: Writer, map: RoadMap, drive: Drive) {
  proved require drive.route.is_on(map),
    has_all(@timeline, :on_road(drive)),
    @can_move_to(drive.schedule.first().time)
  claim @timeline == (old @timeline).at(drive.schedule.last().time)

  @turns.write(edit out, map, drive.route)
  out.number(drive.schedule.knots.size - 1, edit @knot_counts)

  step = distance_step(@tolerance)
  var distance = 0, pace = Pace {}
  for at, knot in drive.schedule.knots {
    invariant distance == if at == 0 { 0 } else { drive.schedule.knots[at - 1].distance }
    invariant @timeline
      == if at == 0 { old @timeline } else { (old @timeline).at(drive.schedule.knots[at - 1].time) }

    move: Move = if knot.distance == distance {
      :standing
    } else if knot.distance % step == 0 {
      :rounded
    } else {
      :exact
    }

    ticks = @write_move(edit out, move, knot.time)
    match move {
      :standing => {}
      :exact => out.number(knot.distance - distance, edit @centimeters)
      :rounded => {
        steps = knot.distance / step - distance / step
        out.signed(steps - pace.predict(ticks, drive.route.length() / step), edit @distances)
        pace = Pace { steps, ticks }
      }
    }

    distance = knot.distance
  }
}

fn LegCoder.read_drive(edit self, edit input: Reader, map: RoadMap, room: Size) -> Drive
    fails Malformed | TooLong {
  proved require @turns.is_for(map)
  claim if succeeds {
    result.route.is_on(map) and result.route.steps.size <= room and @turns.is_for(map)
  }

  claim if succeeds {
    pays_for(
      old input.bits_left() - input.bits_left(),
      result.route.steps.size + result.schedule.knots.size,
    )
  }

  claim if succeeds {
    old @timeline.now < result.schedule.first().time.micros()
      and result.schedule.last().time.micros() == @timeline.now
  }

  route = @turns.read(edit input, map, room)
  later_knots = input.number(edit @knot_counts)

  var pace = Pace {}
  var schedule = Schedule(@read_knot(edit input, 0, route.length(), edit pace))
  for _ in 0..later_knots {
    invariant schedule.last().time.micros() == @timeline.now

    // A Drive needs every knot to be on its route.
    invariant 0 <= schedule.first().distance and schedule.last().distance <= route.length()
    invariant pays_for(
      old input.bits_left() - input.bits_left(),
      route.steps.size + schedule.knots.size,
    )

    schedule.add(@read_knot(edit input, schedule.last().distance, route.length(), edit pace))
  }

  Drive { route, schedule }
}

// Reads a knot whose distance is between the last knot's and the route's length.
fn LegCoder.read_knot(
  edit self,
  edit input: Reader,
  last: Int,
  length: Int,
  edit pace: Pace,
) -> Knot fails Malformed {
  require 0 <= last <= length <= longest_route
  claim if succeeds { last <= result.distance <= length }
  claim if succeeds {
    old @timeline.now < result.time.micros() and result.time.micros() == @timeline.now
  }

  step = distance_step(@tolerance)
  (move, ticks, time) = @read_move(edit input)
  distance = match move {
    :standing => last
    :exact => last + input.number(edit @centimeters)
    :rounded => {
      steps = pace.predict(ticks, length / step) + input.signed(edit @distances)
      if steps < 0 { fail Malformed {} }
      pace = Pace { steps, ticks }
      (last / step + steps).checked_mul(step) else fail Malformed {}
    }
  }

  if not last <= distance <= length { fail Malformed {} }
  Knot { time, distance }
}

fn LegCoder.write_track(edit self, edit out: Writer, track: Track) {
  proved require can_time(track.waypoints, @timeline)
  claim @timeline == (old @timeline).at(track.last().time)
  claim out.written() == old out.written() + (old self).track_code(track)

  out.number(track.waypoints.size - 1, edit @waypoint_counts)
  spec all = out.written() + @code_of_all(track.waypoints)
  for at, waypoint in track.waypoints {
    invariant out.written() + @code_of_all(track.waypoints[at..]) == all
    invariant @timeline
      == if at == 0 { old @timeline } else { (old @timeline).at(track.waypoints[at - 1].time) }

    @write_waypoint(edit out, waypoint)
  }
}

fn LegCoder.read_track(edit self, edit input: Reader) -> Track fails Malformed {
  claim if succeeds { are_between(result.waypoints, old @timeline, @timeline) }
  claim if succeeds {
    result.waypoints.size <= old input.bits_left() - input.bits_left()
  }

  claim every written: Track {
    if (old self).finds_track(written, old input) {
      succeeds and result == written and input.has_read((old self).track_code(written), old input)
    }
  }

  count = input.number(edit @waypoint_counts) + 1
  Track { waypoints: @read_waypoints(edit input, count) }
}

fn LegCoder.read_waypoints(edit self, edit input: Reader, count: Int) -> List<Waypoint>
    fails Malformed {
  require count > 0
  claim if succeeds { are_between(result, old @timeline, @timeline) }
  claim if succeeds {
    result.size == count and count <= old input.bits_left() - input.bits_left()
  }

  claim every written: List<Waypoint> {
    if written.size == count and (old self).finds(written, old input) {
      succeeds and result == written and input.has_read((old self).code_of_all(written), old input)
    }
  }

  var waypoints = List<Waypoint>()
  for at in 0..count {
    invariant if at == 0 {
      waypoints.size == 0 and @timeline == old @timeline
    } else {
      are_between(waypoints, old @timeline, @timeline)
    }

    invariant every written: List<Waypoint> {
      if written.size == count and (old self).finds(written, old input) {
        waypoints == written[..at]
          and @finds(written[at..], input)
          and input.rest_after(@code_of_all(written[at..]))
            == (old input).rest_after((old self).code_of_all(written))
      }
    }

    waypoints.push(@read_waypoint(edit input))
  }

  waypoints
}

fn LegCoder.move_for(self, to: Point) -> Move {
  step = grid_step(@tolerance)
  is_rounded = Int(to.x) % step == 0 and Int(to.y) % step == 0
  if to == @position { :standing } else if is_rounded { :rounded } else { :exact }
}

fn LegCoder.write_waypoint(edit self, edit out: Writer, waypoint: Waypoint) {
  proved require @can_move_to(waypoint.time)
  claim out.written() == old out.written() + (old self).code_of(waypoint)
  claim self == (old self).after(waypoint)

  (from, to) = (@position, waypoint.position)
  move = @move_for(to)
  _ = @write_move(edit out, move, waypoint.time)
  @write_coordinate(edit out, move, from.x, to.x)
  @write_coordinate(edit out, move, from.y, to.y)
  @position = to
}

fn LegCoder.read_waypoint(edit self, edit input: Reader) -> Waypoint fails Malformed {
  claim if succeeds {
    old @timeline.now < result.time.micros() and result.time.micros() == @timeline.now
  }

  claim if succeeds { input.bits_left() < old input.bits_left() }
  claim every written: Waypoint {
    if (old self).can_move_to(written.time) and (old input).has_next((old self).code_of(written)) {
      succeeds
        and result == written
        and self == (old self).after(written)
        and input.has_read((old self).code_of(written), old input)
    }
  }

  (move, _, time) = @read_move(edit input)
  x = @read_coordinate(edit input, move, @position.x)
  y = @read_coordinate(edit input, move, @position.y)
  @position = Point.of(x, y) else fail Malformed {}
  Waypoint { time, position: @position }
}

fn LegCoder.write_coordinate(
  edit self,
  edit out: Writer,
  move: Move,
  from: Coordinate,
  to: Coordinate,
) {
  claim out.written() == old out.written() + (old self).coordinate_code(move, from, to)
  claim self == (old self).after_coordinate(move, from, to)

  match move {
    :standing => {}
    :exact => out.signed(Int(to) - from, edit @centimeters)
    :rounded => out.signed(@steps_between(from, to), edit @coordinates)
  }
}

fn LegCoder.steps_between(self, from: Coordinate, to: Coordinate) -> Signed {
  step = grid_step(@tolerance)
  Int(to) / step - Int(from) / step
}

fn LegCoder.read_coordinate(edit self, edit input: Reader, move: Move, from: Coordinate) -> Int
    fails Malformed {
  claim every to: Coordinate {
    if (old self).can_reach(move, from, to)
        and (old input).has_next((old self).coordinate_code(move, from, to)) {
      succeeds
        and result == to
        and self == (old self).after_coordinate(move, from, to)
        and input.has_read((old self).coordinate_code(move, from, to), old input)
    }
  }

  step = grid_step(@tolerance)
  match move {
    :standing => from
    :exact => from + input.signed(edit @centimeters)
    :rounded => (Int(from) / step + input.signed(edit @coordinates)).checked_mul(step)
      else fail Malformed {}
  }
}
