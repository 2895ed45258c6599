// The bits of a trip that's all off-road, for the claims that it reads back as it was written. Each
// `…_code` gives a value's bits, and each `after…` gives the coder once it has passed them.

part of legs

pub spec fn are_off_road(legs: [Leg]) -> Bool {
  legs.size == 0
    or (legs.size == 1 and legs[0] is :off_road(track) and are_in_order(track.waypoints))
}

pub spec fn can_time_legs(legs: [Leg], timeline: Timeline) -> Bool {
  if legs.size > 0 and legs[0] is :off_road(track) {
    can_time(track.waypoints, timeline)
  } else {
    true
  }
}

spec fn can_time(waypoints: [Waypoint], timeline: Timeline) -> Bool {
  are_in_order(waypoints) and every waypoint in waypoints {
    timeline.has(waypoint.time) and timeline.now < waypoint.time.micros()
  }
}

pub spec fn off_road_code(legs: [Leg], timeline: Timeline, tolerance: Tolerance) -> [Int] {
  opaque

  if legs.size > 0 and legs[0] is :off_road(track) {
    number_code(1, Scale(count_width))
      + timeline.start_code()
      + [0]
      + LegCoder { timeline, tolerance }.track_code(track)
  } else {
    number_code(0, Scale(count_width))
  }
}

spec fn LegCoder.track_code(self, track: Track) -> [Int] {
  opaque

  later = track.waypoints.size - 1
  counted = LegCoder { ..self, waypoint_counts: @waypoint_counts.after(later) }
  number_code(later, @waypoint_counts) + counted.code_of_all(track.waypoints)
}

spec fn LegCoder.finds_track(self, track: Track, input: Reader) -> Bool {
  can_time(track.waypoints, @timeline) and input.has_next(@track_code(track))
}

spec fn LegCoder.code_of_all(self, waypoints: [Waypoint]) -> [Int] {
  if waypoints.size == 0 { return [] }
  @code_of(waypoints[0]) + @after(waypoints[0]).code_of_all(waypoints[1..])
}

spec fn LegCoder.finds(self, waypoints: [Waypoint], input: Reader) -> Bool {
  can_time(waypoints, @timeline) and input.has_next(@code_of_all(waypoints))
}

spec fn LegCoder.code_of(self, waypoint: Waypoint) -> [Int] {
  opaque

  move = @move_for(waypoint.position)
  moved = @after_move(move, waypoint.time)
  after_x = moved.after_coordinate(move, @position.x, waypoint.position.x)
  @move_code(move, waypoint.time)
    + moved.coordinate_code(move, @position.x, waypoint.position.x)
    + after_x.coordinate_code(move, @position.y, waypoint.position.y)
}

spec fn LegCoder.after(self, waypoint: Waypoint) -> LegCoder {
  opaque

  claim result.timeline == @timeline.at(waypoint.time)

  move = @move_for(waypoint.position)
  moved = @after_move(move, waypoint.time)
  after_x = moved.after_coordinate(move, @position.x, waypoint.position.x)
  after_y = after_x.after_coordinate(move, @position.y, waypoint.position.y)
  LegCoder { ..after_y, position: waypoint.position }
}

spec fn LegCoder.can_move_to(self, time: Moment) -> Bool {
  @timeline.has(time) and @timeline.now < time.micros()
}

spec fn LegCoder.move_code(self, move: Move, time: Moment) -> [Int] {
  opaque

  ticks = max(@timeline.ticks_to(time), 1)
  if move is :rounded { return number_code(ticks + 1, @moves) }
  number_code(Int(move is :exact), @moves) + number_code(ticks - 1, @waits)
}

spec fn LegCoder.after_move(self, move: Move, time: Moment) -> LegCoder {
  ticks = max(@timeline.ticks_to(time), 1)
  LegCoder {
    ..self,
    timeline: @timeline.at(time),
    moves: @moves.after(if move is :rounded { ticks + 1 } else { Int(move is :exact) }),
    waits: if move is :rounded { @waits } else { @waits.after(ticks - 1) },
  }
}

spec fn LegCoder.can_reach(self, move: Move, from: Coordinate, to: Coordinate) -> Bool {
  match move {
    :standing => to == from
    :exact => true
    :rounded => Int(to) % grid_step(@tolerance) == 0
  }
}

spec fn LegCoder.coordinate_code(self, move: Move, from: Coordinate, to: Coordinate) -> [Int] {
  opaque

  match move {
    :standing => []
    :exact => number_code(zigzag(to - from), @centimeters)
    :rounded => number_code(zigzag(@steps_between(from, to)), @coordinates)
  }
}

spec fn LegCoder.after_coordinate(self, move: Move, from: Coordinate, to: Coordinate) -> LegCoder {
  steps = zigzag(@steps_between(from, to))
  LegCoder {
    ..self,
    centimeters: if move is :exact { @centimeters.after(zigzag(to - from)) } else { @centimeters },
    coordinates: if move is :rounded { @coordinates.after(steps) } else { @coordinates },
  }
}

spec fn has_all(timeline: Timeline, leg: Leg) -> Bool {
  match leg {
    :on_road(drive) => every knot in drive.schedule.knots { timeline.has(knot.time) }
    :off_road(track) => every waypoint in track.waypoints { timeline.has(waypoint.time) }
  }
}

spec fn lists_all(times: [Moment], leg: Leg) -> Bool {
  match leg {
    :on_road(drive) => every knot in drive.schedule.knots { times.has(knot.time) }
    :off_road(track) => every waypoint in track.waypoints { times.has(waypoint.time) }
  }
}

// Whether the waypoints start after one timeline's moment, and end at the other's.
spec fn are_between(waypoints: [Waypoint], from: Timeline, to: Timeline) -> Bool {
  waypoints.size > 0
    and from.now < waypoints[0].time.micros() <= to.now
    and waypoints[waypoints.size - 1].time.micros() == to.now
}
