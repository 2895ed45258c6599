// Why joining parts moves none of their positions.

part of trip

// Whether it has the same position as `other`, for as long as that lasts.
pub spec fn Drive.keeps(self, other: Drive) -> Bool {
  every time: Moment {
    if other.schedule.first().time <= time <= other.schedule.last().time {
      @agrees_with(other, time)
    }
  }
}

spec fn Drive.agrees_with(self, other: Drive, time: Moment) -> Bool {
  @schedule.first().time <= time <= @schedule.last().time
    and other.schedule.first().time <= time <= other.schedule.last().time
    and @route.point_at(@schedule.distance_at(time))
      == other.route.point_at(other.schedule.distance_at(time))
}

proof fn keeps_earlier_drive(
  whole: Drive,
  earlier: Drive,
  link: Route,
  linked: Route,
  onward: Route,
) {
  require linked.extends(earlier.route, link), whole.route.extends(linked, onward)
  require whole.schedule.has_all(earlier.schedule, 0, 0)
  require earlier.schedule.last().distance <= earlier.route.last().origin + link.steps[0].exit
  require earlier.schedule.last().distance <= linked.last().origin + onward.steps[0].exit
  claim whole.keeps(earlier)

  prove every time: Moment {
    if earlier.schedule.first().time <= time <= earlier.schedule.last().time {
      whole.agrees_with(earlier, time)
    }
  } by {
    if earlier.schedule.first().time <= time <= earlier.schedule.last().time {
      keeps_distance(whole.schedule, earlier.schedule, 0, 0, time)
      keeps_earlier_point(linked, earlier.route, link, earlier.schedule.distance_at(time))
    }
  }
}

proof fn keeps_next_drive(whole: Drive, linked: Route, next: Drive, skipped: Int) {
  spec joint = linked.last()
  spec start = next.schedule.first().distance

  require whole.route.extends(linked, next.route), joint.line == next.route.steps[0].line
  require whole.schedule.has_all(next.schedule, skipped, joint.origin), joint.entry <= start
  require whole.route.point_at(joint.origin + start) == next.route.point_at(start)

  claim whole.keeps(next)

  prove every time: Moment {
    if next.schedule.first().time <= time <= next.schedule.last().time {
      whole.agrees_with(next, time)
    }
  } by {
    if next.schedule.first().time <= time <= next.schedule.last().time {
      keeps_distance(whole.schedule, next.schedule, skipped, joint.origin, time)
      distance = next.schedule.distance_at(time)
      if distance > start {
        keeps_onward_point(whole.route, linked, next.route, distance)
      }
    }
  }
}

// Whether each leg starts after all those before it have ended.
pub spec fn are_one_after_another(legs: [Leg]) -> Bool {
  every at, leg in legs {
    leg.start() <= leg.end() and every earlier in 0..at { legs[earlier].end() < leg.start() }
  }
}

// Unlike `Trip.position_at`, this plainly stays true when a leg is added.
spec fn is_at(legs: [Leg], gaps: [Size], at: Int, time: Moment, point: Point) -> Bool {
  0 <= at < legs.size
    and if legs[at].start() <= time {
      time <= legs[at].end() and legs[at].position_at(time) == point
    } else {
      at > 0
        and not gaps.has(at)
        and legs[at - 1].end() < time
        and legs[at - 1].last().toward(legs[at].first(), time) == point
    }
}

// Whether the legs have every position that the others do.
pub spec fn covers(legs: [Leg], gaps: [Size], others: [Leg], other_gaps: [Size]) -> Bool {
  every at: Int, time: Moment, point: Point {
    if is_at(others, other_gaps, at, time, point) {
      any found: Int { is_at(legs, gaps, found, time, point) }
    }
  }
}

// Whether the legs from `skipped` on begin with the others, though the first of those may have
// gained a beginning, and the last an end.
spec fn has_all(legs: [Leg], skipped: Int, others: [Leg]) -> Bool {
  0 <= skipped and skipped + others.size <= legs.size and every at, other in others {
    leg = legs[skipped + at]
    leg == other
      or (leg is :on_road(drive)
        and other is :on_road(own)
        and drive.keeps(own)
        and (at == 0 or leg.start() == other.start())
        and (at == others.size - 1 or leg.end() == other.end()))
  }
}

// Whether the legs are the earlier ones and then the later, with the two that meet perhaps made
// one.
pub spec fn are_joined(legs: [Leg], earlier: [Leg], later: [Leg]) -> Bool {
  legs == earlier + later
    or (earlier.size > 0
      and later.size > 0
      and legs.size == earlier.size + later.size - 1
      and (every at in 0..earlier.size - 1 { legs[at] == earlier[at] })
      and (every at in 1..later.size { legs[earlier.size - 1 + at] == later[at] })
      and legs[earlier.size - 1] is :on_road(whole)
      and earlier[earlier.size - 1] is :on_road(first)
      and later[0] is :on_road(second)
      and whole.keeps(first)
      and whole.keeps(second)
      and whole.schedule.first().time == first.schedule.first().time
      and whole.schedule.last().time == second.schedule.last().time)
}

pub proof fn joining_keeps_positions(
  legs: [Leg],
  gaps: [Size],
  earlier: [Leg],
  earlier_gaps: [Size],
  later: [Leg],
) {
  require are_joined(legs, earlier, later), every gap in earlier_gaps { gap < earlier.size }
  require gaps == earlier_gaps
    or (gaps == earlier_gaps + [earlier.size] and legs == earlier + later)
  claim covers(legs, gaps, earlier, earlier_gaps) and covers(legs, gaps, later, [])

  keeps_positions(legs, gaps, 0, earlier, earlier_gaps)
  keeps_positions(legs, gaps, legs.size - later.size, later, [])
}

pub proof fn joining_keeps_order(legs: [Leg], earlier: [Leg], later: [Leg]) {
  require are_joined(legs, earlier, later),
    are_one_after_another(earlier),
    are_one_after_another(later),
    later.size > 0
  require every leg in earlier { leg.end() < later[0].start() }
  claim are_one_after_another(legs)
    and every leg in legs { leg.end() <= later[later.size - 1].end() }
}

proof fn keeps_positions(
  legs: [Leg],
  gaps: [Size],
  skipped: Int,
  others: [Leg],
  other_gaps: [Size],
) {
  require has_all(legs, skipped, others)
  require every at in 1..others.size { other_gaps.has(at) or not gaps.has(skipped + at) }
  claim covers(legs, gaps, others, other_gaps)

  prove every at: Int, time: Moment, point: Point {
    if is_at(others, other_gaps, at, time, point) { is_at(legs, gaps, skipped + at, time, point) }
  } by {
    if is_at(others, other_gaps, at, time, point) {
      keeps_position(legs, gaps, skipped, others, other_gaps, at, time, point)
    }
  }
}

proof fn keeps_position(
  legs: [Leg],
  gaps: [Size],
  skipped: Int,
  others: [Leg],
  other_gaps: [Size],
  at: Int,
  time: Moment,
  point: Point,
) {
  require has_all(legs, skipped, others), is_at(others, other_gaps, at, time, point)
  require at == 0 or other_gaps.has(at) or not gaps.has(skipped + at)
  claim is_at(legs, gaps, skipped + at, time, point)

  if legs[skipped + at] is :on_road(drive) and others[at] is :on_road(own) and drive != own {
    prove drive.agrees_with(own, own.schedule.first().time)
  }

  if time < others[at].start() {
    if legs[skipped + at - 1] is :on_road(drive)
        and others[at - 1] is :on_road(own)
        and drive != own {
      prove drive.agrees_with(own, own.schedule.last().time)
    }

    prove legs[skipped + at].first() == others[at].first()
    prove legs[skipped + at - 1].last() == others[at - 1].last()
  }
}

// Whether it has every position that `other` does.
pub spec fn Trip.keeps(self, other: Trip) -> Bool {
  every time: Moment {
    if other.position_at(time) is some(point) { @position_at(time) == point }
  }
}

pub proof fn has_no_holes(trip: Trip, time: Moment) {
  require trip.gaps.size == 0, trip.legs.size > 0
  require trip.legs[0].start() <= time <= trip.legs[trip.legs.size - 1].end()
  claim trip.position_at(time) is not none
}

pub proof fn keeps_trip(whole: Trip, own: Trip) {
  require are_one_after_another(whole.legs), covers(whole.legs, whole.gaps, own.legs, [])
  claim whole.keeps(own)

  prove every time: Moment {
    if own.position_at(time) is some(point) { whole.position_at(time) == point }
  } by {
    if own.position_at(time) is some(point) {
      prove is_at(own.legs, [], own.leg_for(time), time, point)
    }
  }
}
