// Why extending a route moves none of the points that were driven, on either side of the joint.

part of route

pub spec fn Route.extends(self, before: Route, onward: Route) -> Bool {
  joint = before.steps.size - 1
  @steps.size == joint + onward.steps.size
    and @length() == before.last().origin + onward.length()
    and (every at in 0..joint { @steps[at] == before.steps[at] })
    and @steps[joint] == Step { ..before.last(), exit: onward.steps[0].exit }
    and every at in 1..onward.steps.size {
      step = @steps[joint + at]
      step.origin == before.last().origin + onward.steps[at].origin
        and step == Step { ..onward.steps[at], origin: step.origin }
    }
}

proof fn steps_are_in_order(route: Route, earlier: Int, later: Int) {
  require 0 <= earlier < later < route.steps.size
  decreases later
  claim route.steps[earlier].origin + route.steps[earlier].exit
    <= route.steps[later].origin + route.steps[later].entry

  if earlier < later - 1 { steps_are_in_order(route, earlier, later - 1) }
}

spec fn Route.is_step_for(self, at: Int, distance: Int) -> Bool {
  0 <= at < @steps.size
    and 0 <= distance <= @steps[at].origin + @steps[at].exit
    and (at == 0 or @steps[at - 1].origin + @steps[at - 1].exit < distance)
}

proof fn is_on_its_step(route: Route, at: Int, distance: Int) {
  require route.is_step_for(at, distance)
  claim distance <= route.length()
  claim route.point_at(distance) == route.steps[at].line.point_at(distance - route.steps[at].origin)

  found = route.step_for(distance)
  if found < at - 1 { steps_are_in_order(route, found, at - 1) }
  if found > at + 1 { steps_are_in_order(route, at, found - 1) }
}

pub proof fn keeps_earlier_point(whole: Route, before: Route, onward: Route, distance: Int) {
  require whole.extends(before, onward)
  require 0 <= distance <= before.last().origin + onward.steps[0].exit, distance <= before.length()
  claim distance <= whole.length() and whole.point_at(distance) == before.point_at(distance)

  at = before.step_for(distance)
  is_on_its_step(whole, at, distance)
}

pub proof fn keeps_onward_point(whole: Route, before: Route, onward: Route, distance: Int) {
  require whole.extends(before, onward), before.last().line == onward.steps[0].line
  require before.last().entry < distance <= onward.length()
  claim whole.point_at(before.last().origin + distance) == onward.point_at(distance)

  at = onward.step_for(distance)
  is_on_its_step(whole, before.steps.size - 1 + at, before.last().origin + distance)
}
