// Distance against time, thinned to a few knots with steady speeds between them.

import ./geometry { Span, Tolerance, between, max_coordinate }
import ./route { longest_route }

// From `arrived` to `departed`, the distance has to be one of `allowed`, and the same throughout.
pub data Gate { arrived: Moment, departed: Moment, allowed: Span }
  where arrived <= departed, 0 <= allowed.low <= allowed.high <= longest_route

pub spec fn are_one_after_another(gates: [Gate]) -> Bool {
  every at, gate in gates {
    every earlier in 0..at { gates[earlier].departed < gate.arrived }
  }
}

// There's no way forward through the gates, or no route to put them on.
pub data NoFit {}

pub data Knot { time: Moment, distance: Int }

pub type Schedule { pub readonly knots: List<Knot> } where knots.size > 0
  claim every at, knot in @knots {
    every earlier in 0..at {
      @knots[earlier].time < knot.time and @knots[earlier].distance <= knot.distance
    }
  }

pub fn Schedule.new(first: Knot) -> Schedule { Schedule { knots: [first] } }

pub fn Schedule.first(self) -> Knot { @knots[0] }

pub fn Schedule.last(self) -> Knot { @knots[@knots.size - 1] }

pub fn Schedule.add(edit self, knot: Knot) {
  require knot.time > @last().time, knot.distance >= @last().distance

  @knots.push(knot)
}

pub fn Schedule.distance_at(self, time: Moment) -> Int {
  require @first().time <= time <= @last().time
  claim @first().distance <= result <= @last().distance
  claim terminates

  next = @knots.partition_point(knot => knot.time < time)
  if @knots[next].time == time { return @knots[next].distance }
  (start, end) = (@knots[next - 1], @knots[next])
  between(
    start.distance,
    end.distance,
    (time - start.time).micros(),
    (end.time - start.time).micros(),
  )
}

pub proof fn distance_never_falls(schedule: Schedule, earlier: Moment, later: Moment) {
  require schedule.first().time <= earlier <= later <= schedule.last().time
  require schedule.first().distance >= 0
  claim schedule.distance_at(earlier) <= schedule.distance_at(later)
}

// Whether its knots from `skipped` on begin with those of `other`, but this much further along.
pub spec fn Schedule.has_all(self, other: Schedule, skipped: Int, shift: Int) -> Bool {
  0 <= skipped and skipped + other.knots.size <= @knots.size and every at, knot in other.knots {
    @knots[skipped + at].time == knot.time
      and @knots[skipped + at].distance == knot.distance + shift
  }
}

pub proof fn keeps_distance(
  whole: Schedule,
  other: Schedule,
  skipped: Int,
  shift: Int,
  time: Moment,
) {
  require whole.has_all(other, skipped, shift), other.first().time <= time <= other.last().time
  require whole.first().distance >= 0, other.first().distance >= 0
  claim whole.first().time <= time <= whole.last().time
  claim whole.distance_at(time) == other.distance_at(time) + shift
}

pub type Stride = Int where 1 <= it <= max_coordinate

// Distances that are multiples of this take fewer bits.
pub fn distance_step(tolerance: Tolerance) -> Stride { max(tolerance / 2, 1) }

// Returns a schedule that passes through every gate, with its knots at multiples of `step` where
// they can be.
pub fn Schedule.fit(take gates: List<Gate>, step: Stride) -> Schedule fails NoFit {
  require gates.size > 0
  proved require are_one_after_another(gates)
  claim if succeeds {
    result.first().time == (old gates)[0].arrived
      and result.last().time == (old gates)[old gates.size - 1].departed
  }

  // After this, any distance that a gate allows leaves a way forward through the rest.
  for index in reverse 1..gates.size {
    high = min(gates[index - 1].allowed.high, gates[index].allowed.high)
    if high < gates[index - 1].allowed.low { fail NoFit {} }
    gates[index - 1].allowed.high = high
  }

  allowed = gates[0].allowed
  distance = middle_multiple(allowed, step) else allowed.low
  var schedule = Schedule(Knot { time: gates[0].arrived, distance })
  var at = 0, cones = List<Cone>()
  loop {
    invariant 0 <= at < gates.size and schedule.last().time == gates[at].arrived
    invariant 0 <= schedule.last().distance <= longest_route
    decreases gates.size - at

    if gates[at].departed > gates[at].arrived {
      schedule.add(Knot { ..schedule.last(), time: gates[at].departed })
    }

    if at == gates.size - 1 { return schedule }
    (passed, knot) = next_knot(schedule.last(), gates[at + 1..], step, edit cones)
    schedule.add(knot)
    at += passed
  }
}

// How many of the last gates within reach are tried as the place for a knot.
const gates_tried = 6

// Returns a knot that one steady speed can reach, and how many gates that passes. The furthest such
// knot is usually in a tight corner, so this takes the one from which the next gets furthest.
fn next_knot(start: Knot, gates: [Gate], step: Stride, edit cones: List<Cone>) -> (Int, Knot)
    fails NoFit {
  require 0 <= start.distance <= longest_route
  claim if succeeds { is_onward(result, start, gates) }

  cones.clear()
  sweep(start, gates, cone => cones.push(cone))

  var best: (Int, Knot)? = none, best_progress = 0
  for index in reverse max(cones.size - gates_tried, 0)..cones.size {
    invariant if best is some(choice) { is_onward(choice, start, gates) }

    gate = gates[index]
    span = cones[index].reach(start, gate) else continue
    for distance in span.low.round_up(step)..=span.high by step {
      var progress = index + 1
      sweep(Knot { time: gate.departed, distance }, gates[index + 1..], _ => { progress += 1 })
      if progress > best_progress {
        (best, best_progress) = ((index + 1, Knot { time: gate.arrived, distance }), progress)
      }
    }
  }

  if best is some(found) { return found }

  // No multiple is within reach, so the knot has to be written exactly.
  for index in reverse 0..cones.size {
    time = gates[index].arrived
    if cones[index].reach(start, gates[index]) is some(span) {
      return (index + 1, Knot { time, distance: span.low })
    }
  }

  fail NoFit {}
}

spec fn is_onward(choice: (Int, Knot), start: Knot, gates: [Gate]) -> Bool {
  (passed, knot) = choice
  gate = gates.get(passed - 1) else return false
  knot.time == gate.arrived and start.distance <= knot.distance <= gate.allowed.high
}

// A fraction, so that comparing two is exact.
data Speed { distance: Int, micros: Int }

fn Speed.is_below(self, other: Speed) -> Bool {
  i128(@distance) * i128(other.micros) < i128(other.distance) * i128(@micros)
}

// The steady speeds that lead from a knot through some gates.
data Cone { slowest: Speed, fastest: Speed }

// Returns the whole distances in the last gate that those speeds reach.
fn Cone.reach(self, start: Knot, gate: Gate) -> Span? {
  require 0 <= start.distance <= longest_route
  claim if result is some(span) { start.distance <= span.low <= span.high <= gate.allowed.high }

  micros = (gate.arrived - start.time).micros()
  low = try @slowest.distance.mul_div(micros, @slowest.micros, :ceiling)
  high = try @fastest.distance.mul_div(micros, @fastest.micros, :floor)
  if not 0 <= low <= high <= gate.allowed.high - start.distance { return none }
  Span { low: start.distance + low, high: start.distance + high }
}

// Visits the cone after each gate in turn, until no speed is left or it has come to a halt.
inline fn sweep(start: Knot, gates: [Gate], visit: fn(Cone)) {
  var slowest = Speed { distance: 0, micros: 1 }, fastest = Speed { distance: 1, micros: 0 }
  for gate in gates {
    micros = (gate.arrived - start.time).micros()
    to_low = Speed { distance: gate.allowed.low - start.distance, micros }
    to_high = Speed { distance: gate.allowed.high - start.distance, micros }
    if slowest.is_below(to_low) { slowest = to_low }
    if to_high.is_below(fastest) { fastest = to_high }
    if fastest.is_below(slowest) { return }
    visit(Cone { slowest, fastest })
    if gate.departed > gate.arrived { return }
  }
}

// Returns the multiple of `step` that's nearest the middle of the span, if the span has any.
fn middle_multiple(span: Span, step: Stride) -> Int? {
  require 0 <= span.low <= span.high <= longest_route

  nearest = ((span.low + span.high + step) / 2).round_down(step)
  if span.low <= nearest <= span.high { nearest } else { none }
}
