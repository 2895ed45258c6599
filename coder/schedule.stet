// Distance against time, thinned to a few knots with steady speeds between them.

import ./geometry { Span, Tolerance, between }

// From `arrived` to `departed`, the distance has to be one of `allowed`, and the same throughout.
pub data Gate { arrived: Moment, departed: Moment, allowed: Span }

pub data Knot { time: Moment, distance: Int }

pub type Schedule { pub readonly knots: List<Knot> } where knots.size > 0
  claim every at, knot in @knots {
    every earlier in 0..at {
      @knots[earlier].time < knot.time and @knots[earlier].distance <= knot.distance
    }
  }

pub fn Schedule.new(first: Knot) -> Schedule { Schedule { knots: [first] } }

pub fn Schedule.first(self) -> Knot { @knots[0] }

pub fn Schedule.last(self) -> Knot { @knots[@knots.size - 1] }

pub fn Schedule.add(edit self, knot: Knot) {
  require knot.time > @last().time, knot.distance >= @last().distance

  @knots.push(knot)
}

pub fn Schedule.distance_at(self, time: Moment) -> Int {
  require @first().time <= time <= @last().time
  claim @first().distance <= result <= @last().distance

  next = @knots.partition_point(knot => knot.time < time)
  if @knots[next].time == time { return @knots[next].distance }
  (start, end) = (@knots[next - 1], @knots[next])
  between(
    start.distance,
    end.distance,
    (time - start.time).micros(),
    (end.time - start.time).micros(),
  )
}

// Distances that are multiples of this take fewer bits.
pub fn distance_step(tolerance: Tolerance) -> Int { max(tolerance / 2, 1) }

// Returns a schedule that passes through every gate, with its knots at multiples of `step` where
// they can be. There has to be a way through the gates that never goes backward.
pub fn Schedule.fit(take gates: List<Gate>, step: Int) -> Schedule {
  require gates.size > 0, step > 0

  // After this, any distance that a gate allows leaves a way forward through the rest.
  for index in reverse 1..gates.size {
    gates[index - 1].allowed.high = min(gates[index - 1].allowed.high, gates[index].allowed.high)
  }

  allowed = gates[0].allowed
  distance = middle_multiple(allowed, step) else allowed.low
  var schedule = Schedule(Knot { time: gates[0].arrived, distance })
  var at = 0, cones = List<Cone>()
  loop {
    if gates[at].departed > gates[at].arrived {
      schedule.add(Knot { ..schedule.last(), time: gates[at].departed })
    }

    if at == gates.size - 1 { return schedule }
    (passed, knot) = next_knot(schedule.last(), gates[at + 1..], step, edit cones)
    schedule.add(knot)
    at += passed
  }
}

// How many of the last gates within reach are tried as the place for a knot.
const gates_tried = 6

// Returns a knot that one steady speed can reach, and how many gates that passes. The furthest such
// knot is usually in a tight corner, so this takes the one from which the next gets furthest.
fn next_knot(start: Knot, gates: [Gate], step: Int, edit cones: List<Cone>) -> (Int, Knot) {
  cones.clear()
  sweep(start, gates, cone => cones.push(cone))

  var best: (Int, Knot)? = none, best_progress = 0
  for index in reverse max(cones.size - gates_tried, 0)..cones.size {
    gate = gates[index]
    span = cones[index].reach(start, gate.arrived) else continue
    for distance in span.low.round_up(step)..=span.high by step {
      var progress = index + 1
      sweep(Knot { time: gate.departed, distance }, gates[index + 1..], _ => { progress += 1 })
      if progress > best_progress {
        (best, best_progress) = ((index + 1, Knot { time: gate.arrived, distance }), progress)
      }
    }
  }

  if best is some(found) { return found }

  // No multiple is within reach, so the knot has to be written exactly.
  for index in reverse 0..cones.size {
    time = gates[index].arrived
    if cones[index].reach(start, time) is some(span) {
      return (index + 1, Knot { time, distance: span.low })
    }
  }

  panic("there's a way forward through the next gate")
}

// A fraction, so that comparing two is exact.
data Speed { distance: Int, micros: Int }

fn Speed.is_below(self, other: Speed) -> Bool {
  i128(@distance) * i128(other.micros) < i128(other.distance) * i128(@micros)
}

// The steady speeds that lead from a knot through some gates.
data Cone { slowest: Speed, fastest: Speed }

// Returns the whole distances that those speeds have reached at the last gate's time.
fn Cone.reach(self, start: Knot, time: Moment) -> Span? {
  micros = (time - start.time).micros()
  low = @slowest.distance.mul_div(micros, @slowest.micros, :ceiling) else panic("it's in the gate")
  high = @fastest.distance.mul_div(micros, @fastest.micros, :floor) else panic("it's in the gate")
  if low <= high {
    Span { low: start.distance + low, high: start.distance + high }
  } else {
    none
  }
}

// Visits the cone after each gate in turn, until no speed is left or it has come to a halt.
inline fn sweep(start: Knot, gates: [Gate], visit: fn(Cone)) {
  var slowest = Speed { distance: 0, micros: 1 }, fastest = Speed { distance: 1, micros: 0 }
  for gate in gates {
    micros = (gate.arrived - start.time).micros()
    to_low = Speed { distance: gate.allowed.low - start.distance, micros }
    to_high = Speed { distance: gate.allowed.high - start.distance, micros }
    if slowest.is_below(to_low) { slowest = to_low }
    if to_high.is_below(fastest) { fastest = to_high }
    if fastest.is_below(slowest) { return }
    visit(Cone { slowest, fastest })
    if gate.departed > gate.arrived { return }
  }
}

// Returns the multiple of `step` that's nearest the middle of the span, if the span has any.
fn middle_multiple(span: Span, step: Int) -> Int? {
  nearest = ((span.low + span.high + step) / 2).round_down(step)
  if span.low <= nearest <= span.high { nearest } else { none }
}
