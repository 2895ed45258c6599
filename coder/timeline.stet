// Writes times as counts of a tick, which is the longest duration that keeps them all exact. It's
// a second for a logger that keeps to whole seconds.

import ./codes { Malformed, Number, Reader, Scale, Writer }

// `now` is the last time that was written or read, in microseconds.
pub type Timeline { pub readonly tick: Int, pub readonly now: Int } where tick > 0

// Writes the tick and the first of the times, and returns a timeline that's one tick before it.
pub fn Timeline.write_start(edit out: Writer, times: [Moment]) -> Timeline {
  require times.size > 0

  var tick = 0
  for time in times { tick = tick.gcd((time - times[0]).micros()) }
  tick = max(tick, 1)

  var scales = start_scales()
  out.number(tick - 1, edit scales.tick)
  out.signed(times[0].micros(), edit scales.start)
  Timeline { tick, now: times[0].micros() - tick }
}

pub fn Timeline.read_start(edit input: Reader) -> Timeline fails Malformed {
  var scales = start_scales()
  tick = 1 + input.number(edit scales.tick)
  Timeline { tick, now: input.signed(edit scales.start) - tick }
}

data StartScales { tick: Scale, start: Scale }

// These fit a tick of a second and a date in this century.
fn start_scales() -> StartScales { StartScales { tick: Scale(21), start: Scale(53) } }

// Moves to one of the times that it was started with, and returns how many ticks that took.
pub fn Timeline.move_to(edit self, time: Moment) -> Int {
  ticks = (time.micros() - @now) / @tick
  @now = time.micros()
  ticks
}

pub fn Timeline.move_by(edit self, ticks: Int) -> Moment fails Malformed {
  claim if succeeds { result.micros() == @now and @now == old @now + ticks * @tick }

  micros = ticks.checked_mul(@tick) else fail Malformed {}
  @now = @now.checked_add(micros) else fail Malformed {}
  Moment.checked_from_micros(@now) else fail Malformed {}
}
