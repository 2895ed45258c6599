// Writes times as counts of a tick, which is the longest duration that keeps them all exact. It's
// a second for a logger that keeps to whole seconds.

import ./codes { Malformed, Reader, Scale, Signed, Writer, number_code, zigzag }

part proofs/timeline

// `now` is the last time that was written or read, in microseconds. It starts one tick before the
// first, and no tick is longer than all of time.
pub type Timeline { pub readonly tick: Int, pub readonly now: Int }
  where 0 < tick <= longest_tick, -last_moment - tick <= now <= last_moment

const last_moment = 1 << 59
const longest_tick = 2 * last_moment

// Whether the time is a whole number of ticks away.
pub spec fn Timeline.has(self, time: Moment) -> Bool {
  phase(time.micros(), @tick) == phase(@now, @tick)
}

spec fn phase(micros: Int, tick: Int) -> Int {
  opaque

  if tick > 0 { micros.floor_mod(tick) } else { 0 }
}

// Returns a timeline that's one tick before the first of the times.
pub fn Timeline.over(times: [Moment]) -> Timeline {
  claim if times.size > 0 { result.now < times[0].micros() }
  claim every time in times { result.has(time) } by {
    same_phase(time.micros(), times[0].micros(), result.tick)
    same_phase(times[0].micros(), result.now, result.tick)
  }

  if times.is_empty() { return Timeline { tick: 1, now: 0 } }

  var tick = 0
  for at, time in times {
    // The tick only gets finer, so it goes on suiting the earlier times.
    invariant every each in times[..at] { divides(tick, each.micros() - times[0].micros()) }

    finer = tick.gcd(time.micros() - times[0].micros())
    prove every each in times[..at] { divides(finer, each.micros() - times[0].micros()) } by {
      divides_by_way_of(finer, tick, each.micros() - times[0].micros())
    }

    tick = finer
  }

  tick = max(tick, 1)
  Timeline { tick, now: times[0].micros() - tick }
}

// These fit a tick of a second and a date in this century.
const tick_width = 21
const start_width = 53

pub spec fn Timeline.start_code(self) -> [Int] {
  number_code(@tick - 1, Scale(tick_width)) + number_code(zigzag(@now + @tick), Scale(start_width))
}

pub fn Timeline.write_start(self, edit out: Writer) {
  claim out.written() == old out.written() + @start_code()

  var tick_scale = Scale(tick_width), start_scale = Scale(start_width)
  out.number(@tick - 1, edit tick_scale)
  out.signed(@now + @tick, edit start_scale)
}

pub fn Timeline.read_start(edit input: Reader) -> Timeline fails Malformed {
  claim if succeeds { input.bits_left() < old input.bits_left() }
  claim every written: Timeline {
    if (old input).has_next(written.start_code()) {
      succeeds and result == written and input.has_read(written.start_code(), old input)
    }
  }

  var tick_scale = Scale(tick_width), start_scale = Scale(start_width)
  tick = 1 + input.number(edit tick_scale)
  now = input.signed(edit start_scale) - tick
  if tick > longest_tick or not -last_moment - tick <= now <= last_moment { fail Malformed {} }
  Timeline { tick, now }
}

pub fn Timeline.ticks_to(self, time: Moment) -> Signed {
  claim if @has(time) { @now + result * @tick == time.micros() } by {
    same_phase(time.micros(), @now, @tick)
  }

  claim if time.micros() >= @now { result >= 0 }
  claim if @has(time) and time.micros() > @now { result > 0 }

  (time.micros() - @now) / @tick
}

pub fn Timeline.at(self, time: Moment) -> Timeline { Timeline { tick: @tick, now: time.micros() } }

// Moves to a time that it has, and returns how many ticks that took.
pub fn Timeline.move_to(edit self, time: Moment) -> Signed {
  ticks = @ticks_to(time)
  @now = time.micros()
  ticks
}

pub fn Timeline.move_by(edit self, ticks: Int) -> Moment fails Malformed {
  claim if succeeds {
    self == (old self).at(result) and @now == old @now + ticks * @tick
  }

  claim every time: Moment {
    if (old self).has(time) and ticks == (old self).ticks_to(time) { succeeds and result == time }
  }

  micros = ticks.checked_mul(@tick) else fail Malformed {}
  time = Moment.checked_from_micros(@now.checked_add(micros) else fail Malformed {})
    else fail Malformed {}
  @now = time.micros()
  time
}
