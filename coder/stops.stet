// Writes the collection stops, as a count and, unless that's 0, the start of a timeline. Each then
// has its farm, its ticks since the last one ended, which may be negative, and its own ticks.

import ./codes { Malformed, Reader, Scale, Writer, number_code, zigzag }
import ./log { Stop }
import ./timeline { Timeline }

const count_width = 4

pub spec fn stops_code(stops: [Stop], timeline: Timeline) -> [Int] {
  opaque

  number_code(min(stops.size, 1 << 56), Scale(count_width))
    + if stops.size == 0 {
      []
    } else {
      timeline.start_code() + StopCoder { timeline }.code_of_all(stops)
    }
}

pub spec fn can_time_stops(stops: [Stop], timeline: Timeline) -> Bool {
  every stop in stops { can_time(stop, timeline) }
}

spec fn can_time(stop: Stop, timeline: Timeline) -> Bool {
  timeline.has(stop.arrived) and timeline.has(stop.departed) and stop.arrived <= stop.departed
}

pub fn write_stops(edit out: Writer, stops: [Stop]) {
  proved require every stop in stops { stop.arrived <= stop.departed }
  claim any timeline: Timeline {
    can_time_stops(stops, timeline)
      and out.written() == old out.written() + stops_code(stops, timeline)
  }

  var count_scale = Scale(count_width)
  out.number(stops.size, edit count_scale)
  timeline = Timeline.over(stops.map(stop => stop.arrived) + stops.map(stop => stop.departed))
  if stops.size > 0 {
    timeline.write_start(edit out)
    var coder = StopCoder { timeline }
    spec all = out.written() + coder.code_of_all(stops)
    for at, stop in stops {
      invariant out.written() + coder.code_of_all(stops[at..]) == all

      coder.write(edit out, stop)
    }
  }
}

pub fn read_stops(edit input: Reader) -> List<Stop> fails Malformed {
  claim if succeeds { result.size <= old input.bits_left() - input.bits_left() }
  claim every written: List<Stop>, timeline: Timeline {
    if can_time_stops(written, timeline) and (old input).has_next(stops_code(written, timeline)) {
      succeeds and result == written and input.has_read(stops_code(written, timeline), old input)
    }
  }

  var count_scale = Scale(count_width)
  count = input.number(edit count_scale)
  if count == 0 { return [] }

  var coder = StopCoder { timeline: Timeline.read_start(edit input) }
  coder.read_all(edit input, count)
}

// What the writer and the reader both know from the stops so far.
type StopCoder {
  timeline: Timeline,
  farms: Scale = Scale(10),
  gaps: Scale = Scale(11),
  durations: Scale = Scale(10),
}

spec fn StopCoder.code_of(self, stop: Stop) -> [Int] {
  opaque

  number_code(stop.farm, @farms)
    + number_code(@gap(stop), @gaps)
    + number_code(@duration(stop), @durations)
}

spec fn StopCoder.after(self, stop: Stop) -> StopCoder {
  StopCoder {
    timeline: @timeline.at(stop.departed),
    farms: @farms.after(stop.farm),
    gaps: @gaps.after(@gap(stop)),
    durations: @durations.after(@duration(stop)),
  }
}

spec fn StopCoder.gap(self, stop: Stop) -> Int { zigzag(@timeline.ticks_to(stop.arrived)) }

spec fn StopCoder.duration(self, stop: Stop) -> Int {
  max(@timeline.at(stop.arrived).ticks_to(stop.departed), 0)
}

spec fn StopCoder.code_of_all(self, stops: [Stop]) -> [Int] {
  if stops.size == 0 {
    []
  } else {
    @code_of(stops[0]) + @after(stops[0]).code_of_all(stops[1..])
  }
}

fn StopCoder.write(edit self, edit out: Writer, stop: Stop) {
  require stop.arrived <= stop.departed
  claim out.written() == old out.written() + (old self).code_of(stop)
  claim self == (old self).after(stop)

  out.number(stop.farm, edit @farms)
  out.signed(@timeline.move_to(stop.arrived), edit @gaps)
  out.number(@timeline.move_to(stop.departed), edit @durations)
}

fn StopCoder.read(edit self, edit input: Reader) -> Stop fails Malformed {
  claim if succeeds { input.bits_left() < old input.bits_left() }
  claim every written: Stop {
    if can_time(written, old @timeline) and (old input).has_next((old self).code_of(written)) {
      succeeds
        and result == written
        and self == (old self).after(written)
        and input.has_read((old self).code_of(written), old input)
    }
  }

  farm = u32.of(input.number(edit @farms)) else fail Malformed {}
  arrived = @timeline.move_by(input.signed(edit @gaps))
  departed = @timeline.move_by(input.number(edit @durations))
  Stop { farm, arrived, departed }
}

fn StopCoder.read_all(edit self, edit input: Reader, count: Int) -> List<Stop> fails Malformed {
  claim if succeeds { result.size <= old input.bits_left() - input.bits_left() }
  claim every written: List<Stop> {
    if written.size == count and (old self).finds(written, old input) {
      succeeds and result == written and input.has_read((old self).code_of_all(written), old input)
    }
  }

  var stops = List<Stop>()
  for at in 0..count {
    invariant stops.size <= old input.bits_left() - input.bits_left()
    invariant every written: List<Stop> {
      if written.size == count and (old self).finds(written, old input) {
        stops == written[..at]
          and @finds(written[at..], input)
          and input.rest_after(@code_of_all(written[at..]))
            == (old input).rest_after((old self).code_of_all(written))
      }
    }

    stops.push(@read(edit input))
  }

  stops
}

spec fn StopCoder.finds(self, stops: [Stop], input: Reader) -> Bool {
  can_time_stops(stops, @timeline) and input.has_next(@code_of_all(stops))
}
