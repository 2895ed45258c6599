// Holds the fixes beside a cut, whose halt may go on in another part.

part of halts

// A part that ends in a yard may end with the start of a stop, which isn't marked until it's over.
// So this holds the last fixes that keep together, if they're in no halt and not on a road.
fn Halts.hold_arrival(edit self, roads: RoadMap) {
  size = @fixes.size
  free = if @is_still.find_last_where(is_still => is_still) is some(last) { last + 2 } else { 0 }
  if free >= size or Spot.find(roads, @fixes[size - 1..], @tolerance) is not none { return }
  _ = @hold(size - cluster_size(@fixes[free..].reversed(), @wait_width() / 2), size)
}

// These fixes are a wait that no point of a road suits. If it reaches a cut, this holds that end of
// it on a road, and returns whether it could.
fn Halts.hold_at_cut(edit self, roads: RoadMap, cuts: Cuts) -> Bool {
  require @fixes.size > 0

  (cuts.at_end and @hold_last_on(roads)) or (cuts.at_start and @hold_first_on(roads))
}

// Holds as many of the first fixes as a point of a road suits, unless the rest have a wait.
fn Halts.hold_first_on(edit self, roads: RoadMap) -> Bool {
  require @fixes.size > 0

  size = @fixes.size
  last = furthest(0, size, at => Spot.find(roads, @fixes[..at + 1], @tolerance) is not none)
  not @has_wait_in(Run { start: last + 1, end: size }) and @hold(0, last + 1)
}

// The same, for the last fixes.
fn Halts.hold_last_on(edit self, roads: RoadMap) -> Bool {
  require @fixes.size > 0

  last = @fixes.size - 1
  more = furthest(0, last + 1, n => Spot.find(roads, @fixes[last - n..], @tolerance) is not none)
  not @has_wait_in(Run { start: 0, end: last - more }) and @hold(last - more, last + 1)
}

fn Halts.has_wait_in(self, run: Run) -> Bool {
  require run.start <= run.end <= @fixes.size

  (fixes, width) = (@fixes[run.start..run.end], @wait_width())
  @waits_in(run, width).size > 0 or (fixes.size > 1 and is_noisy_wait(fixes, width))
}
