// Keeps halts on the roads. If one would take the vehicle off them, its fixes get a second search,
// for halts that wouldn't.

part of halts

fn Halts.narrow_to(
  edit self,
  roads: RoadMap,
  marked: HeldStops,
  is_in_stop_or_wait: [Bool],
  cuts: Cuts,
) {
  require is_in_stop_or_wait.size == @fixes.size

  for halt in @runs() {
    Run { start, end } = halt
    if not is_too_wide_for(roads, @fixes[start..end], @tolerance) or marked.relies_on(halt) {
      continue
    }

    var narrowed = @stops_in(halt, roads)
    narrowed.hold_waits()
    narrowed.hold_clusters(Run { start: 0, end: end - start })

    // A wait that can't stand still on a road does so off it, unless the rest of its minute may be
    // in another part. A cluster may only be slow driving.
    is_wait =
      is_in_stop_or_wait[start..end].has(true) or is_noisy_wait(narrowed.fixes, @wait_width())
    if is_wait and not narrowed.has_wait_on(roads) {
      narrowed = @stops_in(halt, roads)
      if not narrowed.hold_at_cut(roads, cuts.reached_by(start, end, @fixes.size)) { continue }
    }

    is_still = take narrowed.is_still
    @is_still[start..end].copy_from(is_still)
  }
}

// Begins a new search of a halt's fixes, from just its marked stops.
fn Halts.stops_in(self, halt: Run, roads: RoadMap) -> Halts {
  require halt.start <= halt.end <= @fixes.size
  claim result.fixes.size == halt.end - halt.start

  is_stopped = @is_stopped[halt.start..halt.end]
  Halts {
    fixes: @fixes[halt.start..halt.end],
    tolerance: @tolerance,
    is_still: is_stopped,
    is_stopped,
    roads,
  }
}

// Whether some stop only stands still as part of this halt. With under a centimeter to spare,
// `resting_place` can miss a stop's place, and yet find it along with the fixes around it.
fn HeldStops.relies_on(self, halt: Run) -> Bool {
  for stop in @missed[@missed.partition_point(each => each.start < halt.start)..] {
    if stop.start >= halt.end { break }
    if stop.end <= halt.end { return true }
  }

  false
}

// Whether each fix could be on a road, but no one point of a road suits them all.
fn is_too_wide_for(roads: RoadMap, fixes: [Fix], tolerance: Tolerance) -> Bool {
  require fixes.size > 0

  if Spot.find(roads, fixes, tolerance) is not none { return false }

  // One fix's spot usually suits the next, which saves searching the map.
  var latest: Spot? = none
  for fix in fixes {
    if latest is some(spot) and spot.suits([fix], tolerance) { continue }
    latest = Spot.find(roads, [fix], tolerance) else return false
  }

  true
}

// Whether a cluster lasts as long as a wait, and isn't getting anywhere. The halves of a steady
// crawl are half the radius apart.
fn is_noisy_wait(cluster: [Fix], radius: Tolerance) -> Bool {
  require cluster.size > 1

  (early, late) = (cluster[..cluster.size / 2], cluster[cluster.size / 2..])
  cluster[cluster.size - 1].time - cluster[0].time >= shortest_wait
    and mean_position(early).is_within(radius / 4, mean_position(late))
}

fn Halts.has_wait_on(self, roads: RoadMap) -> Bool {
  @runs().any(halt => {
    @is_long_enough(halt.start, halt.end - 1)
      and Spot.find(roads, @fixes[halt.start..halt.end], @tolerance) is not none
  })
}
