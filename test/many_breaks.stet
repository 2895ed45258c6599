// Lists long and awkward trips across their breaks. The time can't grow with the square of those.

import tripcoder { Fix, RoadMap, Segment }
import ../demo/countryside { Countryside, with_wild_fixes }
import ./shared/growth { check_growth, start_of }
import ./shared/inputs { links, logged, point }

fn main() {
  land = Countryside(60, 1)
  map = RoadMap(land.nodes, land.segments)
  month = with_wild_fixes(land.drive(30 * 250, round: 1, date: 0).fixes, 50)
  _ = run("a month under trees", map, month, 5s)
  if run("a month as one leg", map, month, 1000h) > 100 { panic("farm visits still end legs") }

  road = List.filled_by(1_000_001, index => point(100 * index, 0))
  along = logged(List.filled_by(100_000, index => point(1000 * index, 0)))
  if run("a node every meter", RoadMap(road, links(road.size)), with_wild_fixes(along, 50), 1h)
      != 1 {
    panic("a straight drive is broken")
  }

  // No break can be filled, so each one searches every road in reach.
  apart = RoadMap(
    road + road.map(node => point(node.x, 10_000)),
    links(2 * road.size).filter(link => link.to != road.size),
  )
  hopping = logged(List.filled_by(100_000, index => point(1000 * index, 10_000 * (index / 50 % 2))))
  if run("two roads that never meet", apart, hopping, 1h) != 2000 { panic("a route jumps") }

  // Each pause between two wild fixes is matched to a one-way side road that can't be reached.
  nodes = [point(0, 0), point(100_000, 0), point(200_000, 0), point(100_000, 20_000)]
  junction = RoadMap(nodes, links(3) + [Segment { from: 3, to: 1, is_one_way: true }])
  parked = logged(List.filled_by(400_160, now => {
    x = 100_000 + 1000 * (now - now.clamp(80, 400_080))
    point(x, if x != 100_000 { 0 } else if now % 40 == 0 { -4000 } else { 600 })
  }))

  if run("parked by a side road", junction, parked, 1m) != 1 { panic("a scrap ends the leg") }
}

// Returns how many legs are listed.
fn run(name: Str, map: RoadMap, fixes: [Fix], longest_break: Duration) -> Size {
  (_, _, early) = timed_listing(map, start_of(fixes), longest_break)
  (before, after, elapsed) = timed_listing(map, fixes, longest_break)
  Console.print("{name}: {before} road legs are listed as {after} in {elapsed.ms()} ms")
  check_growth("listing", early, elapsed)
  after
}

fn timed_listing(map: RoadMap, fixes: [Fix], longest_break: Duration) -> (Size, Size, Duration) {
  trip = tripcoder.decode(map, tripcoder.encode(map, fixes, [], 1500))
  started = Clock.monotonic()
  listed = trip.road_legs_across(map, longest_break)
  elapsed = Clock.monotonic() - started
  (trip.road_legs().size, listed.size, elapsed)
}
