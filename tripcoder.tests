import codec
import crc
import random
import ./coder/codes { Scale, Writer }
import ./coder/timeline { Timeline }
import ./demo/countryside { Countryside, Day }
import ./tests/helpers/checks { expect_holds, expect_sound_listings }
import ./tests/helpers/drawn { Approach, Extremes, Node, Sample, Tangle, Wandering, segments_of }
import ./tests/helpers/logs { farm_visit, journey, left_turn, roadworks, second, stop, with_wild }
import ./tests/helpers/maps {
  junction, junction_nodes, junction_segments, meters, nodes_each, road_through, roundabout,
  segments_through, straight_road, village, village_nodes, village_segments,
}
import ./tests/helpers/trips { stands_still }

// Checks the promises in SPEC.md against the caller's own data, with none of the package's
// geometry.
fn expect_faithful(
  nodes: [Point],
  segments: [Segment],
  fixes: [Fix],
  stops: [Stop],
  tolerance: Tolerance,
) {
  map = RoadMap(nodes, segments)
  bytes = encode(map, fixes, stops, tolerance)

  // Falling back to coordinates keeps the promises, but means that there's a bug.
  expect bytes == upload.write(map, fitting.fit_trip(map, fixes, stops, tolerance))

  decoded = decode(map, bytes)
  expect decoded.tolerance == tolerance
  expect_holds(decoded, segments, [Day { fixes, stops }], tolerance)
  expect_sound_listings(map, segments, decoded)
}

test "a farm visit is reproduced at any tolerance" (seed: Int) {
  tolerance = each(0, 1, 2, 300, 1500, 50_000, 1_000_000_000)
  expect_faithful(village_nodes, village_segments, farm_visit(seed), [stop(7, 70, 370)], tolerance)
}

test "a trip needs no roads" { expect_faithful([], [], farm_visit(1), [], 1500) }

test "a trip can have no fixes, or one" {
  fixes = farm_visit(1)
  expect_faithful(village_nodes, village_segments, fixes[..each(0, 1)], [stop(1, -5, 900)], 1500)
}

fn expect_sample_faithful(sample: Sample) {
  expect_faithful(sample.nodes, sample.segments, sample.fixes, sample.stops, sample.tolerance)
}

test "any log on any tangle of roads is reproduced" (tangle: Tangle) {
  expect_sample_faithful(tangle.at_each_scale())
}

test "the ends of time and of the grid are reproduced" (extremes: Extremes) {
  expect_sample_faithful(extremes.sample())
}

test "stops keep their order and their microseconds, even if they overlap" {
  stops = [
    Stop { farm: 9, arrived: second(300) + 1us, departed: second(370) - 7us },
    stop(4_294_967_295, 70, 310),
    stop(9, 70, 70),
  ]

  expect_faithful(village_nodes, village_segments, farm_visit(1), stops, 1500)
}

test "a log that's out of order is refused" {
  fixes = journey([(0, 0, 0), (5, 50, 0)])
  expect encode(village(), fixes.reversed(), [], 1500) fails :fix_out_of_order(1)
  expect encode(village(), fixes, [stop(1, 3, 2)], 1500) fails :stop_ends_before_it_starts(0)
}

test "a map that differs by a centimeter, far from the trip, is refused" {
  var nodes = village_nodes
  nodes[6].x += 1
  bytes = encode(village(), farm_visit(1), [], 1500)
  needed = village().fingerprint
  expect map_fingerprint(bytes) == needed and decode(village(), bytes).map_fingerprint == needed
  expect decode(RoadMap(nodes, village_segments), bytes) fails :wrong_map(named) and named == needed
}

test "a node that no segment uses doesn't make a different map" {
  larger = RoadMap(junction_nodes.list() + [Point { x: 5, y: 5 }], junction_segments)
  bytes = encode(junction(), with_wild(left_turn(), [90]), [], 1500)
  expect larger.fingerprint == junction().fingerprint
  expect decode(larger, bytes) == decode(junction(), bytes)
}

test "an upload is refused by a map with any other roads" (
  nodes: [Point; 6],
  links: List<(Node, Node, Bool)>,
  changes: [(Node, Node, Bool)?; 2],
) {
  maps = changes.map(change => {
    var all = links
    if change is some(link) { all.push(link) }
    RoadMap(nodes, segments_of(all))
  })

  bytes = encode(maps[0], [], [], 1500)
  if changes[0] == changes[1] {
    expect decode(maps[1], bytes) succeeds
  } else {
    expect decode(maps[1], bytes) fails :wrong_map(_)
  }
}

// Forges an upload that goes round the roundabout, by this many runs of 255 expected turns.
fn forged_laps(runs: Size) -> List<u8> {
  var out = Writer(), run_scale = Scale(4)
  write_first_numbers(edit out, [(1500, 11), (1, 4)])  // The tolerance, and one leg.
  Timeline.over([second(0)]).write_start(edit out)
  out.flag(true)  // It's on the roads, from edge 0.
  out.flag(false)
  out.choice(0, 6)
  write_first_numbers(edit out, [(255 * runs, 6)])
  for _ in 0..runs { out.number(255, edit run_scale) }
  write_first_numbers(edit out, [(0, 4), (0, 4), (0, 7), (0, 4)])  // One knot, and no stops.

  var bytes: List<u8> = [1]
  bytes.put_le64(roundabout().fingerprint)
  bytes.extend(out.finish())
  bytes.put_le32(crc.crc32(0, bytes))
  bytes
}

// Each number comes with the width that its scale starts at.
fn write_first_numbers(edit out: Writer, numbers: [(Int, Int)]) {
  for (number, width) in numbers {
    var scale = Scale(width)
    out.number(number, edit scale)
  }
}

test "a forgery of 25 KB can't make the reader build five million segments" {
  expect decode(roundabout(), forged_laps(2)).road_legs()[0].segments.size == 511
  expect decode(roundabout(), forged_laps(20_000)) fails :too_many_segments(4_000_000)
}

test "the caller's limit is on the segments of all the legs together" {
  bytes = encode(village(), farm_visit(1), [], 1500)
  expect decode(village(), bytes, 5).road_legs().map(leg => leg.segments.size) == [1, 4]
  expect decode(village(), bytes, 4) fails :too_many_segments(4)
}

test "the encoder's own check notices a wrong position, a missing fix or a changed stop" {
  (map, stops) = (village(), [stop(7, 70, 370)])
  var fixes = farm_visit(1)
  bytes = encode(map, fixes, stops, 1500)
  expect reproduces(map, bytes, fixes, stops, 1500)
  expect not reproduces(map, bytes[1..], fixes, stops, 1500)
  expect not reproduces(map, bytes, fixes, [stop(7, 70, 371)], 1500)
  expect not reproduces(
    map,
    bytes,
    [Fix { time: second(581), position: meters(1500, 0) }],
    stops,
    1500,
  )
  fixes[20].position.y = 1501
  expect not reproduces(map, bytes, fixes, stops, 1500)
}

test "a match that's wrong or missing is replaced by coordinates" {
  (map, fixes, stops) = (village(), farm_visit(1), [stop(7, 70, 370)])
  elsewhere = fitting.fit_trip(map, journey([(0, 100, 0), (580, 2900, 0)]), stops, 1500)
  bytes = faithful_upload(map, each(none, some(elsewhere)), fixes, stops, 1500)
  expect reproduces(map, bytes, fixes, stops, 1500) and bytes.size < 100

  decoded = decode(map, bytes)
  expect decoded.road_legs() == []
  expect decoded.position_at(second(70)) == decoded.position_at(second(370))
}

test "a milk round is small, on the roads between farms, and still at each stop" {
  land = Countryside(8, each(1, 2))
  day = land.drive(60, round: 3, date: 4)
  expect_faithful(land.nodes, land.segments, day.fixes, day.stops, 1500)

  map = RoadMap(land.nodes, land.segments)
  bytes = encode(map, day.fixes, day.stops, 1500)
  expect bytes.size * 12 < day.fixes.size
  expect bytes.size * 4 < encode(RoadMap([], []), day.fixes, day.stops, 1500).size * 3

  decoded = decode(map, bytes)
  expect day.stops.size > 0 and decoded.road_legs().size <= day.stops.size + 1
  expect decoded.road_legs().sum(leg => leg.distance) > 60 * 80_000
  for collection in day.stops {
    expect decoded.position_at(collection.arrived) == decoded.position_at(collection.departed)
  }
}

test "yesterday's routes make today's upload smaller, and make it a different map" {
  land = Countryside(20, 1)
  (yesterday, today) = (land.drive(60, round: 3, date: 4), land.drive(60, round: 3, date: 5))
  plain = RoadMap(land.nodes, land.segments)
  driven = decode(plain, encode(plain, yesterday.fixes, yesterday.stops, 1500)).road_legs()
  practiced = RoadMap(land.nodes, land.segments, driven.map(leg => leg.segments))

  bytes = encode(practiced, today.fixes, today.stops, 1500)
  expect bytes.size + 10 < encode(plain, today.fixes, today.stops, 1500).size
  expect decode(plain, bytes) fails :wrong_map(_)
}

// Uploads outlive the code that wrote them. If this fails, the format needs a new version.
test "an upload from version 1 still decodes" {
  hex = "011037ebcfa191bd0a4ee5fd08ff9945ca262000104174486215310e609145d5c760b414b3b0bd38"
    + "a13aa71fc25960bdc2e19d20b284b904b01642279008f8d17ff328b96624ec0207805008b894934c"
  decoded = decode(village(), try codec.from_hex(hex))
  expect decoded.stops == [stop(7, 70, 370)]
  expect decoded.road_legs().map(leg => leg.segments) == [[0], [0, 3, 3, 1]]
  for fix in farm_visit(1) {
    expect (try decoded.position_at(fix.time)).distance(fix.position) <= 1500.0
  }
}

test "a version 1 upload with exact moves and stops out of order is still read and written" {
  hex = "011037ebcfa191bd0a4ee50a8967fe6517289880004104cc02f5998429103b0d941594a42a00001c"
    + "ca2e74f446028260100002160fbc0000004000003fc00002887fbf1000989e8056aba76c"
  decoded = decode(village(), try codec.from_hex(hex))
  expect decoded.stops == [
    Stop { farm: 9, arrived: second(300) + 1us, departed: second(370) - 7us },
    stop(4_294_967_295, 30, 40),
  ]

  for (time, x, y) in [
    (0, 10_100, 1499),
    (20, 50_100, 1499),
    (30, 50_001, 9001),
    (40, 53_001, 9001),
  ] {
    expect (try decoded.position_at(second(time))).distance(try Point.of(x, y)) <= 1500.0
  }

  expect codec.hex(upload.write(village(), decoded)) == hex
}

test "a drive is on the road just inside the tolerance, and off it just outside" {
  aside = each(1499, 1501)
  var fixes = journey([(0, 100, 0), (80, 900, 0)])
  for edit fix in fixes { fix.position.y = i32(aside) }
  expect_faithful(village_nodes, village_segments, fixes, [], 1500)
  legs = decode(village(), encode(village(), fixes, [], 1500)).road_legs()
  expect legs.map(leg => (leg.start, leg.end))
    == if aside < 1500 { [(second(0), second(80))] } else { [] }
}

test "a round with gaps, wild fixes, doubling back and one-way lanes is reproduced" (seed: Int) {
  round = Wandering {
    most_fixes: 1000,
    first_turn: 0,
    turn_chance: 0.005,
    gap_chance: 0.02,
    gap: 100,
  }

  expect_sample_faithful(round.sample(seed))
}

// Returns the trip that a log comes back as, on one road that runs through these nodes.
fn trip_along(nodes: [Point], fixes: [Fix], stops: [Stop], tolerance: Tolerance) -> Trip {
  segments = segments_through(nodes)
  expect_faithful(nodes, segments, fixes, stops, tolerance)
  map = RoadMap(nodes, segments)
  decode(map, encode(map, fixes, stops, tolerance))
}

fn legs_along(nodes: [Point], fixes: [Fix], tolerance: Tolerance) -> List<RoadLeg> {
  trip_along(nodes, fixes, [], tolerance).road_legs()
}

test "a drive over 100 m from the road is off it, however wide the tolerance" {
  aside = each(9999, 10_001)
  var fixes = journey([(0, 100, 0), (80, 1700, 0)])
  for edit fix in fixes { fix.position.y = i32(aside) }
  legs = legs_along([meters(0, 0), meters(2000, 0)], fixes, each(10_002, 30_000, 1_000_000_000))
  expect legs.map(leg => (leg.start, leg.end))
    == if aside < 10_000 { [(second(0), second(80))] } else { [] }
}

test "a gap isn't filled with roads that are over three times the straight line" {
  depth = each(900, 1100)
  nodes = [meters(0, 0), meters(0, depth), meters(1000, depth), meters(1000, 0)]
  fixes = [
    Fix { time: second(0), position: nodes[0] },
    Fix { time: second(600), position: nodes[3] },
  ]
  expect legs_along(nodes, fixes, 1500).map(leg => leg.segments)
    == if depth < 1000 { [[0, 1, 2]] } else { [] }
}

test "a segment of no length counts as a centimeter" {
  nodes = [meters(0, 0), meters(500, 0), meters(500, 0), meters(1000, 0)]
  legs = legs_along(nodes, journey([(0, 105, 0), (80, 905, 0)]), 1)
  expect legs.map(leg => (leg.distance, leg.segments)) == [(80_001, [0, 1, 2])]
}

test "a wild fix further along the same road isn't driven to" {
  spacing = each(2000, 50)
  nodes = nodes_each(spacing, 2000)
  var fixes = journey([(0, 100, 0), (80, 900, 0)])
  fixes[40].position.x += each(100_000, 15_000, -15_000, -45_000)

  legs = legs_along(nodes, fixes, 1500)
  expect legs.map(leg => (leg.start, leg.end))
    == [(second(0), second(39)), (second(41), second(80))]
  for leg in legs { expect (leg.distance - 39_000).abs() <= 3000 }
}

test "a gap is driven at 249 km/h, but not at 251" {
  (speed, spacing) = (each(249, 251), each(30_000, 500))
  nodes = nodes_each(spacing, 30_000)
  fixes = [
    Fix { time: second(0), position: meters(100, 0) },
    Fix { time: second(360), position: meters(100 + 100 * speed, 0) },
  ]

  is_driven = legs_along(nodes, fixes, 1500).any(leg => leg.start < leg.end)
  expect is_driven == (speed < 250)
}

test "noise on the way into a stop isn't held against the speed on the way out" {
  fixes = journey([(0, 100, 0), (1, 199, 0), (11, 199, 0), (12, 298, 0)])
  legs = decode(village(), encode(village(), fixes, [stop(1, 1, 11)], 1500)).road_legs()
  expect legs.map(leg => (leg.start, leg.end)) == [(second(0), second(12))]
}

test "frequent fixes don't let a leg keep up more than 250 km/h" {
  (speed, interval) = (each(249, 260, 340), each(100ms, 1s))
  fixes = List.filled_by(200, index => Fix {
    time: second(0) + interval * index,
    position: Point { x: i32(10_000 + speed * interval.ms() * index / 36), y: 0 },
  })

  legs = legs_along([meters(0, 0), meters(30_000, 0)], fixes, 1500)
  expect legs.any(leg => leg.end - leg.start == interval * 199) == (speed < 250)

  // The matcher and the schedule can each be out by the tolerance, at each end.
  for leg in legs {
    expect leg.distance <= 250 * (leg.end - leg.start).ms() / 36 + 4 * 1500
  }
}

test "fixes that jump to and fro by 99 m a second aren't a drive at 356 km/h" {
  fixes = along_x(List.filled_by(101, now => i32(50_000 + 9900 * (now % 2))), 1s)
  legs = legs_along([meters(0, 0), meters(2000, 0)], fixes, 1500)
  expect legs.all(leg => leg.distance <= 250 * (leg.end - leg.start).ms() / 36 + 4 * 1500)
}

// Returns the decoded position of each fix, with the village's roads and without them.
fn positions_of(fixes: [Fix], stops: [Stop], tolerance: Tolerance) -> List<Point?> {
  segments = village_segments[..each(0, village_segments.size)]
  expect_faithful(village_nodes, segments, fixes, stops, tolerance)
  map = RoadMap(village_nodes, segments)
  decoded = decode(map, encode(map, fixes, stops, tolerance))
  fixes.map(fix => decoded.position_at(fix.time))
}

// Logs a fix at each of these distances along the x axis, in centimeters.
fn along_x(distances: [i32], interval: Duration) -> List<Fix> {
  List.filled_by(distances.size, index => Fix {
    time: second(0) + interval * index,
    position: Point { x: distances[index], y: 0 },
  })
}

test "the vehicle stands still through stops that overlap or meet" {
  stops = each(
    [stop(1, 0, 10), stop(2, 0, 20)],
    [stop(2, 0, 20), stop(1, 0, 10)],
    [stop(2, 10, 20), stop(1, 0, 10)],
  )

  expect Set.of(positions_of(along_x([0, 1000, 2000], 10s), stops, 1500)).size == 1
}

test "stops that overlap share a place, even if it isn't the mean of them all" {
  fixes = along_x([0, 0, 0, 1400, 2800], 10s)
  expect Set.of(positions_of(fixes, [stop(1, 0, 30), stop(2, 30, 40)], 1500)).size == 1
}

test "one stop stands still, even if a noisy fix is too far from the mean" {
  fixes = along_x([0, 0, 0, 2000, 0], 10s)
  expect Set.of(positions_of(fixes, [stop(1, 0, 40)], 1500)).size == 1
}

test "if no place suits two stops that overlap, the vehicle moves once, after the first" {
  fixes = along_x([0, 2000, 4000, 3500], 10s)
  places = positions_of(fixes, [stop(2, 10, 30), stop(1, 0, 10)], 1500)
  expect places[0] == places[1] and places[1] != places[2] and places[2] == places[3]
}

test "an unmarked wait stands still, even if its fixes shift partway through" {
  (early, shift) = (each(1, 10, 60, 119), each(1000, 1500))
  fixes = along_x(List.filled(early, i32(0)) + List.filled(120 - early, i32(shift)), 1s)
  expect Set.of(positions_of(fixes, [], 1500)).size == 1
}

fn drive_times(decoded: Trip) -> List<(Moment, Moment)> {
  decoded.road_legs().map(leg => (leg.start, leg.end))
}

test "a wait on the road stands still, and doesn't split the drive" {
  (speed, aside) = each((500, 0), (1400, 600), (300, 1400))
  stops: List<Stop> = each([], [stop(17, 30, 120)])
  decoded = trip_along(straight_road, roadworks(speed, i32(aside)), stops, 1500)
  expect drive_times(decoded) == [(second(0), second(150))]
  expect stands_still(decoded, 30, 120)

  leg = decoded.road_legs()[0]
  expect leg.segments == [0] and (leg.distance - 60 * speed).abs() <= 3000
}

test "a wait in a yard stands still off-road" {
  var fixes = roadworks(500, 0)
  for now in 30..=120 { fixes[now].position.y = 4000 }
  decoded = trip_along(straight_road, fixes, [], 1500)
  expect drive_times(decoded) == [(second(0), second(29)), (second(121), second(150))]
  expect stands_still(decoded, 30, 120)
}

test "a wait stands still off-road, if no point of the road suits any minute of it" {
  var fixes = roadworks(1400, 1400)
  for now in 30..=120 {
    fixes[now].position.x = if now % 2 == 0 { 49_300 } else { 50_700 }
  }

  stops: List<Stop> = each([], [stop(17, 30, 120)])
  decoded = trip_along(straight_road, fixes, stops, 1500)
  expect drive_times(decoded) == [(second(0), second(29)), (second(121), second(150))]
  expect stands_still(decoded, 30, 120)
}

test "a stored upload that has its wait off-road still decodes that way" {
  hex = "01a6ac438f49d6fb584ee5fd08ff9945ca2620001209a1988c1fbe603af90010ff42709a3e080e002321dcf2"
  map = road_through(straight_road)
  decoded = decode(map, try codec.from_hex(hex))
  expect drive_times(decoded) == [(second(0), second(26)), (second(124), second(150))]
  expect decoded.road_legs().sum(leg => leg.distance) == 24_000 and stands_still(decoded, 27, 123)

  [whole] = decoded.road_legs_across(map, 2m) else panic("the drive is broken")
  expect whole.segments == [0] and (whole.distance - 30_000).abs() <= 3000
}

test "no way of slowing for a wait and pulling away takes the vehicle off the road" (seed: Int) {
  var rng = random.new(seed)
  tolerance = each(500, 1500, 5000, 30_000)
  Approach { nodes, fixes, arrived, departed } = Approach(edit rng, tolerance)
  stops: List<Stop> = each([], [stop(1, arrived, departed)], [stop(1, arrived + 20, arrived + 30)])
  decoded = trip_along(nodes, fixes, stops, tolerance)
  expect drive_times(decoded) == [(second(0), second(fixes.size - 1))]
  expect stands_still(decoded, arrived, departed)
  expect decoded.road_legs()[0].segments.chunks_by(segment => segment).all(run => run.size == 1)
}

test "a queue that crawls up to a wait and away from it stays on the road, however slowly" {
  (crawl, aside) = (each(1..=50), each(600, 1400))
  fixes = List.filled_by(751, now => {
    queuing = now.clamp(30, 720)
    x = 100_000 + 500 * (now - queuing) + crawl * (queuing - now.clamp(330, 420))
    Fix { time: second(now), position: Point { x: i32(x), y: i32(aside) } }
  })

  decoded = trip_along(straight_road, fixes, [], 1500)
  expect drive_times(decoded) == [(second(0), second(750))] and stands_still(decoded, 330, 420)
}

test "a wait that's too noisy to be halved stays on the road, if it keeps near its mean" {
  var fixes = roadworks(1400, 600)
  for now in 30..=120 {
    fixes[now].position.y = if now % 2 == 0 { 200 } else { 1000 }
  }

  stops: List<Stop> = each([], [stop(17, 30, 120)])
  decoded = trip_along(straight_road, fixes, stops, 1500)
  expect drive_times(decoded) == [(second(0), second(150))] and stands_still(decoded, 30, 120)
}

test "a pause stands still off-road, if it's only a wait with all its slow fixes" {
  fixes = journey([(0, 350, 0), (30, 500, 0), (87, 500, 0), (117, 650, 0)])
  stops: List<Stop> = each([], [stop(17, 30, 87)])
  decoded = trip_along(straight_road, fixes, stops, 1500)
  expect drive_times(decoded) == [(second(0), second(26)), (second(91), second(117))]
  expect stands_still(decoded, 27, 90)
}

test "a pause that's too short to be a wait stays on the road" {
  fixes = journey([(0, 464, 14), (30, 500, 14), (75, 500, 14), (105, 536, 14)])
  expect drive_times(trip_along(straight_road, fixes, [], 1500)) == [(second(0), second(105))]
}

test "a wait that's noisier than the tolerance stands still off-road, if no road suits it" {
  var fixes = roadworks(1400, 1400)
  for now in 30..=120 { fixes[now].position.x += i32([0, 900, 0, -900][now % 4]) }
  decoded = trip_along(straight_road, fixes, [], 1500)
  expect drive_times(decoded) == [(second(0), second(29)), (second(121), second(150))]
  expect stands_still(decoded, 30, 120)
}

test "a wait with one fix that's too far from the road keeps its slow fixes" {
  var fixes = roadworks(300, 1400)
  fixes[75].position.y = 1501
  expect stands_still(trip_along(straight_road, fixes, [], 1500), 26, 124)
}
