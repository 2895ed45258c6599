# tripcoder
A milk tanker logs far more positions than anyone can afford to upload. This Stet package compresses such a log against a road map that the tanker and the dairy both have, so that a ten-hour round takes about 2 KB. The dairy can then ask where the tanker was at any logged moment, and the answer is within a distance that you choose.

It matches the positions to a connected route, and stores only the turns that weren't expected and a sparse schedule of distance against time. Farmyards and unmapped tracks are stored as coordinates.

This page gives [the terms](#terms), [a first program](#a-first-program), [listing across breaks](#listing-a-drive-across-breaks), [sending in parts](#sending-a-round-in-parts), [the limits](#limits), [size and speed](#size-and-speed), and [what is proved and what is only tested](#how-far-to-trust-it). NOTES.md has the finer rules.

## Terms
- A **map** is a list of **nodes**, which are points, and a list of **segments**, which are straight pieces of road between two nodes. Its **fingerprint** is a number that tells it from any other map.
- A **fix** is one logged time and position. A **wild fix** is one that's tens of meters out, as may happen under trees.
- A **stop** is a collection that you mark, with a farm and two times. A **wait** is a minute or more of standing that nobody marked.
- A **log** is the fixes and the stops of one **round**, which is usually a day's driving.
- The **tolerance** is how far a decoded position may be from the logged one.
- An **upload** is the bytes that a log is encoded as, and a **trip** is what they decode to.
- A trip is made of **legs**. A **road leg** is an unbroken drive along the map's segments, and the other legs are **off-road**.
- A **break** is the time from the end of one road leg to the start of the next. A **listed leg** is one or more road legs that are reported as one drive, across short breaks.
- A round can also be sent in **parts** as it goes. A **cut** is where one part ends and the next begins.

Positions, distances and the tolerance are whole centimeters on a flat grid such as UTM, so project latitude and longitude first.

## A first program
In an empty folder, make a program and add this package to it. `DIR` is the folder that this README is in.

```sh
stet new . tool empty
stet add DIR dairy/tripcoder
```

Replace src/main.stet with this program, which encodes a log and reads it back.

```stet
import dairy/tripcoder { Fix, Point, RoadMap, Segment, Stop }

fn main() {
  // Two kilometers of road, with a lane going north from the middle.
  nodes = [
    Point { x: 0, y: 0 },
    Point { x: 100_000, y: 0 },
    Point { x: 200_000, y: 0 },
    Point { x: 100_000, y: 80_000 },
  ]

  segments = [Segment { from: 0, to: 1 }, Segment { from: 1, to: 2 }, Segment { from: 1, to: 3 }]
  map = RoadMap(nodes, segments)

  // The tanker turns up the lane, and collects from farm 17.
  start = Moment.from_seconds(1_800_000_000)
  fixes = [
    Fix { time: start, position: Point { x: 10_200, y: 310 } },
    Fix { time: start + 60s, position: Point { x: 90_100, y: -250 } },
    Fix { time: start + 2m, position: Point { x: 100_400, y: 60_000 } },
    Fix { time: start + 9m, position: Point { x: 100_100, y: 60_300 } },
  ]

  stops = [Stop { farm: 17, arrived: start + 2m, departed: start + 9m }]
  upload = tripcoder.encode(map, fixes, stops, tolerance: 1500)  // 15 m
  Console.print("the upload has {upload.size} bytes")

  // The dairy reads it with the same map.
  trip = tripcoder.decode(map, upload)
  if trip.position_at(start + 60s) is some(position) {
    Console.print("after a minute, the tanker was at ({position.x}, {position.y})")
  }

  for leg in trip.road_legs() {
    Console.print("it drove {leg.distance / 100} m, by segments {leg.segments}")
  }

  for stop in trip.stops {
    Console.print("it stopped at farm {stop.farm} for {stop.departed - stop.arrived}")
  }
}
```

Then `stet run` prints this:

```text
the upload has 50 bytes
after a minute, the tanker was at (89250, 0)
it drove 1485 m, by segments [0, 2]
it stopped at farm 17 for 420s
```

The tanker and the dairy have to build the map from the same lists, in the same order. The format is described at the top of coder/upload.stet.

| Call | What it does |
|-|-|
| `RoadMap(nodes, segments, usual_routes)` | It builds a map, which serves any number of trips. A segment may have `is_one_way: true`. The expected turn is the straightest, unless the optional `usual_routes` take another. Each of those is the `segments` of an earlier road leg. |
| `Point.of(x, y)` | It makes a point, or returns none if a coordinate is off the grid. |
| `encode(map, fixes, stops, tolerance)` | It returns the upload. It fails if the fixes' times don't rise, or a stop ends before it starts. |
| `decode(map, upload, most_segments)` | It returns the trip. It fails with `:wrong_map`, `:damaged` or `:unknown_version`, or with `:too_many_segments` if the routes have more than the optional `most_segments` in all. |
| `map_fingerprint(upload)` | It returns the `map.fingerprint` that an upload needs, for a reader that keeps several maps. A trip has that as `trip.map_fingerprint`. |
| `trip.position_at(time)` | It returns the position, which is an estimate between fixes, and none outside `trip.start()` to `trip.end()`. |
| `trip.stops` | These are the stops, as they were given. |
| `trip.road_legs()` | It returns each road leg's times, distance and segments. A segment that's repeated is where the tanker turned back. |

## Listing a drive across breaks
A wild fix ends a road leg. If you give `road_legs_across` a longest break, it lists a drive that carries on within that time as one leg, with the roads that were passed meanwhile. That works on any trip, whether it was sent whole or in parts. To try it, replace src/main.stet with this:

```stet
import dairy/tripcoder { Fix, Point, RoadMap, Segment }

fn main() {
  map = RoadMap([Point { x: 0, y: 0 }, Point { x: 100_000, y: 0 }], [Segment { from: 0, to: 1 }])

  // The tanker drives 800 m in 80 s, and one fix is 40 m out.
  fixes = List.filled_by(81, now => Fix {
    time: Moment.from_seconds(1_800_000_000 + now),
    position: Point { x: i32(10_000 + 1000 * now), y: if now == 40 { -4000 } else { 0 } },
  })

  trip = tripcoder.decode(map, tripcoder.encode(map, fixes, [], tolerance: 1500))
  Console.print("the trip has {trip.road_legs().size} road legs")

  for leg in trip.road_legs_across(map, longest_break: 5s) {
    Console.print("one drive of {leg.distance / 100} m in {leg.end - leg.start}")
  }
}
```

It prints this:

```text
the trip has 2 road legs
one drive of 795 m in 80s
```

`trip.road_legs_across(map, longest_break, most_segments)` needs the trip's own map, since a break can pass segments that neither leg has. It fails with `:wrong_map` for any other, and with `:too_many_segments` if the breaks add more than the optional `most_segments`. A longest break of zero or less gives the same list as `road_legs()`.

## Sending a round in parts
The tanker can send what it has at any time, and the dairy joins whichever parts have arrived. This program sends one drive in three parts.

```stet
import dairy/tripcoder { Fix, Point, RoadMap, Segment }

fn main() {
  map = RoadMap([Point { x: 0, y: 0 }, Point { x: 100_000, y: 0 }], [Segment { from: 0, to: 1 }])
  fixes = List.filled_by(81, now => Fix {
    time: Moment.from_seconds(1_800_000_000 + now),
    position: Point { x: i32(10_000 + 1000 * now), y: 0 },
  })

  // The latest part is all that the tanker has to keep while its power is off.
  first = tripcoder.first_part(map, round: 7, tolerance: 1500, fixes[..30], [], is_last: false)
  second = tripcoder.next_part(map, first, fixes[30..60], [], is_last: false)
  third = tripcoder.next_part(map, second, fixes[60..], [], is_last: true)

  // At the dairy, parts may come in any order, or twice.
  early = tripcoder.join(map, [third, first, third])
  for range in early.missing { Console.print("parts {range.first} to {range.last} are missing") }
  Console.print("road legs so far: {early.trip.road_legs().size}")

  whole = tripcoder.join(map, [third, first, second])
  Console.print("road legs in the end: {whole.trip.road_legs().size}")
}
```

It prints this:

```text
parts 1 to 1 are missing
road legs so far: 2
road legs in the end: 1
```

| Call | What it does |
|-|-|
| `first_part(map, round, tolerance, fixes, stops, is_last)` | It returns part 0 of the round that has this 32-bit number. It fails as `encode` does. |
| `next_part(map, latest, fixes, stops, is_last)` | It returns the part after `latest`, with the fixes and the ended stops that haven't been sent. It also fails with `:fix_out_of_order(0)` if the first fix is no later than one already sent, with `:after_last`, or with `:damaged`, `:wrong_map`, `:whole_upload` or `:unknown_version` if it can't read `latest`. |
| `part_label(bytes)` | It returns a part's `round`, `number` and `map_fingerprint`, and doesn't need the map. |
| `join(map, parts, most_segments)` | It returns the `trip`, whether that `has_last`, and the ranges of parts that are `missing` below the highest number. The trip has no position between the fixes on either side of a missing part. |

`join` fails with a JoinError, which has the `index` in the list of a part at fault, and the `problem`. That's `:damaged`, `:wrong_map`, `:whole_upload`, `:unknown_version` or `:too_many_segments`, or for parts that can't belong together, `:other_round`, `:other_tolerance`, `:number_taken`, `:after_last`, `:out_of_order` or `:follows_another`. The format is described at the top of coder/parts.stet.

## Limits
**Any trip**
- A coordinate has to be within 10,000 km of the origin.
- The tolerance should be well above the receiver's noise, since each fix that misses the road costs a trip off it. All the figures here are from simulated rounds, and no real log has been tried.
- `most_segments` is 4 million by default, and each segment takes 40 bytes of memory once it's decoded. A trip that drives over 4 million is written as coordinates, so that `decode` can read it.
- If matching to the roads goes wrong, a whole upload or a whole part is written as coordinates. It's then larger and has no road legs, and the caller isn't told.
- The checksum and the fingerprint catch accidents, but neither is a signature.

**Road legs**
- A fix more than 100 m from every road is off-road, however wide the tolerance. So is driving the wrong way along a one-way segment.
- A gap in the log is filled with the shortest likely roads. If there are none, or they're over about three times the straight line, or they'd need over 250 km/h, the trip goes off-road for a fix instead.
- Each end of a leg can be out by the tolerance. Where nodes are close it's usually short by most of that, so at 100 m a drive of 600 m may be given as 400 m.
- Crossing a lane on a farm track can be a road leg, as with five fixes a second at 15 m, or one a second at 25 m. Listing across breaks can then add the lane between two crossings.
- A one-way hairpin can split a drive, if its sides are within tolerance of each other and the fixes are frequent. The segment that crosses over is then in neither leg.

**Listing across breaks**
- A missing part always ends a listed leg. So does a break that can't have been driven by road, however short it is. That's when the roads don't connect, or they're 100 m more than 250 km/h allows, or they're over three times as long as the way that the trip's positions went, plus 400 m. Each leg's end is allowed the tolerance too. Rarely, that includes a leg that had gone over 130 m up the wrong branch of a narrow fork.
- A short cut across a field is listed as the way round by road, if that's within those limits.
- A wild fix that lands on a road may have been matched as a drive there and back. That's stored inside a road leg, so its turns and its distance stay in the list.
- A break can be longer than its wild fixes, since a wait or a few good fixes beside them may be off-road too. Two wild fixes in one wait can make a break of all the time between them.
- A side road that's beside a break may be taken for noise. Up to twice the tolerance of it is left out if the drive is shorter without it, and up to 100 m more if only one leg has it and the legs are close. It stays if a road leg has the tanker standing further up it than twice the tolerance, for a marked stop or for a minute, even if that's the wrong branch of a fork.
- A listed leg's first and last segments are always those of its road legs. So if its first or last road leg is only a pause on a side road, that road stays listed. If the road is one-way, the list may go round a block to reach it, or break there.
- Rarely, a wait with wild fixes and cuts in it is listed with two turns that weren't made. One generated wait in 200,000 was, at a tolerance of 50 m with a node each 10 m.

**Parts**

A part is made without the fixes that come after it, and what it says is never taken back.
- Where later fixes show that a part ended on the wrong road, or facing the wrong way, the drive may turn back or break there. That happens at a narrow fork, and just after the tanker joins a road, so it's commoner with short parts. Listing across breaks leaves out such a turn if it comes just after a break, and within twice the tolerance.
- A stop or a wait moves at a cut, unless the place where the last part left it is within tolerance of its next fixes. On a road, a part ends as far back as its fixes allow, which keeps the drive in one leg, so a noisy stop there often edges forward.

**Time**

The time that a call takes grows in line with the log, with these known exceptions.
- A long gap in the log may search much of the map.
- So may each break that's listed across, as far as 250 km/h could go in it. A break of hours that no road fills takes about 3 s on a map of a million segments, so keep the longest break to minutes for uploads that you don't trust.
- A fix may be read once for each stop that covers it.
- While the tanker creeps, each fix may be compared with the last minute's, which takes about 5 us at ten fixes a second and 300 us at a thousand.
- A junction costs the square of its roads, so one with 8,000 takes 0.4 s to build.

## Size and speed
demo/main.stet compresses one simulated milk round, and bench/main.stet measures many. In this folder, `stet build demo/main.stet -o tmp/demo` builds the first as tmp/demo, and the other is built in the same way. These figures are for a simulated ten-hour round of about 240 km, with a fix each second and 3 m of noise, which is 590 KB as plain fixes.

| Tolerance | Upload |
|-|-|
| 5 m | 7,400 bytes |
| 10 m | 2,230 bytes |
| 15 m | 1,900 bytes, or 1,810 with usual routes, or 3,210 with no roads |
| 50 m | 1,320 bytes |

Encoding such a day takes about 12 ms, and decoding 0.15 ms. A map of a million segments takes 0.3 s to build. Times on whole seconds are cheapest. If they vary by milliseconds, each point that's kept takes about ten more bits.

The same rounds cost this much in parts, at 15 m. Whole, they average 24 road legs, and no stop moves.

| A part each | Bytes a part | As separate uploads | Bytes a round | Road legs | Stops that move |
|-|-|-|-|-|-|
| 10 s | 46.1 | 33.9 | 170,700 | 27 | 49% |
| 30 s | 47.2 | 35.3 | 58,200 | 26 | 39% |
| 2 minutes | 52.5 | 40.3 | 16,200 | 25 | 28% |
| 10 minutes | 81.1 | 68.4 | 5,000 | 24 | 13% |

A part of two minutes takes about 40 us to make, however late in the round, and a day of them takes 0.6 ms to join. Joining 400,000 parts takes 0.4 s.

With one fix in 200 wild, those rounds' 24 drives are 114 road legs, and 2.3 km short. Across breaks of 5 s they're 26 legs, and 0.8 km over. Listing a day takes 0.2 ms, and a year 130 ms.

## How far to trust it
The claims are in tripcoder.stet, coder/trip.stet and coder/proved.stet. They all suppose that memory doesn't run out. In this folder, `stet prove --thorough` proves them, and `stet test --thorough --scripts` runs the tests.

**Proved**
- `encode` refuses exactly the logs whose times don't rise or that have a stop that ends before it starts. For any other it returns an upload, and can't panic or loop forever.
- With the same map, that upload decodes. Every logged position comes back within tolerance, and the stops come back exactly, in the order given.
- In any upload that's accepted, each road leg can be driven on the segments that the map was built from: each starts at the node and the place where the last one ended, in a direction that it allows. The distance along it never goes down, and two road legs have an off-road leg between them.
- No bytes can make `decode` or `map_fingerprint` panic or loop forever, and the same goes for a Trip's `start`, `end`, `position_at` and `road_legs`. A decoded trip has at most 227 segments, kept points and stops for each byte, and at most `most_segments` segments.
- `decode` only accepts an upload that has the right checksum and this map's 64-bit fingerprint. An upload for a map with another fingerprint fails with `:wrong_map`, which names the one that it needs.
- `first_part` refuses exactly what `encode` does. `next_part` refuses that too, and a fix that's no later than the end of the latest part, and anything after the last part. It refuses nothing else, given a latest part that it can read and carry on from. Either returns a part that can be read with the same map.
- If a list of parts joins with the default `most_segments`, each part's fixes come back within tolerance, and each of its stops is in the trip, whichever other parts are there. From a part's first fix to its last, there's a position at every moment, and it's the same in every such list.
- In any list that joins, each road leg can be driven, as above, there are at most `most_segments` segments, and every part has the right checksum and this map's fingerprint.
- No bytes can make `next_part`, `part_label` or `join` panic or loop forever, and no log can do that to `first_part` or `next_part`.
- No bytes are accepted both as a whole upload and as a part.
- Whenever `road_legs_across` returns a list, each road leg's time lies within exactly one listed leg, and the list is in order of time. A listed leg starts when a road leg does, and ends when one does.
- A break that's longer than the longest break ends a listed leg. So does each missing part that `join` has noticed. That it notices them all is only tested.
- Each listed leg can be driven, as above, and its distance isn't negative. That doesn't prove that its segments are the ones driven, or even those of its road legs.
- `road_legs_across` refuses a map with another fingerprint, and never refuses the trip's own as `:wrong_map`. Nothing can make it panic or loop forever.

**Checked on every call**
- Matching to the roads isn't proved to give a right answer, and road legs aren't proved to read back as they were written. So `encode` decodes its own upload and compares it with the log. If they differ, or the match is impossible or has over 4 million segments, it writes the whole trip as coordinates, which is proved to be right. That keeps every promise above.
- `first_part` and `next_part` do the same for each part. They also check that a match joins on to the place where the last part ended, and can be carried on from.

**Only tested**

Tests check each of these, but nothing proves it.
- The fallback to coordinates isn't needed, on generated maps and logs and on large, awkward ones.
- Matching picks the roads that were really driven, gives each road leg the right times and distance, and makes small uploads.
- Road legs keep to the limits of 250 km/h, of 100 m from a road, and on a detour.
- The tanker stands still through stops and waits. Finding them is compared with a slow search.
- A turn in the road is stored at its furthest fix, on generated bends, junctions and spacings of nodes.
- A wait on the road doesn't split the drive, on generated ways of slowing down and pulling away, and beside corners at up to 50 fixes a second. Which slow fixes are let go is compared with a slow search too. NOTES.md says which waits stay off-road.
- A changed map gets another fingerprint, and a flipped bit or lost bytes spoil the checksum.
- Uploads and parts from version 1 of the format can still be read.
- A trip starts at its first fix and ends at its last, and a refused log names the item at fault.
- The parts of one round do join, and each part can be carried on from and remembers the last time that was sent.
- Joining refuses parts that can't belong together, names one at fault, and reports what's missing. A part is tied to the one before it by that one's 32-bit checksum.
- A joined trip has no stops but its parts', in their order. Between two parts' fixes the position never changes, and is none if a part is missing.
- A drive goes on across a cut with nothing repeated, and the tanker stays where it was left.
- A short break is listed across at all, within the limits above, and a listed leg has the right segments and distance. That includes keeping a lane that the tanker stood on, and leaving out side roads and turns that were only noise, each on generated drives.
- `road_legs_across` fails with `:too_many_segments` when the breaks add too many, and only then. A longest break of zero gives the very list of `road_legs()`. The search for the roads between two legs is compared with a slow one.
- Building a RoadMap doesn't panic.
- A call's time grows in line with the log. The proofs only say that it ends.
