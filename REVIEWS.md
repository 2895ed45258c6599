# Reviews

Both bugs of the first review are fixed, and so are bugs 2 and 3 of the second, apart from the one-way hairpin. README.md gives the rest as limits.

## 2027-01-08, of 4e8c5c6
I called the package from throwaway programs:
- Over 400,000 drives with a wild fix or a run of them, on generated lanes and towns with one-way streets, each compared with the same drive without it. They had a fix each 1, 10 or 30 s, waits, and tolerances of 5 to 50 m, and were sent whole or in parts. That found the two bugs below.
- 60,000 odd rounds in tiny parts: loops, doubled and empty segments, tolerances from 0 to 10,000 km, fixes from a microsecond to years apart, and parts that were empty, missing, repeated or shuffled. All joined, nothing panicked, every fix and stop came back, no position changed as parts arrived, and a longest break of zero always gave `road_legs()`.
- A week parked, and days with sparse fixes or fixes that drop to (0, 0), on a map of nearly a million segments. No call took over half a second.

Below, coordinates are in centimeters and the tolerance is 1500. A wild fix is 4000 east and 4000 south of where it should be. "The ticket's map" has two-way segments 0 from (0, 0) to (100000, 0), 1 from there to (200000, 0), and 2 from (100000, 0) to (100000, 80000).

### Bug 1: a break that ends beside a junction lists roads that weren't driven, or isn't joined
**Input.** Nodes 0 to 5 are (0, 0), (81000, 0), (100000, 0), (200000, 0), (100000, 20000) and (81000, 20000). Segments 0 to 5 join nodes 0-1, 1-2, 2-3, 4-2, 1-5 and 5-4, and only segment 3 is one-way. So it's a straight road with a block beside it. Fix i, from 0 to 12, is at second 10i and (8600 + 15000i, 0). Fix 5 is wild, and fix 6 has 6 m of noise, at (98600, 600). Send it whole, and list it with a longest break of 30 s.

**Right answer.** One leg from 0 to 120, on segments 0, 1, 2, of about 1,800 m. That's what the log gives without the wild fix. The ticket asks for the segments "in the order driven", and for "the road that was passed during the break".

**What it did.** `road_legs()` is 0 to 40 on segment 0, and 60 to 120 on segments 3, 2. The list depends on the side road, and gives no warning:

| Map | Listed |
|-|-|
| As above | One leg on 0, 4, 5, 3, 2, of 2,190 m. That's round the block, and 390 m too far. |
| Without segments 4 and 5 | Two legs, though the tanker drove straight along a connected road at 54 km/h. |
| Without them, and with segment 3 two-way | One leg on 0, 1, 3, 3, 2, which turns up the side road and back. |

The same three happen with a fix each second at (8600 + 1500i, 0), if fixes 45 to 59 are wild and fix 60 is at (98600, 600). NOTES.md only promises to leave out a side road if the legs' other segments are within 100 m of each other. But the ticket has no such limit, and README.md says that a short break only ends a leg if it can't have been driven, or at a narrow fork. It's rare: generated towns had from none to 4 unjoined breaks in 1,000.

### Bug 2: in parts, a wild fix during a wait lists two turns that never happened
**Input.** On the ticket's map, there's a fix each second from 0 to 160, with no noise. The tanker goes west from (90000, 0) by 1000 each second, waits at (50000, 0) from second 40 to 120, and goes on west to (10000, 0). The fix at second 80 is wild. Send seconds 0 to 99 and 100 to 160 as two parts, join them, and list with a longest break of 5 s.

**Right answer.** One leg on segment 0 alone, of about 800 m. The ticket says that a segment "that the tanker drives straight on along through the break is listed once", on joined parts too. That's what it gives if the log is sent whole, or has no wild fix, or goes east.

**What it did.** One leg on segments 0, 0, 0, of 825 m. `road_legs()` is 0 to 79 on segment 0, and 81 to 160 on 0, 0. README.md warns that a drive may turn back at a cut, but the listing adds a second turn to that one. It's common: on generated drives with many waits, about 1 wild fix in 5 added such segments with parts of 30 s, and 1 in 12 with parts of 2 minutes.

### For the owner to decide
README.md or NOTES.md already allows each of these.
1. **A wild fix along the road adds distance and turns.** On the ticket's map, drive east from (10000, 0) by 1000 a second for 80 s, with fix 40 moved 40 m ahead or behind. It's listed on 0, 0, 0, with 855 m for 800, or 930 m if the fix is 80 m out. The ticket wanted "nothing for going out to the wild fix and back". On a straight road, about a quarter of the directions that a fix can go 40 m wild in end within tolerance of the road.
2. **Two wild fixes in a wait on the road split the drive.** Wait at (50000, 0) from second 40 to 640, with fixes 200 and 400 wild. The 199 good fixes between them are off-road, so the break is 202 s, and a longest break of 5 s gives two legs. A tanker that stops under trees would do this. On the simulated rounds, a drive was split by a long break about 1.5 times a day.
3. **A short cut is listed as the long way round, if that's within the limits.** Take a road through (0, 0), (100000, 0), (100000, 10000) and (0, 10000). Drive 400 m east to x = 74000, cross the field in 30 s, and drive 400 m west. A longest break of a minute lists 1,415 m, of which about 620 m wasn't driven. Crossing at x = 60000 gives two legs, which is the open question in NOTES.md.

## 2027-01-08, of d135b87
The last review tried wild fixes and parts, so I compared `road_legs()` with drives whose true route was known, sent whole and with no wild fix:
- 28,800 generated drives on winding lanes, with dead ends, waits and marked stops. They had a node each 2, 10 or 70 m or one segment a lane, a fix each 0.1, 1 or 10 s, and tolerances of 5 to 100 m, with and without noise. None fell back to coordinates, and every stop and wait stood still.
- Waits within 20 m of a junction, at up to 20 fixes a second, and farm tracks that cross a lane.
- A roundabout, a dual carriageway, a lay-by and a wait on a bridge. At 5 and 15 m, each had the right segments.
- A week's log with a long gap or a far wild fix, on a map of 800,000 segments. None took over a second.

That found three bugs, all in the road legs. None of them loses a fix or a stop. Coordinates are in centimeters, the logs below have no noise, and "the ticket's map" is as above.

### Bug 1: crossing a lane on a farm track is listed as driving on it
**Input.** The map is one segment, from (0, 0) to (200000, 0). The tanker goes steadily from (50000, -15000) to (50000, 15000) in 100 s, with five fixes a second. The tolerance is 1500.

**Right answer.** No road legs. NOTES.md says that "a tanker that crosses a lane on a farm track stays off-road", and only excepts very short parts. That's what it gives with a fix each second.

**What it did.** A road leg from 45.2 to 54.8 s, of 0 m, on segment 0. With a fix each second, a tolerance of 2500 gives one from 42 to 58 s.

It can add distance too. With ten fixes a second, cross in 50 s, be at (52000, 15000) at 52 s, and cross back to (70000, -15000) at 102 s. There are two road legs, and a longest break of a minute lists 112 m along a lane that was only crossed.

### Bug 2: with frequent fixes, a wait just past a turn splits the drive
**Input.** On the ticket's map, there are ten fixes a second for 150 s, and the tolerance is 1500. The tanker goes east from (71000, 0) by 1000 a second, and turns north at the junction. It waits at (100000, 1000) from second 30 to 120, and goes on north at the same speed.

**Right answer.** One road leg on segments 0, 2, of about 600 m. Every fix is exactly on the road, and rule 8 in NOTES.md says that slowing down for a wait on the road doesn't take the tanker off it. It does give one leg without the wait, or with five fixes a second.

**What it did.** Two legs: 0 to 27.7 s on segment 0, with 262 m, and 27.9 to 150 s on segment 2, with 290 m. The fix between them is off-road. It's the same if the wait is a marked stop. Listing across breaks of 5 s does join them.

At ten fixes a second and 15 m, about 1 in 50 generated drives of 4 km was split, though they braked smoothly. With noise it was 1 in 1,200. Of 328 waits beside this junction, 4 were split at 15 m and 64 at 20 m, and at twenty fixes a second, 68 and 110.

A split without a wait may be related. Take one-way segments round (0, 0), (100000, 0), (100000, 1200) and (0, 1200). With ten fixes a second, be at (50000, 0) at 0 s, the next two corners at 50 and 55 s, and (50000, 1200) at 110 s. A tolerance of 5000 gives two legs, of 828 m in all for 1,012 m, and neither has the segment that crosses over. With a fix each second it's one leg.

### Bug 3: where nodes are close, a turn in the road is stored short, and distance is lost
**Input.** A straight two-way road goes from (0, 0) to (200000, 0), with a node each 1000. With a fix each second, the tanker drives from (20000, 0) to (50000, 0) in 60 s, and back in another 60 s.

**Right answer.** A turn near x = 50000, and about 600 m. NOTES.md says that a turn is "stored near the furthest fix", and short of it only "if there wasn't time to drive there". This is 18 km/h. The same road with a node each kilometer gets it right.

**What it did.** It turned early by most of the tolerance, and left out the segments beyond. That matters most at wide tolerances.

| Tolerance | Turned short by | Distance | With a node each kilometer |
|-|-|-|-|
| 15 m | 10 m | 555 m | Under 1 m short, and 585 m |
| 50 m | 40 m | 425 m | Under 1 m short, and 575 m |
| 100 m | 91 m | 300 m | Under 1 m short, and 600 m |
