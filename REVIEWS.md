# Reviews

## 2027-01-08, of 4e8c5c6
I called the package from throwaway programs:
- Over 400,000 drives with a wild fix or a run of them, on generated lanes and towns with one-way streets, each compared with the same drive without it. They had a fix each 1, 10 or 30 s, waits, and tolerances of 5 to 50 m, and were sent whole or in parts. That found the two bugs below.
- 60,000 odd rounds in tiny parts: loops, doubled and empty segments, tolerances from 0 to 10,000 km, fixes from a microsecond to years apart, and parts that were empty, missing, repeated or shuffled. All joined, nothing panicked, every fix and stop came back, no position changed as parts arrived, and a longest break of zero always gave `road_legs()`.
- A week parked, and days with sparse fixes or fixes that drop to (0, 0), on a map of nearly a million segments. No call took over half a second.

Below, coordinates are in centimeters and the tolerance is 1500. A wild fix is 4000 east and 4000 south of where it should be. "The ticket's map" has two-way segments 0 from (0, 0) to (100000, 0), 1 from there to (200000, 0), and 2 from (100000, 0) to (100000, 80000).

### Bug 1: a break that ends beside a junction lists roads that weren't driven, or isn't joined
**Input.** Nodes 0 to 5 are (0, 0), (81000, 0), (100000, 0), (200000, 0), (100000, 20000) and (81000, 20000). Segments 0 to 5 join nodes 0-1, 1-2, 2-3, 4-2, 1-5 and 5-4, and only segment 3 is one-way. So it's a straight road with a block beside it. Fix i, from 0 to 12, is at second 10i and (8600 + 15000i, 0). Fix 5 is wild, and fix 6 has 6 m of noise, at (98600, 600). Send it whole, and list it with a longest break of 30 s.

**Right answer.** One leg from 0 to 120, on segments 0, 1, 2, of about 1,800 m. That's what the log gives without the wild fix. The ticket asks for the segments "in the order driven", and for "the road that was passed during the break".

**What it did.** `road_legs()` is 0 to 40 on segment 0, and 60 to 120 on segments 3, 2. The list depends on the side road, and gives no warning:

| Map | Listed |
|-|-|
| As above | One leg on 0, 4, 5, 3, 2, of 2,190 m. That's round the block, and 390 m too far. |
| Without segments 4 and 5 | Two legs, though the tanker drove straight along a connected road at 54 km/h. |
| Without them, and with segment 3 two-way | One leg on 0, 1, 3, 3, 2, which turns up the side road and back. |

The same three happen with a fix each second at (8600 + 1500i, 0), if fixes 45 to 59 are wild and fix 60 is at (98600, 600). NOTES.md only promises to leave out a side road if the legs' other segments are within 100 m of each other. But the ticket has no such limit, and README.md says that a short break only ends a leg if it can't have been driven, or at a narrow fork. It's rare: generated towns had from none to 4 unjoined breaks in 1,000.

### Bug 2: in parts, a wild fix during a wait lists two turns that never happened
**Input.** On the ticket's map, there's a fix each second from 0 to 160, with no noise. The tanker goes west from (90000, 0) by 1000 each second, waits at (50000, 0) from second 40 to 120, and goes on west to (10000, 0). The fix at second 80 is wild. Send seconds 0 to 99 and 100 to 160 as two parts, join them, and list with a longest break of 5 s.

**Right answer.** One leg on segment 0 alone, of about 800 m. The ticket says that a segment "that the tanker drives straight on along through the break is listed once", on joined parts too. That's what it gives if the log is sent whole, or has no wild fix, or goes east.

**What it did.** One leg on segments 0, 0, 0, of 825 m. `road_legs()` is 0 to 79 on segment 0, and 81 to 160 on 0, 0. README.md warns that a drive may turn back at a cut, but the listing adds a second turn to that one. It's common: on generated drives with many waits, about 1 wild fix in 5 added such segments with parts of 30 s, and 1 in 12 with parts of 2 minutes.

### For the owner to decide
README.md or NOTES.md already allows each of these.
1. **A wild fix along the road adds distance and turns.** On the ticket's map, drive east from (10000, 0) by 1000 a second for 80 s, with fix 40 moved 40 m ahead or behind. It's listed on 0, 0, 0, with 855 m for 800, or 930 m if the fix is 80 m out. The ticket wanted "nothing for going out to the wild fix and back". On a straight road, about a quarter of the directions that a fix can go 40 m wild in end within tolerance of the road.
2. **Two wild fixes in a wait on the road split the drive.** Wait at (50000, 0) from second 40 to 640, with fixes 200 and 400 wild. The 199 good fixes between them are off-road, so the break is 202 s, and a longest break of 5 s gives two legs. A tanker that stops under trees would do this. On the simulated rounds, a drive was split by a long break about 1.5 times a day.
3. **A short cut is listed as the long way round, if that's within the limits.** Take a road through (0, 0), (100000, 0), (100000, 10000) and (0, 10000). Drive 400 m east to x = 74000, cross the field in 30 s, and drive 400 m west. A longest break of a minute lists 1,415 m, of which about 620 m wasn't driven. Crossing at x = 60000 gives two legs, which is the open question in NOTES.md.
