# Notes
No question about the spec is open. README.md explains the terms, and has the limits that a user needs to know.

## Rules that always hold
1. Ask where the tanker was at any logged moment, and the answer is within the tolerance of what was logged, however far that was from a road.
2. A route never jumps: each road segment starts at the node where the one before it ends.
3. Collection stops come back with their exact times, in the order they were given, even if they overlap, are out of order or lie outside the log.
4. A trip is never read against a different map from the one it was written with.
5. An upload that was damaged on the way is refused, and no upload can crash or hang the reader.
6. On a road, the distance traveled never goes down.
7. Every valid log gets an upload. A bug in matching may cost bytes, but never the trip.
8. Slowing down for a wait on the road, and pulling away from it, doesn't take the tanker off the road, however frequent the fixes. The rules below say which waits are on the road.
9. An upload that's already stored always decodes the same way.
10. Rules 1 to 9 hold for a round in parts too. Whichever parts have arrived, their fixes come back within tolerance, their stops come back exactly, and no route jumps.
11. A position that the dairy has been given never changes when more parts arrive.
12. A part is never accepted as a whole upload, nor a whole upload as a part.
13. Whatever the longest break, each road leg's time lies within exactly one listed leg, and the list is in order of time. Rules 2, 4, 5 and 6 hold for the listed legs too.
14. Listing across breaks never drops a side road that a road leg has the tanker standing on, for a marked stop or for a minute, more than twice the tolerance along the road from the one that it left.

## Maps
- A node that no segment uses isn't part of the map, so changing it doesn't make a different one.
- A segment of no length counts as a centimeter long.
- A usual route is read a pair of segments at a time. So one that leaves out a turn back is taken to have made it, and where two segments join the same two nodes, a turn between them can be counted at the wrong end.

## Standing still
A place *suits* some fixes if it's within tolerance of them all, with a centimeter to spare.
- The decoded tanker stands still from the first fix of a marked stop to its last, if some place suits those fixes. If none does, they're treated like any others.
- An unmarked wait also stands still, if it lasts a minute and its fixes stay within its *width* of each other, which is the tolerance or 20 m, whichever is less. A shorter one is only kept to within tolerance. A noisier one, whose fixes are only close to their mean, usually stands still, but that isn't promised.
- Stops and waits that share a fix stand still together, if some place suits them all. If none does, the tolerance wins. Of two stops, the earlier stands still, and the rest of the later one stands still somewhere else. Stops come before waits.
- A wait's width is halved until a place suits it and all that it's joined to, as in a slow queue. If each of its fixes could be on a road, the width is also halved until a point of a road suits it. Any road counts, even one that the tanker wasn't driving on. What's left stands still, and the fixes that were let go are treated like any others. A marked stop that stands still never has its own fixes let go.
- A wait stands still off-road, whole, if it has a fix that's too far from every road, or if no halving leaves a minute that a point of a road suits. That minute may be a marked stop, or a noisier wait. A pause that only lasts a minute with its slow fixes is off-road for that reason.
- A crawl or a short pause along a road, that isn't a wait or a stop, is only held still where a point of a road suits it.

## Matching to the roads
The *allowance* for noise is the tolerance, or 100 m if that's less.
- A fix that's near a road may still be off-road, as when it's within tolerance by less than a centimeter, or is in a halt that the tanker reached and left by an unmapped track.
- The limit of 250 km/h holds between any two fixes of a road leg. It's measured between the points that they're matched to, with the allowance at each end. So at 15 m and a fix each second, a wild fix on the road within 99 m of the last one can still be taken for a drive, or within 129 m if noise had put that one behind.
- A stop or a wait stands still from its first slow fix, so the drive to it may be six allowances long however frequent the fixes, if it lasts long enough to have driven the excess. Its first fix still has to be within the speed limit of the one before, in a straight line.
- A turn in the middle of a two-way road doesn't end a leg. It's stored near the furthest fix, however close the nodes are, or up to the allowance short of it if there wasn't time to drive there. Noise could take a fix past a junction, so a turn stays there unless going on is nearer to that fix by half the tolerance, or by 10 m.
- Two road legs always have an off-road leg or a missing part between them.
- Logged times aren't stored. The caller supplies the moment that they ask about.

## Making parts
- Nothing is held back from a part. It may have no fixes, and a stop may have begun in an earlier part, but a stop only holds still the fixes of the part that it's sent in. The same input always makes the same part.
- A drive that goes on into the next part is one road leg, with the roads between the two parts' fixes, and no repeated segment or distance. The limits on speed and on a detour hold across the cut.
- After a part that ended off-road, the next can start on a road as freely as a trip can. So with very short parts, crossing a lane can be a road leg.
- If a cut comes between a turn's furthest fix and the tanker's way back, the turn is a guess, which is within the allowance, and isn't past a junction.
- If a part begins with a stop or a wait, the tanker stays where the part before left it, provided that place suits all its fixes in this part, even if they're over 100 m from the road that it was left on. Stops that share a fix count as one. To stay, a wait lets go of the fixes in which the tanker is steadily pulling away, and of those after a marked stop that the part begins with.
- A part can't tell whether its first fixes end a wait, or are in a stop that hasn't ended. So the tanker also stays for any first fixes that the place suits, unless that would split a stop or a wait. They have to be within 120 m of it, or a wide tolerance would swallow whole drives. So with a wider one, a stop that isn't marked yet and hasn't lasted a minute in this part can move, even though the place suits it.
- A wait that reaches a cut may go on beyond it. So if no point of a road suits all of it, the end at the cut stands still on the road and the rest is let go, unless the rest has a wait of its own.
- If a part ends away from the roads, its last fixes stand still if they keep within about half a wait's width of their mean, since they may be the start of a stop.

## Joining parts
- Stops come in the order of the parts' numbers, and then as they were given.
- A missing part leaves a hole with no position and no road leg, even if that part had no fixes.
- An empty list joins into a trip whose tolerance is 0.
- Of two parts that can't belong together, the one that's named is the later in the list if they differ in round or share a number, and otherwise the one with the higher number.
- Parts that aren't neighbors can't be told to come from different histories of one round, unless their times clash. A part with no fixes remembers the last time that was sent, so that time can clash too.
- The limit on segments counts those of the joined trip's road legs. The part that's named is the one that takes it over.
- `decode` and `map_fingerprint` refuse a part as `:unknown_version(129)`.

## Listing across breaks
- Each break is judged alone, and is filled with the shortest roads, where a turn in the road counts as 200 m.
- A break with a farm visit or a stop in it is like any other, and its off-road distance isn't counted. So rule 14 doesn't cover a stop that's off-road.
- A turn that a break hides is listed where one of the legs ends, so the road beyond that is lost.
- A *scrap* is up to twice the tolerance of road beside a break, and may be a whole road leg, as in a pause at a junction between two wild fixes. It's left out if there's a shorter way without it, or one without a turn, however far apart the legs are, and even if both have it. If the tanker turned back in the break, a scrap that goes straight on from a junction is kept.
- A wild fix can take the end of a road leg *astray* by 100 m more than a scrap. So a leg that starts no further than that behind the end of the one before, on the same road and facing the same way, carries straight on, and that road is counted once. That much of a side road, or of a fork's wrong branch, is left out too, if the tanker would have to turn back on it, just one leg has it, and the legs' other segments are within 100 m of each other by road. If the legs are on different segments, a place where the tanker stood can only be astray by a scrap.
- For rule 14, the tanker stands where a stop begins or ends, where it hardly moves during one, and where it's within the tolerance of its positions half a minute and a minute earlier, or later.
- A leg on one segment that moves no more than twice the tolerance may be facing either way, so it's taken to face the way that fits its neighbors.
- A turn inside a road leg is kept, unless it's in a *false start*. A part that ends in a wait has to guess which way the tanker faces. So after a break, a road leg's first turns are a false start if it goes no more than twice the tolerance before each, and they're left out if the tanker needn't have made them.
