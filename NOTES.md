# Notes

## Open question
- What should be listed if a drive's first or last road leg is all a scrap of side road, as when the tanker parks at a junction just after a wild fix? The ticket says that a scrap mustn't add roads or end the leg. But a listed leg starts and ends where road legs do, and nothing else shows where the tanker was. So that scrap is listed, and a one-way one can still add roads or end the leg.

## Rules that always hold
1. Ask where the tanker was at any logged moment, and the answer is within the tolerance of what was logged, however far that was from a road.
2. A route never jumps: each road segment starts at the node where the one before it ends.
3. Collection stops come back with their exact times, in the order they were given.
4. A trip is never read against a different map from the one it was written with.
5. An upload that was damaged on the way is refused, and no upload can crash or hang the reader.
6. On a road, the distance traveled never goes down.
7. Every valid log gets an upload. A bug in matching may cost bytes, but never the trip.
8. Slowing down for a wait on the road, and pulling away from it, doesn't take the tanker off the road, however frequent the fixes. The rules below say which waits are on the road.
9. An upload that's already stored always decodes the same way.
10. Rules 1 to 9 hold for a round in parts too. Whichever parts have arrived, their fixes come back within tolerance, their stops come back exactly, and no route jumps.
11. A position that the dairy has been given never changes when more parts arrive.
12. A part is never accepted as a whole upload, nor a whole upload as a part.
13. Whatever the longest break, each road leg's time lies within exactly one listed leg, and the list is in order of time. Rules 2, 4, 5 and 6 hold for the listed legs too.
14. Listing across breaks never drops a side road that a road leg has the tanker standing on, for a marked stop or for a minute, more than twice the tolerance from the road that it left.

## Other rules
- Positions are whole centimeters on a flat grid, such as UTM or a national grid. The caller projects latitude and longitude.
- Logged times aren't stored. The caller supplies the moment that they ask about.
- A position near a road may be coded off-road. A tanker that crosses a lane on a farm track usually stays off-road, but with frequent fixes or a wide tolerance the crossing can be a road leg.
- A usual route is read a pair of segments at a time. So one that leaves out a turn back is taken to have made it, and where two segments join the same two nodes, a turn between them can be counted at the wrong end.
- The caller isn't told when a whole trip, or a whole part, is written as coordinates.
- Stops may overlap, be out of order or lie outside the log. They come back as they were given.
- The decoded vehicle stands still from the first fix of a marked stop to its last, if some place is within tolerance of all those fixes, with a centimeter to spare. If none is, they're treated like any others.
- Stops that share a fix stand still together, if some place is within tolerance of all their fixes, with a centimeter to spare. If none is, the tolerance wins: the earlier one stands still, and the rest of the later one stands still somewhere else.
- An unmarked wait also stands still, if it lasts a minute and its fixes stay within the tolerance and within 20 m of each other. A shorter one is only kept to within tolerance. A noisier one, whose fixes are only close to their mean, usually stands still, but that isn't promised.
- A wait is joined to the stops and waits that it shares a fix with, in the same way. Where no place suits them all, as in a slow queue, the stops come first, and the distance that makes a wait is halved until one does.
- If each fix of a wait is close enough to a road to be on it, but no one point of a road suits them all, that distance is also halved, until a point of a road does. What's left stands still, and the fixes that were let go are treated like any others. A marked stop that stands still never has its own fixes let go.
- If no halving leaves a minute that a point of a road suits, the whole wait stands still off-road. That includes a pause that only lasts a minute with its slow fixes. The minute may be a marked stop, or a noisier wait that keeps near its mean.
- A wait isn't halved for the roads if it has a fix that's too far from every road, as in a farmyard, or if a point of a road already suits it. Any road counts, even one that the tanker wasn't driving on.
- A crawl or a short pause along a road, that isn't held as a wait or a stop, is only held still where a point of a road suits it.
- A halt near a road may be off-road if the tanker came and went by an unmapped track.
- A fix more than 100 m from every road is off-road, however wide the tolerance. One that's within tolerance of a road by less than a centimeter may be too.
- A gap in the log is filled with the shortest likely roads. If there are none, or they're over about three times the straight line, or they'd need over 250 km/h, the trip goes off-road for a fix instead.
- That speed limit holds between any two fixes of a road leg. It's measured between the points that they're matched to, with an allowance at each end of the tolerance, or of 100 m if that's less. So at 15 m and a fix each second, a wild fix on the road within 99 m of the last one can still be taken for a drive, or within 129 m if noise had put that one behind.
- A stop or a wait stands still from its first slow fix, so the drive to it may be six of those allowances long however frequent the fixes, if it lasts long enough to have driven the excess. Its first fix still has to be within the limit of the one before, in a straight line.
- Driving the wrong way along a one-way segment is off-road. So may a fix be in a one-way hairpin whose sides are within tolerance of each other, if the fixes are frequent.
- Two road legs always have an off-road leg or a missing part between them. A turn in the middle of a two-way road doesn't end a leg. It's stored near the furthest fix, however close the nodes are, or up to that same allowance short of it if there wasn't time to drive there. Noise could take a fix past a junction, so a turn stays there unless going on is nearer to that fix by half the tolerance, or by 10 m.
- A trip that drives over 4 million segments is written as coordinates, so that `decode` reads it with its default limit.
- A node that no segment uses isn't part of the map, so changing it doesn't make a different one.
- A segment of no length counts as a centimeter long.

## Other rules for parts
- Nothing is held back from a part. It may have no fixes, and a stop may have begun in an earlier part. The same input always makes the same part.
- Stops come in the order of the parts' numbers, and then as they were given. A stop only holds still the fixes of the part that it's sent in.
- Between the fixes on either side of a missing part there's no position and no road leg, even if that part had no fixes.
- An empty list joins into a trip whose tolerance is 0.
- Of two parts that can't belong together, the one that's named is the later in the list if they differ in round or share a number, and otherwise the one with the higher number.
- A part with no fixes remembers the last time that was sent, so that time has to fit with the other parts' too.
- Parts that aren't neighbors can't be told to come from different histories of one round, unless their times clash.
- The limit on segments counts those of the joined trip's road legs. The part that's named is the one that takes it over.
- `decode` and `map_fingerprint` refuse a part as `:unknown_version(129)`.
- A drive that goes on into the next part is one road leg, with the roads between the two parts' fixes, and no repeated segment or distance. The limits on speed and on a detour hold across the cut.
- After a part that ended off-road, the next can start on a road as freely as a trip can. So with very short parts, crossing a lane can be a road leg.
- A part doesn't have the fixes before it. So if a cut comes between a turn's furthest fix and the tanker's way back, the turn is a guess, which is within the allowance, and isn't past a junction.
- Keeping a drive in one leg matters more than holding a roadside stop still across a cut. So on a road, a part ends as far back as its fixes allow.
- If a part begins with a stop or a wait, the tanker stays where the part before left it, provided that place suits all its fixes in this part, with a centimeter to spare. That holds even if they're over 100 m from the road that it was left on. Stops that share a fix count as one.
- A part can't tell whether its first fixes are the end of a wait, or part of a stop that hasn't ended. So the tanker also stays for any first fixes that the place suits, up to 120 m from it, unless that would split a stop or a wait. So with a wider tolerance than that, a stop that isn't marked yet and hasn't lasted a minute in this part can move, even though the place suits it. Otherwise a wide tolerance would swallow whole drives.
- To stay, a wait lets go of the fixes in which the tanker is steadily pulling away, and of those after a marked stop that the part begins with.
- A wait that reaches a cut may go on beyond it. So if no point of a road suits all of it, the end at the cut stands still on the road and the rest is let go, unless the rest has a wait of its own.
- If a part ends away from the roads, its last fixes stand still if they keep within about half a wait's distance of their mean, since they may be the start of a stop.

## Other rules for listing across breaks
- A break is the time from the end of one road leg to the start of the next. If it's no longer than the longest break, the two are listed as one. Each break is judged alone, and a missing part always ends a leg.
- A listed leg starts and ends where road legs do. It has the roads between them too, so listing needs the trip's map.
- A break is filled with the shortest roads, and a turn in the road counts as 200 m. A route never jumps, so it still ends the leg, however short it is, if there are none, or they're 100 m more than 250 km/h allows, or they're over three times as long as the way that the trip's positions went, plus 400 m. Each leg's end is allowed the tolerance too.
- Noise or a wild fix can take the end of a road leg astray, by up to 100 m and twice the tolerance. So a leg that starts no further than that behind the end of the one before, on the same road and facing the same way, carries straight on. That road is counted once. If they're on different segments, a place where the tanker stood can only be astray by twice the tolerance.
- A scrap is up to twice the tolerance of road beside a break. It's left out if there's a shorter way without it, or one without a turn, however far apart the legs are, and even if both have it. If the tanker turned back in the break, a scrap that goes straight on from a junction is kept.
- A whole road leg can be a scrap, as in a pause at a junction between two wild fixes. But a listed leg always has its first road leg's first segment, and its last one's last.
- If the tanker would have to turn back because just one of the two legs has more of a side road than a scrap, or of a fork's wrong branch, but no more than it may have strayed, the listed leg leaves that out. The legs' other segments then have to be within 100 m of each other by road. Such a lane is kept if both legs have it, and so is any turn inside a road leg, except in a false start.
- For rule 14, the distance is measured along the road, so a wait on a fork's wrong branch keeps that branch too. The tanker stands where a stop begins or ends, where it hardly moves during one, and where it's within the tolerance of its positions half a minute and a minute earlier, or later.
- A leg on one segment that moves no more than twice the tolerance may be facing either way, so it's taken to face the way that fits its neighbors.
- A part that ends in a wait has to guess which way the tanker faces. So after a break, a road leg's first turns are a false start if it goes no more than twice the tolerance before each. They're left out if the tanker needn't have made them.
- A break with a farm visit or a stop in it is like any other, and its off-road distance isn't counted. So rule 14 doesn't cover a stop that's off-road.
- A turn that a break hides is listed where one of the legs ends, so the road beyond that is lost.
- The limit on segments counts only those that the breaks add.
