# Notes

## Open questions
- **Which coordinates?** SPEC.md doesn't say. They are whole centimeters on a flat grid, such as UTM or a national grid, so that tolerance is exact and every machine decodes the same answer. The caller projects latitude and longitude.
- **Must the logged times come back?** SPEC.md only asks where the tanker was at a logged moment, so they aren't stored. The caller supplies the moment.
- **May a position near a road be coded off-road?** SPEC.md only says that one far from every road must be. Here it may: a tanker that crosses a lane on a farm track stays off-road.
- **Should a wait on the road stand still, or stay on the road?** Here standing still wins. A wait takes in the slow fixes before and after it, and if no point of the road suits them all, it's off-road and splits the drive in two, as a farm would. At 15 m, that's up to 6% of waits 5 m from the road's line, and half of those at 8 m. The alternative is to hold fewer of those slow fixes still.
- **Should a usual route be read as a whole?** Each pair of its segments is read alone. So one that leaves out a turn back is taken to have made it, and where two segments join the same two nodes, a turn between them can be counted at the wrong end. That costs a few bits. Changing it would change such a map's fingerprint, and its stored uploads would be refused.
- **Should the caller be told when a whole trip is written as coordinates?** They aren't, since the upload still keeps every promise. The alternative is for `encode` to return more than the bytes.
- **What if stops overlap, and no one place is within tolerance of them both?** Standing still through both would break SPEC.md's tolerance, so the vehicle moves once. The stops' times are still exact.
- **What does an unmarked wait have to stay close to?** SPEC.md only says that stops are retained. Here its fixes have to be close to each other. A noisier one, whose fixes are only close to their mean, usually stands still too, but that isn't promised: it would take in the drive up to a wait and away from it.

## Rules that always hold
1. Ask where the tanker was at any logged moment, and the answer is within the tolerance of what was logged, however far that was from a road.
2. A route never jumps: each road segment starts at the node where the one before it ends.
3. Collection stops come back with their exact times, in the order they were given.
4. A trip is never read against a different map from the one it was written with.
5. An upload that was damaged on the way is refused, and no upload can crash or hang the reader.
6. On a road, the distance traveled never goes down.
7. Every valid log gets an upload. A bug in matching may cost bytes, but never the trip.

## Other rules
- Stops may overlap, be out of order or lie outside the log. They come back as they were given.
- The decoded vehicle stands still from the first fix of a marked stop to its last, if some place is within tolerance of all those fixes, with a centimeter to spare. If none is, they're treated like any others.
- Stops that share a fix stand still together, if some place is within tolerance of all their fixes, with a centimeter to spare. If none is, the earlier one stands still, and the rest of the later one stands still somewhere else.
- An unmarked wait also stands still, if it lasts a minute and its fixes stay within the tolerance and within 20 m of each other. A shorter one is only kept to within tolerance.
- A wait is joined to the stops and waits that it shares a fix with, in the same way. Where no place suits them all, as in a slow queue, the stops come first, and the distance that makes a wait is halved until one does.
- A fix more than 100 m from every road is off-road, however wide the tolerance. One that's within tolerance of a road by less than a centimeter may be too.
- A gap in the log is filled with the shortest likely roads. If there are none, or they're over about three times the straight line, or they'd need over 250 km/h, the trip goes off-road for a fix instead.
- That speed limit holds between any two fixes of a road leg. It's measured between the points that they're matched to, with an allowance at each end of the tolerance, or of 100 m if that's less. So at 15 m and a fix each second, a wild fix on the road within 99 m of the last one can still be taken for a drive, or within 129 m if noise had put that one behind.
- Driving the wrong way along a one-way segment is off-road.
- Two road legs always have an off-road leg between them. A turn in the middle of a road doesn't end a leg. It's stored near the furthest fix, or up to that same allowance short of it if there wasn't time to drive there.
- A trip that drives over 4 million segments is written as coordinates, so that `decode` reads it with its default limit.
- A node that no segment uses isn't part of the map, so changing it doesn't make a different one.
- A segment of no length counts as a centimeter long.
