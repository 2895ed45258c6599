# Notes

## Open questions
- **Which coordinates?** SPEC.md doesn't say. They are whole centimeters on a flat grid, such as UTM or a national grid, so that tolerance is exact and every machine decodes the same answer. The caller projects latitude and longitude.
- **Must the logged times come back?** SPEC.md only asks where the tanker was at a logged moment, so they aren't stored. The caller supplies the moment.
- **May a position near a road be coded off-road?** SPEC.md only says that one far from every road must be. Here it may: a tanker that crosses a lane on a farm track stays off-road.

## Rules that always hold
1. Ask where the tanker was at any logged moment, and the answer is within the tolerance of what was logged, however far that was from a road.
2. A route never jumps: each road segment starts at the node where the one before it ends.
3. Collection stops come back with their exact times, in the order they were given.
4. A trip is never read against a different map from the one it was written with.
5. A damaged upload is refused, and no upload can crash or hang the reader.
6. On a road, the distance traveled never goes down.
