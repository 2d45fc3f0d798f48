# Notes

## Open questions about the spec
- **Is the "path-averaged attenuation" in dB or in dB/km?** A hop gives both: the total in dB, and that total divided by the path's length.
- **Should a long hop get a path reduction factor,** as in ITU-R P.530? The spec says that the total is the length-weighted sum, so none is applied. The total is what the hop loses if every zone has its rain rate at once.
- **What about a zone that the path is in for less than the stated distance?** A lookup only answers about single points, so such a sliver can lie between two of them. It may be missed, and its length then counts toward the zone before it. Many slivers can add up to more than that distance. Bad data in a sliver is refused if the lookup is asked about it, and otherwise goes unseen.
- **Should a sliver get a segment if the lookup names it while a boundary is narrowed down?** Taken as no, since each step is split at most once. With a stated distance of 1 km, a 900 m storm between two different zones can be seen and still left out. Splitting there too would count it, but a rain rate that varies smoothly would then get a segment for every millimetre, unless the splits had a limit.
- **Which zone has a path that runs along a slanting boundary?** Floats can't hold the points of such a line, so each falls on one side or the other. The hop may get hundreds of short segments in both zones, and a total anywhere between theirs. Each point is still counted once. The alternative is to ask on both sides of the path and take the wetter zone.
- **Does the path's far end belong to a segment?** Taken as no: the last segment is half-open like the rest.

## Rules that always hold
1. The segments' lengths add up to the path's length, exactly.
2. Every point before the path's far end is in exactly one segment. A boundary point is in the segment that starts there.
3. If my stated distance is 2 mm or more, no zone that the path stays in for that distance is missed. Its two ends are found to within that distance, except where the path leaves it for less than that and comes back.
4. The total attenuation is the sum of each segment's length times its specific attenuation.
5. A path of zero length has zero attenuation, and my lookup is never asked about it.
6. Bad points or bad climate data give me a failure, and never a negative, infinite or NaN attenuation.

## Other rules
- A corner's distance is the sum of the legs before it, rounded once to the millimetre, with a tie going to the even one. A leg that adds no millimetre is skipped.
- A path with no points, with one point, or no longer than half a millimetre has zero length.
- Two answers of the lookup are one zone only if the name, the rain rate and both coefficients are equal.
- A corner doesn't split a segment. Only a change of zone does.
- A path that only touches a zone at its start or at a corner gets a segment of one millimetre there.
- A rain rate that varies smoothly gets one segment for each step, at the rate where that segment starts. So the total depends a little on which end the path starts from, and less so with a shorter stated distance.
- A zone with a rain rate of 0 has no attenuation, even if its alpha is 0. It's still refused if a coefficient is negative or isn't finite.
