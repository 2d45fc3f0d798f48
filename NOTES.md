# Notes

## Open questions about the spec
- **Is the "path-averaged attenuation" in dB or in dB/km?** A hop gives both: the total in dB, and that total divided by the path's length.
- **Should a long hop get a path reduction factor,** as in ITU-R P.530? The spec says that the total is the length-weighted sum, so none is applied. The total is what the hop loses if every zone has its rain rate at once.
- **What about a zone that the path is in for less than the stated distance?** A lookup only answers about single points, so such a sliver can lie between two of them. It may be missed, and its length then counts toward the zone before it. Bad data in a sliver is refused if the lookup is asked about it, and otherwise goes unseen.
- **Does the path's far end belong to a segment?** Taken as no: the last segment is half-open like the rest.

## Rules that always hold
1. The segments' lengths add up to the path's length, exactly.
2. Every point before the path's far end is in exactly one segment. A boundary point is in the segment that starts there.
3. No zone that the path stays in for my stated distance is missed, and its two ends are found to within that distance.
4. The total attenuation is the sum of each segment's length times its specific attenuation.
5. A path of zero length has zero attenuation, and my lookup is never asked about it.
6. Bad points or bad climate data give me a failure, and never a negative, infinite or NaN attenuation.

## Other rules
- A corner's distance is the sum of the legs before it, rounded once to the millimetre. A leg that adds no millimetre is skipped.
- A path with no points, with one point, or shorter than half a millimetre has zero length.
- Two answers of the lookup are one zone only if the name, the rain rate and both coefficients are equal.
- A corner doesn't split a segment. Only a change of zone does.
- A path that only touches a zone at its start or at a corner gets a segment of one millimetre there.
- A zone with a rain rate of 0 has no attenuation, whatever its coefficients.
