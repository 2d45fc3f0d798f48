# Notes

## Rules that always hold
1. The segments' lengths add up to the path's length, exactly.
2. Every point before the path's far end is in exactly one segment. A boundary point is in the segment that starts there.
3. If my tolerance is 2 mm or more, no zone that the path stays in for that distance is missed. Its two ends are found to within that distance, except where the path leaves it for less than that and comes back.
4. The total attenuation is the sum of each segment's length times its specific attenuation.
5. A path of zero length has zero attenuation, and my lookup is never asked about it.
6. I never get a negative, infinite or NaN attenuation, fade or outage. Bad points or bad climate data give me a failure instead.
7. The outage for the fade at any percentage from 0.001 to 1 is that percentage again, to one part in a billion. The exceptions are a reference fade of 0, whose outage is always "under", and one under 10^-308 dB, which is answered as well as floats allow.
8. No fade at a percentage from 0.001 to 1 is above the fade at 0.001%, or below the fade at 1%.
9. Beyond rounding, the reference fade doesn't depend on the segments' order or names, and never falls when I add a stretch with less specific attenuation than all the rest.
10. The rows in whole metres are the hop's segments, one each and in order, and add up to the foot of their table, even if one then isn't at its nearest metre. No length in that table is negative, or a metre or more from the exact one.

## Other rules
- A corner's distance is the sum of the legs before it, rounded once to the millimetre, with a tie going to the even one. A leg that adds no millimetre is skipped. So a path with no points, with one point, or no longer than half a millimetre has zero length.
- Only a change of zone splits a segment, and a corner doesn't. Two answers of the lookup are one zone only if the name, the rain rate and both coefficients are equal.
- Each step is split at most once. So a rain rate that varies smoothly gets one segment for each step, at the rate where that segment starts.
- A zone that's shorter than the tolerance may be missed even if the lookup named it while a boundary was narrowed down, and many such slivers can add up to more than the tolerance. Bad data in one is refused if the lookup is asked about it, and otherwise goes unseen.
- A path that runs along a slanting boundary may get hundreds of short segments in both zones, and a total anywhere between theirs.
- A zone with a rain rate of 0 has no attenuation, even if its alpha is 0. It's still refused if a coefficient is negative or isn't finite.
- A bad question is refused even on a dry or empty hop. If several things are wrong, the percentage or margin is reported first, then the frequency, then the length.
- If the reference fade overflows, all three questions fail. If only the fade at some percentages does, just those fades fail, and the outage is still given.
