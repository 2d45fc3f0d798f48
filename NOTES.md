# Notes

## Open questions about the spec
None.

## Rules that always hold
1. The segments' lengths add up to the path's length, exactly. So do the rows in whole metres, to the foot of their table, even if one then isn't at its nearest metre.
2. Every point before the path's far end is in exactly one segment. A boundary point is in the segment that starts there.
3. If my stated distance is 2 mm or more, no zone that the path stays in for that distance is missed. Its two ends are found to within that distance, except where the path leaves it for less than that and comes back.
4. The total attenuation is the sum of each segment's length times its specific attenuation.
5. A path of zero length has zero attenuation, and my lookup is never asked about it.
6. Bad points or bad climate data give me a failure, and never a negative, infinite or NaN attenuation.
7. The outage for the fade at any percentage from 0.001 to 1 is that percentage again, to one part in a billion. The exceptions are a reference fade of 0, whose outage is always "under", and one under 10^-308 dB.
8. Beyond rounding, the reference fade doesn't depend on the segments' order or names, and never falls when I add a stretch with less specific attenuation than all the rest.
9. I never get a negative, infinite or NaN fade or outage.
10. The rows in whole metres are the hop's segments, one each, in order along the path.
11. No length in that table is negative, or a metre or more from the exact one.
12. No fade at a percentage from 0.001 to 1 is above the fade at 0.001%, or below the fade at 1%.

## Other rules
- A hop gives its attenuation both in dB and in dB/km.
- The total has no path reduction factor. It's what the hop loses if every zone has its rain rate at once.
- A zone that the path is in for less than the stated distance may be missed, and its length then counts toward the zone before it. Many such slivers can add up to more than that distance. Bad data in a sliver is refused if the lookup is asked about it, and otherwise goes unseen.
- A sliver may be missed even if the lookup named it while a boundary was narrowed down, since each step is split at most once.
- A path that runs along a slanting boundary may get hundreds of short segments in both zones, and a total anywhere between theirs. Each point is still counted once.
- The path's far end is in no segment.
- A corner's distance is the sum of the legs before it, rounded once to the millimetre, with a tie going to the even one. A leg that adds no millimetre is skipped.
- A path with no points, with one point, or no longer than half a millimetre has zero length.
- Two answers of the lookup are one zone only if the name, the rain rate and both coefficients are equal.
- A corner doesn't split a segment. Only a change of zone does.
- A path that only touches a zone at its start or at a corner gets a segment of one millimetre there.
- A rain rate that varies smoothly gets one segment for each step, at the rate where that segment starts. So the total depends on which end the path starts from, and by a lot if the stated distance is coarse.
- A zone with a rain rate of 0 has no attenuation, even if its alpha is 0. It's still refused if a coefficient is negative or isn't finite.
- The reference fade is the largest fade of any group, where a group is all the segments with at least some specific attenuation above zero. A tie goes to the longer group. A hop with no attenuation has 0 dB, length 0 and factor 1.
- The fade at 0.01% comes from the same formula as the others, so it's slightly less than the reference fade.
- A margin above the fade at 0.001% is "under 0.001%", and one below the fade at 1% is "over 1%", by however little. A margin that equals either gets a figure.
- The three questions fail for a frequency outside 1 to 100 GHz, a hop over 60 km, a percentage outside 0.001 to 1, a negative margin, or a number that isn't finite, even on a dry or empty hop. If several are wrong, the percentage or margin is reported first, then the frequency, then the length.
- If the reference fade overflows, all three questions fail. If only the fade at some percentages does, just those fades fail, and the outage is still given.
- A reference fade above 0 but under 10^-308 dB is answered as well as floats allow.
- The hop's length in whole metres is the nearest, and half a metre goes up. So is each row's, whenever those add up to the hop's.
- If they don't add up, as few rows as possible are rounded the other way, starting with those closest to half a metre. Of two rows with the same fraction of a metre, the earlier gets the extra metre first. So equal segments can differ by a metre, and one under half a metre can show as 1 m.
- A row of 0 m is kept, and rows are never merged, even if they have the same name. A hop of zero length has no rows, and is 0 m.
- Listing a hop in whole metres never fails, even over 60 km. It doesn't ask the lookup or change the hop.
