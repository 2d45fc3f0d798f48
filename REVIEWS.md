# Reviews

## 2027-01-07, at 08b957b
One small bug, and four things for the owner to decide.

### What I tried
All of it ran in programs that import the package, as a user's would.
- 20,000 hops built from known zone lengths, on slanting lines with up to 30 corners, far from the origin. The boundaries, the rows in metres, the reference fade and the outage all agreed with figures worked out separately.
- The 40 floats nearest each end of the percentage range, at every whole frequency. That found the bug.
- 100,000 segments that tie, rise, fall or have 500-byte names, and a million segments. At 100,000, the table and the three questions each took under 0.1 s.
- A path of 9 × 10^12 km, a repeated point, empty and non-ASCII names, a k of -0, a tolerance of 0, and distances turned into floats and back.
- Releasing a `must not panic` program that relies on there being a row for each segment, and `stet prove deps`. Both pass.

### Bugs
**1. The outage for the fade at a percentage just above 0.001 can be "under 0.001%".**
- Input: (0, 0) to (13, 0) with a tolerance of 0.01, 42 mm/h where east is under 5 and 28 elsewhere, k = 0.07078 and alpha = 1.0818. Ask for `hop.outage(14, hop.fade_exceeded(14, p))` with p = 0.0010000000000000009. A plot with six steps a decade ends on that p: start at 1, and divide by `10.0.pow(1.0 / 6.0)` 18 times.
- Right answer: `:about` 0.001%, or 5.26 minutes. Rule 7 in NOTES.md says that the outage for the fade at a percentage is that percentage again, and neither of its exceptions applies. README.md says so too.
- What it did: it gave `:under`, which has no figure. The fade at p is 50.90733803530598 dB, which is above the 50.90733803530597 dB at 0.001.
- Extent: I saw it for five floats, all within 3 × 10^-18 of 0.001. The worst is 0.0010000000000000007, at 28 of the 100 whole frequencies, including 13 and 38 GHz. Exactly 0.001 is right, and so is the end at 1. It wouldn't change how a link is sized.

### For the owner to decide
NOTES.md names each of these, so I don't count them as bugs. The last three are settled there, but without their size. They use k = 0.07078 and alpha = 1.0818, and none gives a warning.
1. **A row often isn't at its nearest metre.** This is the open question in NOTES.md. On random hops, some row was rounded the other way in 24% of those with two segments, 39% with four and 55% with eight. Two segments of 1000.5 m are listed as 1001 and 1000, though the ticket says that half a metre goes up. A planner who checks the rows by hand will often find one that differs. The alternative is a column that doesn't add up just as often.
2. **Many slivers can hide all of the rain.** Take (0, 0) to (10, 0), with 95 mm/h from 0.25 to 0.75 of each kilometre and none elsewhere. A tolerance of 10 m gives 48.8 dB, and one of 1 km gives 0 dB. With wet and dry cells of 100 m in turn, the true total is the same, and 1 km gives 84.9 dB, from one wet segment of 8.7 km. Should README.md tell users of a gridded map to keep the tolerance within a cell's width?
3. **A path along a slanting boundary depends on its direction.** Take (0, 0) to (9, 3) with a tolerance of 10 m, 95 mm/h where north < east / 3 and 10 elsewhere. It gives 10.8 dB in 231 segments, and the other way 20.4 dB in 251.
4. **So does a smooth rain rate, by more than "a little" if the tolerance is coarse.** Take (0, 0) to (10, 0), with 10 + 9 × east mm/h and a tolerance of 1 km. The total is 49.9 dB one way and 59.3 dB the other, where the truth is 54.6. The reference fade at 18 GHz is 28.3 or 32.6 dB. At 10 m the two directions are within 0.2%.
