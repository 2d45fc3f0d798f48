# Reviews

## 2027-01-07, at 08b957b
One small bug, and four things for the owner to decide.

### What I tried
All of it ran in programs that import the package, as a user's would.
- 20,000 hops built from known zone lengths, on slanting lines with up to 30 corners, far from the origin. The boundaries, the rows in metres, the reference fade and the outage all agreed with figures worked out separately.
- The 40 floats nearest each end of the percentage range, at every whole frequency. That found the bug.
- 100,000 segments that tie, rise, fall or have 500-byte names, and a million segments. At 100,000, the table and the three questions each took under 0.1 s.
- A path of 9 × 10^12 km, a repeated point, empty and non-ASCII names, a k of -0, a tolerance of 0, and distances turned into floats and back.
- Releasing a `must not panic` program that relies on there being a row for each segment, and `stet prove deps`. Both pass.

### Bugs
**1. The outage for the fade at a percentage just above 0.001 can be "under 0.001%".**
- Input: (0, 0) to (13, 0) with a tolerance of 0.01, 42 mm/h where east is under 5 and 28 elsewhere, k = 0.07078 and alpha = 1.0818. Ask for `hop.outage(14, hop.fade_exceeded(14, p))` with p = 0.0010000000000000009. A plot with six steps a decade ends on that p: start at 1, and divide by `10.0.pow(1.0 / 6.0)` 18 times.
- Right answer: `:about` 0.001%, or 5.26 minutes. Rule 7 in NOTES.md says that the outage for the fade at a percentage is that percentage again, and neither of its exceptions applies. README.md says so too.
- What it did: it gave `:under`, which has no figure. The fade at p is 50.90733803530598 dB, which is above the 50.90733803530597 dB at 0.001.
- Extent: I saw it for five floats, all within 3 × 10^-18 of 0.001. The worst is 0.0010000000000000007, at 28 of the 100 whole frequencies, including 13 and 38 GHz. Exactly 0.001 is right, and so is the end at 1. It wouldn't change how a link is sized.

### For the owner to decide
NOTES.md names each of these, so I don't count them as bugs. The last three are settled there, but without their size. They use k = 0.07078 and alpha = 1.0818, and none gives a warning.
1. **A row often isn't at its nearest metre.** This is the open question in NOTES.md. On random hops, some row was rounded the other way in 24% of those with two segments, 39% with four and 55% with eight. Two segments of 1000.5 m are listed as 1001 and 1000, though the ticket says that half a metre goes up. A planner who checks the rows by hand will often find one that differs. The alternative is a column that doesn't add up just as often.
2. **Many slivers can hide all of the rain.** Take (0, 0) to (10, 0), with 95 mm/h from 0.25 to 0.75 of each kilometre and none elsewhere. A tolerance of 10 m gives 48.8 dB, and one of 1 km gives 0 dB. With wet and dry cells of 100 m in turn, the true total is the same, and 1 km gives 84.9 dB, from one wet segment of 8.7 km. Should README.md tell users of a gridded map to keep the tolerance within a cell's width?
3. **A path along a slanting boundary depends on its direction.** Take (0, 0) to (9, 3) with a tolerance of 10 m, 95 mm/h where north < east / 3 and 10 elsewhere. It gives 10.8 dB in 231 segments, and the other way 20.4 dB in 251.
4. **So does a smooth rain rate, by more than "a little" if the tolerance is coarse.** Take (0, 0) to (10, 0), with 10 + 9 × east mm/h and a tolerance of 1 km. The total is 49.9 dB one way and 59.3 dB the other, where the truth is 54.6. The reference fade at 18 GHz is 28.3 or 32.6 dB. At 10 m the two directions are within 0.2%.

## 2027-01-07, at 534231e
No new bug, and three more things for the owner to decide. The bug above is still there.

### What I tried
I looked where the first review didn't. All but the last line ran in programs that import the package.
- 8,000 hops over maps in two dimensions, compared with exact geometry: cells of irregular shape, and square grids, with corners on the grid's lines and crossings, and paths that go out and back. None of the 134,313 stretches as long as the tolerance was missed, and each boundary between two of them was within 1.5 mm.
- 990 hops of 60 km, at ten frequencies from 4 to 80 GHz, each with its own coefficients. Every reference fade agreed with a separate model.
- 120,000 fades turned back into outages, at frequencies that aren't whole, and just either side of 10 GHz, both natively and as JavaScript. Only the bug above showed, and never for a percentage over 0.0010000000000000026.
- Six ways to change or forge a hop from outside, and a lookup that changes a variable. None compiles.
- A lookup that calls `analyze` itself, one that fails with a `Problem`, a no-data rain rate of -9999 with a line break in its name, a tolerance of 9 × 10^12 km, and 200 hops analyzed in concurrent tasks.
- A smooth rain rate over 60 km. A tolerance of 1 m takes 0.04 s, and one of 1 cm takes 1.6 s, for 6.7 million segments. With an outage too, that needs 1.1 GB.
- The package's own tests as JavaScript, as Wasm and optimized, and its release. All pass.

### For the owner to decide
Each follows from a rule in NOTES.md or a formula in README.md, so I don't count them as bugs. None gives a warning.
1. **Adding down the column of metres can put a boundary tens of metres out.** Take (0, 0) to (40, 4) with a tolerance of 10 m, on a grid of 100 m cells that each have their own name. The 400 segments are all 100.498 or 100.499 m. The earlier rows win the ties, so 200 of the first 264 are 101 m, and the last 136 are all 100 m. Those 264 add up to 26,600 m, but their last segment ends at 26,531.7 m. On 1 km cells, (0, 0) to (50, 1.5) is 11 m out after 23 rows. Random hops were typically 1 to 2 m out. Each row and the foot are as promised. This bears on the open question in NOTES.md: should the extra metres be spread along the path, or README.md say to take positions from `segment.start` and `.end`?
2. **On a long hop in light rain, less rain can give a larger fade.** Take (0, 0) to (60, 0) at 11 GHz, with k = 0.01772 and alpha = 1.214. At 2 mm/h throughout, the reference fade is 2.41 dB. With the last 20 km dry it's 3.23 dB, and the fade at 0.001% goes from 4.86 to 6.51 dB. The factor r falls faster than the length grows there, and a single zone has no shorter group. Rule 8 still holds. In those 990 hops the rise was never over 0.85 dB, or 0.11 dB at 22 mm/h and more.
3. **A map that interpolates can split even rain into many rows.** Take (0, 0) to (13, 0) with a tolerance of 10 m, one name, and a rain rate of 42 × (1 − t) + 42 × t, where t is east / 13. Rounding makes that 79 segments, and the table begins 150, 0, 20, 3, 57, 0. The total and the fade are right. Should README.md tell users to round an interpolated rain rate?
