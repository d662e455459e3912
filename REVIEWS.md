# Reviews

## 2027-01-07, of commit 8eb03e3
I called the built package from a scratch program, on about 20,000 random plans in 1 to 10 dimensions. They had steps or none, thin boxes, slanted passages, jumps and slopes of spacing, and placed points. I compared exact counts with ordinary scatters for scale and time, and measured coverage. By hand I tried ties of step and spacing, 100 dimensions, a count of 10^15, and 80,000 placed points, both spread and in a heap. Nothing panicked. With no steps or steps of 0, 600 plans gave the same answers as the last version without steps (54bc624).

Below, the region is the whole box, the spacing is constant and the rest of the plan is the default, unless it says otherwise. Seeds are for `random.new`, from 1.

### Bugs, worst first
1. **With steps, an exact count's scale is often far below what rule 9 and README.md promise.**
   - Input: a line from 0 to 10,000, step 1, spacing 1, count 4,300.
   - Right: a scale of at least 1.79, very likely. Ordinary scatters at a spacing of 1.99 average 4,436 points, and the scale should be nine tenths of that spacing or more.
   - Got: 1.46, on all of 100 seeds.
   - In a plane the points are closer too. Take a square from 0 to 11, steps 1 and 1, spacing 0.1, count 56. Ordinary scatters at 1.4 average 58 points, so the scale should be at least 12.6. It was less on 76 of 200 seeds, and on 12 of them (such as 15, 32 and 54) points stood on neighbouring tiles. Like plans with no steps never missed.
2. **An exact count that needs every tile breaks rule 11's "at most about ten times".** README.md admits to about twenty.
   - Input: a square from 0 to 399, steps 1 and 1, spacing 1e-9, a placed point at (5.3, 5.3), count 160,000.
   - Right: about 6 s at most, since an ordinary scatter of the same 160,000 tiles takes 0.6 s.
   - Got: 13 to 15 s, or about 25 times. With nothing placed it takes 2 s.
3. **Where the spacing equals a step such as 0.1, some neighbouring multiples are allowed and others aren't.**
   - Input: `scatter` on a line from 20 to 21, step 0.1, spacing 0.1, seed 1.
   - Right: no two points on neighbouring multiples. NOTES.md says that a position that's a spacing away, "or within rounding of that, is turned down".
   - Got: 20, 20.1, 20.3, 20.5, 20.6, 20.7 and 20.9. A square from 0 to 10 got 5,098 points, with 2,685 pairs of neighbours. The same square in whole units (0 to 100, steps and spacing 1) got 4,207, with none.
4. **Growth stops in a passage that README.md says is wide enough, if its row of multiples is near the wall.**
   - Input: a box from (0, -10, -10) to (1000, 10, 10), spacing 1, steps 0, 5 and 0, a placed point at the origin, `start_attempts: 0`. The region is where `(y - 1.4).hypot(z) <= 1.5`.
   - Right: growth very likely reaches the far end. The passage is three spacings wide, runs along an axis and has a row of multiples in it, which is all that README.md and NOTES.md ask.
   - Got: it stopped short on all of 100 seeds, at a median x of 54. With no steps it reached the end on all 100.
5. **Far from zero, a step of 5 gives points that aren't multiples of 5.** Few users could meet this.
   - Input: `scatter` on a line from 1e16 to 1e16 + 200, step 5, spacing 3, seed 1.
   - Right: only multiples, by rule 12 and the ticket's "exact for steps such as 1, 5 and 0.25". A float holds every multiple of 10 there.
   - Got: 10000000000000004 and 10000000000000016, among others.

### Known gaps that could hurt a user, for the owner to decide
- **Points that are exactly a spacing apart are refused,** though SPEC.md says "at least". With steps that's the common case. An oven from 150 to 250, with step 5 and spacing 5, has 21 settings, but a count of 12 fails with "found only 11".
- **An exact count on a narrow region succeeds with its points bunched, and gives no sign.** 500 points on a ring with radii 0.998 and 1.002, in a square from -1.1 to 1.1, at spacing 1e-6, left bare arcs of up to 121 degrees in 6 seeds.
- **A region that the starts miss gives an empty scatter, and no failure.** The settings that add up to at most 1, in a 7-dimensional unit box, got no points on 83 of 100 seeds. An exact count failed as often.
- **Growth can cross a wall on a free axis, when another axis has a large step.** Take a box from (0, 0) to (200, 20), steps 5 and 0, spacing 0.5, a placed point at (50, 4) and `start_attempts: 0`. The region is where y >= 12, or both x <= 100 and y <= 8. Growth crossed that wall of 8 spacings on 17 of 20 seeds. NOTES.md allows it, but README.md doesn't mention it.

## 2027-01-07, a second review, of commit bac9238
The code is as it was above, so those bugs are still open. I looked where that review didn't, again from a scratch caller:
- 6,400 short lines whose multiples I'd listed in exact arithmetic, with faces on every quarter of a step.
- 4,000 random exact counts with dense and sparse patches and placed points, and then many seeds of those that missed.
- 8,000 random plans that grow only from a cluster of placed points.
- Counts near the most that fit, 0 to 1,000 `attempts`, up to a million starts, repeated and distant placed points, 14 axes of two settings each, a budget that stops the call, and whether tiles favour a direction.
- Times with up to 100,000 placed points, and up to 50 dimensions. An exact count of 100,000 with a dense patch beside a placed point took 5 to 15 times an ordinary scatter, which is at the edge of rule 11.

Nothing panicked. The defaults and seeds below are as in the review above.

### Bugs, worst first
1. **If a face of the box is halfway between two multiples, the row next to it can get no points.** That's the natural box for a map of tiles.
   - Input: a square from -0.5 to 9.5, steps 1 and 1, spacing 0.5.
   - Right: all 100 tiles, from 0 to 9. README.md says that every multiple in the box can turn up, and that growth goes from tile to tile. With -0.49 or -0.51 for -0.5, it does give 100.
   - Got: 81 on all of 100 seeds, and never a coordinate of 0. Counts of 82 and 100 fail with "found only 81".
   - With steps of 1, 5, 2.5 and 0.25, it's the multiple 0 that's lost, at a low face of minus half a step or a high face of half a step. With 0.1, 0.2, 0.3 and 0.01, other faces do it too. A line from 0.15 to 0.55, with step 0.1 and spacing 0.01, never gets 0.2.
2. **With a dense patch, an exact count can succeed and leave most of the region bare.** This needs no steps and no narrow passage.
   - Input: a box from (0, 0) to (2000, 400), a placed point at (60, 200), count 100. The spacing is 1 within 100 of (200, 200), and 50 elsewhere, and those are its limits.
   - Right: 95% of the box is very likely within two stretched spacings of a point, by rule 9. Ordinary scatters at the worst seed's stretched spacings covered all of it, on 20 of 20 seeds.
   - Got: less than 95% on 46 of 100 seeds, and less than half on 23. Seed 45 has scale 3.03 and covers 28%, with no point beyond x = 294.
   - It's rarer with nothing placed. In the same box, with a spacing of 0.02 within 60 of (200, 200) and 1 elsewhere, a count of 500 missed on 11 of 100 seeds. Seed 98 covers 35%. I also saw it in a square, in 3 dimensions, and with a count of 100,000.
3. **With steps, two placed points that are close together can stop growth, depending on their order.** Random starts hide this, so it shows with `start_attempts: 0`.
   - Input: `scatter` on a line from 150 to 250, step 5, spacing 4.5, placed points at 200 and then 201, `start_attempts: 0`.
   - Right: 19 new points, on 150 to 195 and 210 to 250, by rule 5. That's what it gives with 201 listed first.
   - Got: only the 10 below 200, on all of 100 seeds.
   - A plane can be left empty. Take a square from 0 to 100, steps 1 and 1, spacing 0.9, and placed points at (0, 0) and then (0.15, 0.15). It gets no new points, and 10,198 in the other order.

### A known gap that could hurt a user, for the owner to decide
- **An exact count stretches a building's clearing too, which can push every new point into one speck.** README.md says that placed points are stretched, but rule 9 says that points spread however small the spacing is. Take a square from 0 to 100, a placed point at (50, 50) with a spacing of 10, a spacing of 1e-6 elsewhere, and count 200. The clearing grows to about 70, and on each of 8 seeds all 200 points were within 0.01 of each other, in one corner. With 0.1 for 1e-6 they were still only in the corners. The stretched clearing counts as covering the rest, so rule 9's 95% is met.
