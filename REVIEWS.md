# Reviews

## 2027-01-07, of commit 8eb03e3
I called the built package from a scratch program, on about 20,000 random plans in 1 to 10 dimensions. They had steps or none, thin boxes, slanted passages, jumps and slopes of spacing, and placed points. I compared exact counts with ordinary scatters for scale and time, and measured coverage. By hand I tried ties of step and spacing, 100 dimensions, a count of 10^15, and 80,000 placed points, both spread and in a heap. Nothing panicked. With no steps or steps of 0, 600 plans gave the same answers as the last version without steps (54bc624).

Below, the region is the whole box, the spacing is constant and the rest of the plan is the default, unless it says otherwise. Seeds are for `random.new`, from 1.

### Bugs, worst first
1. **With steps, an exact count's scale is often far below what rule 9 and README.md promise.**
   - Input: a line from 0 to 10,000, step 1, spacing 1, count 4,300.
   - Right: a scale of at least 1.79, very likely. Ordinary scatters at a spacing of 1.99 average 4,436 points, and the scale should be nine tenths of that spacing or more.
   - Got: 1.46, on all of 100 seeds.
   - In a plane the points are closer too. Take a square from 0 to 11, steps 1 and 1, spacing 0.1, count 56. Ordinary scatters at 1.4 average 58 points, so the scale should be at least 12.6. It was less on 76 of 200 seeds, and on 12 of them (such as 15, 32 and 54) points stood on neighbouring tiles. Like plans with no steps never missed.
2. **An exact count that needs every tile breaks rule 11's "at most about ten times".** README.md admits to about twenty.
   - Input: a square from 0 to 399, steps 1 and 1, spacing 1e-9, a placed point at (5.3, 5.3), count 160,000.
   - Right: about 6 s at most, since an ordinary scatter of the same 160,000 tiles takes 0.6 s.
   - Got: 13 to 15 s, or about 25 times. With nothing placed it takes 2 s.
3. **Where the spacing equals a step such as 0.1, some neighbouring multiples are allowed and others aren't.**
   - Input: `scatter` on a line from 20 to 21, step 0.1, spacing 0.1, seed 1.
   - Right: no two points on neighbouring multiples. NOTES.md says that a position that's a spacing away, "or within rounding of that, is turned down".
   - Got: 20, 20.1, 20.3, 20.5, 20.6, 20.7 and 20.9. A square from 0 to 10 got 5,098 points, with 2,685 pairs of neighbours. The same square in whole units (0 to 100, steps and spacing 1) got 4,207, with none.
4. **Growth stops in a passage that README.md says is wide enough, if its row of multiples is near the wall.**
   - Input: a box from (0, -10, -10) to (1000, 10, 10), spacing 1, steps 0, 5 and 0, a placed point at the origin, `start_attempts: 0`. The region is where `(y - 1.4).hypot(z) <= 1.5`.
   - Right: growth very likely reaches the far end. The passage is three spacings wide, runs along an axis and has a row of multiples in it, which is all that README.md and NOTES.md ask.
   - Got: it stopped short on all of 100 seeds, at a median x of 54. With no steps it reached the end on all 100.
5. **Far from zero, a step of 5 gives points that aren't multiples of 5.** Few users could meet this.
   - Input: `scatter` on a line from 1e16 to 1e16 + 200, step 5, spacing 3, seed 1.
   - Right: only multiples, by rule 12 and the ticket's "exact for steps such as 1, 5 and 0.25". A float holds every multiple of 10 there.
   - Got: 10000000000000004 and 10000000000000016, among others.

### Known gaps that could hurt a user, for the owner to decide
- **Points that are exactly a spacing apart are refused,** though SPEC.md says "at least". With steps that's the common case. An oven from 150 to 250, with step 5 and spacing 5, has 21 settings, but a count of 12 fails with "found only 11".
- **An exact count on a narrow region succeeds with its points bunched, and gives no sign.** 500 points on a ring with radii 0.998 and 1.002, in a square from -1.1 to 1.1, at spacing 1e-6, left bare arcs of up to 121 degrees in 6 seeds.
- **A region that the starts miss gives an empty scatter, and no failure.** The settings that add up to at most 1, in a 7-dimensional unit box, got no points on 83 of 100 seeds. An exact count failed as often.
- **Growth can cross a wall on a free axis, when another axis has a large step.** Take a box from (0, 0) to (200, 20), steps 5 and 0, spacing 0.5, a placed point at (50, 4) and `start_attempts: 0`. The region is where y >= 12, or both x <= 100 and y <= 8. Growth crossed that wall of 8 spacings on 17 of 20 seeds. NOTES.md allows it, but README.md doesn't mention it.
