# Notes

## Open questions about the spec
None.

## Rules that must always hold
1. No new point lies outside my box or my region.
2. No new point is closer to any other point, new or pre-placed, than the larger of their two spacings.
3. My pre-placed points come back as I gave them, even if they crowd each other.
4. The same inputs and random numbers give me the same scatter.
5. The scatter spreads, without favouring a direction, through a box of any shape, and through every part of my region that a passage three spacings wide joins to a starting point. That's at the default `attempts`, in up to 6 dimensions, and by the largest spacing nearby. It's very likely, and never certain. In a narrower passage growth can stop partway, and README.md says how often.
   - Where a step is larger than the spacing, a passage needs to be three steps wide. One that's narrower and runs along an axis needs three spacings of width at its row of multiples. A row that's near the wall isn't enough. Random starts can still reach what lies beyond.
   - Placed points that crowd each other don't stop growth, on steps or off them, in any order.
6. Twice the points take about twice the time. Beyond 6 dimensions, that's for a box that's made longer on one axis. A cube that's made larger there takes closer to quadratic time, as README.md warns.

Rules 1 to 4 hold for `scatter_exactly` too, and so do these:

7. I get exactly the number of new points that I asked for, or a failure that says why not. It only says that too few fit after trying scale 1.
8. Each returned spacing is finite, and is one finite scale of at least 1 times my own. Rule 2 is by those stretched spacings, and the plan's limits are on my own.
9. The points spread over my whole region, however small a spacing I give. The scale is at least nine tenths of that at which ordinary scatters average my count, and 95% of the region is within two stretched spacings of a point. Both are very likely, and never certain. They're for 50 points or more, where rule 5 would fill the region at the stretched spacings. They hold with dense patches and with steps too. With steps, the 95% is of the positions that are on them.
10. Once the call has found a position in my region, bad luck with later random starts doesn't make it fail, or bunch the points.
11. Time and memory follow the points returned, however tiny the spacing, or however far the count exceeds what fits. A large scatter takes at most about ten times as long as an ordinary one of its size. One that needs the very last tile, beside a placed point that's off the steps, can take about 25 times.

These hold for both calls:

12. On an axis with a step, every new point is on a multiple of that step. So far from zero that a float can't hold every multiple, it's only on one to within rounding.
13. Steps that are all 0 give me the same as no steps. An ordinary scatter without steps is as it was before there were steps.
14. Every multiple in my box can get a point, wherever the faces are.
15. On steps, two points that are just a spacing apart are turned down, whatever my units, and away from zero too.

Rules 1 to 11 hold with steps too, of the rounded points.

## Other rules
- If the spacing function leaves its stated limits, the call fails, and names the position. It's never clamped.
- An ordinary scatter that finds no starting point succeeds, with no new points.
- Random starts are tried even if there are pre-placed points. `start_attempts: 0` turns them off, and growth is then only from placed points, in both calls.
- A pre-placed point's spacing is whatever the spacing function gives there, even outside the region or the box, and it has to be within the limits.
- The default is 30 attempts, although growth can then stop partway along a passage that's less than three spacings wide.
- A position that's exactly a spacing from another point, or within rounding of that, is turned down. Between two multiples of a step, the distance is counted in whole steps.
- A plan needs at least one dimension, a finite width on each axis, finite limits with 0 < min <= max, and finite pre-placed points.
- Growth crosses from a dense area to a sparse one, even where the spacing jumps or rises steeply, by a factor of up to a trillion.
- On an axis where the box is less than four spacings wide, growth leans toward the wider axes. In a long box, a step that's too large for such an axis wraps around on it. A placed point that's outside the box on such an axis, and less than two spacings from it, grows from the box's nearest point, and the way there counts as part of each step.
- Of pre-placed points within a quarter of a spacing of each other, only one with the largest spacing is grown from. They all keep new points away. On steps, growth goes on past the multiples that placed points take up, by as many as 64 steps.
- A count of 0 returns the placed points, with scale 1. The plan and their spacings are still checked, but no random number is drawn.
- One point with nothing placed sets no bound on the scale, and gets scale 1.
- An exact count gives a dense patch its points before the sparse land around it, once it has found the patch. So its scale can be well above that of ordinary scatters, whose sparse points shut out part of a small patch.
- On coarse steps, an exact count that's near or above what ordinary scatters hold is packed more tightly than they are. It can then look regular, such as a checkerboard with holes.
- Scales come in steps of about 3.5%. If a spacing is too small for any finite scale to stretch it far enough, the points still spread, and the scale is the largest finite step.
- With random starts off, an exact count can fail if its placed points are too far outside the region to reach it at scale 1.
- A position is rounded before it's tested, so the region and spacing functions only see rounded positions, and placed points. Those are never rounded.
- A position in the box whose nearest multiple is outside it goes to the nearest one inside. If an axis has no multiple in the box, there are no new points.
- For a step that a float can't hold exactly, a face that's within rounding of a multiple counts as that multiple. So steps of 0.1 reach a face at 0.3. A step counts as exact if it has at most 33 significant bits.
- Growth goes from one multiple to the next however small the spacing is, so it can cross a gap in the region that lies between two multiples, and may move up to a step and a half sideways as it does.
