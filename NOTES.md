# Notes

## Open questions about the spec
None.

## Rules that must always hold
1. No new point lies outside my box or my region.
2. No new point is closer to any other point, new or pre-placed, than the larger of their two spacings.
3. My pre-placed points come back as I gave them, even if they crowd each other.
4. The same inputs and random numbers give me the same scatter.
5. The scatter spreads, without favouring a direction, through a box of any shape, and through every part of my region that a passage three spacings wide joins to a starting point. That's at the default `attempts`, in up to 6 dimensions, and by the largest spacing nearby. It's very likely, and never certain. In a narrower passage growth can stop partway, and README.md says how often.
   - Where a step is larger than the spacing, a passage needs to be three steps wide. One that's narrower and runs along an axis needs three spacings of width at its row of multiples. A row that's near the wall isn't enough. Random starts can still reach what lies beyond.
   - Growth crosses from a dense area to a sparse one, even where the spacing jumps or rises steeply, by a factor of up to a trillion.
   - Placed points that crowd each other don't stop growth, on steps or off them, in any order. On steps, growth goes on past the multiples that they take up, by as many as 64 steps.
6. Twice the points take about twice the time. Beyond 6 dimensions, that's for a box that's made longer on one axis. A cube that's made larger there takes closer to quadratic time, as README.md warns.

Rules 1 to 4 hold for `scatter_exactly` too, and so do these:

7. I get exactly the number of new points that I asked for, or a failure that says why not. It only says that too few fit after trying scale 1.
8. Each returned spacing is finite, and is one finite scale of at least 1 times my own. Rule 2 is by those stretched spacings, and the plan's limits are on my own.
9. The points spread over my whole region, however small a spacing I give. The scale is at least nine tenths of that at which ordinary scatters average my count, and 95% of the region is within two stretched spacings of a point. Both are very likely, and never certain. They're for 50 points or more, where rule 5 would fill the region at the stretched spacings. They hold with dense patches and with steps too. With steps, the 95% is of the positions that are on them. A placed point's stretched clearing counts as covered.
10. Once the call has found a position in my region, bad luck with later random starts doesn't make it fail, or bunch the points.
11. Time and memory follow the points returned, however tiny the spacing, or however far the count exceeds what fits. A large scatter takes at most about ten times as long as an ordinary one of its size. Some counts on tiles take about twelve times, and one that needs the very last tile, beside a placed point that's off the steps, can take about 25 times.

These hold for both calls:

12. On an axis with a step, every new point is on a multiple of that step. So far from zero that a float can't hold every multiple, it's only on one to within rounding.
13. Steps that are all 0 give me the same as no steps.
14. Every multiple in my box can get a point, wherever the faces are.
15. A position that's exactly a spacing from another point, or within rounding of that, is turned down. Between two multiples of a step the distance is counted in whole steps, so on steps this holds whatever my units, and away from zero too.

Rules 1 to 11 hold with steps too, of the rounded points.

## Other rules
- On an axis where the box is less than four spacings wide, growth leans toward the wider axes. In a long box, a move that's too large for such an axis wraps around on it. A placed point that's outside the box on such an axis, and less than two spacings from it, grows from the box's nearest point, and the way there counts as part of each move.
- Of pre-placed points within a quarter of a spacing of each other, only one with the largest spacing is grown from. They all keep new points away.
- A count of 0 still checks the placed points' spacings, but draws no random number.
- One point with nothing placed sets no bound on the scale, and gets scale 1.
- The scales that a call can return are about 3.5% apart. If a spacing is too small for any finite scale to stretch it far enough, the points still spread, and the scale is the largest finite one.
