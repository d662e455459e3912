# Notes

## Open questions about the spec
- What if the spacing function leaves its stated limits? The call fails, and names the position. Clamping would silently give a spacing that the caller didn't ask for.
- What if no starting point is found? The result has no new points, and that isn't a failure, since a region may really be empty. But a connected region can be missed too: for settings that add up to at most 1, a quarter of scatters are empty in 6 dimensions, and nearly all in 8. The call could fail instead, and say to place a point or raise `start_attempts`.
- Should a scatter grow only from the pre-placed points, if there are any? Random starts are tried afterward too, since a building's own point may be too deep inside it to reach the region. So a disconnected part is often filled without a point of its own. `start_attempts: 0` turns that off.
- What's the spacing of a pre-placed point? Whatever the spacing function gives there, even outside the region or the box, and it has to be within the limits.
- Is it enough that growth can stop partway along a connected region that's less than three spacings wide? The spec says that gaps can remain, and leaves the retry limits open, so the default stays at 30 attempts. With the defaults, a strip one spacing wide across a square of 1,000 gets about an eighth of its points. 150 attempts fill it, but every point then costs more tries.

## Rules that must always hold
1. No new point lies outside my box or my region.
2. No new point is closer to any other point, new or pre-placed, than the larger of their two spacings.
3. My pre-placed points come back as I gave them, even if they crowd each other.
4. The same inputs and random numbers give me the same scatter.
5. The scatter spreads, without favouring a direction, through a box of any shape, and through every part of my region that a passage three spacings wide joins to a starting point. That's at the default `attempts`, in up to 6 dimensions, and by the largest spacing nearby. It's very likely, and never certain. In a narrower passage growth can stop partway, and README.md says how often.
6. Twice the points take about twice the time. That's in up to 6 dimensions, and README.md says what more of them cost.

## Other rules
- A position that's exactly a spacing from another point, or within rounding of that, is turned down.
- A plan needs at least one dimension, a finite width on each axis, finite limits with 0 < min <= max, and finite pre-placed points.
- Growth crosses from a dense area to a sparse one, even where the spacing jumps or rises steeply, by a factor of up to a trillion.
- On an axis where the box is less than four spacings wide, growth leans toward the wider axes. In a long box, a step that's too large for such an axis wraps around on it. A placed point that's outside the box on such an axis, and less than two spacings from it, grows from the box's nearest point, and the way there counts as part of each step.
- Of pre-placed points within a quarter of a spacing of each other, only one with the largest spacing is grown from. They all keep new points away.
