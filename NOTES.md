# Notes

## Open questions about the spec
- What if the spacing function leaves its stated limits? The call fails, and names the position. Clamping would silently give a spacing that the caller didn't ask for.
- What if no starting point is found? The result has no new points, and that isn't a failure, since a region may really be empty.

## Rules that must always hold
1. No new point lies outside my box or my region.
2. No new point is closer to any other point, new or pre-placed, than the larger of their two spacings.
3. My pre-placed points come back as I gave them, even if they crowd each other.
4. The same inputs and random numbers give me the same scatter.
5. The scatter spreads through the space that it can reach, without favouring a direction.
6. Twice the points take about twice the time.
