# poisson
Scatters points so that they look natural and never crowd, in any region and any number of dimensions, by Bridson's method. The spacing can vary from place to place, some points can be there already, and the random numbers are yours.

Add it to a Stet program with `stet add PATH/TO/THIS/FOLDER me/poisson`.

```stet
import me/poisson
import random

fn main() {
  var rng = random.new(7)
  plan = poisson.Plan {
    low: [-50.0, -50.0],
    high: [50.0, 50.0],
    min_spacing: 2.0,
    max_spacing: 6.0,
    placed: [[0.0, 0.0], [1.0, 0.0]],
  }

  // A disk, which is dense in the west and sparse in the east.
  points = poisson.scatter(
    plan,
    at => at[0].hypot(at[1]) <= 50.0,
    at => (4.0 + at[0] / 20.0).clamp(2.0, 6.0),
    () => rng.float(),
  )

  for point in points { Console.print("{point.position} keeps {point.spacing} clear") }
}
```

demo/main.stet plants a forest around a village. `stet build demo/main.stet -o tmp/forest && tmp/forest > tmp/forest.svg` draws it.

## The call
`scatter(plan, is_inside, spacing_at, random)` returns the placed points, in their order, and then the new ones. Each has a `position` and a `spacing`.

| In the plan | What it is |
|-|-|
| `low`, `high` | Opposite corners of the bounding box, which includes its faces. They have a coordinate for each dimension, and may be equal on an axis that you want fixed. |
| `min_spacing`, `max_spacing` | The limits of `spacing_at`. |
| `placed` | Points that are already there. They may crowd each other, and lie outside the region or the box. |
| `attempts` | Growth from a point stops after this many misses in a row: 30 by default. More leaves fewer gaps. |
| `start_attempts` | How many random positions are tried as further starting points: 1,000 by default. With 0, the scatter only grows from `placed`. |

- `is_inside` is only asked about positions in the box. `spacing_at` is asked about positions in the region, and about every placed point. Each should give the same answer whenever it's asked about the same position.
- `random` returns numbers that are at least 0 and less than 1.
- The call fails with a `Problem` if the plan makes no sense, or a spacing or a random number is out of range. Clamp a computed spacing, since rounding can take it just past a limit.
- Any of your three functions can fail, which stops the scatter with that failure. Use that to set a budget, since there's no limit on the number of points.
- Gaps can remain, and growth can stop in a narrow passage (see below). If a part of the region is cut off and small beside the box, random starts may miss it, so put a point there in `placed`. If they miss the whole region, there are no new points, and the call doesn't fail. That's common in many dimensions: the settings that add up to at most 1 are a 5,000th of a 7-dimensional unit box, and the default starts miss them four times in five.
- Distance is Euclidean, so scale a parameter space's axes to comparable units first.

## Narrow regions
Growth follows a passage that's at least **three spacings wide**, counting the largest spacing nearby. In a narrower one most tries land outside, so growth can stop partway, although the region is connected. The same goes for growth from the tip of a sharp corner. The rest is then filled only if a random start lands in it. A thin *box* has no such limit, since steps are kept inside it.

This is how many spacings growth went for each time that it stopped, along a straight, round passage with the default 30 attempts. bench/narrow.stet measures it.

| Width, in spacings | 2 dimensions | 3 | 4 | 6 |
|-|-|-|-|-|
| 1 | 70 | 2 | under 1 | under 1 |
| 1.5 | 1,400 | 36 | 4 | under 1 |
| 2 | 65,000 | 3,900 | 600 | 21 |
| 3 | no stop in 3,000,000 | none in 1,000,000 | none in 200,000 | none in 30,000 |

More dimensions may need more width. For a narrower region, raise `attempts`: with 150, a strip one spacing wide in a plane had no stop in 3,000,000. You can also raise `start_attempts`, or place points along it.

## Speed
Time is roughly linear in the points, and memory doesn't depend on the size of the box. On one core, bench/main.stet took about 6 µs a point in a plane (for 9,000 points or 900,000), 12 µs in 3 dimensions and 40 µs in 6. In many more, it's still linear in a box that's made longer on one axis: in 12 dimensions, with eleven of them one spacing wide, 15,000 points took 0.6 s and 30,000 took 1.4 s. But a cube there is only a spacing or two wide and most points are neighbours, so time is closer to quadratic: in 12 dimensions, 2,000 points took 0.2 s and 8,000 took 3 s.

## What's proved
These hold in any dimension, whatever the random numbers, if `is_inside` and `spacing_at` depend only on the position.

Of every scatter that returns:
- Every new point is in the box and passes `is_inside`.
- Every new point is farther from every other point than the larger of their two spacings, which are the ones that `spacing_at` gives. That's by Pythagoras's rule in floating point.
- The placed points come back first, in order and unchanged.
- The plan made sense, and every point's spacing is within its limits.
- Exactly `start_attempts` starts were tried, and a start is only turned down if it's outside the box or the region, or too close to a point.
- Each point that was grown from drew at least `attempts` directions, and that many again after each point that it added. That those are then tried is only tested.

Of every call:
- It only fails with a `Problem` if the plan makes no sense, if `spacing_at` gave the spacing that's reported and that's outside the limits, or if `random` just gave the number that's reported and that's out of range.
- `is_inside` is only asked about the box, and `spacing_at` about the region and the placed points.

The compiler also checks that the package reads no clock and no random numbers of its own.

The proofs are made for any three functions that use no port, whether or not they can fail (proved.stet). They don't say that a call ends or doesn't panic, or that it finds any points.

## What's only tested
- That points are far enough apart in exact arithmetic too. The distance test has a margin for rounding.
- That the same inputs and random numbers give the same scatter. Another version of this package or of Stet may give a different one.
- That it's Bridson's method: parents are taken in random order, tries fall one to two spacings away in every direction alike, and a parent stops at its first run of `attempts` misses. In a square with one spacing, whole scatters are compared with a plain version.
- That growth fills wide regions, thin boxes, and passages three spacings wide. Straight passages are tested in 2 to 6 dimensions, bends and jumps of spacing in a plane, and slopes of spacing in 1 to 3. Of the table for narrower ones, the tests check only the widths of 1 and 1.5 in a plane.
- That it ends without a panic, in roughly linear time. A point's work is counted, and large scatters are timed, in 2, 3 and 5 dimensions, in a long box of 12, and in a plane with spacings from 1 to 100. A forest around a clearing of 250 spacings is timed too.
- That bad random numbers are refused, and that a bad spacing is refused even at a position that isn't kept. Each number and spacing is checked on every call.
- That a failure names the right axis or placed point, and that a failure of one of your functions stops the scatter.
