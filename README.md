# poisson
Scatters points so that they look natural and never crowd, in any region and any number of dimensions, by Bridson's method. The spacing can vary from place to place, some points can be there already, new ones can be rounded to steps, and the random numbers are yours. `scatter` fills a region at your spacing, and `scatter_exactly` spreads a given number of points over it.

Add it to a Stet program with `stet add PATH/TO/THIS/FOLDER me/poisson`.

```stet
import me/poisson
import random

fn main() {
  var rng = random.new(7)
  plan = poisson.Plan {
    low: [-50.0, -50.0],
    high: [50.0, 50.0],
    min_spacing: 2.0,
    max_spacing: 6.0,
    placed: [[0.0, 0.0], [1.0, 0.0]],
  }

  // A disk, which is dense in the west and sparse in the east.
  points = poisson.scatter(
    plan,
    at => at[0].hypot(at[1]) <= 50.0,
    at => (4.0 + at[0] / 20.0).clamp(2.0, 6.0),
    () => rng.float(),
  )

  for point in points { Console.print("{point.position} keeps {point.spacing} clear") }
}
```

demo/main.stet plants a forest around a village. `stet build demo/main.stet -o tmp/forest && tmp/forest > tmp/forest.svg` draws it.

## The call
`scatter(plan, is_inside, spacing_at, random)` returns the placed points, in their order, and then the new ones. Each has a `position` and a `spacing`.

| In the plan | What it is |
|-|-|
| `low`, `high` | Opposite corners of the bounding box, which includes its faces. They have a coordinate for each dimension, and may be equal on an axis that you want fixed. |
| `min_spacing`, `max_spacing` | The limits of `spacing_at`. |
| `placed` | Points that are already there. They may crowd each other, and lie outside the region or the box. |
| `attempts` | Growth from a point stops after this many misses in a row: 30 by default. More leaves fewer gaps. |
| `start_attempts` | How many random positions are tried as further starting points: 1,000 by default. With 0, the scatter only grows from `placed`. |
| `steps` | A step for each axis, which new points are rounded to (see below). A step of 0 leaves its axis free. The default, an empty list, leaves them all free. |

- `is_inside` is only asked about positions in the box. `spacing_at` is asked about positions in the region, and about every placed point. Each should give the same answer whenever it's asked about the same position.
- `random` returns numbers that are at least 0 and less than 1.
- The call fails with a `Problem` if the plan makes no sense, or a spacing or a random number is out of range. Clamp a computed spacing, since rounding can take it just past a limit.
- Any of your three functions can fail, which stops the scatter with that failure. Use that to set a budget, since there's no limit on the number of points.
- Gaps can remain, and growth can stop in a narrow passage (see below). If a part of the region is cut off and small beside the box, random starts may miss it, so put a point there in `placed`. If they miss the whole region, there are no new points, and the call doesn't fail. That's common in many dimensions: the settings that add up to at most 1 are a 5,000th of a 7-dimensional unit box, and the default starts miss them four times in five.
- Distance is Euclidean, so scale a parameter space's axes to comparable units first.

## An exact number of points
`scatter_exactly(plan, count, is_inside, spacing_at, random)` returns `points`, which are the placed ones and then exactly `count` new ones, and a `scale`. Here an engineer gets 50 trials, and then 20 more around those.

```stet
import me/poisson
import random

fn main() {
  var rng = random.new(7)
  plan = poisson.Plan {
    low: [0.0, 0.0, 0.0],
    high: [1.0, 1.0, 1.0],
    min_spacing: 0.01,
    max_spacing: 0.01,
  }

  first = poisson.scatter_exactly(plan, 50, _ => true, _ => 0.01, () => rng.float())
  for trial in first.points { Console.print("first try {trial.position}") }

  with_first = poisson.Plan { ..plan, placed: first.points.map(trial => trial.position) }
  all = poisson.scatter_exactly(with_first, 20, _ => true, _ => 0.01, () => rng.float())
  for trial in all.points[50..] { Console.print("then try {trial.position}") }
  Console.print("each of those is at least {all.scale * 0.01} from every other trial")
}
```

- The scale is at least 1, and stretches every spacing alike, a placed point's too. So `spacing_at` gives the least spacing that you accept, and the proportions between dense and sparse. The plan's limits apply to what it gives, and stretched spacings may pass them.
- For 50 points or more, where an ordinary scatter would fill the region, the scale is very likely at least nine tenths of that at which ordinary scatters average the count, and 95% of the region is very likely within two stretched spacings of a point. Judge a passage's width (see below) by the stretched spacings. A dense patch that's smaller than the spacing around it can be missed, as an island can.
- A dense patch that's found gets its points before the sparse land around it. So the scale can be well above that of ordinary scatters, whose sparse points shut out part of a small patch.
- If a scatter at scale 1 comes up short, the call fails with `too_few_points(asked, found)`. That includes a region that's empty, or that every start misses. Starts that do land in it are kept for the whole call.
- With `start_attempts: 0`, place a point inside the region. One that's outside only reaches it at some scales, and the call may miss those, and fail.
- A count of 0 returns the placed points, with scale 1.
- The call makes several scatters, so it may ask about a position more than once. The new points aren't shuffled, so ask for fewer in place of cutting the list.

## Steps
An oven is set in steps of 5 degrees, though its timer takes any value. For trees on whole tiles, the steps would be `[1.0, 1.0]`. They work in both calls.

```stet
import me/poisson
import random

fn main() {
  var rng = random.new(7)
  plan = poisson.Plan {
    low: [150.0, 10.0],
    high: [250.0, 90.0],
    min_spacing: 1.0,
    max_spacing: 1.0,
    steps: [5.0, 0.0],
  }

  trials = poisson.scatter_exactly(plan, 30, _ => true, _ => 1.0, () => rng.float())
  for trial in trials.points {
    Console.print("{trial.position[0]} degrees for {trial.position[1]} minutes")
  }
}
```

- A new point's coordinate is rounded to the nearest whole multiple of its step that's in the box. Multiples are counted from zero, and zero is never -0. If an axis has no multiple in the box, there are no new points.
- The multiple is exact for steps such as 1, 5 and 0.25. For one such as 0.1 it's right to within floating-point rounding, so a face at 0.3 counts. So far from zero that a float can't hold every multiple, such as 1e16 with a step of 5, a coordinate is only on one to within rounding. A step that's too fine to make a difference to a coordinate leaves it as it is.
- A position is rounded before it's tested, so the box, the region and the spacings hold of the points that you get. Placed points are never rounded.
- Points have to be *more* than a spacing apart, in any unit: with steps and a spacing of 0.1, neighbouring multiples are turned down. To allow neighbouring tiles, use a spacing below the step. Growth goes from tile to tile however small that is.
- With `scatter_exactly`, the 95% that's covered is of the positions that are on the steps. If the stretched spacing is only a few steps, and the count is near or above what ordinary scatters hold there, the points are packed more tightly. They can then look regular, such as a checkerboard with holes.
- A list that isn't empty needs one step for each axis, each finite and not negative. Otherwise the call fails with `bad_steps`, even with a count of 0.

## Narrow regions
Growth follows a passage that's at least **three spacings wide**, counting the largest spacing nearby. In a narrower one most tries land outside, so growth can stop partway, although the region is connected. The same goes for growth from the tip of a sharp corner. The rest is then filled only if a random start lands in it. A thin *box* has no such limit, since tries are kept inside it.

Where a step is larger than the spacing, a passage should be **three steps wide**, since a narrower one may hold few multiples or none. One that's narrower and runs along an axis needs three spacings of width at its row of multiples. A row that's near the wall isn't enough.

This is how many spacings growth went for each time that it stopped, along a straight, round passage with the default 30 attempts. bench/narrow.stet measures it.

| Width, in spacings | 2 dimensions | 3 | 4 | 6 |
|-|-|-|-|-|
| 1 | 70 | 2 | under 1 | under 1 |
| 1.5 | 1,400 | 36 | 4 | under 1 |
| 2 | 65,000 | 3,900 | 600 | 21 |
| 3 | no stop in 3,000,000 | none in 1,000,000 | none in 200,000 | none in 30,000 |

More dimensions may need more width. For a narrower region, raise `attempts`: with 150, a strip one spacing wide in a plane had no stop in 3,000,000. You can also raise `start_attempts`, or place points along it.

## Speed
Time is roughly linear in the points, and memory doesn't depend on the size of the box. On one core, bench/main.stet took about 6 µs a point in a plane (for 9,000 points or 900,000), 12 µs in 3 dimensions and 40 µs in 6. In many more, it's still linear in a box that's made longer on one axis: in 12 dimensions, with eleven of them one spacing wide, 15,000 points took 0.6 s and 30,000 took 1.4 s. But a cube there is only a spacing or two wide and most points are neighbours, so time is closer to quadratic: in 12 dimensions, 2,000 points took 0.2 s and 8,000 took 3 s.

An exact count's time and memory follow the points returned, however tiny the spacing or however large the count. A large one usually takes two to four times as long as an ordinary scatter of its size: 100,000 points in a square took about 2 s. It's nearer ten times if nearly all the points are placed ones, or the region is a speck in its box or a great many islands. With a step on every axis, the number of points that fit rises in jumps, and a count that's just past one also takes about ten times. One that needs the very last tile, beside a placed point that's off the steps, can take about 25 times.

## What's proved
These hold in any dimension, whatever the random numbers. Your three functions may fail, but must use no port, and `is_inside` and `spacing_at` must depend only on the position (proved.stet).

The proofs don't say that a call ends or doesn't panic, that `scatter` finds any points, or that `scatter_exactly` succeeds when there's room.

When either call returns:
- The placed points come back first, in order and unchanged.
- Every new point is in the box and passes `is_inside`.
- Every new point is farther from every other point than the larger of their two spacings, by Pythagoras's rule in floating point.
- The plan is valid, and what `spacing_at` gives at each point is within the plan's limits.
- On an axis with a step, every new point is a whole number times that step, and isn't -0. That's checked on every position, and one that fails is turned down. The rounding itself is only tested.
  - It's exact for a step of at most 33 significant bits, such as 1, 5 or 0.25, wherever a float can hold the multiple. Otherwise it's right to 15 digits.
  - Nothing is proved of a coordinate that's 2^53 steps or more from zero.

When `scatter` returns:
- Every point's spacing is what `spacing_at` gives there.
- Exactly `start_attempts` starts were tried. One is only turned down if, once it's rounded, it's outside the box or the region, off the steps, or too close to a point. With no steps, "too close" is only proved to mean within the larger spacing on every axis. With steps it also takes in a tie, and that measure is only tested. That the starts fall all over the box is only tested.
- Each point that was grown from drew at least `attempts` directions, and that many again after each point that it added. That those are then tried, and that every new point is grown from, is only tested.

When `scatter_exactly` returns:
- There are exactly `count` new points.
- The scale is finite and at least 1, and is 1 for a count of 0. That it's nearly the largest isn't proved.
- Every point's spacing is the scale times what `spacing_at` gives there. It's finite, and never less than what `spacing_at` gives.

When a call fails with a `Problem`:
- Only `scatter_exactly` fails with `too_few_points`. It reports the count that you asked for, and the smaller number that its last scatter found, at scale 1.
- Any other `Problem` has a real cause: the plan isn't valid, or the spacing or random number that's reported came from your function and is out of range. That it names the right fault in a plan is only tested.

In every call, `is_inside` is only asked about positions that are in the box and on the steps, and `spacing_at` only about the region and the placed points. The compiler also checks that the package reads no clock and no random numbers of its own.

## What's only tested
- That points are far enough apart in exact arithmetic too. The distance test has a margin for rounding.
- That the same inputs and random numbers give the same scatter. Another version of this package or of Stet may give a different one.
- That it's Bridson's method: parents are taken in random order, tries fall one to two spacings away in every direction alike, and a parent stops at its first run of `attempts` misses. In a square with one spacing, whole scatters are compared with a plain version.
- That growth fills wide regions, thin boxes, and passages three spacings wide. Straight passages are tested in 2 to 6 dimensions, bends and jumps of spacing in a plane, and slopes of spacing in 1 to 3. Of the table for narrower ones, the tests check only the widths of 1 and 1.5 in a plane.
- That it ends without a panic, in roughly linear time. A point's work is counted, and large scatters are timed, in 2, 3 and 5 dimensions, in a long box of 12, and in a plane with spacings from 1 to 100. A forest around a clearing of 250 spacings is timed too.
- That bad random numbers are refused, and that a bad spacing is refused even at a position that isn't kept. Each number and spacing is checked on every call.
- That a failure names the right axis or placed point, and that a failure of one of your functions stops the scatter.
- That rounding picks the nearest multiple, that every multiple in the box can turn up wherever the faces are, and that a step that's too fine changes nothing.
- That on steps a position is turned down if it's just a spacing from a point, and not if it's farther. That's compared with whole-number arithmetic, in nine units and up to 90 billion steps from zero.
- That steps of 0 give the same as no steps, and that an ordinary scatter without steps is as it was before there were steps. Four plans are compared with recorded answers.
- That growth crosses steps of any size, climbs slopes of spacing on them and gets out of a huddle of placed points, and that an exact count spreads over tiles and rows, in good time.

Of `scatter_exactly`, these are only tested too:
- That it succeeds when there's room, that the scale is nearly the largest, and that the points cover the region in the right proportions. That's tested in boxes of 1 to 10 dimensions, a ring, a corner of a box in 6 dimensions, across jumps and slopes of spacing, on land with dense groves, and on coarse steps in 1 to 3 dimensions.
- That a part of the region isn't lost once a start has landed in it, and that with random starts off, growth is only from placed points.
- That it ends without a panic, repeats, stops at a bad random number or a failure of yours, and gives both counts in its failure's text.
- Its time, up to 100,000 points in a square, and in a flat and a long box of many dimensions. Its memory was only measured by hand.
