# poisson
This Stet package scatters points so that they look natural and never crowd. A game can plant a forest around its buildings with it, and an engineer can spread trial settings over a parameter space. It grows new points outward from existing ones by Bridson's method, in any region and any number of dimensions.

## A first scatter
If you have no program yet, `stet new DIR tool empty` makes one. In its folder, run `stet add PATH/TO/THIS/FOLDER me/poisson`. Save this as src/main.stet, and run it with `stet run src/main.stet`.

```stet
import me/poisson
import random

fn main() {
  var rng = random.new(7)
  plan = poisson.Plan {
    low: [-50.0, -50.0],
    high: [50.0, 50.0],
    min_spacing: 2.0,
    max_spacing: 6.0,
    placed: [[0.0, 0.0], [1.0, 0.0]],
  }

  // A disk, which is dense in the west and sparse in the east.
  points = poisson.scatter(
    plan,
    at => at[0].hypot(at[1]) <= 50.0,
    at => (4.0 + at[0] / 20.0).clamp(2.0, 6.0),
    () => rng.float(),
  )

  for point in points { Console.print("{point.position} keeps {point.spacing} clear") }
}
```

`scatter(plan, is_inside, spacing_at, random)` returns the placed points, in their order, and then the new ones. Each has a `position` and a `spacing`. Every new point is in the region, and is farther from every other point than the larger of their two spacings.

You pass it three functions:
- `is_inside` says whether a position in the box is in your region.
- `spacing_at` gives the spacing at a position in the region, or at any placed point. It has to stay within the plan's limits, so clamp a computed spacing, which rounding can take just past one.
- `random` gives numbers that are at least 0 and less than 1. The same inputs and numbers give the same scatter.

The first two should give the same answer whenever they're asked about the same position. Distance is Euclidean, so scale a parameter space's axes to comparable units first.

The plan needs its first four fields, and the rest are optional.

| Field | What it is |
|-|-|
| `low`, `high` | These are opposite corners of the bounding box, which includes its faces. They may be equal on an axis that you want fixed. |
| `min_spacing`, `max_spacing` | These are the limits of `spacing_at`. |
| `placed` | These points are already there. They may crowd each other, and lie outside the region or the box. |
| `attempts` | Growth from a point stops after this many misses in a row. The default is 30, and more leaves fewer gaps. |
| `start_attempts` | This many random positions are tried as starting points, after the placed ones. The default is 1,000. With 0, either call only grows from `placed`. |
| `steps` | New points are rounded to these, as [Steps](#steps) shows. By default they aren't rounded. |

For a picture, run `stet build demo/main.stet -o tmp/forest && tmp/forest > tmp/forest.svg` in this folder. It plants a forest around a village.

## An exact number of points
`scatter_exactly(plan, count, is_inside, spacing_at, random)` spreads exactly `count` new points over the region. Here an engineer gets 50 trials, and then 20 more around those.

```stet
import me/poisson
import random

fn main() {
  var rng = random.new(7)
  plan = poisson.Plan {
    low: [0.0, 0.0, 0.0],
    high: [1.0, 1.0, 1.0],
    min_spacing: 0.01,
    max_spacing: 0.01,
  }

  first = poisson.scatter_exactly(plan, 50, _ => true, _ => 0.01, () => rng.float())
  for trial in first.points { Console.print("first try {trial.position}") }

  with_first = poisson.Plan { ..plan, placed: first.points.map(trial => trial.position) }
  all = poisson.scatter_exactly(with_first, 20, _ => true, _ => 0.01, () => rng.float())
  for trial in all.points[50..] { Console.print("then try {trial.position}") }
  Console.print("each of those is at least {all.scale * 0.01} from every other trial")
}
```

It returns the `points`, with the placed ones first, and a `scale` of at least 1. The scale stretches every spacing alike, nearly as far as the count allows. So `spacing_at` gives the least spacing that you accept, and the proportions between dense and sparse. The plan's limits apply to what it gives, and stretched spacings may pass them. A count of 0 returns the placed points, with scale 1.

## Steps
Both calls can round new points to steps. An oven is set in steps of 5 degrees, though its timer takes any value, which a step of 0 allows. For trees on whole tiles, the steps would be `[1.0, 1.0]`.

```stet
import me/poisson
import random

fn main() {
  var rng = random.new(7)
  plan = poisson.Plan {
    low: [150.0, 10.0],
    high: [250.0, 90.0],
    min_spacing: 1.0,
    max_spacing: 1.0,
    steps: [5.0, 0.0],
  }

  trials = poisson.scatter_exactly(plan, 30, _ => true, _ => 1.0, () => rng.float())
  for trial in trials.points {
    Console.print("{trial.position[0]} degrees for {trial.position[1]} minutes")
  }
}
```

Each new coordinate goes to the nearest multiple of its step that's in the box. Multiples are counted from zero, and zero is never -0. A position is rounded before it's tested, so the box, the region and the spacings hold of the points that you get. Placed points are never rounded.

Points have to be *more* than a spacing apart, so with a step and a spacing of 5, or of 0.1, neighbouring multiples are turned down. To allow them, use a spacing below the step. Growth goes from one multiple to the next however small that is.

## When a call fails
A call fails with a `Problem`, whose text says what's wrong, in these cases:
- The plan makes no sense, even if the count is 0. It needs at least one dimension, a finite width on each axis, finite limits with 0 < min <= max, and placed points with a finite coordinate for each axis. Unless `steps` is empty, it needs one for each axis, finite and not negative, or the failure is `bad_steps`.
- A spacing is outside the plan's limits, even at a placed point. The failure names the position.
- A random number is out of range.
- An exact count comes up short even at scale 1. The failure is `too_few_points(asked, found)`.

Any of your three functions can fail too, which stops the call with that failure. Use that to set a budget, since there's no limit on the number of points.

## Limits
### Parts of the region can be missed
- Gaps can remain. Random starts may also miss a part that's cut off and small beside the box, so put a placed point there.
- If the starts miss the whole region, or it's empty, `scatter` succeeds with no new points, and an exact count fails. That's common in many dimensions. The settings that add up to at most 1 are a 5,000th of a 7-dimensional unit box, and the default starts miss them four times in five.
- Growth follows a passage that's at least **three spacings wide**, counting the largest spacing nearby. In a narrower one, or from the tip of a sharp corner, it can stop partway, and the rest is filled only if a random start lands there. A thin *box* has no such limit.

The table shows how many spacings growth went between stops, along a straight, round passage with the default 30 attempts. bench/narrow.stet measures it.

| Width, in spacings | 2 dimensions | 3 | 4 | 6 |
|-|-|-|-|-|
| 1 | 70 | 2 | under 1 | under 1 |
| 1.5 | 1,400 | 36 | 4 | under 1 |
| 2 | 65,000 | 3,900 | 600 | 21 |
| 3 | no stop in 3,000,000 | none in 1,000,000 | none in 200,000 | none in 30,000 |

More dimensions may need more width. For a narrower region, raise `attempts`: with 150, a strip one spacing wide in a plane had no stop in 3,000,000. You can also raise `start_attempts`, or place points along it.

### An exact count can be uneven
- An even spread is very likely, and never certain, for 50 points or more in a region that an ordinary scatter would fill. The scale is then at least nine tenths of that at which ordinary scatters average the count, and 95% of the region is within two stretched spacings of a point. With steps, that's 95% of the positions on them.
- In a region that's under three *stretched* spacings wide, such as a thin ring, the call can succeed with long parts of it bare.
- A placed point's spacing is stretched too, so a building's clearing grows with the scale. If the other spacings are tiny, that can push every new point into the corners.
- A dense patch that's smaller than the spacing around it can be missed, as an island can. One that's found gets its points before the sparse land does. The scale can then be well above that of ordinary scatters, whose sparse points shut out part of a small patch.
- If the stretched spacing is only a few steps, and the count is near or above what ordinary scatters hold, the points are packed more tightly. They can then look regular, such as a checkerboard with holes.
- With `start_attempts: 0`, place a point inside the region. One that's outside only reaches it at some scales, and the call may miss those, and fail.
- The call makes several scatters, so it may ask about a position more than once. Starts that land in the region are kept for all of them.
- The new points aren't shuffled, so ask for fewer in place of cutting the list.

### Steps change where growth can go
- If an axis has no multiple in the box, there are no new points.
- Where a step is larger than the spacing, a passage should be **three steps wide**, since a narrower one may hold few multiples or none. One that's narrower and runs along an axis needs three spacings of width at its row of multiples. A row that's near the wall isn't enough.
- Growth can cross a gap in the region that lies between two multiples, and may move up to a step and a half sideways as it does. So it can cross a wall on a free axis, when another axis has a large step. With steps of 5 and 0 and a spacing of 0.5, it crossed a wall 4 thick on 19 of 20 seeds.
- A multiple is exact for steps such as 1, 5 and 0.25. For one such as 0.1 it's right to within rounding, so a face at 0.3 counts. So far from zero that a float can't hold every multiple, such as 1e16 with a step of 5, a coordinate is only on one to within rounding. A step that's too fine to make a difference to a coordinate leaves it as it is.

### Time
- Time is roughly linear in the points, and memory doesn't depend on the size of the box. On one core, bench/main.stet took about 6 µs a point in a plane (for 9,000 points or 900,000), 12 µs in 3 dimensions and 40 µs in 6.
- In many more dimensions, it's still linear in a box that's made longer on one axis. In 12, with eleven of them one spacing wide, 15,000 points took 0.6 s and 30,000 took 1.4 s. But in a cube there most points are neighbours, so time is closer to quadratic: 2,000 points took 0.2 s and 8,000 took 3 s.
- An exact count's time and memory follow the points returned, however tiny the spacing or large the count. A large one usually takes two to four times as long as an ordinary scatter of its size, and 100,000 points in a square took about 2 s. It's nearer ten times if nearly all the points are placed ones, or the region is a speck in its box or a great many islands.
- With a step on every axis, the number of points that fit rises in jumps, and a count that's just past one also takes about ten times as long. A count of 100,000 on 1,001 by 1,001 tiles takes about twelve times. One that needs the very last tile, beside a placed point that's off the steps, can take about 25 times.

## What's proved
These hold in any dimension, whatever the random numbers. Your three functions may fail, but must use no port, and `is_inside` and `spacing_at` must depend only on the position (proved.stet).

The proofs don't say that a call ends or doesn't panic, that `scatter` finds any points, or that `scatter_exactly` succeeds when there's room.

When either call returns:
- The placed points come back first, in order and unchanged.
- Every new point is in the box and passes `is_inside`.
- Every new point is farther from every other point than the larger of their two spacings, by Pythagoras's rule in floating point.
- The plan is valid, and what `spacing_at` gives at each point is within the plan's limits.
- On an axis with a step, every new point is a whole number times that step, and isn't -0. That's checked on every position, and one that fails is turned down. The rounding itself is only tested.
  - It's exact for a step of at most 33 significant bits, such as 1, 5 or 0.25, wherever a float can hold the multiple. Otherwise it's right to 15 digits.
  - Nothing is proved of a coordinate that's 2^53 steps or more from zero.

When `scatter` returns:
- Every point's spacing is what `spacing_at` gives there.
- Exactly `start_attempts` starts were tried. One is only turned down if, once it's rounded, it's outside the box or the region, off the steps, or too close to a point. With no steps, "too close" is only proved to mean within the larger spacing on every axis. With steps it also takes in a tie, and that measure is only tested. That the starts fall all over the box is only tested.
- Each point that was grown from drew at least `attempts` directions, and that many again after each point that it added. That those are then tried, and that every new point is grown from, is only tested.

When `scatter_exactly` returns:
- There are exactly `count` new points.
- The scale is finite and at least 1, and is 1 for a count of 0. That it's nearly the largest isn't proved.
- Every point's spacing is the scale times what `spacing_at` gives there. It's finite, and never less than what `spacing_at` gives.

When a call fails with a `Problem`:
- Only `scatter_exactly` fails with `too_few_points`. It reports the count that you asked for, and the smaller number that its last scatter found, at scale 1.
- Any other `Problem` has a real cause: the plan isn't valid, or the spacing or random number that's reported came from your function and is out of range. That it names the right fault in a plan is only tested.

In every call, `is_inside` is only asked about positions that are in the box and on the steps, and `spacing_at` only about the region and the placed points. The compiler also checks that the package reads no clock and no random numbers of its own.

## What's only tested
These hold in the tests, and aren't proved:
- Points are far enough apart in exact arithmetic too, since the distance test has a margin for rounding.
- The same inputs and random numbers give the same answer, and some answers are compared with recorded ones. Another version of this package or of Stet may give a different one.
- The method is Bridson's. In a square with one spacing, whole scatters are compared with a plain version of it.
- Growth fills wide regions, thin boxes, and passages three spacings wide. Straight passages are tested in 2 to 6 dimensions, bends and jumps of spacing in a plane, and slopes of spacing in 1 to 3. Of the table above, the tests check only the widths of 1 and 1.5 in a plane.
- Both calls end without a panic, and time is roughly linear. Scatters are timed in 2, 3, 5 and 12 dimensions, and exact counts up to 100,000 points. Memory and the slower cases above were only measured by hand.
- Every random number and spacing is checked, even at a position that isn't kept. A failure's text names the right axis, placed point or counts, and a failure of your own stops the call.
- Rounding picks the nearest multiple, every multiple in the box can turn up, and steps that are 0 or too fine change nothing.
- On steps, a position is turned down if it's just a spacing from a point, and not if it's farther. That's compared with whole-number arithmetic, up to 90 billion steps from zero.
- Growth crosses steps of any size, climbs slopes of spacing on them, and gets out of a huddle of placed points.
- An exact count succeeds when there's room, has nearly the largest scale, and covers the region in the right proportions. That's tested in 1 to 10 dimensions, in a ring and a corner, on jumps, slopes and groves, and on coarse steps.
- An exact count doesn't lose a part of the region that a start has landed in. With random starts off, it only grows from placed points.

## Working on the package
A change has to pass `stet prove --thorough`, and then `stet test --thorough --scripts`. NOTES.md has the rules that comments cite by number.

In src/, growth.stet is Bridson's method, and search.stet finds the scale for an exact count. Each module's own tests are beside it. poisson.tests and **tests/** test the two calls, rule by rule. **test/** holds programs that time large scatters by the real clock, and only run with `--scripts`.
