// Plants a forest around a village and its lake, and prints it as an SVG picture.

import poisson { Plan, Point }
import random

const width = 900.0
const height = 560.0

const house_clearing = 34.0

const houses: List<List<F64>> = [
  [250.0, 190.0],
  [278.0, 204.0],
  [236.0, 226.0],
  [300.0, 250.0],
  [130.0, 440.0],
  [770.0, 110.0],
]

const lake = [570.0, 350.0]
const lake_radii = [150.0, 95.0]

fn is_land(at: [F64]) -> Bool {
  ((at[0] - lake[0]) / lake_radii[0]).hypot((at[1] - lake[1]) / lake_radii[1]) > 1.0
}

// A house needs a clearing, and the trees stand farther apart as they get farther from the lake.
fn spacing_at(at: [F64]) -> F64 {
  if houses.any(house => house == at) { return house_clearing }
  ((at[0] - lake[0]).hypot(at[1] - lake[1]) / 22.0).clamp(7.0, 24.0)
}

fn plant(seed: Int) -> List<Point> {
  var rng = random.new(seed)
  plan = Plan {
    low: [0.0, 0.0],
    high: [width, height],
    min_spacing: 7.0,
    max_spacing: house_clearing,
    placed: houses,
  }

  poisson.scatter(plan, is_land, spacing_at, () => rng.float())
}

fn main() {
  points = plant(2027)
  Console.print("<svg xmlns='http://www.w3.org/2000/svg' viewBox='0 0 {width} {height}'>")
  Console.print("<rect width='{width}' height='{height}' fill='#e6edc9'/>")
  Console.print(
    "<ellipse cx='{lake[0]}' cy='{lake[1]}' rx='{lake_radii[0]}' ry='{lake_radii[1]}' fill='#7db8d8'/>"
  )

  // The placed points come first.
  for i, point in points {
    place = "transform='translate({point.position[0].to_fixed(1)} {point.position[1].to_fixed(1)})'"
    if i < houses.size {
      Console.print("<path {place} d='M-9 10V-2H-12L0 -13L12 -2H9V10Z' fill='#a8502f'/>")
    } else {
      green = ["#2f6b3a", "#417f42", "#5b9346"][i % 3]
      Console.print("<circle {place} r='{(point.spacing * 0.42).to_fixed(1)}' fill='{green}'/>")
    }
  }

  Console.print("</svg>")
}
