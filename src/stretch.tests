test "the lowest rung changes no spacing" {
  spacing = each(5e-324, 0.1, F64.max_value())
  expect Stretch.at(0) == Stretch {} and Stretch.at(0).apply(spacing) == spacing
}

test "rungs are evenly spaced, all the way from the least float to the greatest" {
  for rung in 100 * rungs_per_doubling..2097 * rungs_per_doubling {
    ratio = Stretch.at(rung + 1).apply(5e-324) / Stretch.at(rung).apply(5e-324)
    expect 1.035 < ratio < 1.036
    expect (Stretch.at(rung).doublings == 0) == (rung <= top_rung)
  }
}
