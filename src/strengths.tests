test "strengths are tested 0.005 apart, and further from a mean of 1,600" {
  for (background, step) in [(0.0, 5), (1599.999, 5), (1600.0, 10), (10_000.0, 25), (1e6, 250)] {
    expect next_tested(0, background) == Photons.units(step)
  }
}
