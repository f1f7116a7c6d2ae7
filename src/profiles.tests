import ./samples

test "samples are interpolated across the other axes, and rounded outward" {
  axes = [samples.axis("x", [0, 1, 17]), samples.axis("y", [0, 5])]
  grid = Grid { axes, values: [0, 17, 9, 9, 1, 0] }
  kept: List<Lines> = [[0, 2], [0, 1]]

  along_y = Profile.new(grid, kept, 1, 0)
  expect along_y.width == 3
  expect along_y.line(0)[1] == Sample {
    low: grains_per_step / 17,
    high: grains_per_step / 17 + 1,
    original: 9 * grains_per_step,
  }

  expect along_y.line(1)[1] == Sample {
    low: 16 * grains_per_step,
    high: 16 * grains_per_step,
    original: 9 * grains_per_step,
  }

  // A removed line of the profile's own axis still has its values, so it can be chosen again.
  expect Profile.new(grid, kept, 0, 0).line(1).map(sample => sample.low)
    == [9 * grains_per_step, 9 * grains_per_step]
}
