import ./samples

// Returns the worst points of a table over one axis, when only its two ends are kept.
fn worst_between_ends(ticks: [i32], values: List<i32>, count: Size) -> List<Size> {
  last = values.size - 1
  before = Grid { axes: [samples.axis("x", ticks)], values }
  ends = samples.axis("x", [ticks[0], ticks[last]])
  after = Grid { axes: [ends], values: [values[0], values[last]] }
  errors = List.filled_by(values.size, index => audit.error_at(before, after, index))
  worst(before, after, errors, count)
}

test "the worst errors come first, whatever their sign, and ties go to the earlier point" {
  ticks: List<i32> = [0, 1, 2, 3, 4, 5, 6]
  values: List<i32> = [0, -1, 5, 0, -5, -3, 0]
  expect worst_between_ends(ticks, values, 0) == []
  expect worst_between_ends(ticks, values, 1) == [2]
  expect worst_between_ends(ticks, values, 3) == [2, 4, 5]
  expect worst_between_ends(ticks, values, each(4, 5, 9)) == [2, 4, 5, 1]
}

test "errors that round alike are ranked by their exact sizes" {
  // The errors are 1.000333... and 1.000666..., and both are shown as 1.001.
  expect worst_between_ends([0, 1, 2, 3000], [0, -1, -1, 1], 1) == [2]
  expect worst_between_ends([0, 1, 2, 3000], [0, -1, -1, 1], 2) == [2, 1]
  expect worst_between_ends([0, 1, 2, 3000], [0, 1, 1, -1], 1) == [2]
}
