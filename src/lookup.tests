import random
import ./plain
import ./samples

test "a point in a cell, worked by hand" {
  axes = [samples.axis("x", [0, 4]), samples.axis("y", [10, 20, 23])]
  grid = Grid { axes, values: [0, 100, 400, 0, 500, 200] }

  // On the lines x = 0 and x = 4 the values are 200 and 400, and this is a quarter of the way.
  inside = grid.value_at([1, 21])
  expect inside.sum.to_int() == 250 * 12 and inside.divisor.to_int() == 12

  corner = grid.value_at([4, 23])
  expect corner.sum.to_int() == 200 and corner.divisor.to_int() == 1
  expect point_at(axes, 4) == [4, 20]
  expect index_at(axes, [4, 20]) == 4
  expect index_at(axes, [4, each(9, 21, 24)]) is none
}

test "points and values match the plain version" (seed: u64) {
  file = samples.random_file(seed)
  table = file.tables[0]
  grid = grid_of(file, 0)
  expect List.filled_by(grid.values.size, i => point_at(grid.axes, i)) == plain.points(file, table)

  var rng = random.new(seed)
  point = grid.axes.map(axis => {
    i32(rng.between(axis.ticks[0].value, axis.ticks[axis.ticks.size - 1].value))
  })

  value = grid.value_at(point)
  (numerator, denominator) = plain.value_at(file, table, point)
  expect value.sum.mul(denominator) == numerator.mul(value.divisor)
}
