// Exact straight-line interpolation in a table. This is the judge of a thinned table, so it uses
// none of the arithmetic of the search that proposes one.
import big { Integer }
import ./tables { Axis, TableFile, Tick, grid_size }

// A table's values, with the axes that it uses.
pub data Grid { axes: List<Axis>, values: List<i32> } where tables.point_count(axes) == values.size

// Returns the grid of the table at this position in the file.
pub fn grid_of(file: TableFile, at: Size) -> Grid {
  require at < file.tables.size
  claim never panics
  claim terminates
  claim result.values == file.tables[at].values and result.axes.size == file.tables[at].axes.size
  claim every d, axis in file.tables[at].axes { result.axes[d] == file.axes[axis] }

  table = file.tables[at]
  Grid { axes: table.axes.map(axis => file.axes[axis]), values: table.values }
}

// Returns the value on each axis of the grid point whose value is stored at this index.
pub fn point_at(axes: [Axis], index: Int) -> List<i32> {
  require index >= 0
  claim result == coordinates(axes, index)

  last = axes.last() else return []
  var point = point_at(axes[..axes.size - 1], index / last.ticks.size)
  point.push(last.ticks[index % last.ticks.size].value)
  point
}

// Returns the index at which a point's value is stored, or none if it isn't a grid point.
pub fn index_at(axes: [Axis], point: [i32]) -> Int? {
  claim if result is some(index) {
    0 <= index < grid_size(axes) and coordinates(axes, index) == point
  }

  claim every index in 0..grid_size(axes) {
    if coordinates(axes, index) == point { result == index }
  }

  if point.size != axes.size { return none }
  last = axes.last() else return 0
  x = point[point.size - 1]
  row = try index_at(axes[..axes.size - 1], point[..point.size - 1])
  line = find_line(last, x)
  proof finds_its_own_line(last)

  if line < 0 or last.ticks[line].value != x { return none }
  row * last.ticks.size + line
}

// The last axis changes fastest, so an index is a number whose digits are positions on the axes.
pub spec fn coordinates(axes: [Axis], index: Int) -> [i32] {
  claim if index >= 0 { result.size == axes.size }

  last = axes.last() else return []
  tick = last.ticks.get(index % last.ticks.size) else return []
  coordinates(axes[..axes.size - 1], index / last.ticks.size) + [tick.value]
}

// An interpolated value is this sum over this divisor. Each axis can add 32 bits to both.
pub data Fraction { sum: Integer, divisor: Integer } where divisor.sign() > 0

// Returns the table's value at a point, which has to be within its axes.
pub fn Grid.value_at(self, point: [i32]) -> Fraction {
  require point.size == @axes.size
  claim result.sum.value() == weighted_sum(self, point, 0, 0)
  claim result.divisor.value() == cell_volume(self, point, @axes.size) > 0

  var divisor = Integer.from_int(1)
  for d, axis in @axes {
    line = find_line(axis, point[d])
    if axis.ticks[line].value != point[d] {
      divisor = divisor.mul_int(Int(axis.ticks[line + 1].value) - axis.ticks[line].value)
    }
  }

  Fraction { sum: @sum_from(point, 0, 0), divisor }
}

// Interpolates along axis `d` and those after it. `row` says which lines of the earlier axes to
// use.
fn Grid.sum_from(self, point: [i32], d: Size, row: Int) -> Integer {
  require d <= @axes.size == point.size
  claim result.value() == weighted_sum(self, point, d, row)

  if d == @axes.size { return Integer.from_int(@values[row]) }
  ticks = @axes[d].ticks
  line = find_line(@axes[d], point[d])
  below = @sum_from(point, d + 1, row * ticks.size + line)
  if ticks[line].value == point[d] { return below }

  above = @sum_from(point, d + 1, row * ticks.size + line + 1)
  below.mul_int(Int(ticks[line + 1].value) - point[d])
    .add(above.mul_int(Int(point[d]) - ticks[line].value))
}

fn find_line(axis: Axis, x: i32) -> Int {
  claim result == line_at_or_below(axis.ticks, x)

  axis.ticks.partition_point(tick => tick.value <= x) - 1
}

// The position of the last grid line that isn't past x.
pub spec fn line_at_or_below(ticks: [Tick], x: Int) -> Int {
  ticks.count(tick => tick.value <= x) - 1
}

// The values at the corners of the cell around a point, each weighted by the distances from the
// point to the opposite sides. A point on a grid line uses only that line.
pub spec fn weighted_sum(grid: Grid, point: [i32], d: Int, row: Int) -> Int {
  decreases grid.axes.size - d

  axis = grid.axes.get(d) else return grid.values.get(row) else 0
  x = point.get(d) else return 0
  line = line_at_or_below(axis.ticks, x)
  below = weighted_sum(grid, point, d + 1, row * axis.ticks.size + line)
  above = weighted_sum(grid, point, d + 1, row * axis.ticks.size + line + 1)
  low = axis.ticks.get(line) else return 0
  if low.value == x { return below }
  high = axis.ticks.get(line + 1) else return 0
  below * (high.value - x) + above * (x - low.value)
}

// The product of that cell's widths along the first `count` axes, which is the sum of the weights.
pub spec fn cell_volume(grid: Grid, point: [i32], count: Int) -> Int {
  axis = grid.axes.get(count - 1) else return 1
  x = point.get(count - 1) else return 0
  line = line_at_or_below(axis.ticks, x)
  low = axis.ticks.get(line) else return 0
  if low.value == x { return cell_volume(grid, point, count - 1) }
  high = axis.ticks.get(line + 1) else return 0
  cell_volume(grid, point, count - 1) * (high.value - low.value)
}

proof fn finds_its_own_line(axis: Axis) {
  claim every line, tick in axis.ticks { line_at_or_below(axis.ticks, tick.value) == line }
}

// At one of its own grid points, a table gives the value that's stored for that point.
pub proof fn meets_its_own_values(grid: Grid, index: Int) {
  require 0 <= index < grid.values.size
  claim weighted_sum(grid, coordinates(grid.axes, index), 0, 0) == grid.values[index]
  claim cell_volume(grid, coordinates(grid.axes, index), grid.axes.size) == 1

  follows_the_lines(grid, coordinates(grid.axes, index), grid.axes.size, index)
}

proof fn follows_the_lines(grid: Grid, point: [i32], d: Int, row: Int) {
  require 0 <= d <= grid.axes.size == point.size, 0 <= row < grid_size(grid.axes[..d])
  require point[..d] == coordinates(grid.axes[..d], row)
  claim weighted_sum(grid, point, 0, 0) == weighted_sum(grid, point, d, row)
  claim cell_volume(grid, point, d) == 1

  if d > 0 {
    axis = grid.axes[d - 1]
    finds_its_own_line(axis)
    follows_the_lines(grid, point, d - 1, row / axis.ticks.size)
  }
}
