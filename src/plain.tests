// Interpolation in the slow and obvious way, for tests to compare with.
import big { Integer }
import ./samples
import ./tables { Axis, Table, TableFile }

// Returns a table's value at a point as a numerator and a denominator. Every grid point adds its
// value times a weight, which falls from 1 on its own lines to 0 on the next ones.
pub fn value_at(file: TableFile, table: Table, point: [i32]) -> (Integer, Integer) {
  var numerator = Integer.from_int(0), denominator = Integer.from_int(1)
  for index, lines in samples.grid_points(file.axes, table.axes) {
    weights = List.filled_by(lines.size, d => weight(file.axes[table.axes[d]], lines[d], point[d]))
    if weights.any(((part, _)) => part <= 0) { continue }
    var top = Integer.from_int(table.values[index]), bottom = Integer.from_int(1)
    for (part, whole) in weights { (top, bottom) = (top.mul_int(part), bottom.mul_int(whole)) }
    numerator = numerator.mul(bottom).add(top.mul(denominator))
    denominator = denominator.mul(bottom)
  }

  (numerator, denominator)
}

fn weight(axis: Axis, line: Int, x: Int) -> (Int, Int) {
  here = Int(axis.ticks[line].value)
  if x == here { return (1, 1) }
  next = axis.ticks.get(if x < here { line - 1 } else { line + 1 }) else return (0, 1)
  width = (next.value - here).abs()
  (width - (x - here).abs(), width)
}

// Returns the values on the axes of each of a table's grid points, in order.
pub fn points(file: TableFile, table: Table) -> List<List<i32>> {
  samples.grid_points(file.axes, table.axes).map(lines => {
    List.filled_by(lines.size, d => file.axes[table.axes[d]].ticks[lines[d]].value)
  })
}

// Whether a table of the thinned file is within its tolerance at every original grid point.
pub fn is_close(original: TableFile, thinned: TableFile, at: Int) -> Bool {
  table = original.tables[at]
  for index, point in points(original, table) {
    (numerator, denominator) = value_at(thinned, thinned.tables[at], point)
    error = numerator.sub(denominator.mul_int(table.values[index])).abs()
    if error.compare(denominator.mul_int(table.tolerance)) > 0 { return false }
  }

  true
}

// Returns a file of just one of the original's tables, which keeps only these axes' lines.
pub fn cut_down(original: TableFile, at: Int, take axes: List<Axis>) -> TableFile {
  table = original.tables[at]
  var values = List<i32>()
  for index, point in points(original, table) {
    if every d, axis in axes { axis.ticks.any(tick => tick.value == point[d]) } {
      values.push(table.values[index])
    }
  }

  kept = Table { ..table, axes: List.filled_by(axes.size, d => Size(d)), values }
  TableFile { axes, tables: [kept] }
}

// Returns a table's axes with only their ends and their essential values.
pub fn bare_axes(file: TableFile, table: Table) -> List<Axis> {
  table.axes.map(at => {
    ticks = file.axes[at].ticks
    kept = ticks.filter(tick => tick.is_essential or tick == ticks.first() or tick == ticks.last())
    Axis { ..file.axes[at], ticks: kept }
  })
}

// Whether a table would be within its tolerance if it kept only these axes' lines.
pub fn is_close_on(original: TableFile, at: Int, axes: List<Axis>) -> Bool {
  alone = TableFile { axes: original.axes, tables: [original.tables[at]] }
  is_close(alone, cut_down(original, at, axes), 0)
}

// Returns the fewest lines of a file's first axis that suit all of its tables, which have no other
// axis. It tries every jump from every line.
pub fn fewest_shared_lines(file: TableFile) -> Int {
  var fewest: List<Int> = [1]
  for last in 1..file.axes[0].ticks.size {
    starts = List.filled_by(last, first => first).filter(first => can_jump(file, first, last))
    fewest.push(
      1 + (starts.map(first => fewest[first]).min() else panic("a neighbor is one jump away"))
    )
  }

  fewest[fewest.size - 1]
}

// Whether every line between these two can go.
pub fn can_jump(file: TableFile, first: Int, last: Int) -> Bool {
  ticks = file.axes[0].ticks
  for line in first + 1..last {
    if ticks[line].is_essential { return false }
    left = i128(ticks[line].value) - ticks[first].value
    right = i128(ticks[last].value) - ticks[line].value
    for table in file.tables {
      sum = right * table.values[first] + left * table.values[last]
      error = sum - (left + right) * table.values[line]
      if error.abs() > (left + right) * table.tolerance { return false }
    }
  }

  true
}
