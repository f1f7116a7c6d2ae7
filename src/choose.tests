import ./lookup { Grid }
import ./plain
import ./profiles { grains_per_step }
import ./samples

fn profile_of(axis: Axis, values: List<i32>, tolerance: Int) -> Profile {
  Profile.new(Grid { axes: [axis], values }, [[]], 0, tolerance * grains_per_step)
}

fn lines_for(axis: Axis, values: List<i32>, tolerance: Int) -> Lines? {
  fewest_lines(axis, [profile_of(axis, values, tolerance)], [0])
}

test "only the ends, the bends and the essential lines stay" {
  axis = samples.axis("x", [0, 1, 3, 4, 6, 7], essential: [6])
  expect lines_for(axis, [0, 2, 6, 5, 3, 2], 0) == [0, 2, 4, 5]
  expect lines_for(samples.axis("x", [5]), [9], 0) == [0]
}

test "several lines are skipped at once where no single one could go" {
  expect lines_for(samples.axis("x", [0, 1, 2, 3, 4, 5]), [0, 2, -2, 2, -2, 0], 2) == [0, 5]
}

test "a list that's shared has the bends of every table" {
  axis = samples.axis("x", [0, 1, 2, 3, 4])
  both = [profile_of(axis, [0, 5, 5, 5, 5], 0), profile_of(axis, [5, 5, 5, 5, 0], 0)]
  expect fewest_lines(axis, both, [1]) == [0, 3, 4]
  expect fewest_lines(axis, both, [0, 1]) == [0, 1, 3, 4]
}

test "a line can't be kept if the other axes have lost too much of it" {
  axes = [samples.axis("x", [0, 1, 2]), samples.axis("y", [0, 1, 2])]
  grid = Grid { axes, values: [0, 0, 0, 0, 9, 0, 0, 0, 0] }
  expect fewest_lines(axes[0], [Profile.new(grid, [[], [0, 2]], 0, grains_per_step)], [0]) is none
}

fn plainly_suits(axis: Axis, values: [i32], tolerance: Int, lines: Lines) -> Bool {
  for gap in 1..lines.size {
    (first, last) = (lines[gap - 1], lines[gap])
    span = i128(axis.distance(first, last))
    for line in first + 1..last {
      sum = i128(values[first]) * axis.distance(line, last)
        + i128(values[last]) * axis.distance(first, line)
      if axis.ticks[line].is_essential or (sum - span * values[line]).abs() > span * tolerance {
        return false
      }
    }
  }

  true
}

test "on a short axis the chosen lines are the fewest of any choice" (seed: u64) {
  file = samples.random_file(seed)
  table = file.tables[0]
  axis = file.axes[table.axes[table.axes.size - 1]]
  count = axis.ticks.size
  values = copy table.values[..count]
  profile = profile_of(axis, values, table.tolerance)

  var fewest = count
  for choice in 0..1 << count {
    lines = List.filled_by(count, i => Size(i)).filter(i => (choice >> i) & 1 == 1)
    if lines.first() != 0 or lines.last() != count - 1 { continue }
    is_good = plainly_suits(axis, values, table.tolerance, lines)
    expect suits(axis, [profile], 0, lines) == is_good
    if is_good { fewest = min(fewest, lines.size) }
  }

  found = fewest_lines(axis, [profile], [0]) else panic("keeping every line suits")
  expect found.size == fewest and plainly_suits(axis, values, table.tolerance, found)
}

test "of more lines than the beam holds, the search goes on from the furthest" {
  // The first jump can end on any of 60 lines, but only the bend leads straight to the end.
  axis = samples.axis("x", List.filled_by(100, i => i32(i)))
  expect lines_for(axis, List.filled_by(100, i => i32(max(i - 60, 0))), 0) == [0, 60, 99]
}

test "on any axis the chosen lines suit, and within the beam they're the fewest" (seed: u64) {
  for line_count in [beam_width + 1, 4 * beam_width] {
    file = samples.curves_file(seed, line_count, 2)
    axis = file.axes[0]
    both = file.tables.map(table => profile_of(axis, table.values, table.tolerance))
    found = fewest_lines(axis, both, [0, 1]) else panic("keeping every line suits")
    expect found.first() == 0 and found.last() == line_count - 1
    for gap in 1..found.size {
      expect found[gap - 1] < found[gap] and plain.can_jump(file, found[gap - 1], found[gap])
    }

    if line_count <= beam_width + 1 { expect found.size == plain.fewest_shared_lines(file) }
  }
}
