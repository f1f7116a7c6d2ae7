// Checks a thinned file against its original, in exact arithmetic, before it may be saved.
import parallel
import ./binary
import ./layout
import ./lookup { Fraction, Grid, cell_volume, coordinates, grid_of, weighted_sum }
import ./tables { Axis, Table, TableFile }

// Errors are counted in thousandths of a table's step, and rounded away from zero.
pub const extra_places = 3
pub const thousandths_per_step = 1000

pub type Broken =
  | table_count
  | lists
  | larger
  | unmarked
  | heading(table: Size)
  | axis(table: Size)
  | kept_value(table: Size)
  | tolerance(table: Size)

// Returns each table's error at each of its original grid points.
pub fn check(original: TableFile, thinned: TableFile) -> List<List<Int>> fails Broken {
  claim succeeds == keeps_promises(original, thinned)
  claim if succeeds {
    result.size == original.tables.size and every at in 0..result.size {
      are_errors_of(grid_of(original, at), grid_of(thinned, at), result[at])
    }
  }

  if thinned.tables.size != original.tables.size { fail :table_count }
  var errors = List<List<Int>>()
  for at in 0..original.tables.size { errors.push(check_table(original, thinned, at)) }

  // This is stated apart to keep the proof quick.
  prove every at in 0..original.tables.size { table_keeps_promises(original, thinned, at) }

  if not check_lists(original, thinned) { fail :lists }
  if binary.file_size(thinned) > binary.file_size(original) { fail :larger }
  if not thinned.is_thinned { fail :unmarked }
  errors
}

fn check_table(original: TableFile, thinned: TableFile, at: Size) -> List<Int> fails Broken {
  require at < original.tables.size, at < thinned.tables.size
  claim succeeds == table_keeps_promises(original, thinned, at)
  claim if succeeds {
    are_errors_of(grid_of(original, at), grid_of(thinned, at), result)
  }

  table = original.tables[at]
  if not check_heading(table, thinned.tables[at]) { fail :heading(at) }
  before = grid_of(original, at)
  after = grid_of(thinned, at)
  for d, axis in before.axes {
    if not check_axis(axis, after.axes[d]) { fail :axis(at) }
  }

  if not check_kept_values(before, after) { fail :kept_value(at) }

  errors = parallel.filled_by(before.values.size, index => error_at(before, after, index))
  limit = Int(table.tolerance) * thousandths_per_step
  prove every index in 0..errors.size {
    (errors[index].abs() <= limit) == is_within(before, after, index, table.tolerance)
  } by {
    rounding_keeps_the_verdict(before, after, index, errors[index], table.tolerance)
  }

  if errors.any(error => error.abs() > limit) { fail :tolerance(at) }
  errors
}

fn check_heading(before: Table, after: Table) -> Bool {
  claim result == has_same_heading(before, after)

  after.name == before.name
    and after.places == before.places
    and after.tolerance == before.tolerance
    and after.axes.size == before.axes.size
}

fn check_axis(before: Axis, after: Axis) -> Bool {
  claim result == only_loses_spare_lines(before, after)

  (had, kept) = (Set.of(before.ticks), Set.of(after.ticks))
  after.name == before.name
    and after.places == before.places
    and after.ticks.first() == before.ticks.first()
    and after.ticks.last() == before.ticks.last()
    and before.ticks.all(tick => not tick.is_essential or kept.has(tick))
    and after.ticks.all(tick => had.has(tick))
}

fn check_kept_values(before: Grid, after: Grid) -> Bool {
  claim result == keeps_values(before, after)

  verdicts = parallel.filled_by(after.values.size, index => check_kept_value(before, after, index))
  verdicts.all(is_same => is_same)
}

fn check_kept_value(before: Grid, after: Grid, index: Size) -> Bool {
  require index < after.values.size
  claim result == is_original_value(before, after, index)

  was = lookup.index_at(before.axes, lookup.point_at(after.axes, index)) else return false
  before.values[was] == after.values[index]
}

fn check_lists(original: TableFile, thinned: TableFile) -> Bool {
  claim result == keeps_lists(original, thinned)

  (before, after) = (uses_in(original), uses_in(thinned))
  if after.size != before.size or thinned.axes.size < original.axes.size { return false }

  (was_used, is_used) = (Set.of(before), Set.of(after))
  for at, axis in thinned.axes {
    invariant every done in 0..at {
      is_accounted_for(original.axes, thinned.axes[done], done, before, after)
    }

    is_good = if at < original.axes.size and not was_used.has(at) {
      axis == original.axes[at] and not is_used.has(at)
    } else {
      is_used.has(at)
    }

    if not is_good { return false }
  }

  (every use, at in after { at == before[use] or at >= original.axes.size })
    and check_sharing(before, after)
}

fn uses_in(file: TableFile) -> List<Size> {
  claim result == axis_uses(file)

  file.tables.flat_map(table => table.axes)
}

fn check_sharing(before: [Size], after: [Size]) -> Bool {
  require before.size == after.size
  claim result == adds_no_sharing(before, after)

  var sources = Map<Size, Size>()
  for use, at in after {
    invariant every done in 0..use { sources.get(after[done]) == before[done] }
    invariant every list, _ in sources { after[..use].has(list) }

    if sources.get(at) is some(source) and source != before[use] { return false }
    sources[at] = before[use]
  }

  true
}

// Returns the new table's value less the original's, at one of the original's grid points.
pub fn exact_error(before: Grid, after: Grid, index: Size) -> Fraction {
  require index < before.values.size
  claim result.sum.value() == excess(before, after, index)
  claim result.divisor.value() == volume_at(before, after, index) > 0

  Fraction { sum, divisor } = after.value_at(lookup.point_at(before.axes, index))
  Fraction { sum: sum.sub(divisor.mul_int(before.values[index])), divisor }
}

// Returns the same error in whole thousandths of a step.
pub fn error_at(before: Grid, after: Grid, index: Size) -> Int {
  require index < before.values.size
  claim is_error_at(before, after, index, result)

  exact = exact_error(before, after, index)
  error = exact.sum.mul_int(thousandths_per_step).div_rounded(exact.divisor, :up)
    else panic("a cell's volume is above zero")
  error.to_int() else panic("an interpolated value is between two 32-bit values")
}

// Whether that error is within a tolerance that's given in steps.
pub fn is_within_at(before: Grid, after: Grid, index: Size, tolerance: u32) -> Bool {
  require index < before.values.size

  error_at(before, after, index).abs() <= Int(tolerance) * thousandths_per_step
}

pub spec fn keeps_promises(original: TableFile, thinned: TableFile) -> Bool {
  thinned.tables.size == original.tables.size
    and (every at in 0..original.tables.size { table_keeps_promises(original, thinned, at) })
    and keeps_lists(original, thinned)
    and layout.file_bytes(thinned).size <= layout.file_bytes(original).size
    and thinned.is_thinned
}

// A table either stays on its axis or moves to a new list, after the original axes.
spec fn keeps_lists(original: TableFile, thinned: TableFile) -> Bool {
  (before, after) = (axis_uses(original), axis_uses(thinned))
  after.size == before.size
    and thinned.axes.size >= original.axes.size
    and (every at, axis in thinned.axes {
      is_accounted_for(original.axes, axis, at, before, after)
    })
    and (every use, at in after { at == before[use] or at >= original.axes.size })
    and adds_no_sharing(before, after)
}

// An axis that no table used is as it was, and every other list is in use.
spec fn is_accounted_for(
  old_axes: [Axis],
  axis: Axis,
  at: Int,
  before: [Size],
  after: [Size],
) -> Bool {
  if old_axes.get(at) is some(old_axis) and not before.has(at) {
    axis == old_axis and not after.has(at)
  } else {
    after.has(at)
  }
}

// The position in the file of each axis of each table.
spec fn axis_uses(file: TableFile) -> List<Size> { file.tables.flat_map(table => table.axes) }

// Tables share a list only if they began on the same axis.
spec fn adds_no_sharing(before: [Size], after: [Size]) -> Bool {
  every i, a in after {
    every j, b in after {
      if a == b { before.get(i) == before.get(j) }
    }
  }
}

spec fn table_keeps_promises(original: TableFile, thinned: TableFile, at: Int) -> Bool {
  table = original.tables.get(at) else return false
  new_table = thinned.tables.get(at) else return false
  before = grid_of(original, at)
  after = grid_of(thinned, at)
  has_same_heading(table, new_table)
    and after.axes.size == before.axes.size
    and (every d in 0..before.axes.size { only_loses_spare_lines(before.axes[d], after.axes[d]) })
    and keeps_values(before, after)
    and every index in 0..before.values.size { is_within(before, after, index, table.tolerance) }
}

spec fn has_same_heading(before: Table, after: Table) -> Bool {
  after.name == before.name
    and after.places == before.places
    and after.tolerance == before.tolerance
    and after.axes.size == before.axes.size
}

// The axis means the same, has gained no value or mark, and still has its ends and its essential
// values.
spec fn only_loses_spare_lines(before: Axis, after: Axis) -> Bool {
  after.name == before.name
    and after.places == before.places
    and after.ticks.first() == before.ticks.first()
    and after.ticks.last() == before.ticks.last()
    and (every tick in after.ticks { before.ticks.has(tick) })
    and every tick in before.ticks {
      if tick.is_essential { after.ticks.has(tick) }
    }
}

spec fn keeps_values(before: Grid, after: Grid) -> Bool {
  every index in 0..after.values.size { is_original_value(before, after, index) }
}

// The original has this grid point of the new table, with the same value.
spec fn is_original_value(before: Grid, after: Grid, index: Int) -> Bool {
  any was, value in before.values {
    coordinates(before.axes, was) == coordinates(after.axes, index)
      and after.values.get(index) == value
  }
}

// The new value is within the tolerance of the original. Both sides are multiplied by the volume.
spec fn is_within(before: Grid, after: Grid, index: Int, tolerance: Int) -> Bool {
  value = before.values.get(index) else return false
  point = coordinates(before.axes, index)
  volume = cell_volume(after, point, after.axes.size)
  volume > 0
    and (value - tolerance) * volume
      <= weighted_sum(after, point, 0, 0)
      <= (value + tolerance) * volume
}

// The exact error at one of the original's grid points is this over `volume_at`.
pub spec fn excess(before: Grid, after: Grid, index: Int) -> Int {
  value = before.values.get(index) else return 0
  weighted_sum(after, coordinates(before.axes, index), 0, 0)
    - value * volume_at(before, after, index)
}

pub spec fn volume_at(before: Grid, after: Grid, index: Int) -> Int {
  cell_volume(after, coordinates(before.axes, index), after.axes.size)
}

pub spec fn are_errors_of(before: Grid, after: Grid, errors: [Int]) -> Bool {
  errors.size == before.values.size
    and every index in 0..errors.size { is_error_at(before, after, index, errors[index]) }
}

// `error` is the exact error, rounded away from zero to a whole thousandth of a step.
pub spec fn is_error_at(before: Grid, after: Grid, index: Int, error: Int) -> Bool {
  volume = volume_at(before, after, index)
  exact = excess(before, after, index) * thousandths_per_step
  volume > 0
    and if exact < 0 {
      error * volume <= exact < (error + 1) * volume
    } else {
      (error - 1) * volume < exact <= error * volume
    }
}

// A tolerance is a whole number of thousandths, so a rounded error is within it just if the exact
// one is.
proof fn rounding_keeps_the_verdict(
  before: Grid,
  after: Grid,
  index: Int,
  error: Int,
  tolerance: u32,
) {
  require 0 <= index < before.values.size, is_error_at(before, after, index, error)
  claim (error.abs() <= tolerance * thousandths_per_step)
    == is_within(before, after, index, tolerance)
}
