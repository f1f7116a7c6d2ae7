// Checks a thinned file against its original, in exact arithmetic, before it may be saved.
import parallel
import ./lookup { Grid, cell_volume, coordinates, grid_of, weighted_sum }
import ./tables { Axis, Table, TableFile }

// Errors are counted in thousandths of a table's unit, and rounded away from zero.
pub const extra_places = 3
pub const steps_per_unit = 1000

pub type Broken = table_count | heading(table: Size) | axis(table: Size) | tolerance(table: Size)

// Returns each table's error at each of its original grid points.
pub fn check(original: TableFile, thinned: TableFile) -> List<List<Int>> fails Broken {
  claim succeeds == keeps_promises(original, thinned)
  claim if succeeds {
    result.size == original.tables.size
      and every at in 0..result.size { are_errors_of(original, thinned, at, result[at]) }
  }

  if thinned.tables.size != original.tables.size { fail :table_count }
  var errors = List<List<Int>>()
  for at in 0..original.tables.size { errors.push(check_table(original, thinned, at)) }

  errors
}

fn check_table(original: TableFile, thinned: TableFile, at: Size) -> List<Int> fails Broken {
  require at < original.tables.size, at < thinned.tables.size
  claim succeeds == table_keeps_promises(original, thinned, at)
  claim if succeeds { are_errors_of(original, thinned, at, result) }

  table = original.tables[at]
  if not has_same_heading(table, thinned.tables[at]) { fail :heading(at) }
  before = grid_of(original, at)
  after = grid_of(thinned, at)
  for d, axis in before.axes {
    if not check_axis(axis, after.axes[d]) { fail :axis(at) }
  }

  errors = parallel.filled_by(before.values.size, index => error_at(before, after, index))
  limit = Int(table.tolerance) * steps_per_unit
  if errors.any(error => error.abs() > limit) { fail :tolerance(at) }
  errors
}

fn has_same_heading(before: Table, after: Table) -> Bool {
  after.name == before.name
    and after.places == before.places
    and after.tolerance == before.tolerance
    and after.axes.size == before.axes.size
}

fn check_axis(before: Axis, after: Axis) -> Bool {
  claim result == keeps_required_values(before, after)

  kept = Set.of(after.ticks)
  after.name == before.name
    and after.places == before.places
    and after.ticks.first() == before.ticks.first()
    and after.ticks.last() == before.ticks.last()
    and before.ticks.all(tick => not tick.is_essential or kept.has(tick))
}

// Returns the new table's value less the original's, at one of the original's grid points.
fn error_at(before: Grid, after: Grid, index: Size) -> Int {
  require index < before.values.size
  claim is_error_at(before, after, index, result)

  value = after.value_at(lookup.point_at(before.axes, index))
  difference = value.sum.sub(value.divisor.mul_int(before.values[index]))
  error = difference.mul_int(steps_per_unit).div_rounded(value.divisor, :up)
    else panic("a cell's volume is above zero")
  error.to_int() else panic("an interpolated value is between two 32-bit values")
}

pub spec fn keeps_promises(original: TableFile, thinned: TableFile) -> Bool {
  thinned.tables.size == original.tables.size
    and every at in 0..original.tables.size { table_keeps_promises(original, thinned, at) }
}

spec fn table_keeps_promises(original: TableFile, thinned: TableFile, at: Int) -> Bool {
  table = original.tables.get(at) else return false
  new_table = thinned.tables.get(at) else return false
  before = grid_of(original, at)
  after = grid_of(thinned, at)
  has_same_heading(table, new_table)
    and after.axes.size == before.axes.size
    and (every d in 0..before.axes.size { keeps_required_values(before.axes[d], after.axes[d]) })
    and every index in 0..before.values.size { is_within(before, after, index, table.tolerance) }
}

// The axis means the same, and still has its ends and its essential values.
spec fn keeps_required_values(before: Axis, after: Axis) -> Bool {
  after.name == before.name
    and after.places == before.places
    and after.ticks.first() == before.ticks.first()
    and after.ticks.last() == before.ticks.last()
    and every tick in before.ticks {
      if tick.is_essential { after.ticks.has(tick) }
    }
}

// The new value is within the tolerance of the original. Both sides are multiplied by the volume.
spec fn is_within(before: Grid, after: Grid, index: Int, tolerance: Int) -> Bool {
  value = before.values.get(index) else return false
  point = coordinates(before.axes, index)
  volume = cell_volume(after, point, after.axes.size)
  volume > 0
    and (value - tolerance) * volume
      <= weighted_sum(after, point, 0, 0)
      <= (value + tolerance) * volume
}

spec fn are_errors_of(original: TableFile, thinned: TableFile, at: Int, errors: [Int]) -> Bool {
  if not (0 <= at < original.tables.size and at < thinned.tables.size) { return false }
  before = grid_of(original, at)
  after = grid_of(thinned, at)
  errors.size == before.values.size
    and every index in 0..errors.size { is_error_at(before, after, index, errors[index]) }
}

// `error` is the exact error, rounded away from zero to a whole step.
spec fn is_error_at(before: Grid, after: Grid, index: Int, error: Int) -> Bool {
  value = before.values.get(index) else return false
  point = coordinates(before.axes, index)
  volume = cell_volume(after, point, after.axes.size)
  exact = (weighted_sum(after, point, 0, 0) - value * volume) * steps_per_unit
  volume > 0
    and if exact < 0 {
      error * volume <= exact < (error + 1) * volume
    } else {
      (error - 1) * volume < exact <= error * volume
    }
}
