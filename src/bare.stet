// A table's bare axes have only their ends and their essential values.
//
// They can be enough for a table that flickers, though none of its axes could lose a line while the
// others kept theirs. So a search of one axis at a time doesn't find them.
import ./audit
import ./lookup { Grid }
import ./profiles { Lines, fine }
import ./tables { Axis }

pub fn lines(axis: Axis) -> Lines {
  last = axis.ticks.size - 1
  List
    .filled_by(last + 1, line => Size(line))
    .filter(line => line == 0 or line == last or axis.ticks[line].is_essential)
}

// Whether a table is within its tolerance on its bare axes, where it has the values in `bare`.
pub fn is_enough(grid: Grid, bare: Grid, tolerance: u32) -> Bool {
  limit = Int(tolerance) * fine
  for index, sample in profiles.interpolate(grid, grid.axes.map(lines)) {
    (least, most) = (sample.low - sample.original, sample.high - sample.original)
    if least > limit or most < -limit { return false }
    if least >= -limit and most <= limit { continue }

    // Exact arithmetic is slow, so it only decides where rounding has left a doubt.
    if audit.error_at(grid, bare, index).abs() > Int(tolerance) * audit.steps_per_unit {
      return false
    }
  }

  true
}
