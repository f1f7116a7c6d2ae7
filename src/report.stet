// What the thin command tells its user.
import unicode { Align }
import ./audit { are_errors_of, thousandths_per_step }
import ./fit { Goal }
import ./levels { Level }
import ./lookup { Grid, grid_of }
import ./numbers
import ./ranking
import ./tables { Axis, Places, Table, TableFile }
import ./text_form

pub fn size_line(written: Size, original: Size) -> Text {
  "Wrote {written} bytes, down from {original}.\n"
}

// Returns the line that says how the file fits, or nothing if it wasn't asked to.
pub fn fit_line(written: Size, goal: Goal?, level: Level) -> Text {
  claim (result == "") == (goal is none)

  room = goal?.room else return ""
  "Fits in {room} bytes with {room.sub_int(written)} to spare, at {level}% of the tolerances.\n"
}

// Returns a section about each table. `original` has the input's tolerances, and `thinned` has
// those that were used. `errors` are those that the audit found.
pub fn sections(
  original: TableFile,
  thinned: TableFile,
  errors: [List<Int>],
  count: Size,
) -> List<Text> {
  proved require errors.size == original.tables.size == thinned.tables.size
  proved require every at in 0..errors.size {
    are_errors_of(grid_of(original, at), grid_of(thinned, at), errors[at])
  }

  // Each one begins with its table's name, and ends with that table's worst errors.
  claim result.size == original.tables.size
  claim every at, table in original.tables {
    result[at].starts_with("\n{table.name}: ")
      and result[at].ends_with(
        worst_errors(
          thinned.tables[at],
          grid_of(original, at),
          grid_of(thinned, at),
          errors[at],
          count,
        )
      )
  }

  labels = text_form.labels(thinned.axes)
  var user_counts = List.filled(thinned.axes.size, 0)
  for table in thinned.tables {
    for at in table.axes { user_counts[at] += 1 }
  }

  var out = List<Text>()
  for at, before in original.tables {
    after = thinned.tables[at]
    rows: List<List<Text>> = List.filled_by(after.axes.size, d => {
      (was, now) = (before.axes[d], after.axes[d])
      kept = "{thinned.axes[now].ticks.size} of {original.axes[was].ticks.size} kept"
      ["  {labels[now]}", kept, sharing(user_counts[now])]
    })

    axes = unicode.format_table(rows, [:left, :right])
    over = over_line(before, after, errors[at])
    worst = worst_errors(after, grid_of(original, at), grid_of(thinned, at), errors[at], count)
    out.push("\n{heading(before, after)}\n{axes}{over}{worst}")
  }

  out
}

fn heading(before: Table, after: Table) -> Text {
  tolerance = numbers.show(after.tolerance, after.places) + tolerance_change(before, after)
  "{before.name}: {after.values.size} of {before.values.size} values kept, tolerance {tolerance}"
}

fn tolerance_change(before: Table, after: Table) -> Text {
  if after.tolerance == before.tolerance { return "" }
  change = if after.tolerance < before.tolerance { "tightened" } else { "loosened" }
  ", {change} from {numbers.show(before.tolerance, before.places)}"
}

// Returns the line that says what loosening cost a table, or nothing if it wasn't loosened.
fn over_line(before: Table, after: Table, errors: [Int]) -> Text {
  if after.tolerance <= before.tolerance { return "" }

  // The errors are rounded away from zero, so one is over the limit just if the exact error is.
  limit = Int(before.tolerance) * thousandths_per_step
  count = errors.count(error => error.abs() > limit)
  "  Over the original tolerance: {count} of {errors.size} points\n"
}

fn sharing(user_count: Int) -> Text {
  if user_count == 1 { "its own axis" } else { "shared by {user_count} tables" }
}

const no_errors = "  No errors: every original value is met exactly.\n"

fn worst_errors(table: Table, before: Grid, after: Grid, errors: [Int], count: Size) -> Text {
  proved require are_errors_of(before, after, errors)
  claim if count == 0 {
    result == ""
  } else if every index in 0..errors.size { audit.excess(before, after, index) == 0 } {
    result == no_errors
  } else {
    result == listing(before.axes, table.places, worst_rows(table, before, after, errors, count))
  }

  if count == 0 { return "" }
  rows = worst_rows(table, before, after, errors, count)
  if rows.is_empty() { no_errors } else { listing(before.axes, table.places, rows) }
}

// One line of the list of worst errors. `new_value` and `error` are in thousandths of a step.
data Row { point: List<i32>, original: i32, new_value: Int, error: Int, percent: Int }

// Returns a row for each of the worst points, in order.
fn worst_rows(table: Table, before: Grid, after: Grid, errors: [Int], count: Size) -> List<Row> {
  proved require are_errors_of(before, after, errors)
  claim any listed: List<Size> {
    ranking.are_the_worst(before, after, count, listed)
      and result.size == listed.size
      and every i, index in listed { result[i].describes(before, after, index, table.tolerance) }
  }

  ranking.worst(before, after, errors, count).map(index => {
    (original, error) = (before.values[index], errors[index])
    Row {
      point: lookup.point_at(before.axes, index),
      original,
      new_value: Int(original) * thousandths_per_step + error,
      error,
      // The error isn't zero, so neither is the tolerance.
      percent: (100 * error.abs()).ceil_div(Int(table.tolerance) * thousandths_per_step),
    }
  })
}

spec fn Row.describes(self, before: Grid, after: Grid, index: Int, tolerance: Int) -> Bool {
  limit = tolerance * thousandths_per_step
  @point == lookup.coordinates(before.axes, index)
    and before.values.get(index) == @original
    and audit.is_error_at(before, after, index, @error)
    and @new_value - @error == @original * thousandths_per_step
    and (@percent - 1) * limit < 100 * @error.abs() <= @percent * limit
}

// Lays the rows out in columns, under their titles.
fn listing(axes: [Axis], places: Places, rows: [Row]) -> Text {
  titles: List<Text> = ["original", "new", "error", "of tolerance"]
  var cells: List<List<Text>> = [axes.map(axis => Text(axis.name)) + titles]
  for row in rows { cells.push(row.cells(axes, places)) }

  lines = unicode.format_table(cells, List.filled(axes.size + titles.size, Align.right))
  "  Worst errors:\n" + lines.lines().map(line => "    {line}\n").join("")
}

fn Row.cells(self, axes: [Axis], places: Places) -> List<Text> {
  error_places = places + audit.extra_places
  List.filled_by(axes.size, d => numbers.show(@point[d], axes[d].places)) + [
    numbers.show(@original, places),
    numbers.show(@new_value, error_places),
    "{if @error > 0 { "+" } else { "" }}{numbers.show(@error, error_places)}",
    "{@percent}%",
  ]
}
