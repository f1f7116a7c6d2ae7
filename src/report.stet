// What the thin command tells its user.
import unicode { Align }
import ./audit { are_errors_of }
import ./lookup { Grid, grid_of }
import ./numbers
import ./ranking
import ./tables { Table, TableFile }
import ./text_form

pub fn size_line(written: Size, original: Size) -> Text {
  "Wrote {written} bytes, down from {original}.\n"
}

// Describes what became of each table. `errors` are those that the audit found.
pub fn details(original: TableFile, thinned: TableFile, errors: [List<Int>], count: Size) -> Text {
  proved require errors.size == original.tables.size == thinned.tables.size
  proved require every at in 0..errors.size {
    are_errors_of(grid_of(original, at), grid_of(thinned, at), errors[at])
  }

  labels = text_form.labels(thinned.axes)
  var user_counts = List.filled(thinned.axes.size, 0)
  for table in thinned.tables {
    for at in table.axes { user_counts[at] += 1 }
  }

  var out = ""
  for at, before in original.tables {
    after = thinned.tables[at]
    out.add("\n{heading(before, after)}\n")
    rows: List<List<Text>> = List.filled_by(after.axes.size, d => {
      (was, now) = (before.axes[d], after.axes[d])
      kept = "{thinned.axes[now].ticks.size} of {original.axes[was].ticks.size} kept"
      ["  {labels[now]}", kept, sharing(user_counts[now])]
    })

    out.add(unicode.format_table(rows, [:left, :right]))
    if count > 0 {
      out.add(worst_errors(before, grid_of(original, at), grid_of(thinned, at), errors[at], count))
    }
  }

  out
}

fn heading(before: Table, after: Table) -> Text {
  tolerance = numbers.show(before.tolerance, before.places)
  "{before.name}: {after.values.size} of {before.values.size} values kept, tolerance {tolerance}"
}

fn sharing(user_count: Int) -> Text {
  if user_count == 1 { "its own axis" } else { "shared by {user_count} tables" }
}

fn worst_errors(table: Table, before: Grid, after: Grid, errors: [Int], count: Size) -> Text {
  proved require are_errors_of(before, after, errors)

  indexes = ranking.worst(before, after, errors, count)
  if indexes.is_empty() { return "  No errors: every original value is met exactly.\n" }

  axes = before.axes
  titles: List<Text> = ["original", "new", "error", "of tolerance"]
  var rows: List<List<Text>> = [axes.map(axis => Text(axis.name)) + titles]
  for index in indexes {
    point = lookup.point_at(axes, index)
    place = List.filled_by(axes.size, d => numbers.show(point[d], axes[d].places))
    rows.push(place + error_cells(table, table.values[index], errors[index]))
  }

  lines = unicode.format_table(rows, List.filled(axes.size + titles.size, Align.right))
  "  Worst errors:\n" + lines.lines().map(line => "    {line}\n").join("")
}

// The error isn't zero, so neither is the tolerance.
fn error_cells(table: Table, original: i32, error: Int) -> List<Text> {
  places = table.places + audit.extra_places
  percent = (100 * error.abs()).ceil_div(Int(table.tolerance) * audit.steps_per_unit)
  [
    numbers.show(original, table.places),
    numbers.show(Int(original) * audit.steps_per_unit + error, places),
    "{if error > 0 { "+" } else { "" }}{numbers.show(error, places)}",
    "{percent}%",
  ]
}
