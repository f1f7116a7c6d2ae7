// What the thin command tells its user.
import unicode
import ./numbers
import ./tables { Table, TableFile }
import ./text_form

pub fn size_line(written: Size, original: Size) -> Text {
  "Wrote {written} bytes, down from {original}.\n"
}

// Describes what became of each table.
pub fn details(original: TableFile, thinned: TableFile) -> Text {
  labels = text_form.labels(thinned.axes)
  var user_counts = List.filled(thinned.axes.size, 0)
  for table in thinned.tables {
    for at in table.axes { user_counts[at] += 1 }
  }

  var out = ""
  for at, before in original.tables {
    after = thinned.tables[at]
    out.add("\n{heading(before, after)}\n")
    rows: List<List<Text>> = List.filled_by(after.axes.size, d => {
      (was, now) = (before.axes[d], after.axes[d])
      kept = "{thinned.axes[now].ticks.size} of {original.axes[was].ticks.size} kept"
      ["  {labels[now]}", kept, sharing(user_counts[now])]
    })

    out.add(unicode.format_table(rows, [:left, :right]))
  }

  out
}

fn heading(before: Table, after: Table) -> Text {
  tolerance = numbers.show(before.tolerance, before.places)
  "{before.name}: {after.values.size} of {before.values.size} values kept, tolerance {tolerance}"
}

fn sharing(user_count: Int) -> Text {
  if user_count == 1 { "its own axis" } else { "shared by {user_count} tables" }
}
