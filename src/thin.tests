import ./audit
import ./plain
import ./samples
import ./text_form

// Returns the axes and the tables' headings of the thinned file.
fn outline(text: Str) -> Text {
  original = text_form.parse(text)
  thinned = thin(original)
  _ = audit.check(original, thinned)
  shown = text_form.show(thinned)
  shown.lines().filter(line => line.starts_with("axis") or line.starts_with("table")).join("; ")
}

test "a flat table keeps only its ends and essential values" {
  expect outline("axis x 0 1 2! 3 4\naxis y 0 1 7\ntable t over x y within 0\n" + "5 ".repeat(15))
    == "axis x 0 2! 4; axis y 0 7; table t over x y within 0"
}

test "an axis that no table uses is left alone" {
  expect outline("axis x 0 1 2") == "axis x 0 1 2"
  expect outline("") == ""
}

test "errors along two axes add up" {
  // Either middle line alone can go, with an error of 1, but without both the center is off by 2.
  start = "axis x 0 1 2\naxis y 0 1 2\ntable t over x y within"
  values = "0 1 0 1 2 1 0 1 0"
  expect outline("{start} 1\n{values}") == "axis x 0 1 2; axis y 0 2; table t over x y within 1"
  expect outline("{start} 2\n{values}") == "axis x 0 2; axis y 0 2; table t over x y within 2"
}

test "the tolerance is divided between the axes" {
  // Steps of 8 on both axes make 5 by 5 values. Spending it all on one axis leaves 4 by 17 or so.
  line = List.filled_by(33, i => "{i}").join(" ")
  values = List.filled_by(33 * 33, i => "{(i / 33).pow(2) + (i % 33).pow(2)}").join(" ")
  expect outline("axis x {line}\naxis y {line}\ntable t over x y within 32\n{values}")
    == "axis x 0 8 16 24 32; axis y 0 8 16 24 32; table t over x y within 32"
}

test "a thinned file keeps every promise, by the plain version" (seed: u64) {
  original = samples.random_file(seed)
  thinned = binary.decode(binary.encode(thin(original)))
  _ = audit.check(original, thinned)
  expect binary.encode(thinned).size <= binary.encode(original).size
  expect thinned.tables.size == original.tables.size

  for at, table in original.tables {
    expect plain.is_close(original, thinned, at)
    for d, axis in table.axes {
      (before, after) = (original.axes[axis].ticks, thinned.axes[thinned.tables[at].axes[d]].ticks)
      expect after.first() == before.first() and after.last() == before.last()
      expect before.all(tick => not tick.is_essential or after.has(tick))
      expect after.all(tick => before.has(tick))
    }

    old_points = plain.points(original, table)
    for index, point in plain.points(thinned, thinned.tables[at]) {
      old_index = old_points.find(point) else panic("a kept point is an original one")
      expect thinned.tables[at].values[index] == table.values[old_index]
    }
  }
}
