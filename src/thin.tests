import ./plain
import ./samples { Shape }
import ./text_form

// Thins a file, and fails if the result breaks a promise.
fn thin_and_audit(original: TableFile) -> TableFile {
  thinned = thin(original)
  _ = audit.check(original, thinned)
  thinned
}

// Returns the axes and the tables' headings of the thinned file.
fn outline(text: Str) -> Text {
  shown = text_form.show(thin_and_audit(text_form.parse(text)))
  shown.lines().filter(line => line.starts_with("axis") or line.starts_with("table")).join("; ")
}

// Which lines go.

test "a flat table keeps only its ends and essential values" {
  expect outline("axis x 0 1 2! 3 4\naxis y 0 1 7\ntable t over x y within 0\n" + "5\n".repeat(15))
    == "axis x 0 2! 4; axis y 0 7; table t over x y within 0"
}

test "an axis that no table uses is left alone" {
  expect outline("axis x 0 1 2") == "axis x 0 1 2"
  expect outline("") == ""
}

test "errors along two axes add up" {
  // Either middle line alone can go, with an error of 1, but without both the center is off by 2.
  start = "axis x 0 1 2\naxis y 0 1 2\ntable t over x y within"
  values = "0 1 0\n1 2 1\n0 1 0"
  expect outline("{start} 1\n{values}") == "axis x 0 1 2; axis y 0 2; table t over x y within 1"
  expect outline("{start} 2\n{values}") == "axis x 0 2; axis y 0 2; table t over x y within 2"
}

test "the tolerance is divided between the axes" {
  // Jumps of 8 on both axes make 5 by 5 values. Spending it all on one axis leaves 4 by 17 or so.
  line = List.filled_by(33, i => "{i}").join(" ")
  values = List.filled_by(33 * 33, i => "{(i / 33).pow(2) + (i % 33).pow(2)}").join("\n")
  expect outline("axis x {line}\naxis y {line}\ntable t over x y within 32\n{values}")
    == "axis x 0 8 16 24 32; axis y 0 8 16 24 32; table t over x y within 32"
}

test "a line goes from one list of an axis, though the others stay as they are" {
  // Only a uses the long list of x, and it doesn't need the line at 33.
  text = """
    axis x 29 30 33 49
    axis y 6 36 47
    table a over y x within 3
      0 0 14 81
      0 94 103 168
      0 124 138 203
    table b over y x within 0
      0 0 0 0
      -30 -30 -30 -30
      -8 -8 -8 -8
    table c over y x within 0
      0 0 0 0
      0 0 0 0
      0 0 0 0
    table d over x y within 9
      0 120 131
      0 120 131
      0 120 131
      0 120 131
    """
  expect outline(text).starts_with("axis x 29 30 49; axis y 6 36 47; axis x/2 29 49; table")
}

// The promises that every thinned file keeps.

test "a thinned file keeps every promise, by the plain version" (seed: u64) {
  for original in samples.shaped_files(seed, each(Shape.all)) { expect_promises(original) }
}

fn expect_promises(original: TableFile) {
  thinned = binary.decode(binary.encode(thin(original)))
  _ = audit.check(original, thinned)
  expect binary.encode(thinned).size <= binary.encode(original).size
  expect thinned.tables.size == original.tables.size
  expect sources(original, thinned).all(axes => axes.size <= 1)

  for at, table in original.tables {
    expect plain.is_close(original, thinned, at)
    for d, axis in table.axes {
      (before, after) = (original.axes[axis].ticks, thinned.axes[thinned.tables[at].axes[d]].ticks)
      expect after.first() == before.first() and after.last() == before.last()
      expect before.all(tick => not tick.is_essential or after.has(tick))
      expect after.all(tick => before.has(tick))
    }

    old_points = plain.points(original, table)
    for index, point in plain.points(thinned, thinned.tables[at]) {
      old_index = old_points.find(point) else panic("a kept point is an original one")
      expect thinned.tables[at].values[index] == table.values[old_index]
    }
  }
}

// Returns, for each list of the thinned file, the axes on which its tables began.
fn sources(original: TableFile, thinned: TableFile) -> List<List<Size>> {
  var found = List.filled(thinned.axes.size, List<Size>())
  for at, table in thinned.tables {
    for d, list in table.axes { _ = found[list].push_unique(original.tables[at].axes[d]) }
  }

  found
}

// Which tables share a list.

test "tables that began on different axes never share a list, even if those are alike" {
  text =
    "axis x 0 1 2\naxis x/2 0 1 2\ntable a over x within 0\n1 1 1\ntable b over x/2 within 0\n1 1 1"
  expect outline(text)
    == "axis x 0 2; axis x/2 0 2; table a over x within 0; table b over x/2 within 0"
}

// A table over x that's flat but for a bump at each of these lines, in each of its `rows`.
fn bumpy(name: Str, bumps: [Int], rows: Int = 1) -> Text {
  row = List.filled_by(9, line => if bumps.has(line) { "9" } else { "0" }).join(" ") + "\n"
  "table {name} over {if rows > 1 { "y x" } else { "x" }} within 0\n{row.repeat(rows)}"
}

const nine_lines = "axis x 0 1 2 3 4 5 6 7 8\n"

test "a table gets its own axis only when that saves space" {
  // A list of two values takes 16 bytes, as do four values of b. So four aren't enough.
  expect outline(nine_lines + bumpy("a", [2, 3]) + bumpy("b", []))
    == "axis x 0 1 2 3 4 8; table a over x within 0; table b over x within 0"
  expect outline(nine_lines + bumpy("a", [2, 4]) + bumpy("b", []))
    == "axis x 0 1 2 3 4 5 8; axis x/2 0 8; table a over x within 0; table b over x/2 within 0"
}

test "a table gets its own axis when that lets the others lose their lines" {
  // No flat table would gain by leaving alone, since four values cost as much as a list.
  flat = List.filled_by(100, i => bumpy("flat{i}", [])).join("")
  expect outline(nine_lines + bumpy("a", [2, 3]) + flat)
    .starts_with("axis x 0 1 2 3 4 8; axis x/2 0 8; table a over x within 0; table flat0 over x/2")

  // The same goes for two that have to leave together.
  expect outline(nine_lines + bumpy("a", [2, 3]) + bumpy("b", [2, 3]) + flat)
    .starts_with("axis x 0 1 2 3 4 8; axis x/2 0 8; table")
}

test "tables don't stay on a list that has grown too long for them" {
  text = """
    axis x 0 1 2 3 4 5 6 7
    table flat over x within 0
      0 0 0 0 0 0 0 0
    table a over x within 0
      0 -4 -4 -4 -3 -2 1 4
    table b over x within 0
      0 0 0 0 0 -2 -4 -7
    table c over x within 1
      0 3 4 7 5 2 2 1
    """
  expect outline(text).starts_with("axis x 0 4 6 7; axis x/2 0 1 3 5 7; table flat over x within")
}

test "a table isn't left on a long list when a shorter one in the file suits it" {
  text = """
    axis x 27 30 43 56 57
    table a over x within 1
      0 0 -26 -52 -54
    table flat over x within 0
      0 0 0 0 0
    table b over x within 2
      1 2 2 2 -5
    table c over x within 1
      -1 1 -1 1 1
    """
  expect outline(text).starts_with(
    "axis x 27 30 43 57; axis x/2 27 56 57; table a over x within 1; table flat over x/2 within 0"
  )
}

test "a line costs more in a table with more axes" {
  expect outline(nine_lines + "axis y 0 1\n" + bumpy("a", [2]) + bumpy("b", [], rows: 2))
    == "axis x 0 1 2 3 8; axis y 0 1; axis x/2 0 8; table a over x within 0; table b over y x/2 within 0"
}

test "tables can share a new list that's neither one's own best" {
  tables = bumpy("a", [1, 3, 5, 7]) + bumpy("b", [0]) + bumpy("c", [8])
  expect outline(nine_lines + tables)
    .starts_with("axis x 0 1 2 3 4 5 6 7 8; axis x/2 0 1 7 8; table")
}

test "an own axis keeps the essential values too" {
  tables = bumpy("a", [1, 3, 5, 7]) + bumpy("b", [])
  expect outline(nine_lines.replace("4", "4!") + tables).contains("axis x/2 0 4! 8;")
}

test "own axes never do worse than shared ones" (seed: u64) {
  for original in samples.shaped_files(seed, each(Shape.all)) {
    job = Job.new(original)
    thinned = thin(original)
    for order in Order.all {
      shared_size = binary.encode(job.apply(job.first_plan(order, :shared_only))).size
      expect binary.encode(thinned).size <= shared_size
      if thinned.axes.size > original.axes.size { expect binary.encode(thinned).size < shared_size }
    }
  }
}

test "own axes save space over the best single list, by a plain search" (seed: u64) {
  for table_count in [2, 5, 14] {
    original = samples.curves_file(seed, 30, table_count)
    count = plain.fewest_shared_lines(original)

    // Any lines will do for weighing a list of that length.
    axes = [with_lines(original.axes[0], List.filled_by(count, line => Size(line)))]
    tables = original.tables.map(table => Table { ..table, values: copy table.values[..count] })
    shared_size = binary.encode(TableFile { axes, tables }).size

    thinned = thin(original)
    size = binary.encode(thinned).size
    expect if thinned.axes.size > 1 { size < shared_size } else { size == shared_size }
  }
}

// Returns the file in which the users of one list have moved to another, and the first is gone.
fn moved(original: TableFile, thinned: TableFile, from: Size, to: Size) -> TableFile {
  var axes = copy thinned.axes, tables = copy thinned.tables
  for at, edit table in tables {
    if table.axes.has(from) {
      table.axes = table.axes.map(axis => if axis == from { to } else { axis })
      old_points = plain.points(original, original.tables[at])
      table.values = plain.points(thinned, table).map(point => {
        original.tables[at].values[old_points.find(point) else panic("it's an original point")]
      })
    }

    table.axes = table.axes.map(axis => Size(if axis > from { axis - 1 } else { axis }))
  }

  _ = axes.remove(from)
  TableFile { axes, tables, is_thinned: true }
}

test "no list is stored that another one could replace for free" (seed: u64) {
  for original in samples.shaped_files(seed, each(Shape.all)) {
    thinned = thin(original)
    began_on = sources(original, thinned)
    for from in 0..thinned.axes.size {
      for to in 0..thinned.axes.size {
        if to == from or began_on[from].is_empty() or began_on[to] != began_on[from] { continue }
        file = moved(original, thinned, from, to)
        movers =
          List.filled_by(file.tables.size, at => at).filter(at => thinned.tables[at].axes.has(from))
        expect binary.encode(file).size > binary.encode(thinned).size
          or movers.any(at => not plain.is_close(original, file, at))
      }
    }
  }
}
