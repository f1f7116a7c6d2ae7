// These tests are about tables that need only their bare axes: the ends and the essential values.
import ./plain
import ./samples
import ./text_form

// Returns the size that a thinned file would have if the chosen tables kept only their bare axes.
fn size_if_bare(original: TableFile, thinned: TableFile, chosen: [Int]) -> Int {
  var lists = List<(Size, Axis)>(), tables = List<Table>()
  for at, axis in original.axes {
    if not original.tables.any(table => table.axes.has(at)) { lists.push((at, axis)) }
  }

  for at, table in original.tables {
    axes = if chosen.has(at) {
      plain.bare_axes(original, table)
    } else {
      thinned.tables[at].axes.map(list => thinned.axes[list])
    }

    // Tables share a list if it's the same, and they began on the same axis.
    positions = List.filled_by(axes.size, d => {
      _ = lists.push_unique((table.axes[d], axes[d]))
      Size(lists.find((table.axes[d], axes[d])) else panic("it's just been added"))
    })

    tables.push(Table { ..plain.cut_down(original, at, axes).tables[0], axes: positions })
  }

  binary.encode(TableFile { axes: lists.map(((_, axis)) => axis), tables }).size
}

fn expect_no_saving(original: TableFile) {
  thinned = thin_and_audit(original)
  size = binary.encode(thinned).size
  expect size_if_bare(original, thinned, []) == size

  suited = List.filled_by(original.tables.size, at => at).filter(at => {
    plain.is_close_on(original, at, plain.bare_axes(original, original.tables[at]))
  })

  for at in suited { expect size_if_bare(original, thinned, [at]) >= size }
  expect size_if_bare(original, thinned, suited) >= size
}

test "no file would be smaller with bare axes for one table that they suit, or all" (seed: u64) {
  expect_no_saving(samples.flickering_file(seed))
  expect_no_saving(samples.random_file(seed))
  expect_no_saving(samples.shaped_file(seed, :namesakes))
}

test "trying bare axes keeps every promise, and never makes a file larger" (seed: u64) {
  original = samples.flickering_file(seed)
  expect_promises(original)
  job = Job.new(original)
  expect binary.encode(thin(original)).size <= binary.encode(job.apply(job.best_attempt())).size
}

test "a flat table that flickers keeps only its corners" {
  line = List.filled_by(50, i => "{i}").join(" ")
  values = List.filled_by(50 * 50, i => {
    (x, y) = (i / 50, i % 50)
    if x % 49 == 0 and y % 49 == 0 { "0" } else if (x + y) % 2 == 0 { "1" } else { "-1" }
  })

  text = "axis x {line}\naxis y {line}\ntable t over x y within 1\n{values.join("\n")}"
  expect outline(text) == "axis x 0 49; axis y 0 49; table t over x y within 1"
  expect binary.encode(thin(text_form.parse(text))).size == 82
}

// Returns how many values each table keeps.
fn kept_counts(text: Str) -> List<Size> {
  thin_and_audit(text_form.parse(text)).tables.map(table => table.values.size)
}

test "bare axes allow an error of exactly the tolerance, though the search has to round" {
  // The center is the middle of 1/17 and -1/17.
  text = "axis x 0 1 17\naxis y 0 1 2\ntable t over x y within 1\n0 1 0\n1 -1 0\n1 1 -1"
  expect kept_counts(text) == [4]
}

test "bare axes aren't enough if an error is a hair over the tolerance" {
  expect kept_counts("axis x 0 1999999999 2000000000\ntable t over x within 1\n0 2 1") == [3]
}

test "tables move to bare axes together if none would pay for the new lists alone" {
  (x, y) = ("x".repeat(20), "y".repeat(20))
  axes = "axis {x} 0 1 2 3\naxis {y} 0 1 2 3\n"
  values = "over {x} {y} within 1\n0 -1 1 0\n-1 1 -1 1\n1 -1 1 -1\n0 1 -1 0\n"
  exact = "table exact {values.replace("within 1", "within 0")}"
  expect kept_counts("{axes}{exact}table a {values}") == [16, 16]
  expect kept_counts("{axes}{exact}table a {values}table b {values}") == [16, 4, 4]
}
