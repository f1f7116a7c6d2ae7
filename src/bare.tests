// These tests are about tables that need only their bare axes: the ends and the essential values.
import random { Rng }
import ./audit
import ./binary
import ./plain
import ./samples
import ./tables { Axis, Name, Table, TableFile }
import ./text_form
import ./thin

fn bare_axes(file: TableFile, table: Table) -> List<Axis> {
  table.axes.map(at => {
    ticks = file.axes[at].ticks
    kept = ticks.filter(tick => tick.is_essential or tick == ticks.first() or tick == ticks.last())
    Axis { ..file.axes[at], ticks: kept }
  })
}

// Makes a file whose tables stray as far as they may from what their bare axes give, and sometimes
// further. Some spans don't divide the search's fine steps, so that it has to round.
pub fn flickering_file(seed: u64) -> TableFile {
  var rng = random.new(seed)
  names: List<Name> = ["x", "y", "a_name_that_makes_its_lists_dear"]
  axes = names.map(name => {
    span = [4, 6, 17, 34, 38][rng.below(5)]
    inner = rng.sample(List.filled_by(span - 1, i => i32(i + 1)), rng.between(0, 3))
    middle: List<i32> = if rng.chance(0.5) { [i32(span / 2)] } else { [] }
    values = Set.of([i32(0), i32(span)] + inner + middle).keys().sorted()
    samples.axis(name, values, essential: inner.filter(_ => rng.chance(0.1)))
  })

  TableFile {
    axes,
    tables: List.filled_by(rng.between(1, 6), i => flickering_table(edit rng, "t{i}", axes)),
  }
}

fn flickering_table(edit rng: Rng, name: Name, axes: List<Axis>) -> Table {
  used = rng.sample([Size(0), 1, 2], [1, 2, 2, 2, 3][rng.below(5)])
  (height, slips) = (rng.below(2), [0.0, 0.0, 0.05, 0.5][rng.below(4)])
  values = samples.grid_points(axes, used).map(_ => i32(rng.between(-height, height)))
  var table = Table { name, places: 0, tolerance: u32(rng.between(1, 2)), axes: used, values }

  file = TableFile { axes, tables: [table] }
  bare = plain.cut_down(file, 0, bare_axes(file, table))
  corners = plain.points(bare, bare.tables[0])
  for index, point in plain.points(file, file.tables[0]) {
    if corners.has(point) { continue }
    (sum, divisor) = plain.value_at(bare, bare.tables[0], point)
    reach = Int(table.tolerance) + if rng.chance(slips) { 1 } else { 0 }
    (rounding, stray) = if rng.chance(0.5) { (Round.floor, reach) } else { (Round.ceiling, -reach) }
    rounded = sum.div_rounded(divisor, rounding)?.to_int() else panic("it's a small number")
    table.values[index] = i32(rounded + stray)
  }

  table
}

// Returns the size that a thinned file would have if the chosen tables kept only their bare axes.
fn size_if_bare(original: TableFile, thinned: TableFile, chosen: [Int]) -> Int {
  var lists = List<(Size, Axis)>(), tables = List<Table>()
  for at, axis in original.axes {
    if not original.tables.any(table => table.axes.has(at)) { lists.push((at, axis)) }
  }

  for at, table in original.tables {
    axes = if chosen.has(at) {
      bare_axes(original, table)
    } else {
      thinned.tables[at].axes.map(list => thinned.axes[list])
    }

    // Tables share a list if it's the same, and they began on the same axis.
    positions = List.filled_by(axes.size, d => {
      _ = lists.push_unique((table.axes[d], axes[d]))
      Size(lists.find((table.axes[d], axes[d])) else panic("it's just been added"))
    })

    tables.push(Table { ..plain.cut_down(original, at, axes).tables[0], axes: positions })
  }

  binary.encode(TableFile { axes: lists.map(((_, axis)) => axis), tables }).size
}

fn expect_no_saving(original: TableFile) {
  thinned = thin.thin(original)
  _ = audit.check(original, thinned)
  size = binary.encode(thinned).size
  expect size_if_bare(original, thinned, []) == size

  able = List.filled_by(original.tables.size, at => at).filter(at => {
    plain.is_close_on(original, at, bare_axes(original, original.tables[at]))
  })

  for at in able { expect size_if_bare(original, thinned, [at]) >= size }
  expect size_if_bare(original, thinned, able) >= size
}

test "no file would be smaller with bare axes for one table that they suit, or all" (seed: u64) {
  expect_no_saving(flickering_file(seed))
  expect_no_saving(samples.random_file(seed))
  expect_no_saving(samples.shaped_file(seed, :namesakes))
}

// Returns how many values each table keeps.
fn kept_counts(text: Str) -> List<Size> {
  original = text_form.parse(text)
  thinned = thin.thin(original)
  _ = audit.check(original, thinned)
  thinned.tables.map(table => table.values.size)
}

test "an error that's exactly the tolerance is allowed, though the search has to round" {
  // The center is the middle of 1/17 and -1/17.
  text = "axis x 0 1 17\naxis y 0 1 2\ntable t over x y within 1\n0 1 0\n1 -1 0\n1 1 -1"
  expect kept_counts(text) == [4]
}

test "one that's a hair over it isn't" {
  expect kept_counts("axis x 0 1999999999 2000000000\ntable t over x within 1\n0 2 1") == [3]
}

test "tables move together if none would pay for the new lists alone" {
  (x, y) = ("x".repeat(20), "y".repeat(20))
  axes = "axis {x} 0 1 2 3\naxis {y} 0 1 2 3\n"
  values = "over {x} {y} within 1\n0 -1 1 0\n-1 1 -1 1\n1 -1 1 -1\n0 1 -1 0\n"
  exact = "table exact {values.replace("within 1", "within 0")}"
  expect kept_counts("{axes}{exact}table a {values}") == [16, 16]
  expect kept_counts("{axes}{exact}table a {values}table b {values}") == [16, 4, 4]
}
