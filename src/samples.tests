// Table files for tests.
import random { Rng }
import ./plain
import ./tables { Axis, Name, Table, TableFile, Tick }

pub fn axis(name: Name, values: [i32], essential: [i32] = []) -> Axis {
  ticks = values.map(value => Tick { value, is_essential: essential.has(value) })
  Axis { name, places: 0, ticks }
}

// Returns the position on each axis of every grid point, in the order that a table stores them.
pub fn grid_points(axes: [Axis], used: [Size]) -> List<List<Size>> {
  var points: List<List<Size>> = [[]]
  for at in used {
    points = points.flat_map(point => List.filled_by(axes[at].ticks.size, i => point + [Size(i)]))
  }

  points
}

// Makes a small file whose tables share axes. Small numbers make errors tie with the tolerance, and
// large ones reach the ends of the format's ranges.
pub fn random_file(seed: u64) -> TableFile {
  var rng = random.new(seed), axes = List<Axis>(), tables = List<Table>()
  for i in 0..rng.between(1, 4) { axes.push(random_axis(edit rng, "x{i}")) }
  for i in 0..rng.between(1, 4) { tables.push(random_table(edit rng, "t{i}", axes)) }
  TableFile { axes, tables }
}

fn random_axis(edit rng: Rng, name: Name) -> Axis {
  widest_gap = [1, 1, 3, 40, 400_000_000][rng.below(5)]
  var value = Int(i32.min_value()) * rng.below(2), ticks = List<Tick>()
  for _ in 0..rng.between(1, 9) {
    ticks.push(Tick { value: i32(value), is_essential: rng.chance(0.1) })
    value += rng.between(1, widest_gap)
    if value > i32.max_value() { break }
  }

  Axis { name, places: rng.below(10), ticks }
}

fn random_table(edit rng: Rng, name: Name, axes: [Axis]) -> Table {
  used = rng.sample(List.filled_by(axes.size, i => Size(i)), rng.between(1, min(axes.size, 3)))
  places = rng.below(10)
  points = grid_points(axes, used)
  if rng.chance(0.15) {
    values = points.map(_ => [i32.min_value(), 0, i32.max_value()][rng.below(3)])
    tolerance = [u32(0), 1 << 31, u32.max_value() - 1, u32.max_value()][rng.below(4)]
    return Table { name, places, tolerance, axes: used, values }
  }

  // A slope and a bend along each axis, with some noise.
  shapes = used.map(_ => (rng.between(-5, 5), rng.below(3)))
  noise = rng.below(3)
  values = points.map(point => {
    var value = rng.between(-noise, noise)
    for d, (slope, bend) in shapes { value += slope * point[d] + bend * point[d] * point[d] }
    i32(value)
  })

  Table { name, places, tolerance: [u32(0), 1, 2, 5, 12, 40][rng.below(6)], axes: used, values }
}

// The kinds of file that every rule of thinning is tried on.
pub type Shape =
  | small        // What `random_file` makes, which is too small to be any of the others.
  | long_axis    // One jump of the search can reach more lines than it goes on from.
  | many_tables  // An axis has more lists than a table tries to merge with.
  | namesakes    // Axes have the same name, and often the same values.

// Makes the files that a test tries for one seed. A test of every shape is slow, so it gets only a
// few hundred seeds. Small files are cheap enough to try thousands, so they come 20 at a time.
pub fn shaped_files(seed: u64, shape: Shape) -> List<TableFile> {
  count = if shape is :small { 20 } else { 1 }
  List.filled_by(count, i => shaped_file(seed *% u64(count) +% u64(i), shape))
}

pub fn shaped_file(seed: u64, shape: Shape) -> TableFile {
  var rng = random.new(seed)
  match shape {
    :small => random_file(seed)
    :long_axis => long_axis_file(edit rng)
    :many_tables => many_tables_file(edit rng)
    :namesakes => namesakes_file(edit rng)
  }
}

fn long_axis_file(edit rng: Rng) -> TableFile {
  axes = [spaced_axis(edit rng, "x", rng.between(80, 140)), spaced_axis(edit rng, "y", 3)]
  var tables = List<Table>()
  for i in 0..rng.between(1, 3) {
    // A noisy zigzag, whose legs are long enough for the first jump to have many ends.
    used = over_x_and_maybe_y(edit rng)
    (leg, tolerance) = (rng.between(45, 70), rng.between(8, 20))
    values = grid_points(axes, used).map(point => {
      x = axes[0].ticks[point[used.find(0) else panic("it's over x")]].value
      i32(((x % (4 * leg)) - 2 * leg).abs() + rng.between(-5, 5))
    })

    tables.push(Table { name: "t{i}", places: 0, tolerance: u32(tolerance), axes: used, values })
  }

  TableFile { axes, tables }
}

fn many_tables_file(edit rng: Rng) -> TableFile {
  axes = [spaced_axis(edit rng, "x", 24), spaced_axis(edit rng, "y", 3)]
  var tables = List<Table>()
  for i in 0..rng.between(14, 24) {
    // Each table has a few bumps of its own, so few can share a list.
    used = over_x_and_maybe_y(edit rng)
    bumps = List.filled_by(rng.between(1, 3), _ => rng.below(24))
    values = grid_points(axes, used).map(point => {
      line = point[used.find(0) else panic("it's over x")]
      i32(if bumps.has(line) { rng.between(9, 99) } else { rng.below(2) })
    })

    tables.push(Table { name: "t{i}", places: 0, tolerance: 1, axes: used, values })
  }

  TableFile { axes, tables }
}

fn namesakes_file(edit rng: Rng) -> TableFile {
  var axes: List<Axis> = [random_axis(edit rng, "x"), random_axis(edit rng, "y")]
  for _ in 0..rng.between(1, 3) {
    like = axes[rng.below(2)]
    axes.push(if rng.chance(0.7) { like } else { random_axis(edit rng, like.name) })
  }

  var tables = List<Table>()
  for i in 0..rng.between(2, 6) {
    choices = ["x", "y"].map(name => {
      alike = List.filled_by(axes.size, at => Size(at)).filter(at => axes[at].name == name)
      alike[rng.below(alike.size)]
    })

    table = random_table(edit rng, "t{i}", choices.map(at => axes[at]))
    tables.push(Table { ..table, axes: table.axes.map(at => choices[at]) })
  }

  TableFile { axes, tables }
}

// Makes a file whose tables are curves over its only axis, with a bend here and there.
pub fn curves_file(seed: u64, line_count: Size, table_count: Size) -> TableFile {
  var rng = random.new(seed), tables = List<Table>()
  x = spaced_axis(edit rng, "x", line_count)
  for i in 0..table_count {
    (bends, noise) = ([0.01, 0.1, 0.4][rng.below(3)], rng.below(3))
    var values = List<i32>(), height = 0, slope = 0
    for line in 0..line_count {
      if rng.chance(bends) { slope = rng.between(-4, 4) }
      if line > 0 { height += slope * x.distance(line - 1, line) }
      values.push(i32(height + rng.between(-noise, noise)))
    }

    tolerance = u32(rng.below(8))
    tables.push(Table { name: "t{i}", places: 0, tolerance, axes: [0], values })
  }

  TableFile { axes: [x], tables }
}

// Makes a file with many tables on two short axes. The lines are evenly spaced, so the search's
// arithmetic is exact.
pub fn crowded_file(seed: u64) -> TableFile {
  var rng = random.new(seed), tables = List<Table>()
  names: List<Name> = ["x", "y"]
  axes = names.map(name => axis(name, List.filled_by(rng.between(5, 6), line => i32(line))))
  choices: List<List<Size>> = [[0], [1], [0, 1], [1, 0]]
  least_tolerance = [0, 3, 3][rng.below(3)]
  for i in 0..rng.between(3, 24) {
    used = choices[rng.below(4)]
    curves = used.map(at => bent_line(edit rng, axes[at].ticks.size))
    noise = rng.below(2)
    values = grid_points(axes, used).map(point => {
      var value = rng.between(-noise, noise)
      for d, curve in curves { value += curve[point[d]] }
      i32(value)
    })

    tolerance = u32(rng.between(least_tolerance, 11))
    tables.push(Table { name: "t{i}", places: 0, tolerance, axes: used, values })
  }

  TableFile { axes, tables }
}

fn bent_line(edit rng: Rng, count: Size) -> List<Int> {
  bends = [0.0, 0.3, 1.0][rng.below(3)]
  var heights: List<Int> = [0], slope = 0
  for line in 1..count {
    heights.push(heights[line - 1] + slope)
    if rng.chance(bends) { slope = rng.between(-4, 4) }
  }

  heights
}

// Makes a file whose tables stray as far as they may from what their bare axes give, and sometimes
// further. Some spans don't divide a step's grains, so that it has to round.
pub fn flickering_file(seed: u64) -> TableFile {
  var rng = random.new(seed)
  names: List<Name> = ["x", "y", "a_name_that_makes_its_lists_dear"]
  axes = names.map(name => {
    span = [4, 6, 17, 34, 38][rng.below(5)]
    inner = rng.sample(List.filled_by(span - 1, i => i32(i + 1)), rng.between(0, 3))
    middle: List<i32> = if rng.chance(0.5) { [i32(span / 2)] } else { [] }
    values = Set.of([i32(0), i32(span)] + inner + middle).keys().sorted()
    axis(name, values, essential: inner.filter(_ => rng.chance(0.1)))
  })

  TableFile {
    axes,
    tables: List.filled_by(rng.between(1, 6), i => flickering_table(edit rng, "t{i}", axes)),
  }
}

fn flickering_table(edit rng: Rng, name: Name, axes: List<Axis>) -> Table {
  used = rng.sample([Size(0), 1, 2], [1, 2, 2, 2, 3][rng.below(5)])
  (height, slips) = (rng.below(2), [0.0, 0.0, 0.05, 0.5][rng.below(4)])
  values = grid_points(axes, used).map(_ => i32(rng.between(-height, height)))
  var table = Table { name, places: 0, tolerance: u32(rng.between(1, 2)), axes: used, values }

  file = TableFile { axes, tables: [table] }
  bare = plain.cut_down(file, 0, plain.bare_axes(file, table))
  corners = plain.points(bare, bare.tables[0])
  for index, point in plain.points(file, file.tables[0]) {
    if corners.has(point) { continue }
    (sum, divisor) = plain.value_at(bare, bare.tables[0], point)
    reach = Int(table.tolerance) + if rng.chance(slips) { 1 } else { 0 }
    (rounding, stray) = if rng.chance(0.5) { (Round.floor, reach) } else { (Round.ceiling, -reach) }
    rounded = sum.div_rounded(divisor, rounding)?.to_int() else panic("it's a small number")
    table.values[index] = i32(rounded + stray)
  }

  table
}

fn spaced_axis(edit rng: Rng, name: Name, count: Size) -> Axis {
  var value: i32 = 0, ticks = List<Tick>()
  for _ in 0..count {
    ticks.push(Tick { value, is_essential: rng.chance(0.005) })
    value += i32(rng.between(1, 3))
  }

  Axis { name, places: 0, ticks }
}

fn over_x_and_maybe_y(edit rng: Rng) -> List<Size> {
  choices: List<List<Size>> = [[0], [0, 1], [1, 0]]
  choices[rng.below(3)]
}
