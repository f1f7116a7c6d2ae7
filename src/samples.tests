// Table files for tests.
import random { Rng }
import ./tables { Axis, Name, Table, TableFile, Tick }

pub fn axis(name: Name, values: [i32], essential: [i32] = []) -> Axis {
  ticks = values.map(value => Tick { value, is_essential: essential.has(value) })
  Axis { name, places: 0, ticks }
}

// Returns the position on each axis of every grid point, in the order that a table stores them.
pub fn grid_points(axes: [Axis], used: [Size]) -> List<List<Size>> {
  var points: List<List<Size>> = [[]]
  for at in used {
    points = points.flat_map(point => List.filled_by(axes[at].ticks.size, i => point + [Size(i)]))
  }

  points
}

// Makes a small file whose tables share axes. Small numbers make errors tie with the tolerance, and
// large ones reach the ends of the format's ranges.
pub fn random_file(seed: u64) -> TableFile {
  var rng = random.new(seed), axes = List<Axis>(), tables = List<Table>()
  for i in 0..rng.between(1, 4) { axes.push(random_axis(edit rng, "x{i}")) }
  for i in 0..rng.between(1, 4) { tables.push(random_table(edit rng, "t{i}", axes)) }
  TableFile { axes, tables }
}

fn random_axis(edit rng: Rng, name: Name) -> Axis {
  longest_step = [1, 1, 3, 40, 400_000_000][rng.below(5)]
  var value = Int(i32.min_value()) * rng.below(2), ticks = List<Tick>()
  for _ in 0..rng.between(1, 9) {
    ticks.push(Tick { value: i32(value), is_essential: rng.chance(0.1) })
    value += rng.between(1, longest_step)
    if value > i32.max_value() { break }
  }

  Axis { name, places: rng.below(10), ticks }
}

fn random_table(edit rng: Rng, name: Name, axes: [Axis]) -> Table {
  used = rng.sample(List.filled_by(axes.size, i => Size(i)), rng.between(1, min(axes.size, 3)))
  places = rng.below(10)
  points = grid_points(axes, used)
  if rng.chance(0.15) {
    values = points.map(_ => [i32.min_value(), 0, i32.max_value()][rng.below(3)])
    tolerance = [u32(0), 1 << 31, u32.max_value() - 1, u32.max_value()][rng.below(4)]
    return Table { name, places, tolerance, axes: used, values }
  }

  // A slope and a bend along each axis, with some noise.
  shapes = used.map(_ => (rng.between(-5, 5), rng.below(3)))
  noise = rng.below(3)
  values = points.map(point => {
    var value = rng.between(-noise, noise)
    for d, (slope, bend) in shapes { value += slope * point[d] + bend * point[d] * point[d] }
    i32(value)
  })

  Table { name, places, tolerance: [u32(0), 1, 2, 5, 12, 40][rng.below(6)], axes: used, values }
}
